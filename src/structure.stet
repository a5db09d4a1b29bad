// Turns the outline into a tree of parts, by deciding which words govern which.
part cross_references, doubts, sentence_parts

import ./definitions { is_definition }
import ./endings { exception_item, find_endings, find_wrapped_limit }
import ./grammar { conjunctions, relatives }
import ./listed_items { ListedItem }
import ./lists { groups_hold_demands, holds_demands }
import ./outline {
  Clause, Subheading, cut_short, is_open_ended, is_subclause, last_paragraph, sets_scene,
}
import ./parts { Part, Passage, Purpose, lead_ins_before, passages_for }
import ./provisions {
  Provision, Run, Sentence, has_obligation, is_choice, lists_definitions, provisions_of, within,
  without_ending,
}
import ./qualifiers { find_qualifications }
import ./reading { Reading }
import ./references { ClauseRange, Directory, Resolution, divisions }
import ./riders { Rider, read_continuation, read_named_rider, read_scope_rider }
import ./scope { find_scopes }
import ./sentences { split_sentences }
import ./tokens { Span }
import ./words { Word, key_at }

// Where a clause's own parts go.
data Anchor {
  parent: Size,
  is_item: Bool,       // Its first sentence completes its parent.
  section: Size?,      // The part for the nearest clause around it that isn't an item.
  list: Size? = none,  // If it's the last group of a list, the part that its closing words go to.
  joint: Joint = :absent,
}

// Where a group's list has an "and" or an "or" between two items.
type Joint = absent | before_group | elsewhere

type Builder {
  clauses: List<Clause>,
  anchors: List<Anchor?>,
  parts: List<Part>,
  clause_parts: Map<Size, Size> = Map(),  // An item of a list that's kept whole has none.
  cross_references: List<CrossReference> = [],
}

pub fn find_parts(words: [Word], take clauses: List<Clause>, items: [ListedItem]) -> List<Part> {
  var builder = Builder {
    anchors: List.filled_by(clauses.size, _ => none),
    clauses,
    parts: [Part { parent: none, reference: "" }],
  }

  builder.anchors[0] = Anchor { parent: 0, is_item: false, section: none }

  // A clause's anchor is set by the clause around it, which comes earlier.
  for index in 0..builder.clauses.size {
    if builder.anchors[index] is some(anchor) { builder.add_clause(words, index, anchor) }
  }

  for item in items { builder.doubt_lost_limits(words, item) }

  builder.resolve_cross_references()
  builder.parts
}

fn Builder.add_part(edit self, parent: Size, reference: Str) -> Size {
  @parts.push(Part { parent, reference })
  @parts.size - 1
}

fn Builder.attach(edit self, part: Size, passage: Passage) {
  @parts[part].passages.push(Passage { ..passage, part })
}

fn Builder.add_clause(edit self, words: [Word], index: Size, anchor: Anchor) {
  reference = copy @clauses[index].reference
  own = @add_part(anchor.parent, reference)
  @clause_parts[index] = own

  provisions = provisions_of(words, @clauses, index)
  section = if (anchor.is_item and @clauses[index].is_item) or index == 0 {
    anchor.section
  } else {
    own
  }

  // `titled` is the part for the latest title that has a line to itself.
  var parent = own, titled = own, previous: Size? = none, latest_text: Span? = none
  for at, provision in provisions {
    if provision is :sentence(sentence) { latest_text = sentence.runs[0].text }
    completes_parent = anchor.is_item and at == 0
    match provision {
      :title(span) => {
        parent = @add_title(words, span, own)
        titled = parent
        previous = none

        // A later title may be only a page's header, under the condition in the clause's own.
        if index > 0
            and at > 0
            and provisions[0] is :title(first)
            and words[first.start].is_qualifier() {
          @attach(parent, Passage { span: first, purpose: :doubt, part: parent })
        }
      }

      // A title or a page's header has cut this subclause off from "In an emergency:".
      :clause(inner)
          if is_subclause(@clauses, index, inner)
            and latest_text is some(span)
            and sets_scene(words, span) => {
        part = @add_part(parent, reference)
        @attach(part, Passage { span, part, leads_in: true })
        @anchors[inner] = Anchor { parent: part, is_item: true, section }
      }
      :clause(inner) => @anchors[inner] = Anchor { parent, is_item: completes_parent, section }
      :sentence(sentence) if sentence.runs[0].subheading is some(subheading) => {
        @doubt_subheading(words, subheading, own)
        previous = @add_sentence(words, sentence, Anchor { ..anchor, parent, section })
      }
      :sentence(sentence) if @closes_loose_list(words, provisions[..at], sentence) => {
        @close_loose_list(words, provisions[..at], sentence, parent)
        previous = none
      }
      :sentence(sentence) if is_definition(words, sentence) => previous = none
      :sentence(sentence) if completes_parent and is_placeholder(words, sentence.span) => {
        @pass_over_placeholder(words, sentence.span, parent)
      }

      // "In this clause these definitions apply:" is no rider.
      :sentence(sentence) if lists_definitions(@clauses, sentence.runs[0]) => {
        part = @add_sentence(words, sentence, Anchor { parent, is_item: completes_parent, section })
        previous = if has_obligation(words, sentence.span) { part } else { none }
      }
      :sentence(sentence) => {
        span = without_ending(words, sentence.span)
        text = within(words, sentence.span)
        lead = sentence.runs[0].text.end - span.start

        // An item such as "(c) say why item (a) is not required" is still a demand.
        may_be_demand = completes_parent and not text[0].is_in(divisions)
        if read_named_rider(text, lead) is some(rider) {
          @add_rider(rider, span, none, parent, home: index)
          if not rider.says_more and not may_be_demand { continue }
        }

        if read_scope_rider(text, lead) is some(rider) {
          // A clause that holds only a rider means the clause around it.
          around = if provisions.size == 1 { anchor.section } else { section }
          target = match rider.target {
            :previous_sentence => previous else if completes_parent { anchor.parent } else { none }
            :this_clause => around else previous
            :this_section => anchor.section else around else previous
            :clauses(_) => none
          }

          @add_rider(rider, span, target, parent, home: index)
          if not (may_be_demand and rider.target == :clauses([])) { continue }
        }

        if previous is some(part)
            and not span.is_empty()
            and read_continuation(words, sentence, anchor.is_item) is some(rider) {
          target = if rider.target is :previous_sentence { part } else { none }
          @add_rider(rider, span, target, parent, home: index)
          if not has_obligation(words, span) { continue }
        }

        if provisions.get(at + 1) is some(:clause(inner))
            and is_subclause(@clauses, index, inner)
            and @read_title(words, sentence, parent, completes_parent) is some(title) {
          parent = @add_title(words, title, titled)
          previous = none
          continue
        }

        part = @add_sentence(words, sentence, Anchor { parent, is_item: completes_parent, section })
        previous = if anchor.is_item or has_obligation(words, span) { part } else { none }
      }
    }
  }
}

// Whether a sentence is only the closing words of a list that has no lead-in, as one below a title
// may be. `earlier` are the provisions before it.
fn Builder.closes_loose_list(
  self,
  words: [Word],
  earlier: [Provision],
  sentence: Sentence,
) -> Bool {
  first = words[sentence.span.start]
  earlier.last() is some(:clause(item))
    and @clauses[item].is_item
    and first.is_qualifier()
    and not first.token.is_capitalized
    and not has_obligation(words, sentence.span)
}

fn Builder.close_loose_list(
  edit self,
  words: [Word],
  earlier: [Provision],
  sentence: Sentence,
  parent: Size,
) {
  part = @add_part(parent, sentence.reference)
  for at, run in sentence.runs {
    text = Passage { span: run.text, part, closes_list: true }
    passages = @whole_run(words, run, text, is_last: at + 1 == sentence.runs.size)
    @parts[part].passages.extend(passages)
  }

  for provision in reverse earlier {
    :clause(item) = provision else break
    if not @clauses[item].is_item { break }
    if edit @anchors[item] is some(anchor) { anchor.parent = part }
  }
}

// Whether an item's words are only "not used" or "deleted".
fn is_placeholder(words: [Word], item: Span) -> Bool {
  text = within(words, without_ending(words, item))
  if text.is_empty() or text[0].key() is not "not" | "deleted" | "[" { return false }

  keys = text.filter(word => word.key() is not "[" | "]" | "." | "*").map(word => word.token.key)
  keys.join(" ") is "not used" | "deleted"
}

fn is_unused(words: [Word], item: Clause) -> Bool {
  item.body is [:text(paragraph)] and is_placeholder(words, paragraph.span)
}

// Outside a demand's list, it would be no entry anyway.
fn Builder.pass_over_placeholder(edit self, words: [Word], item: Span, parent: Size) {
  if not passages_for(@parts, parent).any(passage => has_obligation(words, passage.span)) { return }

  part = @add_part(parent, "")
  @attach(part, Passage { span: without_ending(words, item), purpose: :placeholder, part })
}

// Returns the words of a sentence such as "Site security:", which is in no demand.
fn Builder.read_title(
  self,
  words: [Word],
  sentence: Sentence,
  parent: Size,
  completes_parent: Bool,
) -> Span? {
  span = sentence.span
  if span != sentence.runs[0].text
      or not is_open_ended(words, span)
      or has_obligation(words, span) {
    return none
  }

  above = if completes_parent { lead_ins_before(@parts, parent, span.start) } else { [] }
  if above.any(passage => passage.leads_in and has_obligation(words, passage.span)) { return none }

  last = try within(words, span).find_last_where(word => word.key() is not ":" | "," | "-" | "*")
  Span { ..span, end: span.start + last + 1 }
}

// A title such as "If the site floods" is a condition of all that comes under it.
fn Builder.add_title(edit self, words: [Word], span: Span, parent: Size) -> Size {
  part = @add_part(parent, copy @parts[parent].reference)
  is_condition = words[span.start].is_qualifier()
  @attach(part, Passage {
    span,
    part,
    purpose: if is_condition { :sentence } else { :title },
    leads_in: is_condition,
  })

  part
}

// A rider with no target gets a part of its own, so that it's reported as passed over.
fn Builder.add_rider(edit self, rider: Rider, span: Span, target: Size?, parent: Size, home: Size) {
  part = target else @add_part(parent, "")
  passage = Passage { span, purpose: :rider(rider.qualifier), part }
  @attach(part, passage)
  if rider.target is :clauses(ranges) {
    @cross_references.push(CrossReference { passage, home, ranges })
  }
}
