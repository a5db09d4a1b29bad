// Turns the outline into a tree of parts, by deciding which words govern which.
part cross_references, doubts, rider_parts, sentence_parts

import ./cues { has_obligation, is_open_ended, within, without_ending }
import ./definitions { is_definition }
import ./directory { Directory, Resolution }
import ./endings { exception_item, find_endings, find_wrapped_limit }
import ./grammar { conjunctions, relatives }
import ./listed_items { ListedItem }
import ./lists { groups_hold_demands, holds_demands }
import ./outline { Clause, Subheading, cut_short, is_subclause, last_paragraph }
import ./parts { Part, Passage, Purpose, below_lead_ins, lead_ins_before, passages_for }
import ./provisions { Provision, Run, Sentence, is_choice, lists_definitions, provisions_of }
import ./qualifiers { find_qualifications }
import ./reading { Reading }
import ./references { ClauseRange, divisions }
import ./riders { Rider, read_continuation, read_named_rider, read_scope_rider }
import ./scope { find_scopes }
import ./sentences { split_sentences }
import ./tokens { Span }
import ./words { Word, key_at }

// Where a clause's own parts go.
data Anchor {
  parent: Size,
  is_item: Bool,       // Its first sentence completes its parent.
  section: Size?,      // The part for the nearest clause around it that isn't an item.
  list: Size? = none,  // If it's the last group of a list, the part that its closing words go to.
  joint: Joint = :absent,
}

// Where a group's list has an "and" or an "or" between two items.
type Joint = absent | before_group | elsewhere

type Builder {
  clauses: List<Clause>,
  anchors: List<Anchor?>,
  parts: List<Part>,
  clause_parts: Map<Size, Size> = Map(),  // An item of a list that's kept whole has none.
  cross_references: List<CrossReference> = [],
}

pub fn find_parts(words: [Word], take clauses: List<Clause>, items: [ListedItem]) -> List<Part> {
  var builder = Builder {
    anchors: List.filled_by(clauses.size, _ => none),
    clauses,
    parts: [Part { parent: none, reference: "" }],
  }

  builder.anchors[0] = Anchor { parent: 0, is_item: false, section: none }

  // A clause's anchor is set by the clause around it, which comes earlier.
  for index in 0..builder.clauses.size {
    if builder.anchors[index] is some(anchor) { builder.add_clause(words, index, anchor) }
  }

  for item in items { builder.doubt_lost_limits(words, item) }

  builder.resolve_cross_references()
  builder.parts
}

fn Builder.add_part(edit self, parent: Size, reference: Str) -> Size {
  @parts.push(Part { parent, reference })
  @parts.size - 1
}

fn Builder.attach(edit self, part: Size, passage: Passage) {
  @parts[part].passages.push(Passage { ..passage, part })
}

// How far the reading of one clause's provisions has got.
data Walk {
  clause: Size,
  anchor: Anchor,
  own: Size,               // The clause's own part.
  section: Size?,          // The part that "this clause" means in it.
  parent: Size,            // The part that the next provision goes under.
  titled: Size,            // The part for the latest title that has a line to itself.
  at: Size = 0,            // The provision that's being read.
  previous: Size? = none,  // The part for the sentence before, if a rider may be about that.
}

// An item's first words complete the lead-in above it.
fn Walk.completes_parent(self) -> Bool { @anchor.is_item and @at == 0 }

// Where the provision that's being read goes.
fn Walk.here(self) -> Anchor {
  Anchor { parent: @parent, is_item: @completes_parent(), section: @section }
}

fn Builder.add_clause(edit self, words: [Word], index: Size, anchor: Anchor) {
  own = @add_part(anchor.parent, copy @clauses[index].reference)
  @clause_parts[index] = own

  is_section = index > 0 and not (anchor.is_item and @clauses[index].is_item())
  section = if is_section { own } else { anchor.section }
  var walk = Walk { clause: index, anchor, own, section, parent: own, titled: own }

  provisions = provisions_of(words, @clauses, index)
  for at, provision in provisions {
    walk.at = at
    match provision {
      :title(span) => {
        @open_title(words, span, own, edit walk)
        walk.titled = walk.parent
        if index > 0 and at > 0 { @doubt_first_title(words, provisions[0], walk.titled) }
      }
      :clause(inner, none) => @anchors[inner] = walk.here()
      :clause(inner, some(scene)) => @anchors[inner] = @repeat_scene(scene, walk)
      :sentence(sentence) => @add_by_role(words, provisions, sentence, edit walk)
    }
  }
}

// Gives a subclause the words that it was cut off from, and returns its anchor below them.
fn Builder.repeat_scene(edit self, scene: Span, walk: Walk) -> Anchor {
  part = @add_part(walk.parent, copy @clauses[walk.clause].reference)
  @attach(part, Passage { span: scene, part, leads_in: true })
  Anchor { parent: part, is_item: true, section: walk.section }
}

// What a sentence does in its clause.
type SentenceRole =
  | subheading(Subheading)
  | loose_closing  // It closes a list that has no lead-in.
  | definition
  | placeholder          // It's an item such as "not used".
  | definitions_lead_in  // "In this clause these definitions apply:"
  | prose                // It's a rider, a clause's opening words or an ordinary sentence.

// The first role that fits wins, and each comes before those that would misread it.
fn Builder.role_of(
  self,
  words: [Word],
  earlier: [Provision],
  sentence: Sentence,
  walk: Walk,
) -> SentenceRole {
  // Even one that says "Not used" has items to carry the demand down to.
  if sentence.runs[0].subheading is some(subheading) { return :subheading(subheading) }

  // As prose, "unless told" would be a rider on the sentence above the list, and miss the items.
  if @closes_loose_list(words, earlier, sentence) { return :loose_closing }

  // A definition may have a list of its own, or an "except" that limits no demand.
  if is_definition(words, sentence) { return :definition }

  // As prose, "not used" would complete the lead-in and make a ban.
  if walk.completes_parent() and is_placeholder(words, sentence.span) { return :placeholder }

  // As prose, its "apply" would make it a rider.
  if lists_definitions(@clauses, sentence.runs[0]) { return :definitions_lead_in }

  :prose
}

fn Builder.add_by_role(
  edit self,
  words: [Word],
  provisions: [Provision],
  sentence: Sentence,
  edit walk: Walk,
) {
  earlier = provisions[..walk.at]
  match @role_of(words, earlier, sentence, walk) {
    :subheading(subheading) => {
      @doubt_subheading(words, subheading, walk.own)
      anchor = Anchor { ..walk.anchor, parent: walk.parent, section: walk.section }
      walk.previous = @add_sentence(words, sentence, anchor)
    }
    :loose_closing => {
      @close_loose_list(words, earlier, sentence, walk.parent)
      walk.previous = none
    }
    :definition => walk.previous = none
    :placeholder => @pass_over_placeholder(words, sentence.span, walk.parent)
    :definitions_lead_in => {
      part = @add_sentence(words, sentence, walk.here())
      walk.previous = if has_obligation(within(words, sentence.span)) { part } else { none }
    }
    :prose => @add_prose(words, provisions, sentence, edit walk)
  }
}

// Riders come first, since a sentence may be one and make a demand as well.
fn Builder.add_prose(
  edit self,
  words: [Word],
  provisions: [Provision],
  sentence: Sentence,
  edit walk: Walk,
) {
  is_only_rider = @add_riders(words, sentence, walk, is_alone: provisions.size == 1)
  if is_only_rider { return }

  if provisions.get(walk.at + 1) is some(:clause(inner, _))
      and is_subclause(@clauses, walk.clause, inner)
      and @read_opening_title(words, sentence, walk) is some(title) {
    @open_title(words, title, copy walk.titled, edit walk)
    return
  }

  part = @add_sentence(words, sentence, walk.here())
  may_be_demand =
    walk.anchor.is_item or has_obligation(within(words, without_ending(words, sentence.span)))
  walk.previous = if may_be_demand { part } else { none }
}

// Whether a sentence is only the closing words of a list that has no lead-in, as one below a title
// may be. `earlier` are the provisions before it.
fn Builder.closes_loose_list(
  self,
  words: [Word],
  earlier: [Provision],
  sentence: Sentence,
) -> Bool {
  first = words[sentence.span.start]
  earlier.last() is some(:clause(item, _))
    and @clauses[item].is_item()
    and first.is_qualifier()
    and not first.token.is_capitalized
    and not has_obligation(within(words, sentence.span))
}

fn Builder.close_loose_list(
  edit self,
  words: [Word],
  earlier: [Provision],
  sentence: Sentence,
  parent: Size,
) {
  part = @add_part(parent, sentence.reference)
  for at, run in sentence.runs {
    text = Passage { span: run.text, part, closes_list: true }
    passages = @whole_run(words, run, text, is_last: at + 1 == sentence.runs.size)
    @parts[part].passages.extend(passages)
  }

  for provision in reverse earlier {
    :clause(item, _) = provision else break
    if not @clauses[item].is_item() { break }
    if edit @anchors[item] is some(anchor) { anchor.parent = part }
  }
}

// Whether an item's words are only "not used" or "deleted".
fn is_placeholder(words: [Word], item: Span) -> Bool {
  text = within(words, without_ending(words, item))
  if text.is_empty() or text[0].key() is not "not" | "deleted" | "[" { return false }

  keys = text.filter(word => word.key() is not "[" | "]" | "." | "*").map(word => word.token.key)
  keys.join(" ") is "not used" | "deleted"
}

fn is_unused(words: [Word], item: Clause) -> Bool {
  item.body is [:text(paragraph)] and is_placeholder(words, paragraph.span)
}

// Outside a demand's list, it would be no entry anyway.
fn Builder.pass_over_placeholder(edit self, words: [Word], item: Span, parent: Size) {
  above = passages_for(@parts, parent)
  if not above.any(passage => has_obligation(within(words, passage.span))) { return }

  part = @add_part(parent, "")
  @attach(part, Passage { span: without_ending(words, item), purpose: :placeholder, part })
}

// Returns a clause's opening words as a title, if they're like "Site security:" and in no demand.
fn Builder.read_opening_title(self, words: [Word], sentence: Sentence, walk: Walk) -> Span? {
  span = sentence.span
  if span != sentence.runs[0].text
      or not is_open_ended(words, span)
      or has_obligation(within(words, span)) {
    return none
  }

  above = if walk.completes_parent() {
    lead_ins_before(@parts, walk.parent, span.start)
  } else {
    []
  }

  if above.any(passage => passage.leads_in and has_obligation(within(words, passage.span))) {
    return none
  }

  last = try within(words, span).find_last_where(word => word.key() is not ":" | "," | "-" | "*")
  Span { ..span, end: span.start + last + 1 }
}

// Puts what follows under a title. One such as "If the site floods" is a condition of all of it.
fn Builder.open_title(edit self, words: [Word], span: Span, parent: Size, edit walk: Walk) {
  part = @add_part(parent, copy @parts[parent].reference)
  is_condition = words[span.start].is_qualifier()
  @attach(part, Passage {
    span,
    part,
    purpose: if is_condition { :sentence } else { :title },
    leads_in: is_condition,
  })

  walk.parent = part
  walk.previous = none
}
