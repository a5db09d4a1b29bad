// Turns the outline into a tree of parts, by deciding which words govern which.
import ./definitions { is_definition }
import ./endings { exception_item, find_endings, find_wrapped_limit }
import ./grammar { conjunctions, relatives }
import ./listed_items { ListedItem }
import ./lists { groups_hold_demands, holds_demands }
import ./outline {
  Clause, Subheading, cut_short, is_open_ended, is_subclause, last_paragraph, sets_scene,
}
import ./parts { Part, Passage, Purpose, lead_ins_before, passages_for }
import ./provisions {
  Provision, Run, Sentence, has_obligation, is_choice, lists_definitions, provisions_of, within,
  without_ending,
}
import ./qualifiers { find_qualifications }
import ./reading { Reading }
import ./references { ClauseRange, Directory, Resolution, divisions }
import ./riders { Rider, read_continuation, read_named_rider, read_scope_rider }
import ./scope { find_scopes }
import ./sentences { split_sentences }
import ./tokens { Span }
import ./words { Word, key_at }

// Where a clause's own parts go.
data Anchor {
  parent: Size,
  is_item: Bool,       // Its first sentence completes its parent.
  section: Size?,      // The part for the nearest clause around it that isn't an item.
  list: Size? = none,  // If it's the last group of a list, the part that its closing words go to.
  joint: Joint = :absent,
}

// Where a group's list has an "and" or an "or" between two items.
type Joint = absent | before_group | elsewhere

// A rider that names its clauses, which may come later in the tender. It's in clause `home`.
data CrossReference { passage: Passage, home: Size, ranges: List<ClauseRange> }

type Builder {
  clauses: List<Clause>,
  anchors: List<Anchor?>,
  parts: List<Part>,
  clause_parts: Map<Size, Size> = Map(),  // An item of a list that's kept whole has none.
  cross_references: List<CrossReference> = [],
}

pub fn find_parts(words: [Word], take clauses: List<Clause>, items: [ListedItem]) -> List<Part> {
  var builder = Builder {
    anchors: List.filled_by(clauses.size, _ => none),
    clauses,
    parts: [Part { parent: none, reference: "" }],
  }

  builder.anchors[0] = Anchor { parent: 0, is_item: false, section: none }

  // A clause's anchor is set by the clause around it, which comes earlier.
  for index in 0..builder.clauses.size {
    if builder.anchors[index] is some(anchor) { builder.add_clause(words, index, anchor) }
  }

  for item in items { builder.doubt_lost_limits(words, item) }

  builder.resolve_cross_references()
  builder.parts
}

fn Builder.add_part(edit self, parent: Size, reference: Str) -> Size {
  @parts.push(Part { parent, reference })
  @parts.size - 1
}

fn Builder.attach(edit self, part: Size, passage: Passage) {
  @parts[part].passages.push(Passage { ..passage, part })
}

fn Builder.add_clause(edit self, words: [Word], index: Size, anchor: Anchor) {
  reference = copy @clauses[index].reference
  own = @add_part(anchor.parent, reference)
  @clause_parts[index] = own

  provisions = provisions_of(words, @clauses, index)
  section = if (anchor.is_item and @clauses[index].is_item) or index == 0 {
    anchor.section
  } else {
    own
  }

  // `titled` is the part for the latest title that has a line to itself.
  var parent = own, titled = own, previous: Size? = none, latest_text: Span? = none
  for at, provision in provisions {
    if provision is :sentence(sentence) { latest_text = sentence.runs[0].text }
    completes_parent = anchor.is_item and at == 0
    match provision {
      :title(span) => {
        parent = @add_title(words, span, own)
        titled = parent
        previous = none

        // A later title may be only a page's header, under the condition in the clause's own.
        if index > 0
            and at > 0
            and provisions[0] is :title(first)
            and words[first.start].is_qualifier() {
          @attach(parent, Passage { span: first, purpose: :doubt, part: parent })
        }
      }

      // A title or a page's header has cut this subclause off from "In an emergency:".
      :clause(inner)
          if is_subclause(@clauses, index, inner)
            and latest_text is some(span)
            and sets_scene(words, span) => {
        part = @add_part(parent, reference)
        @attach(part, Passage { span, part, leads_in: true })
        @anchors[inner] = Anchor { parent: part, is_item: true, section }
      }
      :clause(inner) => @anchors[inner] = Anchor { parent, is_item: completes_parent, section }
      :sentence(sentence) if sentence.runs[0].subheading is some(subheading) => {
        @doubt_subheading(words, subheading, own)
        previous = @add_sentence(words, sentence, Anchor { ..anchor, parent, section })
      }
      :sentence(sentence) if @closes_loose_list(words, provisions[..at], sentence) => {
        @close_loose_list(words, provisions[..at], sentence, parent)
        previous = none
      }
      :sentence(sentence) if is_definition(words, sentence) => previous = none
      :sentence(sentence) if completes_parent and is_placeholder(words, sentence.span) => {
        @pass_over_placeholder(words, sentence.span, parent)
      }

      // "In this clause these definitions apply:" is no rider.
      :sentence(sentence) if lists_definitions(@clauses, sentence.runs[0]) => {
        part = @add_sentence(words, sentence, Anchor { parent, is_item: completes_parent, section })
        previous = if has_obligation(words, sentence.span) { part } else { none }
      }
      :sentence(sentence) => {
        span = without_ending(words, sentence.span)
        text = within(words, sentence.span)
        lead = sentence.runs[0].text.end - span.start

        // An item such as "(c) say why item (a) is not required" is still a demand.
        may_be_demand = completes_parent and not text[0].is_in(divisions)
        if read_named_rider(text, lead) is some(rider) {
          @add_rider(rider, span, none, parent, home: index)
          if not rider.says_more and not may_be_demand { continue }
        }

        if read_scope_rider(text, lead) is some(rider) {
          // A clause that holds only a rider means the clause around it.
          around = if provisions.size == 1 { anchor.section } else { section }
          target = match rider.target {
            :previous_sentence => previous else if completes_parent { anchor.parent } else { none }
            :this_clause => around else previous
            :this_section => anchor.section else around else previous
            :clauses(_) => none
          }

          @add_rider(rider, span, target, parent, home: index)
          if not (may_be_demand and rider.target == :clauses([])) { continue }
        }

        if previous is some(part)
            and not span.is_empty()
            and read_continuation(words, sentence, anchor.is_item) is some(rider) {
          target = if rider.target is :previous_sentence { part } else { none }
          @add_rider(rider, span, target, parent, home: index)
          if not has_obligation(words, span) { continue }
        }

        if provisions.get(at + 1) is some(:clause(inner))
            and is_subclause(@clauses, index, inner)
            and @read_title(words, sentence, parent, completes_parent) is some(title) {
          parent = @add_title(words, title, titled)
          previous = none
          continue
        }

        part = @add_sentence(words, sentence, Anchor { parent, is_item: completes_parent, section })
        previous = if anchor.is_item or has_obligation(words, span) { part } else { none }
      }
    }
  }
}

// Whether a sentence is only the closing words of a list that has no lead-in, as one below a title
// may be. `earlier` are the provisions before it.
fn Builder.closes_loose_list(
  self,
  words: [Word],
  earlier: [Provision],
  sentence: Sentence,
) -> Bool {
  first = words[sentence.span.start]
  earlier.last() is some(:clause(item))
    and @clauses[item].is_item
    and first.is_qualifier()
    and not first.token.is_capitalized
    and not has_obligation(words, sentence.span)
}

fn Builder.close_loose_list(
  edit self,
  words: [Word],
  earlier: [Provision],
  sentence: Sentence,
  parent: Size,
) {
  part = @add_part(parent, sentence.reference)
  for at, run in sentence.runs {
    text = Passage { span: run.text, part, closes_list: true }
    passages = @whole_run(words, run, text, is_last: at + 1 == sentence.runs.size)
    @parts[part].passages.extend(passages)
  }

  for provision in reverse earlier {
    :clause(item) = provision else break
    if not @clauses[item].is_item { break }
    if edit @anchors[item] is some(anchor) { anchor.parent = part }
  }
}

// A page's header can pass for a subheading, and then its items are still under the one before.
fn Builder.doubt_subheading(edit self, words: [Word], subheading: Subheading, part: Size) {
  if not subheading.is_beside_page_number { return }

  previous = subheading.previous else return
  end = if words[previous.end - 1].key() == ":" { previous.end - 1 } else { previous.end }
  @attach(part, Passage { span: Span { ..previous, end }, purpose: :doubt, part })
}

// Finds the conditions and exceptions that an item would have had if no header had cut it off. Its
// entries are flagged with those that they lack.
fn Builder.doubt_lost_limits(edit self, words: [Word], item: ListedItem) {
  part = @clause_parts.get(item.clause) else return
  if item.closing is some(span) { @attach(part, Passage { span, purpose: :doubt, part }) }
  if item.lead_ins.is_empty() { return }

  own = Span { start: item.text.start, end: @clauses[item.clause].span.end }
  var passages = List.filled_by(item.lead_ins.size, depth => Passage {
    span: item.lead_ins[depth],
    part: depth,
    leads_in: true,
  })

  passages.push(Passage { span: own, part: passages.size })

  reading = Reading.of(words, passages)
  for found in find_scopes(reading).flat_map(scope => find_qualifications(reading, scope)) {
    span = Span {
      start: reading.words[found.span.start].index,
      end: reading.words[found.span.end - 1].index + 1,
    }

    if not own.has(span.start) { @attach(part, Passage { span, purpose: :doubt, part }) }
  }
}

// Whether an item's words are only "not used" or "deleted".
fn is_placeholder(words: [Word], item: Span) -> Bool {
  text = within(words, without_ending(words, item))
  if text.is_empty() or text[0].key() is not "not" | "deleted" | "[" { return false }

  keys = text.filter(word => word.key() is not "[" | "]" | "." | "*").map(word => word.token.key)
  keys.join(" ") is "not used" | "deleted"
}

fn is_unused(words: [Word], item: Clause) -> Bool {
  item.body is [:text(paragraph)] and is_placeholder(words, paragraph.span)
}

// Outside a demand's list, it would be no entry anyway.
fn Builder.pass_over_placeholder(edit self, words: [Word], item: Span, parent: Size) {
  if not passages_for(@parts, parent).any(passage => has_obligation(words, passage.span)) { return }

  part = @add_part(parent, "")
  @attach(part, Passage { span: without_ending(words, item), purpose: :placeholder, part })
}

// Returns the words of a sentence such as "Site security:", which is in no demand.
fn Builder.read_title(
  self,
  words: [Word],
  sentence: Sentence,
  parent: Size,
  completes_parent: Bool,
) -> Span? {
  span = sentence.span
  if span != sentence.runs[0].text
      or not is_open_ended(words, span)
      or has_obligation(words, span) {
    return none
  }

  above = if completes_parent { lead_ins_before(@parts, parent, span.start) } else { [] }
  if above.any(passage => passage.leads_in and has_obligation(words, passage.span)) { return none }

  last = try within(words, span).find_last_where(word => word.key() is not ":" | "," | "-" | "*")
  Span { ..span, end: span.start + last + 1 }
}

// A title such as "If the site floods" is a condition of all that comes under it.
fn Builder.add_title(edit self, words: [Word], span: Span, parent: Size) -> Size {
  part = @add_part(parent, copy @parts[parent].reference)
  is_condition = words[span.start].is_qualifier()
  @attach(part, Passage {
    span,
    part,
    purpose: if is_condition { :sentence } else { :title },
    leads_in: is_condition,
  })

  part
}

// A rider with no target gets a part of its own, so that it's reported as passed over.
fn Builder.add_rider(edit self, rider: Rider, span: Span, target: Size?, parent: Size, home: Size) {
  part = target else @add_part(parent, "")
  passage = Passage { span, purpose: :rider(rider.qualifier), part }
  @attach(part, passage)
  if rider.target is :clauses(ranges) {
    @cross_references.push(CrossReference { passage, home, ranges })
  }
}

fn Builder.resolve_cross_references(edit self) {
  if @cross_references.is_empty() { return }

  directory = Directory.of(@clauses)
  for rider in replace(edit @cross_references, []) { @place(directory, rider) }
}

// Adds a rider to the clauses that it names. If one of them can't be reached, it's added to none,
// so that it's reported as passed over.
fn Builder.place(edit self, directory: Directory, rider: CrossReference) {
  spec named = (old self).destinations(directory, rider)
  spec own = rider.passage.part

  // If a name is in doubt, the rider isn't added anywhere or marked as placed.
  claim @parts.size == (old @parts).size
  claim if named is none { @parts == old @parts }

  // Otherwise each named clause gets it.
  claim if named is some(found) {
    every destination in found { has_rider(@parts, destination, rider.passage.span) }
  }

  // No other clause does, and none loses a passage.
  claim every part in 0..@parts.size {
    if part != own {
      (old @parts)[part].passages.is_prefix_of(@parts[part].passages)
    }
  }

  claim if named is some(found) {
    every part in 0..@parts.size {
      part == own or @parts[part] == (old @parts)[part] or found.any(each => each.part == part)
    }
  }

  found = @destinations(directory, rider) else return
  for destination in found {
    @attach(destination.part, Passage {
      ..rider.passage,
      purpose: destination.purpose,
      is_placed: true,
    })
  }

  @parts[rider.passage.part].passages[0].is_placed = not found.is_empty()
}

data Destination { part: Size, purpose: Purpose }

fn Builder.destinations(self, directory: Directory, rider: CrossReference) -> List<Destination>? {
  // There are none only if a name can't be found, or one of its clauses has no entries of its own.
  claim (result is not none) == every range in rider.ranges {
    directory.resolve(@clauses, range, rider.home, rider.passage.span) is some(resolution)
      and @can_reach(resolution)
  }

  claim if result is some(found) {
    every range in rider.ranges {
      if directory.resolve(@clauses, range, rider.home, rider.passage.span) is some(:clear(named)) {
        every clause in named {
          any each in found {
            @clause_parts.get(clause) == each.part and each.purpose == rider.passage.purpose
          }
        }
      }
    }
  }

  claim if result is some(found) {
    every each in found {
      each.purpose is :doubt or any range in rider.ranges {
        directory.resolve(@clauses, range, rider.home, rider.passage.span) is some(:clear(named))
          and any clause in named { @clause_parts.get(clause) == each.part }
      }
    }
  }

  var found = List<Destination>()
  for range in rider.ranges {
    match try directory.resolve(@clauses, range, rider.home, rider.passage.span) {
      :clear(clauses) => for clause in clauses {
        found.push(Destination {
          part: try @clause_parts.get(clause),
          purpose: rider.passage.purpose,
        })
      }
      :doubtful(clauses) => for clause in clauses {
        found.push(Destination { part: @clause_parts.get(clause) else continue, purpose: :doubt })
      }
    }
  }

  found
}

spec fn Builder.can_reach(self, resolution: Resolution) -> Bool {
  if resolution is :clear(named) {
    every clause in named { @clause_parts.has(clause) }
  } else {
    true
  }
}

spec fn has_rider(parts: [Part], destination: Destination, span: Span) -> Bool {
  destination.part < parts.size and any passage in parts[destination.part].passages {
    passage.span == span
      and passage.purpose == destination.purpose
      and passage.part == destination.part
  }
}

// Returns the part that governs every entry from the sentence, which is where its riders go.
fn Builder.add_sentence(edit self, words: [Word], sentence: Sentence, anchor: Anchor) -> Size {
  whole = @add_part(anchor.parent, sentence.reference)
  part = @add_part(whole, sentence.reference)
  var has_items = false, closes_list = false
  for at, run in sentence.runs {
    passage = Passage {
      span: run.text,
      part,
      closes_list,
      starts_sentence: at == 0 and not anchor.is_item,
      is_subheading: run.subheading is not none,
    }

    closes_list = not run.items.is_empty()
      and (not has_items or has_obligation(words, run.text))
      and @is_shared_out(words, run, passage)
    if closes_list {
      offers_choice = is_choice(words, @clauses, run)
      @parts[part].passages.push(Passage { ..passage, leads_in: true, offers_choice })
      @add_items(
        words,
        run.items,
        Anchor { ..anchor, parent: part, is_item: true },
        ends_sentence: at + 1 == sentence.runs.size,
      )
      if run.items.any(
        item => @anchors[item] is not none and not is_unused(words, @clauses[item])
      ) {
        has_items = true
      }

      if sentence.runs[at + 1..] is [after] { @doubt_wrapped_limit(words, run, after, part) }
    } else {
      passages = @whole_run(words, run, passage, is_last: at + 1 == sentence.runs.size)
      @parts[part].passages.extend(passages)
      if sentence.runs.size == 1 and not run.items.is_empty() {
        @add_provisos(words, run, passage, Anchor { ..anchor, parent: whole })
      }
    }
  }

  @parts[part].is_leaf = not has_items
  whole
}

// In "may dig, provided that: (a) it shall give notice", an item is a condition of the sentence,
// and a demand of its own too. `anchor` is the sentence's.
fn Builder.add_provisos(edit self, words: [Word], run: Run, lead_in: Passage, anchor: Anchor) {
  text = within(words, run.text)
  qualifier = text.last_where(word => word.is_qualifier()) else return
  if qualifier.key() is not "provided" | "providing" | "subject" | "on" | "under"
      or not has_obligation(words, run.text) {
    return
  }

  part = @add_part(anchor.parent, copy @parts[lead_in.part].reference)
  @attach(part, Passage { ..lead_in, leads_in: true })
  for item in run.items {
    @anchors[item] = Anchor { ..anchor, parent: part, is_item: false }
  }
}

fn Builder.add_items(edit self, words: [Word], items: [Size], anchor: Anchor, ends_sentence: Bool) {
  part = anchor.list else anchor.parent
  last_item = items[items.size - 1]
  if @clauses[last_item].is_group() {
    is_joined = items.any(
      group => @clauses[group].body.any(
        piece => piece is :clause(item) and @ends_with_joint(words, item)
      )
    )
    for at, item in items {
      follows_joint = at > 0 and @ends_with_joint(words, items[at - 1])
      @anchors[item] = Anchor {
        ..anchor,
        joint: if follows_joint { :before_group } else if is_joined { :elsewhere } else { :absent },
        list: if item == last_item and ends_sentence { part } else { none },
      }
    }

    return
  }

  // After "; and", what looks like an exception is the next demand, with no comma in it.
  // A subheading doesn't change that, and for an item with a list any group's "and" will do.
  exceptions = List.filled_by(items.size, at => {
    item = @clauses[items[at]]
    is_demand = (at == 0 and anchor.joint is :before_group)
      or (item.body.size > 1 and anchor.joint is not :absent)
    if is_demand { none } else { exception_item(words, item) }
  })

  is_joined = exceptions[0] is none and items.any(item => @ends_with_joint(words, item))
  demands = if is_joined {
    items.size
  } else {
    (exceptions.find_last_where(span => span is none) else -1) + 1
  }

  for at, item in items {
    if exceptions[at] is some(span) and not is_joined {
      (purpose, owner): (Purpose, Size) = if at < demands {
        (:doubt, anchor.parent)
      } else {
        (:sentence, part)
      }

      @attach(owner, Passage { span, purpose, part, closes_list: true })
    } else {
      @anchors[item] = Anchor { ..anchor, joint: :absent }
    }
  }

  // With no demands in it, the list was only the end of its sentence.
  if demands == 0 {
    for edit passage in @parts[anchor.parent].passages { passage.leads_in = false }
  } else if ends_sentence and demands == items.size {
    @add_endings(words, last_item, anchor.parent, part)
  }
}

fn Builder.ends_with_joint(self, words: [Word], item: Size) -> Bool {
  key_at(words, @clauses[item].span.end - 1) is "and" | "or"
}

// `lead` is the part that the last item completes, and `part` governs the whole list.
fn Builder.add_endings(edit self, words: [Word], last_item: Size, lead: Size, part: Size) {
  for ending in find_endings(words, @clauses, last_item, @parts, lead) {
    match ending {
      :doubtful(span) => @add_doubt(part, span)
      :closing(span) => {
        @parts[part].passages.push(Passage { span, part, closes_list: true })
        cut_short(edit @clauses, last_item, span.start)
      }
    }
  }
}

fn Builder.doubt_wrapped_limit(edit self, words: [Word], run: Run, after: Run, part: Size) {
  if not after.items.is_empty() { return }

  last_item = run.items[run.items.size - 1]
  span = find_wrapped_limit(words, @clauses, last_item, @parts, part, after.text) else return
  @add_doubt(part, span)
}

// An outer list may have the limit already, with closing words that have since been cut off.
fn Builder.add_doubt(edit self, part: Size, span: Span) {
  is_flagged = passages_for(@parts, part)
    .any(other => other.purpose is :doubt and other.span.start == span.start)
  if not is_flagged { @attach(part, Passage { span, purpose: :doubt, part }) }
}

// Whether each of a run's items is read on its own. `lead_in` is the run's text.
fn Builder.is_shared_out(self, words: [Word], run: Run, lead_in: Passage) -> Bool {
  if run.subheading is not none or lists_definitions(@clauses, run) { return true }

  above = lead_ins_before(@parts, lead_in.part, run.text.start)

  // The last item may end with the rest of the sentence, as in "(b) it snows, it shall stop".
  items = run.items[..max(run.items.size - 1, 1)]
  items_have_obligations = items.any(item => has_obligation(words, @clauses[item].span))
  lead = Reading.of(words, above + [lead_in])
  if @clauses[items[0]].is_group() {
    groups_hold_demands(lead, items_have_obligations)
  } else {
    holds_demands(lead, items_have_obligations)
  }
}

// Returns the passages of a run whose list, if it has one, stays in the sentence.
fn Builder.whole_run(self, words: [Word], run: Run, text: Passage, is_last: Bool) -> List<Passage> {
  last_item =
    run.items.last() else return [Passage { ..text, span: without_ending(words, run.text) }]
  whole = Span { start: run.text.start, end: @clauses[last_item].span.end }
  text_end = if words[run.text.end - 1].token.is_word { run.text.end } else { run.text.end - 1 }

  // A sentence between the text and its list has entries of its own.
  between = Span { start: run.text.end, end: @clauses[run.items[0]].span.start }
  list_start = if has_obligation(words, between) { between.end } else { text_end }
  list_end = resumption(words, last_paragraph(@clauses, last_item), has_obligation(words, run.text))
    else without_ending(words, whole).end
  end = if is_last { without_ending(words, whole).end } else { whole.end }
  passages: List<Passage> = [
    Passage { ..text, span: Span { start: whole.start, end: text_end } },
    Passage {
      span: Span { start: list_start, end: list_end },
      purpose: :kept_list,
      part: text.part,
    },
    Passage { span: Span { start: list_end, end }, part: text.part },
  ]
  passages.filter(passage => not passage.span.is_empty())
}

// Returns the comma in a kept list's last item after which the sentence goes on to its demand.
fn resumption(words: [Word], paragraph: Span?, follows_demand: Bool) -> Size? {
  span = try paragraph
  if split_sentences(words, span).size > 1 { return none }

  text = within(words, span)
  obligation = try text.find_where(word => word.is_obligation())
  comma = try text[..obligation].find_last_where(word => word.key() == ",")
  next = text[comma + 1]
  resumes = if follows_demand { next.is_in(conjunctions) } else { not next.is_in(relatives) }
  if resumes { span.start + comma } else { none }
}
