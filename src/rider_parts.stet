// Attaches a rider, such as "This does not apply on Sundays", to the part that it's about.
part of structure

// Adds a sentence as each kind of rider that it is, and returns whether it's nothing more. The
// kinds go from the most exact to the loosest, since "Item (b) does not apply unless asked" would
// also pass for the later ones. `is_alone` says that its clause has nothing else.
fn Builder.add_riders(
  edit self,
  words: [Word],
  sentence: Sentence,
  walk: Walk,
  is_alone: Bool,
) -> Bool {
  span = without_ending(words, sentence.span)
  text = within(words, sentence.span)
  lead = sentence.runs[0].text.end - span.start

  // An item such as "(c) say why item (a) is not required" is still a demand.
  may_be_demand = walk.completes_parent() and not text[0].is_in(divisions)
  if read_named_rider(text, lead) is some(rider) {
    @add_rider(rider, span, none, walk)
    if not rider.says_more and not may_be_demand { return true }
  }

  if read_scope_rider(text, lead) is some(rider) {
    @add_rider(rider, span, walk.target_of(rider, is_alone), walk)
    if not (may_be_demand and rider.target == :clauses([])) { return true }
  }

  has_list = not sentence.runs[0].items.is_empty()
  if walk.previous is some(part)
      and not span.is_empty()
      and read_continuation(text, has_list, is_in_item: walk.anchor.is_item) is some(rider) {
    @add_rider(rider, span, if rider.target is :previous_sentence { part } else { none }, walk)
    return not has_obligation(within(words, span))
  }

  false
}

// Returns the part that a rider means by "this", "this clause" or "this section".
fn Walk.target_of(self, rider: Rider, is_alone: Bool) -> Size? {
  // A clause that holds only a rider means the clause around it.
  around = if is_alone { @anchor.section } else { @section }
  match rider.target {
    :previous_sentence => @previous else if @completes_parent() { @anchor.parent } else { none }
    :this_clause => around else @previous
    :this_section => @anchor.section else around else @previous
    :clauses(_) => none
  }
}

// A rider with no target gets a part of its own, so that it's reported as passed over.
fn Builder.add_rider(edit self, rider: Rider, span: Span, target: Size?, walk: Walk) {
  part = target else @add_part(walk.parent, "")
  passage = Passage { span, purpose: :rider(rider.qualifier), part }
  @attach(part, passage)
  if rider.target is :clauses(ranges) {
    @cross_references.push(CrossReference { passage, home: walk.clause, ranges })
  }
}
