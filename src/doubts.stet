// Attaches words from nearby that may govern a part too. Its entries are then flagged "May also
// apply".
part of structure

// A later title may be only a page's header, under the condition in the clause's own.
fn Builder.doubt_first_title(edit self, words: [Word], first: Provision, part: Size) {
  if first is :title(span) and words[span.start].is_qualifier() {
    @attach(part, Passage { span, purpose: :doubt, part })
  }
}

// A page's header can pass for a subheading, and then its items are still under the one before.
fn Builder.doubt_subheading(edit self, words: [Word], subheading: Subheading, part: Size) {
  if not subheading.is_beside_page_number { return }

  previous = subheading.previous else return
  end = if words[previous.end - 1].key() == ":" { previous.end - 1 } else { previous.end }
  @attach(part, Passage { span: Span { ..previous, end }, purpose: :doubt, part })
}

// Finds the conditions and exceptions that an item would have had if no header had cut it off. Its
// entries are flagged with those that they lack.
fn Builder.doubt_lost_limits(edit self, words: [Word], item: ListedItem) {
  part = @clause_parts.get(item.clause) else return
  if item.closing is some(span) { @attach(part, Passage { span, purpose: :doubt, part }) }
  if item.lead_ins.is_empty() { return }

  own = Span { start: item.text.start, end: @clauses[item.clause].span.end }
  reading = Reading.of(words, below_lead_ins(item.lead_ins, own))
  for found in find_scopes(reading).flat_map(scope => find_qualifications(reading, scope)) {
    span = Span {
      start: reading.words[found.span.start].index,
      end: reading.words[found.span.end - 1].index + 1,
    }

    if not own.has(span.start) { @attach(part, Passage { span, purpose: :doubt, part }) }
  }
}

fn Builder.doubt_wrapped_limit(edit self, words: [Word], run: Run, after: Run, part: Size) {
  if not after.items.is_empty() { return }

  last_item = run.items[run.items.size - 1]
  span = find_wrapped_limit(words, @clauses, last_item, @parts, part, after.text) else return
  @add_doubt(part, span)
}

// An outer list may have the limit already, with closing words that have since been cut off.
fn Builder.add_doubt(edit self, part: Size, span: Span) {
  is_flagged = passages_for(@parts, part)
    .any(other => other.purpose is :doubt and other.span.start == span.start)
  if not is_flagged { @attach(part, Passage { span, purpose: :doubt, part }) }
}
