// Makes the parts for one sentence, and either shares its lists out or keeps them whole.
part of structure

// Returns the part that governs every entry from the sentence, which is where its riders go.
fn Builder.add_sentence(edit self, words: [Word], sentence: Sentence, anchor: Anchor) -> Size {
  whole = @add_part(anchor.parent, sentence.reference)
  part = @add_part(whole, sentence.reference)
  var has_items = false, closes_list = false
  for at, run in sentence.runs {
    passage = Passage {
      span: run.text,
      part,
      closes_list,
      starts_sentence: at == 0 and not anchor.is_item,
      is_subheading: run.subheading is not none,
    }

    closes_list = not run.items.is_empty()
      and (not has_items or has_obligation(within(words, run.text)))
      and @is_shared_out(words, run, passage)
    if closes_list {
      offers_choice = is_choice(words, @clauses, run)
      @parts[part].passages.push(Passage { ..passage, leads_in: true, offers_choice })
      @add_items(
        words,
        run.items,
        Anchor { ..anchor, parent: part, is_item: true },
        ends_sentence: at + 1 == sentence.runs.size,
      )
      if run.items.any(
        item => @anchors[item] is not none and not is_unused(words, @clauses[item])
      ) {
        has_items = true
      }

      if sentence.runs[at + 1..] is [after] { @doubt_wrapped_limit(words, run, after, part) }
    } else {
      passages = @whole_run(words, run, passage, is_last: at + 1 == sentence.runs.size)
      @parts[part].passages.extend(passages)
      if sentence.runs.size == 1 and not run.items.is_empty() {
        @add_provisos(words, run, passage, Anchor { ..anchor, parent: whole })
      }
    }
  }

  @parts[part].is_leaf = not has_items
  whole
}

// In "may dig, provided that: (a) it shall give notice", an item is a condition of the sentence,
// and a demand of its own too. `anchor` is the sentence's.
fn Builder.add_provisos(edit self, words: [Word], run: Run, lead_in: Passage, anchor: Anchor) {
  text = within(words, run.text)
  qualifier = text.last_where(word => word.is_qualifier()) else return
  if qualifier.key() is not "provided" | "providing" | "subject" | "on" | "under"
      or not has_obligation(within(words, run.text)) {
    return
  }

  part = @add_part(anchor.parent, copy @parts[lead_in.part].reference)
  @attach(part, Passage { ..lead_in, leads_in: true })
  for item in run.items {
    @anchors[item] = Anchor { ..anchor, parent: part, is_item: false }
  }
}

fn Builder.add_items(edit self, words: [Word], items: [Size], anchor: Anchor, ends_sentence: Bool) {
  part = anchor.list else anchor.parent
  last_item = items[items.size - 1]
  if @clauses[last_item].is_group() {
    is_joined = items.any(
      group => @clauses[group].body.any(
        piece => piece is :clause(item) and @ends_with_joint(words, item)
      )
    )
    for at, item in items {
      follows_joint = at > 0 and @ends_with_joint(words, items[at - 1])
      @anchors[item] = Anchor {
        ..anchor,
        joint: if follows_joint { :before_group } else if is_joined { :elsewhere } else { :absent },
        list: if item == last_item and ends_sentence { part } else { none },
      }
    }

    return
  }

  // After "; and", what looks like an exception is the next demand, with no comma in it.
  // A subheading doesn't change that, and for an item with a list any group's "and" will do.
  exceptions = List.filled_by(items.size, at => {
    item = @clauses[items[at]]
    is_demand = (at == 0 and anchor.joint is :before_group)
      or (item.body.size > 1 and anchor.joint is not :absent)
    if is_demand { none } else { exception_item(words, item) }
  })

  is_joined = exceptions[0] is none and items.any(item => @ends_with_joint(words, item))
  demands = if is_joined {
    items.size
  } else {
    (exceptions.find_last_where(span => span is none) else -1) + 1
  }

  for at, item in items {
    if exceptions[at] is some(span) and not is_joined {
      (purpose, owner): (Purpose, Size) = if at < demands {
        (:doubt, anchor.parent)
      } else {
        (:sentence, part)
      }

      @attach(owner, Passage { span, purpose, part, closes_list: true })
    } else {
      @anchors[item] = Anchor { ..anchor, joint: :absent }
    }
  }

  // With no demands in it, the list was only the end of its sentence.
  if demands == 0 {
    for edit passage in @parts[anchor.parent].passages { passage.leads_in = false }
  } else if ends_sentence and demands == items.size {
    @add_endings(words, last_item, anchor.parent, part)
  }
}

fn Builder.ends_with_joint(self, words: [Word], item: Size) -> Bool {
  key_at(words, @clauses[item].span.end - 1) is "and" | "or"
}

// `lead` is the part that the last item completes, and `part` governs the whole list.
fn Builder.add_endings(edit self, words: [Word], last_item: Size, lead: Size, part: Size) {
  for ending in find_endings(words, @clauses, last_item, @parts, lead) {
    match ending {
      :doubtful(span) => @add_doubt(part, span)
      :closing(span) => {
        @parts[part].passages.push(Passage { span, part, closes_list: true })
        cut_short(edit @clauses, last_item, span.start)
      }
    }
  }
}

// Whether each of a run's items is read on its own. `lead_in` is the run's text.
fn Builder.is_shared_out(self, words: [Word], run: Run, lead_in: Passage) -> Bool {
  if run.subheading is not none or lists_definitions(@clauses, run) { return true }

  above = lead_ins_before(@parts, lead_in.part, run.text.start)

  // The last item may end with the rest of the sentence, as in "(b) it snows, it shall stop".
  items = run.items[..max(run.items.size - 1, 1)]
  items_have_obligations = items.any(item => has_obligation(within(words, @clauses[item].span)))
  lead = Reading.of(words, above + [lead_in])
  if @clauses[items[0]].is_group() {
    groups_hold_demands(lead, items_have_obligations)
  } else {
    holds_demands(lead, items_have_obligations)
  }
}

// Returns the passages of a run whose list, if it has one, stays in the sentence.
fn Builder.whole_run(self, words: [Word], run: Run, text: Passage, is_last: Bool) -> List<Passage> {
  last_item =
    run.items.last() else return [Passage { ..text, span: without_ending(words, run.text) }]
  whole = Span { start: run.text.start, end: @clauses[last_item].span.end }
  text_end = if words[run.text.end - 1].token.is_word { run.text.end } else { run.text.end - 1 }

  // A sentence between the text and its list has entries of its own.
  between = Span { start: run.text.end, end: @clauses[run.items[0]].span.start }
  list_start = if has_obligation(within(words, between)) { between.end } else { text_end }
  follows_demand = has_obligation(within(words, run.text))
  list_end = resumption(words, last_paragraph(@clauses, last_item), follows_demand)
    else without_ending(words, whole).end
  end = if is_last { without_ending(words, whole).end } else { whole.end }
  passages: List<Passage> = [
    Passage { ..text, span: Span { start: whole.start, end: text_end } },
    Passage {
      span: Span { start: list_start, end: list_end },
      purpose: :kept_list,
      part: text.part,
    },
    Passage { span: Span { start: list_end, end }, part: text.part },
  ]
  passages.filter(passage => not passage.span.is_empty())
}

// Returns the comma in a kept list's last item after which the sentence goes on to its demand.
fn resumption(words: [Word], paragraph: Span?, follows_demand: Bool) -> Size? {
  span = try paragraph
  if split_sentences(words, span).size > 1 { return none }

  text = within(words, span)
  obligation = try text.find_where(word => word.is_obligation())
  comma = try text[..obligation].find_last_where(word => word.key() == ",")
  next = text[comma + 1]
  resumes = if follows_demand { next.is_in(conjunctions) } else { not next.is_in(relatives) }
  if resumes { span.start + comma } else { none }
}
