// Finds an exception that ends a list but is laid out as part of an item, or as an item itself.
import ./cues { has_comma, has_obligation, names_things, within, without_ending }
import ./grammar { conjunctions, is_adverb, prepositions }
import ./outline { Clause }
import ./own_limits { is_own_limit }
import ./parts { Part, Passage, below_lead_ins, lead_ins_before }
import ./reading { Reading }
import ./riders { find_release, is_named_rider, read_scope_rider }
import ./scope { find_scopes }
import ./sentences { split_sentences }
import ./tokens { Span }
import ./words { Word, key_at }

pub type Ending =
  | closing(Span)   // It governs the whole list.
  | doubtful(Span)  // It governs the last item, and perhaps the others.

// What a list's last item ends with, which may be in a list inside that item.
data Tail {
  sentences: List<Span>,
  lead_ins: List<Span>,  // Those of the inner lists that it's in.
  is_nested: Bool,
  starts_sentence: Bool,  // Other words of its clause come before it.
  is_only_sentence: Bool,
}

// `lead` is the part that the list's items complete.
pub fn find_endings(
  words: [Word],
  clauses: [Clause],
  last_item: Size,
  parts: [Part],
  lead: Size,
) -> List<Ending> {
  tail = find_tail(words, clauses, last_item) else return []
  last = without_ending(words, tail.sentences[tail.sentences.size - 1])
  has_afterthought = tail.sentences.size > 1 and not last.is_empty()
  if has_afterthought
      and (is_only_limit(words, last)
        or read_scope_rider(within(words, last), last.end - last.start) is not none) {
    return [:doubtful(last)]
  }

  sentence = without_ending(words, tail.sentences[0])
  Limits { candidates, doubtful, closing } = find_limits(words, sentence, tail)
  first = if candidates.is_empty() {
    none
  } else {
    above = lead_ins_before(parts, lead, clauses[last_item].span.start)
    first_doubtful(words, above + tail.passages(sentence, depth: parts.size), candidates)
  }

  var endings = List<Ending>()
  if (first else doubtful) is some(start) { endings.push(:doubtful(Span { ..sentence, start })) }
  if closing is some(start) { endings.push(:closing(Span { ..sentence, start })) }
  if has_afterthought and limits_despite_obligation(words, last) { endings.push(:doubtful(last)) }
  endings
}

// The words after a list may be only the rest of its last item, if a line with no indent was
// wrapped at a comma. Returns a limit in that item that would then be flagged.
pub fn find_wrapped_limit(
  words: [Word],
  clauses: [Clause],
  last_item: Size,
  parts: [Part],
  lead: Size,
  after: Span,
) -> Span? {
  first = words[after.start]
  if key_at(words, after.start - 1) != ","
      or first.role is not :plain
      or first.is_in(prepositions)
      or covers_every_item(words, after.start)
      or (first.is_in(conjunctions) and has_obligation(within(words, after))) {
    return none
  }

  tail = try find_tail(words, clauses, last_item)
  sentence = without_ending(words, Span { ..after, start: tail.sentences[0].start })
  candidates = find_limits(words, sentence, tail).candidates.filter(at => at < after.start)
  above = lead_ins_before(parts, lead, clauses[last_item].span.start)
  start = try first_doubtful(words, above + tail.passages(sentence, depth: parts.size), candidates)
  Span { ..sentence, start }
}

// Returns one of its sentences after the lead-ins, as if they had parts from `depth` on.
fn Tail.passages(self, sentence: Span, depth: Size) -> List<Passage> {
  below_lead_ins(@lead_ins, sentence, depth, @starts_sentence)
}

// A sentence that names its items leaves no doubt about the others, so the search goes on before
// it.
fn find_tail(words: [Word], clauses: [Clause], last_item: Size) -> Tail? {
  var pieces = copy clauses[last_item].body, is_nested = false, is_last_text = true
  var lead_ins = List<Span>()
  while pieces.pop() is some(piece) {
    match piece {
      :title(_) | :subheading(_) => return none
      :clause(inner) => {
        if pieces.last_where(earlier => earlier is :text(_)) is some(:text(paragraph))
            and split_sentences(words, paragraph.span).last() is some(lead_in) {
          lead_ins.push(lead_in)
        }

        pieces = copy clauses[inner].body
        is_nested = true
      }
      :text(paragraph) => {
        every_sentence = split_sentences(words, paragraph.span)
        sentences = every_sentence.filter(span => not names_its_items(within(words, span)))
        if not sentences.is_empty() {
          return Tail {
            sentences,
            lead_ins,
            is_nested,
            starts_sentence: not pieces.is_empty(),
            is_only_sentence: is_last_text and every_sentence.size == 1,
          }
        }

        is_last_text = false
      }
    }
  }

  none
}

// Where a sentence's conditions and exceptions start, if they may reach the other items.
data Limits {
  candidates: List<Size> = [],  // Any of these may still be the item's own.
  doubtful: Size? = none,
  closing: Size? = none,
}

fn find_limits(words: [Word], sentence: Span, tail: Tail) -> Limits {
  // These words close an inner list, by their layout, and the whole sentence ends with them.
  if words[sentence.start].token.starts_line() and words[sentence.start].is_qualifier() {
    return Limits { doubtful: sentence.start }
  }

  var candidates = List<Size>(), may_close = tail.is_only_sentence, depth = 0
  for at in sentence.start + 1..sentence.end {
    if words[at - 1].key() == "(" { depth += 1 }
    if words[at - 1].key() == ")" { depth -= 1 }
    if depth > 0 or not (words[at].is_qualifier() or covers_every_item(words, at)) { continue }

    // "In each case in red" is about the nearest list.
    rest = Span { start: at, end: sentence.end }
    if tail.is_nested and not within(words, rest).any(word => word.is_qualifier()) { continue }

    // "; but only if" is set off as "; only if" is.
    joint = words[..at].find_last_where(word => word.key() != "but" and not is_adverb(word.key()))
    before = key_at(words, joint else -1)
    is_set_off = before is "," | ";" or words[at].token.starts_line()
    is_closing = (is_set_off and covers_every_item(words, at))
      or (before == ";" and is_only_limit(words, rest))
    if is_closing and may_close { return Limits { candidates, closing: at } }
    if is_closing { return Limits { candidates, doubtful: at } }

    if words[at].is_exception() or (is_set_off and words[at].is_qualifier()) {
      candidates.push(at)

      // In "unless wet; except in June", what looks like closing words may be part of the limit.
      if may_close and runs_to_end(words, rest) { may_close = false }
    }
  }

  Limits { candidates }
}

fn runs_to_end(words: [Word], limit: Span) -> Bool {
  (names_things(words, limit.start) or not has_comma(within(words, limit)))
    and not has_obligation(within(words, limit))
}

// Returns the first of some limits that isn't plainly its item's own. They're in the last passage.
fn first_doubtful(words: [Word], passages: [Passage], limits: [Size]) -> Size? {
  reading = Reading.of(words, passages)
  scopes = find_scopes(reading)
  shift = passages[passages.size - 1].span.end - reading.size()
  limits.first_where(at => not is_own_limit(reading, scopes, at - shift))
}

// As the sentences "Unless the Employer shall object" and "This does not apply on Sundays, when the
// Employer shall do so" do.
fn limits_despite_obligation(words: [Word], sentence: Span) -> Bool {
  text = within(words, sentence)
  if text[0].is_exception() {
    passage = Passage { span: sentence, part: 0 }
    return first_doubtful(words, [passage], [sentence.start]) is not none
  }

  verb = find_release(text) else return false
  end = verb + (text[verb..].find_where(word => word.is_obligation()) else return false)
  read_scope_rider(text[..end], end) is some(rider) and rider.target is not :clauses(_)
}

fn names_its_items(text: [Word]) -> Bool {
  is_named_rider(text) or read_scope_rider(text, text.size)?.target is some(:clauses(_))
}

// As in "in each case" and "all unless".
fn covers_every_item(words: [Word], at: Size) -> Bool {
  is_in_each_case = key_at(words, at) == "in"
    and key_at(words, at + 1) is "each" | "every" | "either" | "all" | "both"
    and key_at(words, at + 2) is "case" | "cases"
  is_in_each_case
    or (key_at(words, at) == "all" and words.get(at + 1) is some(next) and next.is_qualifier())
}

// Whether some words are an exception or a proviso, with no demand of their own after it.
fn is_only_limit(words: [Word], span: Span) -> Bool {
  first = words[span.start]
  if first.is_qualifier() and first.key() is "provided" | "providing" { return true }
  first.is_exception() and not has_obligation(within(words, span))
}

// Returns the words of an item that's only an exception, such as "- except glass".
pub fn exception_item(words: [Word], item: Clause) -> Span? {
  :text(paragraph) = (try item.body.first()) else return none
  text = without_ending(words, paragraph.span)
  if text.is_empty() or not is_only_limit(words, text) or has_obligation(within(words, item.span)) {
    return none
  }

  // "Except:" introduces exceptions, but "unless told otherwise:" introduces demands.
  is_bare =
    text.end - text.start <= words[text.start].size + 2 and words[text.start].key() != "without"
  is_whole = if item.body.size > 1 {
    is_bare
  } else {
    names_things(words, text.start) or not has_comma(within(words, text))
  }

  if is_whole {
    without_ending(words, Span { start: text.start, end: item.span.end })
  } else {
    none
  }
}
