// The phrases of a reading, which are the stretches between its commas and other separators.
import ./cues { is_mid_phrase }
import ./grammar {
  auxiliaries, conjunctions, determiners, is_adverb, is_present_participle, prepositions, pronouns,
  relatives,
}
import ./reading { Reading }
import ./tokens { Span }
import ./words { role_at }

// Whether the word at `at` is cut off from the one before, as an item is from its lead-in.
pub fn is_break(reading: Reading, at: Size) -> Bool {
  at > 0
    and (reading.depth(at) != reading.depth(at - 1)
      or reading.words[at].index != reading.words[at - 1].index + 1)
    and not extends_lead_in(reading, at)
}

pub fn starts_subheading(reading: Reading, at: Size) -> Bool {
  passage = reading.places[at].passage
  passage.is_subheading and reading.words[at].index == passage.span.start
}

pub fn is_in_subheading(reading: Reading, at: Size) -> Bool {
  reading.places.get(at) is some(place) and place.passage.is_subheading
}

// Returns the first position from `start` on that's in no subheading.
pub fn past_subheadings(reading: Reading, start: Size) -> Size {
  claim start <= result

  var at = start
  while is_in_subheading(reading, at) { at += 1 }
  at
}

// Each subheading reads on from an unfinished lead-in, as if it were the only one.
fn extends_lead_in(reading: Reading, at: Size) -> Bool {
  starts_subheading(reading, at)
    and not reading.places[at].passage.starts_sentence
    and (is_mid_phrase(reading.words, at) or reading.key(at - 1) == "*")
}

pub fn is_separator(reading: Reading, at: Size) -> Bool {
  not reading.places[at].is_aside
    and reading.key(at) is "," | ";" | ":" | "." | "-"
    and not is_inner_stop(reading, at)
    and not reading.words[at].is_limiting()  // A listed phrase may begin with a dash.
}

// A full stop with more of its sentence after it is an abbreviation's.
fn is_inner_stop(reading: Reading, at: Size) -> Bool {
  reading.key(at) == "." and reading.words[at].index + 1 < reading.places[at].passage.span.end
}

pub fn is_conjunction(reading: Reading, at: Size) -> Bool {
  not reading.places[at].is_aside
    and reading.words[at].is_in(conjunctions)
    and not reading.words[at].is_qualifier()
    and reading.words[at].role is not :inside
}

// Whether only punctuation comes before `at` in a span.
pub spec fn is_first_word(reading: Reading, span: Span, at: Int) -> Bool {
  span.start <= at < span.end <= reading.size()
    and not is_separator(reading, at)
    and every before in span.start..at { is_separator(reading, before) }
}

pub spec fn opens_with_not(reading: Reading, span: Span) -> Bool {
  any at in span.start..span.end {
    is_first_word(reading, span, at)
      and reading.words[at].role is :negative
      and reading.key(at) is "not" | "never"
      and not reading.places[at].is_aside
  }
}

pub fn phrases(reading: Reading, span: Span) -> List<Span> {
  claim every phrase in result { span.start <= phrase.start < phrase.end <= span.end }
  claim every phrase in result {
    every at in phrase.start..phrase.end { at < reading.size() and not is_separator(reading, at) }
  }

  claim every at in span.start..span.end {
    if is_first_word(reading, span, at) { result.size > 0 and result[0].start == at }
  }

  var found = List<Span>(), is_open = false
  for at in span.start..span.end {
    invariant if is_open { found.size > 0 and found[found.size - 1].end == at }

    if is_separator(reading, at) {
      is_open = false
    } else if is_open and not is_break(reading, at) {
      found[found.size - 1].end = at + 1
    } else {
      found.push(Span { start: at, end: at + 1 })
      is_open = true
    }
  }

  found
}

// Returns where a phrase's own words begin, after any "and", "then" or "promptly".
pub fn opening(reading: Reading, phrase: Span) -> Size {
  var at = phrase.start
  while at < phrase.end
      and not reading.words[at].is_qualifier()
      and (is_conjunction(reading, at) and reading.key(at) != "nor"
        or is_adverb(reading.key(at))
        or is_markup(reading, at)) {
    at += 1
  }

  at
}

// As in "**shall:**", "- [ ] dig" and "<u>not</u>".
fn is_markup(reading: Reading, at: Size) -> Bool {
  reading.key(at) is "*" | "_" | "[" | "]" | "<" | "/" | ">"
    or (reading.key(at - 1) is "<" | "/" and reading.key(at + 1) == ">")
}

// Whether a phrase says when, where or how, and so isn't a subject or a verb.
pub fn is_adverbial(reading: Reading, phrase: Span) -> Bool {
  at = opening(reading, phrase)
  if at == phrase.end { return true }

  word = reading.words[at]
  is_remark =
    is_present_participle(word.key()) and reading.key(phrase.end) == "," and word.role is :plain
  is_limit = word.key() is "no" | "not" and word.role is :plain and reading.key(at + 2) == "than"
  word.is_qualifier()
    or word.is_in(prepositions)
    or word.is_in(relatives)
    or word.key() == "("
    or is_remark
    or is_limit
}

pub fn starts_subject(reading: Reading, at: Int) -> Bool {
  determiners.has(reading.key(at))
    or pronouns.has(reading.key(at))
    or role_at(reading.words, at) is some(:party(_))
}

// If the words before `end` are a party, with or without a "the", returns where they start.
pub fn party_before(reading: Reading, end: Size) -> Size? {
  var at = end - 1
  while role_at(reading.words, at) is some(:inside) or reading.key(at) == "\"" { at -= 1 }
  if role_at(reading.words, at) is not some(:party(_)) { return none }
  if reading.key(at - 1) == "\"" { at -= 1 }
  Size.of(if determiners.has(reading.key(at - 1)) { at - 1 } else { at })
}

// Leaves out the punctuation and conjunctions at both ends.
pub fn trimmed(reading: Reading, span: Span) -> Span {
  claim span.start <= result.start and result.end <= span.end
  claim every at in span.start..span.end {
    if is_qualifier_at(reading, at) { result.has(at) and (at > span.start or result.start == at) }
  }

  var start = span.start, end = span.end
  while start < end and is_loose(reading, start) and reading.key(start) != "nor" { start += 1 }
  while end > start and is_loose(reading, end - 1) and not reading.opens_list(end - 1) { end -= 1 }
  Span { start, end }
}

pub spec fn is_qualifier_at(reading: Reading, at: Int) -> Bool {
  0 <= at < reading.words.size and reading.words[at].role is :qualifier(_)
}

fn is_loose(reading: Reading, at: Size) -> Bool {
  is_separator(reading, at) or is_conjunction(reading, at)
}

// False for "it rains the Contractor" and "are damaged", which have a verb of their own.
pub fn is_one_noun_phrase(reading: Reading, span: Span) -> Bool {
  for at in span.start..span.end {
    word = reading.words[at]
    before = reading.key(at - 1)
    is_linked = at == span.start
      or prepositions.has(before)
      or conjunctions.has(before)
      or determiners.has(before)
    is_second_subject = not is_linked and (word.is_in(determiners) or word.is_in(pronouns))
    if word.is_in(auxiliaries) or is_second_subject { return false }
    if at == span.end - 1 and is_conjunction(reading, at) { return false }
  }

  true
}
