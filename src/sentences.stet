// Finds where sentences end.
import unicode
import ./cues { has_obligation }
import ./grammar { auxiliaries, conjunctions, determiners, pronouns, relatives, word_set }
import ./riders { find_release }
import ./terms { defines_term }
import ./tokens { Span }
import ./words { Word, key_at }

const abbreviations = word_set(
  "no nos cl para paras sec art ref fig vol approx min max incl excl etc mr mrs ms dr st ltd co inc plc a.m p.m"
)

// A letter after one of these is a label, and not someone's initial.
const labels = word_set("annex appendix schedule part form lot zone block gate type class grade")

// Whether a sentence ends with the word at `at`, which may be a bracket or a quotation mark.
pub fn ends_sentence(words: [Word], at: Size) -> Bool {
  is_closing_mark = words[at].key() is "\"" | "'" | ")" and words[at].token.gap is :touching
  stop = if is_closing_mark { at - 1 } else { at }
  if key_at(words, stop) is not "." | "!" | "?" or words[at].is_quoted { return false }

  next = words.get(at + 1) else return true
  if next.token.gap is :blank_line { return true }
  if next.token.gap is :touching and not next.token.is_word { return false }
  if is_closing_mark and next.token.is_word { return next.token.is_capitalized }

  if precedes_number(words, at) { return false }

  before = key_at(words, stop - 1)
  if before is "e.g" | "i.e" | "viz" | "cf" { return false }
  is_initial =
    before.size == 1 and before[0].is_letter() and not labels.has(key_at(words, stop - 2))
  if not is_initial and not abbreviations.has(before) { return true }

  // The full stop of an abbreviation may end the sentence too.
  next.token.is_capitalized and key_at(words, at + 2) != "." and may_begin_sentence(next)
}

const max_letters_before_number = 5

// As the full stop at `at` does in "Drg. 101", "Dwg. A-7" and "est. £40".
pub fn precedes_number(words: [Word], at: Size) -> Bool {
  if key_at(words, at) != "." or words.get(at + 1)?.token.gap is not some(:space) { return false }

  before = key_at(words, at - 1)
  if has_digit(before)
      or not (1 <= before.char_list().count(unicode.is_letter) <= max_letters_before_number) {
    return false
  }

  size = 1
    + (words[at + 2..].find_where(word => word.token.gap is not :touching) else words.size - at - 2)
  words[at + 1..].first_items(size).any(word => has_digit(word.key()))
}

fn has_digit(key: Str) -> Bool { key.bytes.any(byte => byte.is_digit()) }

// How many words are searched on each side of such a full stop.
const reach = 60

// Whether such a full stop comes between a statement, which began at `start`, and a new demand. The
// statement has no entry to flag, and would swallow the demand or change its kind.
pub fn ends_statement(words: [Word], start: Size, at: Size) -> Bool {
  if start >= at or not precedes_number(words, at) { return false }

  rest = words[at + 1..].first_items(reach)
  head = rest.find_where(word => word.is_obligation() or word.key() == ".") else return false
  if not rest[head].is_obligation() { return false }

  text = words[start..at].first_items(reach)
  front = rest[..head]
  if defines_term(text) or find_release(text) is not none { return begins_demand(front) }

  // As "No fee is due" does, and "No work that is shown on Drg" doesn't.
  text.any(word => word.key() is "is" | "are")
    and not text.any(word => word.is_obligation() or joins_phrases(word))
    and not front.any(joins_phrases)
}

// Whether the words from a number to an obligation word may begin a sentence. "101, and", "300 mm
// and" and "101 that the Contractor" go on with the one before.
fn begins_demand(front: [Word]) -> Bool {
  last_link =
    front.last_where(word => joins_phrases(word) or word.is_in(auxiliaries)) else return true
  not (key_at(front, 1) == "," or conjunctions.has(key_at(front, 1)))
    and not front[front.size - 1].is_in(conjunctions)
    and not (last_link.is_qualifier() or last_link.is_in(relatives))
}

fn joins_phrases(word: Word) -> Bool {
  word.key() is "," | ";" | ":"
    or word.is_qualifier()
    or word.is_in(relatives)
    or word.is_in(conjunctions)
}

pub fn split_sentences(words: [Word], span: Span) -> List<Span> {
  var sentences = List<Span>(), start = span.start
  for at in span.start..span.end {
    if at + 1 == span.end
        or (ends_sentence(words, at) and not is_abbreviated(words, start, at))
        or ends_statement(words, start, at) {
      sentences.push(Span { start, end: at + 1 })
      start = at + 1
    }
  }

  sentences
}

// As long as "Messrs".
const max_abbreviation_size = 6
const max_condition_words = 40

// Whether the full stop at `at` is an unlisted abbreviation's, since the sentence that began at
// `start` plainly goes on.
fn is_abbreviated(words: [Word], start: Size, at: Size) -> Bool {
  if at == start or words[at].key() != "." { return false }
  first = words[start]
  last = words[at - 1]
  next = words[at + 1]
  if next.token.gap is :blank_line or not (last.token.is_word and next.token.is_word) {
    return false
  }

  // A writer who began this sentence with a capital would begin the next with one, unless its
  // subject is a word such as "pH".
  is_lower = not next.token.is_capitalized and not next.token.is_number()
  if is_lower and first.token.is_capitalized and not next.token.starts_line() {
    return not (words.get(at + 2) is some(verb)
      and verb.is_obligation()
      and has_obligation(words[start..at]))
  }

  // "Unless the U.K." still needs the end of its condition.
  is_short_name = last.token.is_capitalized and last.key().size <= max_abbreviation_size
  first.is_qualifier()
    and (is_lower or (is_short_name and not may_begin_sentence(next)))
    and words[at + 1..].first_items(max_condition_words).first_where(ends_condition) is some(end)
    and not end.is_obligation()
    and not words[start..at].any(word => word.is_obligation() or word.key() == ",")
}

fn ends_condition(word: Word) -> Bool {
  word.key() is "," | ":" or word.role is :obligation(_) | :party(_)
}

fn may_begin_sentence(word: Word) -> Bool {
  word.is_in(determiners) or word.is_in(pronouns) or word.role is :party(_) | :qualifier(_)
}
