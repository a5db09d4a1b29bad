// Finds where sentences end.
import ./grammar { determiners, pronouns, word_set }
import ./tokens { Span }
import ./words { Word, key_at }

const abbreviations = word_set(
  "no nos cl para paras sec art ref fig vol approx min max incl excl etc mr mrs ms dr st ltd co inc plc a.m p.m"
)

// A letter after one of these is a label, and not someone's initial.
const labels = word_set("annex appendix schedule part form lot zone block gate type class grade")

// Whether a sentence ends with the word at `at`, which may be a bracket or a quotation mark.
pub fn ends_sentence(words: [Word], at: Size) -> Bool {
  is_closing_mark = words[at].key() is "\"" | "'" | ")" and words[at].token.gap is :touching
  stop = if is_closing_mark { at - 1 } else { at }
  if key_at(words, stop) is not "." | "!" | "?" or words[at].is_quoted { return false }

  next = words.get(at + 1) else return true
  if next.token.gap is :blank_line { return true }
  if next.token.gap is :touching and not next.token.is_word { return false }
  if is_closing_mark and next.token.is_word { return next.token.is_capitalized }

  before = key_at(words, stop - 1)
  if before is "e.g" | "i.e" | "viz" | "cf" { return false }
  is_initial =
    before.size == 1 and before[0].is_letter() and not labels.has(key_at(words, stop - 2))
  if not is_initial and not abbreviations.has(before) { return true }

  // The full stop of an abbreviation may end the sentence too.
  next.token.is_capitalized and key_at(words, at + 2) != "." and may_begin_sentence(next)
}

pub fn split_sentences(words: [Word], span: Span) -> List<Span> {
  var sentences = List<Span>(), start = span.start
  for at in span.start..span.end {
    if at + 1 == span.end or (ends_sentence(words, at) and not is_abbreviated(words, start, at)) {
      sentences.push(Span { start, end: at + 1 })
      start = at + 1
    }
  }

  sentences
}

// As long as "Messrs".
const max_abbreviation_size = 6
const max_condition_words = 40

// Whether the full stop at `at` is an unlisted abbreviation's, since the sentence that began at
// `start` plainly goes on.
fn is_abbreviated(words: [Word], start: Size, at: Size) -> Bool {
  if at == start or words[at].key() != "." { return false }
  first = words[start]
  last = words[at - 1]
  next = words[at + 1]
  if next.token.gap is :blank_line or not (last.token.is_word and next.token.is_word) {
    return false
  }

  // A writer who began this sentence with a capital would begin the next with one, unless its
  // subject is a word such as "pH".
  is_lower = not next.token.is_capitalized and not next.token.is_number()
  if is_lower and first.token.is_capitalized and not next.token.starts_line() {
    return not (words.get(at + 2) is some(verb)
      and verb.is_obligation()
      and words[start..at].any(word => word.is_obligation()))
  }

  // "Unless the U.K." still needs the end of its condition.
  is_short_name = last.token.is_capitalized and last.key().size <= max_abbreviation_size
  first.is_qualifier()
    and (is_lower or (is_short_name and not may_begin_sentence(next)))
    and words[at + 1..].first_items(max_condition_words).first_where(ends_condition) is some(end)
    and not end.is_obligation()
    and not words[start..at].any(word => word.is_obligation() or word.key() == ",")
}

fn ends_condition(word: Word) -> Bool {
  word.key() is "," | ":" or word.role is :obligation(_) | :party(_)
}

fn may_begin_sentence(word: Word) -> Bool {
  word.is_in(determiners) or word.is_in(pronouns) or word.role is :party(_) | :qualifier(_)
}
