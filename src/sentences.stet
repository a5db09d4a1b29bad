// Finds where sentences end.
import ./grammar { determiners, pronouns, word_set }
import ./tokens { Span }
import ./words { Word, key_at }

const abbreviations = word_set(
  "no nos cl para paras sec art ref fig vol approx min max incl excl etc mr mrs ms dr st ltd co inc plc a.m p.m"
)

// A letter after one of these is a label, and not someone's initial.
const labels = word_set("annex appendix schedule part form lot zone block gate type class grade")

// Whether a sentence ends with the word at `at`, which may be a bracket or a quotation mark.
pub fn ends_sentence(words: [Word], at: Size) -> Bool {
  is_closing_mark = words[at].key() is "\"" | "'" | ")" and words[at].token.gap is :touching
  stop = if is_closing_mark { at - 1 } else { at }
  if key_at(words, stop) is not "." | "!" | "?" or words[at].is_quoted { return false }

  next = words.get(at + 1) else return true
  if next.token.gap is :blank_line { return true }
  if next.token.gap is :touching and not next.token.is_word { return false }
  if is_closing_mark and next.token.is_word { return next.token.is_capitalized }

  before = key_at(words, stop - 1)
  if before is "e.g" | "i.e" | "viz" | "cf" { return false }
  is_initial =
    before.size == 1 and before[0].is_letter() and not labels.has(key_at(words, stop - 2))
  if not is_initial and not abbreviations.has(before) { return true }

  // The full stop of an abbreviation may end the sentence too.
  next.token.is_capitalized
    and key_at(words, at + 2) != "."
    and (next.is_in(determiners) or next.is_in(pronouns) or next.role is :party(_) | :qualifier(_))
}

pub fn split_sentences(words: [Word], span: Span) -> List<Span> {
  var sentences = List<Span>(), start = span.start
  for at in span.start..span.end {
    if at + 1 == span.end or ends_sentence(words, at) {
      sentences.push(Span { start, end: at + 1 })
      start = at + 1
    }
  }

  sentences
}
