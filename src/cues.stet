// Small questions about a few words and their punctuation, which many stages ask. None of them
// needs to know how the tender is laid out.
import ./grammar { auxiliaries, conjunctions, determiners, prepositions }
import ./tokens { Span }
import ./words { Word, key_at, role_at }

pub fn within(words: [Word], span: Span) -> [Word] { words[span.start..span.end] }

pub fn has_obligation(text: [Word]) -> Bool { text.any(word => word.is_obligation()) }

pub fn has_comma(text: [Word]) -> Bool { text.any(word => word.key() == ",") }

pub fn starts_with_capital(text: [Word]) -> Bool { text.first()?.token.is_capitalized == true }

fn is_joiner(word: Word) -> Bool {
  not word.is_quoted and (word.key() is "," | ";" | "." or word.is_in(conjunctions))
}

// Leaves out the "; and" or the full stop that joins a span to what follows.
pub fn without_ending(words: [Word], span: Span) -> Span {
  var end = span.end
  while end > span.start and is_joiner(words[end - 1]) { end -= 1 }
  Span { start: span.start, end }
}

// As in "shall:", "shall:-" and "**shall:**".
pub fn follows_colon(words: [Word], at: Size) -> Bool {
  key_at(words, words[..at].find_last_where(word => word.key() is not "*" | "-") else -1) == ":"
}

// Whether some words end with a colon or a comma.
pub fn is_open_ended(words: [Word], text: Span) -> Bool {
  follows_colon(words, text.end) or key_at(words, text.end - 1) == ","
}

// Whether the words before `end` finish as a sentence, a lead-in or a list item does.
pub fn ends_item(words: [Word], end: Size) -> Bool {
  last = if conjunctions.has(key_at(words, end - 1)) { end - 2 } else { end - 1 }
  key_at(words, last) is "." | ";" | ":" | "-"
}

// Whether a comma or a semicolon comes before `at`, with at most an "and" after it.
pub fn ends_inline_item(words: [Word], at: Size) -> Bool {
  key_at(words, if conjunctions.has(key_at(words, at - 1)) { at - 2 } else { at - 1 }) is "," | ";"
}

// Whether the word before `at` needs another after it.
pub fn is_mid_phrase(words: [Word], at: Size) -> Bool {
  last = words.get(at - 1) else return false
  last.role is :obligation(_) | :negative | :qualifier(_)
    or last.key() is "," | ":" | ";" | "-" | "(" | "that" | "than"
    or (last.is_in(determiners) and not last.token.is_capitalized)
    or last.is_in(prepositions)
    or last.is_in(conjunctions)
    or last.is_in(auxiliaries)
}

// As "the following" and "as follows" do, and "the following day" doesn't.
pub fn points_forward(sentence: [Word]) -> Bool {
  for at, word in sentence {
    if word.key() is "follows" | "below" and key_at(sentence, at + 1) is "" | "." | ":" | "," {
      return true
    }

    is_time = key_at(sentence, at + 1) is "day" | "morning" | "week" | "month" | "year"
    if word.key() == "following" and key_at(sentence, at - 1) == "the" and not is_time {
      return true
    }
  }

  false
}

// Whether a party and an obligation word come next, as in "and the Contractor shall".
pub fn starts_demand(words: [Word], start: Size) -> Bool {
  var at = start
  while key_at(words, at) is "and" | "but" | "the" { at += 1 }
  role_at(words, at) is some(:party(_))
    and role_at(words, at + words[at].size) is some(:obligation(_))
}

// As "in which case" does, which goes on from the condition or the exception before it.
pub fn begins_sequel(words: [Word], at: Int) -> Bool {
  key_at(words, at) == "whereupon"
    or (key_at(words, at) == "in"
      and key_at(words, at + 1) == "which"
      and key_at(words, at + 2) is "case" | "event")
}

// As "except glass, steel and timber" does, and "except in winter, dig" doesn't.
pub fn names_things(words: [Word], at: Size) -> Bool {
  next = words.get(at + words[at].size) else return false
  words[at].is_exception()
    and words[at].key() is not "unless" | "without"
    and not next.is_qualifier()
    and (next.key() == "for" or not next.is_in(prepositions))
}
