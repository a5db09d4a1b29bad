// Recognizes a quoted term, and the words after it that define it.
import ./words { Word, key_at }

// How many words around a term are searched for those that define it.
pub const term_reach = 40

// Whether a closing quotation mark comes before `at`, with at most Markdown's asterisks between.
pub fn follows_term(words: [Word], at: Size) -> Bool {
  claim if at > 1 and words[at].key() != "*" and words[at - 1].key() != "*" {
    result == (words[at - 2].is_quoted and not words[at - 1].is_quoted)
  }

  if words[at].key() == "*" { return false }
  mark = words[..at].find_last_where(word => word.key() != "*") else return false
  mark > 0 and words[mark - 1].is_quoted and not words[mark].is_quoted
}

// Whether the words after a term that begins its sentence would define it anywhere.
pub fn has_defining_verb(rest: [Word]) -> Bool {
  not rest.is_empty()
    and (says_means(rest.first_items(term_reach), is_first: true) or describes(rest, 0))
}

// Whether a sentence has a term with such words after it.
pub fn defines_term(text: [Word]) -> Bool {
  for at in 1..text.size {
    if follows_term(text, at) { return has_defining_verb(text[at..]) }
  }

  false
}

// At the start of a sentence, words may come between, as in `"Site", for Lot 2, means`.
pub fn says_means(rest: [Word], is_first: Bool) -> Bool {
  claim if key_at(rest, 0) == "means" and key_at(rest, 1) != "of" { result }

  for at, word in rest {
    verb = if word.key() is "shall" | "will" { at + 1 } else { at }
    next = key_at(rest, verb + 1)
    is_defining = match key_at(rest, verb) {
      "means" | "mean" =>
        next != "of" and key_at(rest, verb - 1) is not "by" | "any" | "other" | "no"
      "has" | "have" | "bears" | "bear" =>
        rest[verb..].first_items(4).any(later => later.key() is "meaning" | "meanings")
      "refers" | "refer" => next == "to"
      "is" | "are" | "be" => next is "defined" | "construed" | "meant"
      else => false
    }

    if is_defining { return true }
    if not is_first or word.is_obligation() { return false }
  }

  false
}

// These words define a term only if it begins the sentence.
pub fn describes(words: [Word], at: Size) -> Bool {
  if words[at].is_obligation() {
    is_deemed = key_at(words, at + 1) == "be"
      and key_at(words, at + 2) is "deemed" | "taken" | "understood"
      and key_at(words, at + 3) == "to"
    return key_at(words, if is_deemed { at + 4 } else { at + 1 }) is "include" | "mean"
  }

  words[at].key() is "includes" | "include" | "is" | "are" | "denotes" | "signifies" | ":" | "-"
    | "="
}
