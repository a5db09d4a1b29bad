// A definition of a quoted term demands nothing, whatever obligation words it uses.
import ./cues { has_obligation, starts_demand, within }
import ./grammar { word_set }
import ./outline { Clause }
import ./provisions { Sentence, provisions_of }
import ./terms { describes, follows_term, term_reach, says_means }
import ./tokens { Span }
import ./words { Word, key_at }

// Turns each obligation word in a definition into a mention.
pub fn mark_definitions(edit words: List<Word>, clauses: [Clause]) {
  // It changes nothing else.
  claim words.size == (old words).size
  claim every at in 0..words.size {
    words[at] == (old words)[at]
      or ((old words)[at].is_obligation()
        and words[at] == Word { ..(old words)[at], role: :mention(:defined) }
        and any span in all_definitions(old words, clauses) { span.has(at) })
  }

  // No obligation word is left in the rest of a sentence that defines a term.
  claim every sentence in all_sentences(old words, clauses) {
    every start in 0..words.size {
      if opens_definition(old words, sentence, start) {
        every at in start..sentence.span.end { at < words.size and not words[at].is_obligation() }
      }
    }
  }

  mark_spans(edit words, all_definitions(words, clauses))
}

fn mark_spans(edit words: List<Word>, spans: [Span]) {
  claim words.size == (old words).size
  claim every span in spans { span.end <= words.size }
  claim every at in 0..words.size {
    words[at]
      == if (old words)[at].is_obligation() and spans.any(span => span.has(at)) {
        Word { ..(old words)[at], role: :mention(:defined) }
      } else {
        (old words)[at]
      }
  }

  for span in spans {
    for edit word in words[span.start..span.end] {
      if word.is_obligation() { word.role = :mention(:defined) }
    }
  }
}

// Whether `"Works" means` has its verb at `at`, or a line in a list of definitions starts there. A
// bracket or a semicolon could end the definition early.
spec fn opens_definition(words: [Word], sentence: Sentence, at: Int) -> Bool {
  run = sentence.runs.first() else return false
  text = run.text
  if not (text.start <= at < text.end <= words.size) { return false }

  has_verb = at > max(text.start, 1)
    and words[at - 2].is_quoted
    and words[at - 1].key() is "\"" | "'"
    and not words[at - 1].is_quoted
    and words[at].key() == "means"
    and key_at(words, at + 1) != "of"
  (has_verb or (sentence.is_definition and at == text.start)) and runs_to_end(words, sentence, at)
}

spec fn runs_to_end(words: [Word], sentence: Sentence, start: Int) -> Bool {
  run = sentence.runs.first() else return false
  text = run.text
  text.start <= start <= text.end <= words.size
    and (every at in sentence.span.start..start { words[at].key() != "(" })
    and every at in text.start..text.end { words[at].key() != ";" }
}

fn all_sentences(words: [Word], clauses: [Clause]) -> List<Sentence> {
  claim every index in 0..clauses.size {
    every provision in provisions_of(words, clauses, index) {
      if provision is :sentence(sentence) { result.has(sentence) }
    }
  }

  var sentences = List<Sentence>()
  for index in 0..clauses.size {
    for provision in take provisions_of(words, clauses, index) {
      if take provision is :sentence(sentence) { sentences.push(sentence) }
    }
  }

  sentences
}

fn all_definitions(words: [Word], clauses: [Clause]) -> List<Span> {
  claim every sentence in all_sentences(words, clauses) {
    covers_definitions(words, sentence, result)
  }

  all_sentences(words, clauses).flat_map(sentence => find_definitions(words, sentence))
}

spec fn covers_definitions(words: [Word], sentence: Sentence, spans: [Span]) -> Bool {
  every at in 0..words.size {
    if opens_definition(words, sentence, at) {
      any span in spans { span.start <= at and span.end == sentence.span.end }
    }
  }
}

// Whether a sentence is a definition and nothing else. Its words have to be marked already.
pub fn is_definition(words: [Word], sentence: Sentence) -> Bool {
  not has_obligation(within(words, sentence.span))
    and find_definitions(words, sentence).first() is some(span)
    and span.end == sentence.span.end
    and is_lead_of_definition(words[sentence.span.start..span.start])
}

// Each span starts after its term, unless the sentence is a definition by its place.
fn find_definitions(words: [Word], sentence: Sentence) -> List<Span> {
  claim covers_definitions(words, sentence, result)

  // A sentence with no quoted term hides no demand.
  claim every span in result { sentence.is_definition or follows_term(words, span.start) }

  var found = List<Span>()
  text = sentence.runs[0].text
  if sentence.is_definition {
    found.push(Span { ..text, end: end_of_definition(words, sentence, text.start) })
  }

  first_obligation =
    within(words, text).first_where(word => word.is_obligation())?.index else text.end
  for at in text.start + 1..text.end {
    invariant every span in found {
      text.start <= span.start < at
        and (not runs_to_end(words, sentence, span.start) or span.end == sentence.span.end)
    }

    invariant every start in 0..at {
      if opens_definition(words, sentence, start) {
        any span in found { span.start <= start and span.end == sentence.span.end }
      }
    }

    if not follows_term(words, at) or (found.last() is some(open) and open.has(at)) { continue }

    is_first =
      at <= first_obligation and is_lead_of_definition(words[text.start..at].last_items(term_reach))
    if says_means(words[at..text.end].first_items(term_reach), is_first)
        or (is_first and describes(words, at)) {
      found.push(Span { start: at, end: end_of_definition(words, sentence, at) })
    }
  }

  found
}

const documents =
  word_set("tender contract agreement document specification conditions schedule section clause")

// Whether these words, which end with a term, are like `In this tender, the term "A" or "B"`.
// The comma may be left out.
fn is_lead_of_definition(words: [Word]) -> Bool {
  comma = words.find_last_where(word => word.key() is "," | ":" and not word.is_quoted) else -1
  this = words.find_last_where(word => word.key() is "this" | "these")
  start = if this is some(at) and documents.has(key_at(words, at + 1)) {
    max(comma, at + 1)
  } else {
    comma
  }

  words[start + 1..].all(
    word => word.is_quoted
      or not word.token.is_word
      or word.key() is "the" | "a" | "an" | "term" | "terms" | "word" | "words" | "expression"
        | "or" | "and" | "reference" | "references" | "to"
  )
}

// A definition ends with its sentence, with the brackets around it, or where a party takes over
// after a semicolon.
fn end_of_definition(words: [Word], sentence: Sentence, start: Size) -> Size {
  claim if runs_to_end(words, sentence, start) { result == sentence.span.end }

  var depth = 0
  is_bracketed = words[sentence.span.start..start].count(word => word.key() == "(")
    > words[sentence.span.start..start].count(word => word.key() == ")")
  for at in start..sentence.runs[0].text.end {
    if words[at].is_quoted { continue }
    if words[at].key() == "(" { depth += 1 }
    if words[at].key() == ")" { depth -= 1 }
    if is_bracketed and depth < 0 { return at }
    if words[at].key() == ";" and starts_demand(words, at + 1) { return at }
  }

  sentence.span.end
}
