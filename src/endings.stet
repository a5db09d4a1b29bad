// Finds an exception that ends a list but is laid out as part of an item, or as an item itself.
import ./grammar { is_adverb, prepositions }
import ./outline { Clause }
import ./provisions { has_obligation, within, without_ending }
import ./riders { is_named_rider, read_scope_rider }
import ./sentences { split_sentences }
import ./tokens { Span }
import ./words { Word, key_at }

pub type Ending =
  | closing(Span)   // It governs the whole list.
  | doubtful(Span)  // It governs the last item, and perhaps the others.

// A sentence that names its items leaves no doubt about the others, so the search goes on before
// it.
pub fn find_ending(words: [Word], clauses: [Clause], last_item: Size) -> Ending? {
  var pieces = copy clauses[last_item].body, is_nested = false, is_last_text = true
  while pieces.pop() is some(piece) {
    match piece {
      :title(_) | :subheading(_) => return none
      :clause(inner) => {
        pieces = copy clauses[inner].body
        is_nested = true
      }
      :text(paragraph) => {
        every_sentence = split_sentences(words, paragraph.span)
        sentences = every_sentence.filter(span => not names_its_items(within(words, span)))
        is_only_sentence = is_last_text and every_sentence.size == 1
        if not sentences.is_empty() {
          return ending_in(words, sentences, is_nested, is_only_sentence)
        }

        is_last_text = false
      }
    }
  }

  none
}

// `sentences` are what a list's last item ends with. `is_nested` says that they're in a list inside
// that item.
fn ending_in(words: [Word], sentences: [Span], is_nested: Bool, is_only_sentence: Bool) -> Ending? {
  last = without_ending(words, try sentences.last())
  if sentences.size > 1
      and not last.is_empty()
      and (is_proviso(words, last)
        or read_scope_rider(within(words, last), last.end - last.start) is not none) {
    return :doubtful(last)
  }

  sentence = without_ending(words, sentences[0])

  // These words close an inner list, by their layout, and the whole sentence ends with them.
  if words[sentence.start].token.starts_line() and words[sentence.start].is_qualifier() {
    return :doubtful(sentence)
  }

  var depth = 0
  for at in sentence.start + 1..sentence.end {
    if words[at - 1].key() == "(" { depth += 1 }
    if words[at - 1].key() == ")" { depth -= 1 }
    if depth > 0 or not (words[at].is_qualifier() or covers_every_item(words, at)) { continue }

    // "In each case in red" is about the nearest list.
    rest = Span { start: at, end: sentence.end }
    if is_nested and not within(words, rest).any(word => word.is_qualifier()) { continue }

    // "; but only if" is set off as "; only if" is.
    joint = words[..at].find_last_where(word => word.key() != "but" and not is_adverb(word.key()))
    before = key_at(words, joint else -1)
    is_set_off = before is "," | ";" or words[at].token.starts_line()
    is_closing =
      (is_set_off and covers_every_item(words, at)) or (before == ";" and is_proviso(words, rest))
    if is_closing and is_only_sentence { return :closing(rest) }

    // In "(c) dig, unless wet, a trench" and "(c) if asked, dig", it's the item's alone.
    is_trailing =
      not has_obligation(words, rest) and (names_things(words, at) or not has_comma(words, rest))
    if is_closing
        or (is_trailing
          and (is_exception(words[at]) or (is_set_off and words[at].is_qualifier()))) {
      return :doubtful(rest)
    }
  }

  none
}

fn names_its_items(text: [Word]) -> Bool {
  is_named_rider(text) or read_scope_rider(text, text.size)?.target is some(:clauses(_))
}

// As in "in each case" and "all unless".
fn covers_every_item(words: [Word], at: Size) -> Bool {
  is_in_each_case = key_at(words, at) == "in"
    and key_at(words, at + 1) is "each" | "every" | "either" | "all" | "both"
    and key_at(words, at + 2) is "case" | "cases"
  is_in_each_case
    or (key_at(words, at) == "all" and words.get(at + 1) is some(next) and next.is_qualifier())
}

fn is_exception(word: Word) -> Bool { word.role == :qualifier(:exception) }

fn has_comma(words: [Word], span: Span) -> Bool {
  within(words, span).any(word => word.key() == ",")
}

// As "except glass, steel and timber" does, and "except in winter, dig" doesn't.
fn names_things(words: [Word], at: Size) -> Bool {
  next = words.get(at + words[at].size) else return false
  is_exception(words[at])
    and words[at].key() is not "unless" | "without"
    and not next.is_qualifier()
    and (next.key() == "for" or not next.is_in(prepositions))
}

// Whether some words are an exception or a proviso, with no demand of their own after it.
fn is_proviso(words: [Word], span: Span) -> Bool {
  first = words[span.start]
  if first.is_qualifier() and first.key() is "provided" | "providing" { return true }
  is_exception(first) and not has_obligation(words, span)
}

// Returns the words of an item that's only an exception, such as "- except glass".
pub fn exception_item(words: [Word], item: Clause) -> Span? {
  :text(paragraph) = (try item.body.first()) else return none
  text = without_ending(words, paragraph.span)
  if text.is_empty() or not is_proviso(words, text) or has_obligation(words, item.span) {
    return none
  }

  // "Except:" introduces exceptions, but "unless told otherwise:" introduces demands.
  is_bare =
    text.end - text.start <= words[text.start].size + 2 and words[text.start].key() != "without"
  is_whole = if item.body.size > 1 {
    is_bare
  } else {
    names_things(words, text.start) or not has_comma(words, text)
  }

  if is_whole {
    without_ending(words, Span { start: text.start, end: item.span.end })
  } else {
    none
  }
}
