// Quotes the source words from which an entry was assembled.
import json { Json }
import ./tokens { Span, Token }
import ./words { Word, are_in_order, is_whole_tender }

// Words that stand together on one line. `start` and `end` are byte offsets in the tender.
pub data Quotation { line: Size, column: Size, start: Size, end: Size, text: Text }

pub Quotation is Json

pub fn Quotation.cited(self) -> Text { "{@line}:{@column} \"{@text}\"" }

pub fn Quotation.has(self, word: Word) -> Bool {
  @start <= word.token.start and word.token.end <= @end
}

fn quotation(source: Str, first: Token, last: Token) -> Quotation {
  Quotation {
    line: first.line,
    column: first.column,
    start: first.start,
    end: last.end,
    text: source[first.start..last.end],
  }
}

pub fn quote(source: Str, words: [Word]) -> List<Quotation> {
  // Each quotation is the source's own bytes, at the offsets that it gives.
  claim every found in result { is_exact(source, found) }
  claim result.is_empty() == words.is_empty()
  claim if are_in_order(words) {
    every word in words { is_quoted_in(result, word) }
  }

  var quotations = List<Quotation>(), first = 0
  for at, word in words {
    invariant every open in first..min(at + 1, words.size) {
      words[open].index == words[first].index + open - first
    }

    invariant if are_in_order(words) {
      every done in 0..first { is_quoted_in(quotations, words[done]) }
    }

    is_last = not (words.get(at + 1) is some(next)
      and next.index == word.index + 1
      and next.token.line == word.token.line)
    if is_last {
      quotations.push(quotation(source, words[first].token, word.token))
      first = at + 1
    }
  }

  quotations
}

// Quotes the words of `span` that are on the same line as the one at `at`.
pub fn quote_line(source: Str, words: [Word], span: Span, at: Size) -> Quotation {
  claim is_exact(source, result)
  claim if is_whole_tender(words) { result.has(words[at]) }
  claim if span.has(at) {
    any start in span.start..=at { result.start == words[start].token.start }
  }

  line = words[at].token.line
  var first = at, last = at
  while first > span.start and words[first - 1].token.line == line { first -= 1 }
  while last + 1 < span.end and words[last + 1].token.line == line { last += 1 }
  quotation(source, words[first].token, words[last].token)
}

pub spec fn is_quoted_in(quotations: [Quotation], word: Word) -> Bool {
  any found in quotations { found.has(word) }
}

pub spec fn is_exact(source: Str, found: Quotation) -> Bool {
  found.start <= found.end <= source.size
    and found.text.bytes == source.bytes[found.start..found.end]
}
