// Quotes the source words from which an entry was assembled.
import json { Json }
import ./tokens { Token }
import ./words { Word }

// Words that stand together on one line. `start` and `end` are byte offsets in the tender.
pub data Quotation { line: Size, column: Size, start: Size, end: Size, text: Text }

pub Quotation is Json

pub fn Quotation.cited(self) -> Text { "{@line}:{@column} \"{@text}\"" }

fn quotation(source: Str, first: Token, last: Token) -> Quotation {
  Quotation {
    line: first.line,
    column: first.column,
    start: first.start,
    end: last.end,
    text: source[first.start..last.end],
  }
}

pub fn quote(source: Str, words: [Word]) -> List<Quotation> {
  var quotations = List<Quotation>(), first = 0
  for at, word in words {
    is_last = not (words.get(at + 1) is some(next)
      and next.index == word.index + 1
      and next.token.line == word.token.line)
    if is_last {
      quotations.push(quotation(source, words[first].token, word.token))
      first = at + 1
    }
  }

  quotations
}
