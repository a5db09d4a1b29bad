// Finds the tokens that stand between quotation marks.
import ./tokens { Token }

// Returns a flag for each token. Only a pair of marks counts, so a mark that's never closed can't
// hide the duties after it.
pub fn find_quoted(tokens: [Token]) -> List<Bool> {
  var is_quoted = List.filled(tokens.size, false)
  for mark in ["\"", "'"] {
    var openings = List<Size>(), line_start = 0
    for at, token in tokens {
      if token.starts_line() { line_start = at }
      if ends_open_quotations(tokens, at, mark) { openings.clear() }
      if token.key != mark { continue }

      if is_opening(tokens, at) {
        openings.push(at)
      } else if openings.last() is some(opening) {
        if opening < line_start and is_inch_mark(tokens, at) { continue }
        is_quoted[opening + 1..at].fill(true)
        openings.truncate(openings.size - 1)
      }
    }
  }

  is_quoted
}

// No quotation runs on into the next numbered clause. A single mark is often an apostrophe, so it
// doesn't reach past the end of a paragraph either.
fn ends_open_quotations(tokens: [Token], at: Size, mark: Str) -> Bool {
  token = tokens[at]
  follows_sentence = at > 0 and tokens[at - 1].key == "." and token.starts_line()
  follows_sentence and (token.is_number() or token.key == "#" or mark == "'")
}

fn is_opening(tokens: [Token], at: Size) -> Bool {
  follows_gap = tokens[at].gap is not :touching
    or (at > 0 and tokens[at - 1].key is "(" | "[" | "-" | ":" | "*" | "_" | "\"" | "'")
  follows_gap
    and tokens.get(at + 1) is some(next)
    and next.gap is :touching
    and next.key is not "." | "," | ";" | ":" | ")"
}

// As in 6" pipes.
fn is_inch_mark(tokens: [Token], at: Size) -> Bool {
  tokens[at - 1].is_number()
    and tokens.get(at + 1) is some(next)
    and next.is_word
    and not next.starts_line()
    and next.key is not "and" | "or" | "means"
}
