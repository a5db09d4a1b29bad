// Splits text into words and punctuation marks. Each token remembers where it stood, so that later
// stages can work on tokens alone and still quote the source exactly.
import unicode

// What separates a token from the one before it.
pub type Gap = touching | space | line_break | blank_line

pub data Token {
  key: Text,    // The spelling that's compared: lower case, with one form of each quote and dash.
  start: Size,  // This and `end` are byte offsets.
  end: Size,
  line: Size,  // This and `column` count from 1. A column is one character.
  column: Size,
  indent: Size,  // How far from the margin the token appears, once tabs are expanded.
  gap: Gap,
  is_word: Bool,
  is_capitalized: Bool,
  ends_in_capital: Bool,  // Its last letter is one, as in "2.5A".
  emphasis: Size,  // How many of Markdown's marks for bold or italic text it begins with.
  follows_page_number: Bool,  // One such as "Page 3 of 10", which has been skipped.
}

// The tokens from `start` up to, but not including, `end`.
pub data Span { start: Size, end: Size }

pub fn Span.has(self, index: Int) -> Bool { @start <= index < @end }

pub fn Span.is_empty(self) -> Bool { @end <= @start }

pub fn Token.starts_line(self) -> Bool { @gap is :line_break | :blank_line }

pub fn Token.is_number(self) -> Bool { @key.get(0) is some(first) and first.is_digit() }

const tab_width = 8

pub fn tokenize(text: Str) -> List<Token> {
  claim every token in result { token.start <= token.end }
  claim every later in 0..result.size {
    every earlier in 0..later { result[earlier].end <= result[later].start }
  }

  var tokens = List<Token>(), at = 0, line = 1, column = 1, indent = 0, gap = Gap.blank_line
  var follows_page_number = false
  while char_at(text, at) is some(char) {
    if char is '\n' | '\r' {
      at += if text[at..].starts_with("\r\n") { 2 } else { 1 }
      gap = if gap is :line_break | :blank_line { :blank_line } else { :line_break }
      line += 1
      column = 1
      indent = 0
    } else if char == '\u{feff}' {
      at += char.utf8_size()
    } else if char.is_space() or (char == '>' and is_quote_margin(text, at, gap)) {
      at += char.utf8_size()
      column += 1
      indent = if char == '\t' { (indent + 1).round_up(tab_width) } else { indent + 1 }
      if gap is :touching { gap = :space }
    } else if gap is :line_break | :blank_line and furniture_size(text[at..]) is some(size) {
      if text[at..at + size].bytes.any(byte => byte.is_digit()) { follows_page_number = true }
      at += size
    } else {
      is_word = starts_word(text, at) or (gap is not :touching and starts_fraction(text[at..]))
      end = if is_word { word_end(text, at) } else { at + char.utf8_size() }
      spelling = text[at..end]
      key = key_of(spelling, is_word, is_contracted: is_contraction(text[end..]))
      is_capitalized =
        char_at(spelling.trim_chars(emphasis), 0) is some(first) and unicode.is_upper(first)
      tokens.push(Token {
        key,
        start: at,
        end,
        line,
        column,
        indent,
        gap,
        is_word,
        is_capitalized,
        ends_in_capital: spelling.bytes.last_where(byte => byte.is_letter()) is some('A'..='Z'),
        emphasis: spelling.skip(0, emphasis),
        follows_page_number: replace(edit follows_page_number, false),
      })

      column += spelling.char_count()
      indent += spelling.char_count()
      gap = :touching
      at = end
    }
  }

  tokens
}

fn char_at(text: Str, at: Size) -> Char? {
  var rest = text[at..]
  rest.next_char()
}

const rule_marks = ascii_set("-=_* \t")

// If a line is only a ruled line or "Page 3 of 10", returns its size. Such a line may fall in the
// middle of a list or a sentence.
fn furniture_size(rest: Str) -> Size? {
  line = rest.cut_in(ascii_set("\r\n")).0
  is_rule = line.trim().size >= 3 and line.trim_chars(rule_marks).is_empty()
  is_page_number = match line.words_n(5) {
    ["Page", number] | ["-", number, "-"] => number.to_u64() is not none
    ["Page", number, "of", total] =>
      number.to_u64() is not none and total.trim().to_u64() is not none
    else => false
  }

  if is_rule or is_page_number { line.size } else { none }
}

// Whether this > marks a Markdown block quote, and not "more than" in a wrapped line.
fn is_quote_margin(text: Str, at: Size, gap: Gap) -> Bool {
  gap is :line_break | :blank_line
    and text[at + 1..].first_bytes(2).bytes.all(b => not b.is_digit())
}

// Markdown's marks for bold and italic text count as part of the word that they touch.
const emphasis = ascii_set("*_")

fn is_alphanumeric(char: Char) -> Bool { unicode.is_letter(char) or unicode.is_digit(char) }

fn starts_word(text: Str, at: Size) -> Bool {
  char_at(text[at..].first_bytes(8).trim_start_chars(emphasis), 0) is some(first)
    and is_alphanumeric(first)
}

// As ".5" does, whether it's a quantity or an item's number.
fn starts_fraction(text: Str) -> Bool { text.starts_with(".") and text.get(1) is some('0'..='9') }

// "Sub-contractor", "Contractor's", "and/or", "4.2" and "1,000" are each one word. "Mustn't" and
// "cannot" are two, so that their negative is seen.
fn word_end(text: Str, start: Size) -> Size {
  var at = start, previous = ' '
  while char_at(text, at) is some(char) {
    if at > start and is_contraction(text[at..]) { break }
    if text[start..at].equals_no_case_ascii("can") and starts_with_word(text[at..], "not") { break }

    next = char_at(text, at + char.utf8_size()) else ' '
    is_inside = match char {
      '*' | '_' | '\u{ad}' => true
      '-' | '\u{2011}' | '\'' | '’' | '/' => is_alphanumeric(next)
      '.' => is_alphanumeric(next) and not (unicode.is_lower(previous) and unicode.is_upper(next))
      ',' | ':' => previous.is_digit() and next.is_digit()
      else => is_alphanumeric(char)
    }

    if not is_inside { break }
    at += char.utf8_size()
    previous = char
  }

  at
}

fn starts_with_word(text: Str, word: Str) -> Bool {
  text.first_bytes(word.size).equals_no_case_ascii(word)
    and not (char_at(text, word.size) is some(next) and is_alphanumeric(next))
}

fn is_contraction(text: Str) -> Bool {
  starts_with_word(text, "n't") or starts_with_word(text, "n’t")
}

fn key_of(spelling: Str, is_word: Bool, is_contracted: Bool) -> Text {
  if not is_word {
    return match spelling {
      "“" | "”" | "„" | "«" | "»" => "\""
      "‘" | "’" => "'"
      "–" | "—" => "-"
      else => spelling
    }
  }

  bare = spelling.trim_chars(emphasis)
  key = if bare.is_ascii() {
    bare.lower_ascii()
  } else {
    unicode.fold_full(bare).replace("’", "'").replace("\u{2011}", "-").replace("\u{ad}", "")
  }

  match key[..] {
    "n't" => "not"
    "sha" if is_contracted => "shall"
    "wo" if is_contracted => "will"
    "ca" if is_contracted => "can"
    else => key
  }
}
