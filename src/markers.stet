// Reads the numbers, letters and bullets that begin clauses and list items.
import ./tokens { Token }
import ./words { Word, key_at }

pub type Digits = arabic | letters | capitals | roman | capital_roman

pub type Frame =
  | brackets         // (1)
  | closing_bracket  // 1)
  | full_stop        // 1.
  | point_before     // .1
  | bare             // 1

// Items belong to one list only if they're written alike.
pub type Series = bullets(glyph: Text) | labels(Digits, Frame)

// Every bullet has the ordinal 1.
pub data Position { series: Series, ordinal: Int }

pub fn Position.is_bullet(self) -> Bool { @series is :bullets(_) }

pub fn Position.next(self) -> Position {
  if @is_bullet() { self } else { Position { ..self, ordinal: @ordinal + 1 } }
}

// "4." may number a clause, as well as an item.
pub fn Position.is_clause_number(self) -> Bool { @series is :labels(:arabic, :full_stop) }

pub type Style =
  | heading(level: Size)  // Markdown's #, with or without a number.
  | clause_number         // 4, 4.2, A1.3 or Clause 4
  | item(List<Position>)  // (i) has two positions, since it's a numeral and a letter.

// `size` counts words. `label` is the number or the letter alone, and is empty if there's none.
pub data Marker {
  style: Style,
  label: Text,
  size: Size,
  is_inserted: Bool = false,  // As (ba) is, which has the positions of (b).
}

// Whether this item comes straight after one at `position`.
pub fn Marker.follows(self, position: Position) -> Bool {
  @positions().has(if @is_inserted { position } else { position.next() })
}

pub fn Marker.positions(self) -> List<Position> {
  if @style is :item(positions) { positions } else { [] }
}

// Says only what the words look like. Whether they are a marker depends on what's around them.
pub fn read_marker(words: [Word]) -> Marker? {
  marker = try (read_heading(words) else read_item(words) else read_clause_number(words))
  if words.get(marker.size) is some(next) and next.token.gap is :touching { return none }
  marker
}

// Reads a label with a letter or a digit added, such as 2.5A, (ba) or (b1). Many words look like
// one.
pub fn read_inserted_marker(words: [Word]) -> Marker? {
  at = try words.find_where(word => word.key() is not "#" | "(" | "clause" | "section" | "article")
  token = words[at].token
  if token.key.size < 2 or not token.key.is_ascii() { return none }

  (stem, added) = (token.key[..token.key.size - 1], token.key[token.key.size - 1..])
  may_be_label = not stem[stem.size - 1].is_letter()
    or letter_value(stem) is not none
    or roman_value(stem) is not none
  if not may_be_label or not (added[0].is_letter() or stem[stem.size - 1].is_letter()) {
    return none
  }

  var plain = copy words.first_items(at + 3)
  plain[at].token.key = stem
  plain[at].token.ends_in_capital = token.ends_in_capital and stem.has('.')
  marker = try read_marker(plain)
  if marker.label.is_empty() { return none }
  label = marker.label + if token.ends_in_capital { added.upper_ascii() } else { "{added}" }
  Marker { ..marker, label, is_inserted: true }
}

fn read_heading(words: [Word]) -> Marker? {
  level = words.find_where(word => word.key() != "#") else words.size
  if level == 0 { return none }
  if words.get(level) is some(next)
      and next.token.gap is :space
      and read_clause_number(words[level..]) is some(number) {
    return Marker { style: :heading(level), label: number.label, size: level + number.size }
  }

  Marker { style: :heading(level), label: "", size: level }
}

fn read_clause_number(words: [Word]) -> Marker? {
  start = if key_at(words, 0) is "clause" | "section" | "article" { 1 } else { 0 }
  number = key_at(words, start)
  digits = if number.has('.') and number[0].is_letter() {
    number[1..].trim_prefix(".")
  } else {
    number
  }

  // The clauses inside an inserted one are numbered like 2.5A.1.
  parts = digits.split('.').list()
  if small_number(parts[parts.size - 1]) is none or parts.any(part => number_in(part) is none) {
    return none
  }

  has_stop = key_at(words, start + 1) is "." | ":" and words[start + 1].token.gap is :touching
  size = start + if has_stop { 2 } else { 1 }
  is_upper = number[0].is_letter() or words[start].token.ends_in_capital
  Marker {
    style: :clause_number,
    label: if is_upper { number.upper_ascii() } else { "{number}" },
    size,
  }
}

// Reads the 5 of "5" or "5A".
fn number_in(part: Str) -> Int? {
  has_letter = part.bytes.last() is some(last) and last.is_letter()
  small_number(if has_letter { part[..part.size - 1] } else { part })
}

// A longer number is a year or a quantity.
fn small_number(digits: Str) -> Int? {
  if digits.size > 3 { none } else { digits.parse_digits(10) }
}

fn read_item(words: [Word]) -> Marker? {
  first = try words.first()
  if is_bullet(first) and key_at(words, 1) is not ")" | "." {
    position = Position { series: :bullets(first.key()), ordinal: 1 }
    return Marker { style: :item([position]), label: "", size: 1 }
  }

  if first.key().strip_prefix(".") is some(digits) { return numbered_item(digits, :point_before) }

  is_enclosed = first.key() == "("
  at = if is_enclosed { 1 } else { 0 }
  closing = try words.get(at + 1)
  frame = try frame_of(is_enclosed, closing.key())
  if closing.token.gap is not :touching { return none }

  label = words[at]
  positions = positions_of(label, frame)
  if positions.is_empty() { return none }
  Marker { style: :item(positions), label: as_written(label.token), size: at + 2 }
}

table frame_of(is_enclosed: Bool, closing: Str) -> Frame? {
  true  | ")" => :brackets
  false | ")" => :closing_bracket
  false | "." => :full_stop
  _     | _   => none
}

fn as_written(label: Token) -> Text {
  if label.is_capitalized { return label.key.upper_ascii() }
  last = label.key[label.key.size - 1..]
  label.key[..label.key.size - 1]
    + if label.ends_in_capital { last.upper_ascii() } else { "{last}" }
}

// Reads a label that's one word.
pub fn numbered_item(digits: Str, frame: Frame) -> Marker? {
  position = Position { series: :labels(:arabic, frame), ordinal: try small_number(digits) }

  Marker { style: :item([position]), label: digits, size: 1 }
}

// Text that's copied from a word processor has "o", and glyphs from the private use area.
fn is_bullet(word: Word) -> Bool {
  word.key() is "-" | "*" | "+" | "•" | "◦" | "▪" | "■" | "□" | "●" | "○" | "‣" | "·" | "➢" | "►"
    or word.key() is "\u{f0b7}" | "\u{f0a7}" | "\u{f0d8}"
    or (word.key() == "o" and not word.token.is_capitalized)
}

fn positions_of(label: Word, frame: Frame) -> List<Position> {
  text = label.key()
  is_capital = label.token.is_capitalized
  readings: List<(Digits, Int?)> = [
    (:arabic, small_number(text)),
    (if is_capital { :capitals } else { :letters }, letter_value(text)),
    (if is_capital { :capital_roman } else { :roman }, roman_value(text)),
  ]
  readings.filter_map(((digits, ordinal)) => Position {
    series: :labels(digits, frame),
    ordinal: try ordinal,
  })
}

// After (z) come (aa) and (bb).
fn letter_value(text: Str) -> Int? {
  letter = try text.get(0)
  if letter is not 'a'..='z' or text.size > 2 or text[text.size - 1] != letter { return none }
  26 * (text.size - 1) + Int(letter - 'a') + 1
}

const roman_units: List<Text> = ["", "i", "ii", "iii", "iv", "v", "vi", "vii", "viii", "ix"]
const roman_tens: List<Text> = ["", "x", "xx", "xxx", "xl", "l", "lx", "lxx", "lxxx", "xc"]

fn roman_value(text: Str) -> Int? {
  for tens, prefix in roman_tens {
    rest = text.strip_prefix(prefix) else continue
    units = roman_units.find_where(unit => unit == rest) else continue
    if tens + units > 0 { return 10 * tens + units }
  }

  none
}

// Whether clause `next` could come straight after `previous`, as 4.2.1, 4.3 and 5 do after 4.2.
pub fn is_next_number(previous: Str, next: Str) -> Bool {
  before = previous.split('.').list()
  after = next.split('.').list()
  shared = before.common_prefix(after).size
  changed = after.get(shared) else return false
  expected = if before.get(shared) is some(part) {
    (number_in(part) else return false) + 1
  } else {
    1
  }

  small_number(changed) == expected and after[shared + 1..].all(part => part is "0" | "1")
}
