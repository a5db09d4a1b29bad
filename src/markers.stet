// Reads the numbers, letters and bullets that begin clauses and list items.
import ./words { Word, key_at }

pub type Digits = arabic | letters | capitals | roman | capital_roman

pub type Frame =
  | brackets         // (1)
  | closing_bracket  // 1)
  | full_stop        // 1.
  | point_before     // .1
  | bare             // 1

// Items belong to one list only if they're written alike.
pub type Series = bullets(glyph: Text) | labels(Digits, Frame)

// Every bullet has the ordinal 1.
pub data Position { series: Series, ordinal: Int }

pub fn Position.is_bullet(self) -> Bool { @series is :bullets(_) }

pub fn Position.next(self) -> Position {
  if @is_bullet() { self } else { Position { ..self, ordinal: @ordinal + 1 } }
}

// "4." may number a clause, as well as an item.
pub fn Position.is_clause_number(self) -> Bool { @series is :labels(:arabic, :full_stop) }

pub type Style =
  | heading(level: Size)  // Markdown's #, with or without a number.
  | clause_number         // 4, 4.2, A1.3 or Clause 4
  | item(List<Position>)  // (i) has two positions, since it's a numeral and a letter.

// What an inserted label is made of, in lower case. (ba) adds an "a" to the stem "b".
pub data Insertion { stem: Text, added: u8 }

// `size` counts words. `label` is the number or the letter alone, and is empty if there's none. An
// inserted item has the positions of its stem.
pub data Marker { style: Style, label: Text, size: Size, insertion: Insertion? = none }

pub fn Marker.is_inserted(self) -> Bool { @insertion is not none }

// Whether this item comes straight after one at `position`.
pub fn Marker.follows(self, position: Position) -> Bool {
  @positions().has(if @is_inserted() { position } else { position.next() })
}

pub fn Marker.positions(self) -> List<Position> {
  if @style is :item(positions) { positions } else { [] }
}

// Reads a one-word marker, such as 2 or 2A, as an item in a list of bare numbers.
pub fn Marker.as_bare_item(self) -> Marker? {
  if @size > 1 { return none }
  Marker { ..self, style: try numbered_item(@insertion?.stem else @label, :bare) }
}

// Says only what the words look like. Whether they are a marker depends on what's around them.
pub fn read_marker(words: [Word]) -> Marker? { read_as(words, :ordinary) }

// Reads a label with a letter or a digit added, such as 2.5A, (ba) or (b1). Many words look like
// one.
pub fn read_inserted_marker(words: [Word]) -> Marker? {
  marker = try read_as(words, :inserted)
  if marker.is_inserted() { marker } else { none }
}

// The ways to read a label. (bb) can be read in both.
type Form = ordinary | inserted

fn read_as(words: [Word], form: Form) -> Marker? {
  marker =
    try (read_heading(words, form) else read_item(words, form) else read_clause_number(words, form))
  if words.get(marker.size) is some(next) and next.token.gap is :touching { return none }
  marker
}

// A word that may be a label, in lower case. An ordinary one is all stem.
data Label { stem: Str, added: u8?, is_capitalized: Bool, ends_in_capital: Bool }

fn Label.of(word: Word, form: Form) -> Label? {
  key = word.key()
  whole = Label {
    stem: key,
    added: none,
    is_capitalized: word.token.is_capitalized,
    ends_in_capital: word.token.ends_in_capital,
  }

  if form is :ordinary { return whole }
  if key.size < 2 or not key.is_ascii() { return none }

  // A digit that's added to a number would only make another number.
  (stem, added) = (key[..key.size - 1], key[key.size - 1])
  may_be_inserted = if stem[stem.size - 1].is_letter() {
    letter_value(stem) is not none or roman_value(stem) is not none
  } else {
    added.is_letter()
  }

  if may_be_inserted { Label { ..whole, stem, added } } else { none }
}

// `stem` is as the marker is cited, with any capitals.
fn Label.marker(self, take style: Style, take stem: Text, size: Size) -> Marker {
  added = @added else return Marker { style, label: stem, size }
  label = "{stem}{Char(if @ends_in_capital { added.upper_ascii() } else { added })}"
  Marker { style, label, size, insertion: Insertion { stem: stem.lower_ascii(), added } }
}

fn read_heading(words: [Word], form: Form) -> Marker? {
  level = words.find_where(word => word.key() != "#") else words.size
  if level == 0 { return none }
  if words.get(level) is some(next)
      and next.token.gap is :space
      and read_clause_number(words[level..], form) is some(number) {
    return Marker { ..number, style: :heading(level), size: level + number.size }
  }

  Marker { style: :heading(level), label: "", size: level }
}

fn read_clause_number(words: [Word], form: Form) -> Marker? {
  start = if key_at(words, 0) is "clause" | "section" | "article" { 1 } else { 0 }
  label = try Label.of(try words.get(start), form)
  number = label.stem
  if number.bytes.last() is not some('0'..='9') { return none }

  digits = if number.has('.') and number[0].is_letter() {
    number[1..].trim_prefix(".")
  } else {
    number
  }

  // The clauses inside an inserted one are numbered like 2.5A.1.
  parts = digits.split('.').list()
  if small_number(parts[parts.size - 1]) is none or parts.any(part => number_in(part) is none) {
    return none
  }

  has_stop = key_at(words, start + 1) is "." | ":" and words[start + 1].token.gap is :touching
  size = start + if has_stop { 2 } else { 1 }
  is_upper = number[0].is_letter() or label.ends_in_capital
  label.marker(:clause_number, if is_upper { number.upper_ascii() } else { "{number}" }, size)
}

// Reads the 5 of "5" or "5A".
fn number_in(part: Str) -> Int? {
  has_letter = part.bytes.last() is some(last) and last.is_letter()
  small_number(if has_letter { part[..part.size - 1] } else { part })
}

// A longer number is a year or a quantity.
fn small_number(digits: Str) -> Int? {
  if digits.size > 3 { none } else { digits.parse_digits(10) }
}

fn read_item(words: [Word], form: Form) -> Marker? {
  first = try words.first()
  if is_bullet(first) and key_at(words, 1) is not ")" | "." {
    position = Position { series: :bullets(first.key()), ordinal: 1 }
    return Marker { style: :item([position]), label: "", size: 1 }
  }

  if first.key().starts_with(".") {
    label = try Label.of(first, form)
    digits = label.stem[1..]
    return label.marker(try numbered_item(digits, :point_before), digits, size: 1)
  }

  is_enclosed = first.key() == "("
  at = if is_enclosed { 1 } else { 0 }
  closing = try words.get(at + 1)
  frame = try frame_of(is_enclosed, closing.key())
  if closing.token.gap is not :touching { return none }

  label = try Label.of(words[at], form)
  positions = positions_of(label, frame)
  if positions.is_empty() { return none }
  label.marker(:item(positions), label.item_stem(), size: at + 2)
}

table frame_of(is_enclosed: Bool, closing: Str) -> Frame? {
  true  | ")" => :brackets
  false | ")" => :closing_bracket
  false | "." => :full_stop
  _     | _   => none
}

// A capital at the end belongs to what's added, if anything is.
fn Label.item_stem(self) -> Text {
  if @is_capitalized { return @stem.upper_ascii() }
  if not @ends_in_capital or @added is not none { return @stem }
  @stem[..@stem.size - 1] + @stem[@stem.size - 1..].upper_ascii()
}

fn numbered_item(digits: Str, frame: Frame) -> Style? {
  :item([Position { series: :labels(:arabic, frame), ordinal: try small_number(digits) }])
}

// Text that's copied from a word processor has "o", and glyphs from the private use area.
fn is_bullet(word: Word) -> Bool {
  word.key() is "-" | "*" | "+" | "•" | "◦" | "▪" | "■" | "□" | "●" | "○" | "‣" | "·" | "➢" | "►"
    or word.key() is "\u{f0b7}" | "\u{f0a7}" | "\u{f0d8}"
    or (word.key() == "o" and not word.token.is_capitalized)
}

fn positions_of(label: Label, frame: Frame) -> List<Position> {
  text = label.stem
  is_capital = label.is_capitalized
  readings: List<(Digits, Int?)> = [
    (:arabic, small_number(text)),
    (if is_capital { :capitals } else { :letters }, letter_value(text)),
    (if is_capital { :capital_roman } else { :roman }, roman_value(text)),
  ]
  readings.filter_map(((digits, ordinal)) => Position {
    series: :labels(digits, frame),
    ordinal: try ordinal,
  })
}

// After (z) come (aa) and (bb).
fn letter_value(text: Str) -> Int? {
  letter = try text.get(0)
  if letter is not 'a'..='z' or text.size > 2 or text[text.size - 1] != letter { return none }
  26 * (text.size - 1) + Int(letter - 'a') + 1
}

const roman_units: List<Text> = ["", "i", "ii", "iii", "iv", "v", "vi", "vii", "viii", "ix"]
const roman_tens: List<Text> = ["", "x", "xx", "xxx", "xl", "l", "lx", "lxx", "lxxx", "xc"]

fn roman_value(text: Str) -> Int? {
  for tens, prefix in roman_tens {
    rest = text.strip_prefix(prefix) else continue
    units = roman_units.find_where(unit => unit == rest) else continue
    if tens + units > 0 { return 10 * tens + units }
  }

  none
}

// Whether clause `next` could come straight after `previous`, as 4.2.1, 4.3 and 5 do after 4.2.
pub fn is_next_number(previous: Str, next: Str) -> Bool {
  before = previous.split('.').list()
  after = next.split('.').list()
  shared = before.common_prefix(after).size
  changed = after.get(shared) else return false
  expected = if before.get(shared) is some(part) {
    (number_in(part) else return false) + 1
  } else {
    1
  }

  small_number(changed) == expected and after[shared + 1..].all(part => part is "0" | "1")
}
