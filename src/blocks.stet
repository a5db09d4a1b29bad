// Cuts a tender into blocks: runs of text that begin with a marker, or that layout sets apart.
// The hard part is that a wrapped line can begin with something that only looks like a marker.
part bare_numbers

import ./cues { ends_inline_item, ends_item, follows_colon, has_obligation, is_mid_phrase }
import ./grammar { clause_words, conjunctions, determiners, prepositions, pronouns, word_set }
import ./markers { Insertion, Marker, Position, is_next_number, read_inserted_marker, read_marker }
import ./riders { is_in_ruling, is_ruling, starts_ruling }
import ./sentences { ends_sentence }
import ./subheadings { subheading_before }
import ./tokens { Span }
import ./words { Word, key_at }

pub data Block {
  marker: Marker?,
  start: Size,  // Where the marker begins, or the text if there's no marker.
  text: Span,
  indent: Size,
  follows_page_number: Bool,
}

// The markers so far, which show whether the next one is in sequence.
type History {
  clause_number: Text = "0",
  expected: Set<Position> = Set(),
  in_clause: Set<Position> = Set(),  // Those of the items since the latest clause began.
  insertions: Set<Insertion> = Set(),
  clause_indent: Size? = none,
  bare_numbers: Map<Size, Int> = Map(),  // The latest of each open list of them, by its indent.
}

pub fn find_blocks(words: [Word]) -> List<Block> {
  var blocks = List<Block>(), history = History {}, at = 0
  while at < words.size {
    if is_page_number(words, at, history) {
      at += 1
      continue
    }

    current: read Block? = blocks.last()
    marker = marker_at(words, at, current, history)
    if marker is some(found) { history.record(found, words[at].token.indent) }

    is_new = marker is not none or not (current is some(block) and continues(block, words, at))
    next = at + (marker?.size else 1)
    if is_new {
      text = Span { start: if marker is none { at } else { next }, end: next }
      token = words[at].token
      follows_page_number = token.follows_page_number or at > (blocks.last()?.text.end else 0)
      blocks.push(Block { marker, start: at, text, indent: token.indent, follows_page_number })
    } else {
      blocks[blocks.size - 1].text.end = next
    }

    at = next
  }

  for index in 2..blocks.size {
    if is_letter_i(words, blocks[index - 2..=index])
        and edit blocks[index - 1].marker is some(own) {
      own.style = :item(own.positions().filter(position => position.ordinal != 1))
    }
  }

  blocks
}

// After "(h) lock up, but shall not:", an (i) is no numeral if (j) comes next and lines up with it.
fn is_letter_i(words: [Word], three: [Block]) -> Bool {
  [above, own, below] = three else return false
  own.marker?.label is some("i" | "I")
    and below.marker?.label is some("j" | "J")
    and own.indent == below.indent
    and words[above.text.start..above.text.end].any(
      word => word.is_obligation() or word.is_limiting()
    )
}

// Whether a number has a paragraph to itself, in the middle of a list or out of step with the
// clauses.
fn is_page_number(words: [Word], at: Size, history: History) -> Bool {
  number = words[at].key().parse_digits(10) else return false
  next = words.get(at + 1) else return false
  if words[at].token.gap is not :blank_line or not next.token.starts_line() { return false }

  if read_marker(words[at + 1..]) is some(marker) {
    // In "(a) the number of cranes:" and then "4", the number is the item's own.
    positions = marker.positions()
    if key_at(words, at - 1) == ":" {
      return marker.label.ends_with(".1")
        or marker.label == "1"
        or positions.any(position => position.ordinal == 1)
    }

    is_unfinished = key_at(words, at - 1) != "." and ends_item(words, at)
    is_next = positions.any(position => history.expected.has(position))
    if is_unfinished or (is_next and not is_mid_phrase(words, at)) { return true }
  }

  // A schedule starts again from 1.
  section = history.clause_number.cut('.').0.parse_digits(10) else return false
  is_in_step = section == 0 or number == 1 or section < number <= section + max_label_step
  not is_in_step
    and next.token.gap is :blank_line
    and (key_at(words, at - 1) is "." | ";" or is_beside_subheading(words, at))
}

// Whether a line that may be a subheading comes just before or after `at`, with an item next.
fn is_beside_subheading(words: [Word], at: Size) -> Bool {
  line_end = at + 2 + (words[at + 2..].find_where(word => word.token.starts_line()) else 0)
  (subheading_before(words, at) is not none and starts_with_item_marker(words[at + 1..]))
    or (subheading_before(words, line_end) is some(line)
      and line.start > at
      and starts_with_item_marker(words[line_end..]))
}

fn starts_with_item_marker(words: [Word]) -> Bool { read_marker(words)?.style is some(:item(_)) }

fn History.record(edit self, marker: Marker, indent: Size) {
  if marker.insertion is some(insertion) { @insertions.add(insertion) }
  @bare_numbers.retain((list_indent, _) => marker.style is :item(_) and list_indent <= indent)
  match marker.style {
    :item(positions) => for position in positions {
      @expected.add(position.next())
      @in_clause.add(position)
      if position.is_clause_number() { @clause_number = marker.label }
      if position.series is :labels(_, :bare) { @bare_numbers[indent] = position.ordinal }
    }
    :heading(_) | :clause_number => {
      @in_clause = Set()
      @clause_indent = indent
      if not marker.label.is_empty() { @clause_number = marker.label }
    }
  }
}

// Whether an inserted label adds to one that fits here, and is among the first few to do so or
// comes next after another.
fn History.expects_insertion(self, marker: Marker) -> Bool {
  some(Insertion { stem, added }) = marker.insertion else return false
  fits = if marker.style is :item(positions) {
    positions.any(position => @in_clause.has(position))
  } else {
    ("{@clause_number}.".lower_ascii().strip_prefix(stem) is some(rest) and not rest[0].is_digit())
      or (stem.has('.') and (@clause_number == "0" or is_next_number(@clause_number, stem)))
  }

  fits and (added is 'a'..='c' | '1'..='3' or @insertions.has(Insertion { stem, added: added - 1 }))
}

fn History.is_in_sequence(self, marker: Marker) -> Bool {
  if marker.is_inserted() { return @expects_insertion(marker) }

  match marker.style {
    :heading(_) => true
    :clause_number => is_next_number(@clause_number, marker.label)
    :item(positions) => positions.any(position => position.ordinal == 1 or @expected.has(position))
  }
}

// Returns the marker that the words at `at` are, if they don't only look like one.
fn marker_at(words: [Word], at: Size, current: read Block?, history: History) -> Marker? {
  // One line may have two, as in "4.1 (a) The Contractor".
  follows_marker =
    current is some(block) and block.text.is_empty() and key_at(words, at) is "(" | ".1"
  if not words[at].token.starts_line() and not follows_marker { return none }

  // The ordinary reading wins for "(bb)", but not if it takes "## 2.5A Waste" for a heading with no
  // number.
  ordinary = ordinary_marker_at(words, at, current, history)
  if ordinary is some(marker) and not marker.label.is_empty() { return marker }
  inserted_marker_at(words, at, current, history) else ordinary
}

fn ordinary_marker_at(words: [Word], at: Size, current: read Block?, history: History) -> Marker? {
  marker = try read_marker(words[at..])
  if is_in_sentence(words, at, marker, current, history) { return none }

  match read_bare_number(words, at, marker, current, history) {
    some(:label) => marker.as_bare_item()
    some(:quantity) => none
    none => if is_likely(words, at, marker, current, history) { marker } else { none }
  }
}

fn inserted_marker_at(words: [Word], at: Size, current: read Block?, history: History) -> Marker? {
  found = try read_inserted_marker(words[at..])

  // Below the item "2", an inserted "2A" is an item too, and not a clause.
  is_in_bare_list = history.bare_numbers.has(words[at].token.indent)
  marker = if is_in_bare_list { found.as_bare_item() else found } else { found }
  is_marker = history.expects_insertion(marker)
    and not is_in_sentence(words, at, marker, current, history)
    and is_likely(words, at, marker, current, history)
  if is_marker { marker } else { none }
}

// Whether the words around a label show that it's part of a sentence, whatever the layout says.
fn is_in_sentence(
  words: [Word],
  at: Size,
  marker: Marker,
  current: read Block?,
  history: History,
) -> Bool {
  is_cross_reference(words, at, marker)
    or (current is some(block)
      and (is_in_inline_list(words, at, marker, block)
        or rules_on_item(words, at, marker, block, history)))
}

// Whether the layout and the markers so far make this one likely.
fn is_likely(
  words: [Word],
  at: Size,
  marker: Marker,
  current: read Block?,
  history: History,
) -> Bool {
  match marker.style {
    :heading(_) => true
    :clause_number if marker.label.has('.') => is_likely_clause(words, at, marker, history)
    :clause_number => is_likely_section(words, at, marker, history)
    :item(_) => is_likely_item(words, at, marker, current, history)
  }
}

// A lone number may be a quantity, as in "5 Tenderers shall attend".
fn is_likely_section(words: [Word], at: Size, marker: Marker, history: History) -> Bool {
  text = at + marker.size
  may_begin_text(words, text)
    and not (words[text].token.starts_line() and is_mid_phrase(words, at))
    and (history.is_in_sequence(marker) or (is_set_apart(words, at) and is_title_line(words[at..])))
}

// The number is like 4.2.
fn is_likely_clause(words: [Word], at: Size, marker: Marker, history: History) -> Bool {
  is_apart = is_set_apart(words, at)
  has_own_text = may_begin_text(words, at + marker.size)
  if not is_apart and not has_own_text and is_quantity(words, at, marker) { return false }

  at == 0
    or history.is_in_sequence(marker)
    or (is_apart
      and marker.label.cut_last('.').0 == history.clause_number.cut_last('.').0
      and key_at(words, at - 1) != ":")
    or (has_own_text and (is_apart or not is_mid_phrase(words, at)))
}

fn is_likely_item(
  words: [Word],
  at: Size,
  marker: Marker,
  current: read Block?,
  history: History,
) -> Bool {
  if is_fraction(words, at) {
    return is_set_apart(words, at) and history.is_in_sequence(marker)
  }

  history.is_in_sequence(marker)
    or is_set_apart(words, at)
    or follows_subheading(words, at, marker)
    or (current is some(block)
      and block.indent == words[at].token.indent
      and is_near(block, marker))
}

fn is_set_apart(words: [Word], at: Size) -> Bool {
  words[at].token.gap is :blank_line or ends_item(words, at)
}

// Whether the word at `at` could be the first of a clause's title or sentence.
fn may_begin_text(words: [Word], at: Size) -> Bool {
  words.get(at) is some(word) and (word.token.is_capitalized or word.key() is "\"" | "'" | "(")
}

// As "(b) is waived" does, after a list that has had its (b).
fn rules_on_item(words: [Word], at: Size, marker: Marker, above: Block, history: History) -> Bool {
  positions = marker.positions()
  key_at(words, at - 1) == "."
    and positions.any(position => history.in_clause.has(position))
    and not (above.marker is some(own)
      and own.positions().any(position => marker.follows(position)))
    and is_ruling(words, at)
}

// A larger jump is likelier to be a wrapped number, as in "by day" and then "28. Then stop".
const max_label_step = 3

// Whether a label repeats that of the item above, or skips just a few.
fn is_near(above: Block, marker: Marker) -> Bool {
  own = above.marker else return false
  own.positions().any(
    earlier => marker.positions().any(
      later => later.series == earlier.series
        and earlier.ordinal <= later.ordinal <= earlier.ordinal + max_label_step
    )
  )
}

const units = word_set(
  "mm cm m km m2 m3 metres meters millimetres kilometres miles kg t tonnes tons litres kn kw kv "
    + "degrees hours days weeks months years times million percent per % °"
)

// As in "a depth of" and then "1.2 m", which may happen to be the next clause's number.
fn is_quantity(words: [Word], at: Size, marker: Marker) -> Bool {
  if not words[at].token.is_number() or marker.size > 1 or marker.label.count(".") > 1 {
    return false
  }

  // A list's first item may follow "is required to", but no item ends like that.
  previous = key_at(words, at - 1)
  units.has(key_at(words, at + 1))
    or ((prepositions.has(previous) or previous == "than") and not marker.label.ends_with(".1"))
}

// As in "a gap of" and then ".1 mm".
fn is_fraction(words: [Word], at: Size) -> Bool {
  words[at].key().starts_with(".")
    and (units.has(key_at(words, at + 1)) or key_at(words, at - 1) is "of" | "than")
}

// Reads a label such as (a), wherever it stands in its line.
pub fn inline_label(words: [Word], at: Size) -> Marker? {
  word = words[at]
  if word.key() != "(" or word.token.gap is :touching or word.is_quoted { return none }
  marker = try read_marker(words[at..])
  if is_cross_reference(words, at, marker) { none } else { marker }
}

// Whether a label starts its line only because a list that runs on in a sentence was wrapped there.
fn is_in_inline_list(words: [Word], at: Size, marker: Marker, current: Block) -> Bool {
  if words[at].key() != "(" or current.text.is_empty() or follows_subheading(words, at, marker) {
    return false
  }

  positions = marker.positions()
  if current.marker is some(own) and own.positions().any(position => marker.follows(position)) {
    return false
  }

  for earlier in current.text.start..at {
    label = inline_label(words, earlier) else continue
    if label.positions().any(position => marker.follows(position)) { return true }
  }

  first = positions.first_where(position => position.ordinal == 1) else return false
  for later in at + marker.size..words.size {
    if words[later].token.gap is :blank_line or ends_sentence(words, later - 1) { break }
    if words[later].token.starts_line() and read_marker(words[later..]) is not none { break }
    if inline_label(words, later) is some(label) and label.positions().has(first.next()) {
      return ends_inline_item(words, later)
    }
  }

  false
}

// A number after one of these refers to something, and isn't a marker.
const reference_words = clause_words.union(word_set("subparagraph subsection article table figure"))

const number_words = word_set("one two three four five six seven eight nine ten eleven twelve")

// As in "clause 4.2", "(a) and (b) above", "Items (a) and (b) do not apply" and "one (1) copy".
fn is_cross_reference(words: [Word], at: Size, marker: Marker) -> Bool {
  if marker.label.is_empty() { return false }
  next = words.get(at + marker.size)
  if words[at].is_in(reference_words) {
    return not (next is some(word) and (word.token.is_capitalized or word.key() == "-"))
  }

  if words[at].token.gap is :blank_line { return false }
  previous = key_at(words, at - 1)
  completes_previous = reference_words.has(previous)
    or (number_words.has(previous) and words[at].key() == "(" and words[at + 1].token.is_number())
  (completes_previous and not follows_subheading(words, at, marker))
    or is_in_ruling(words, at)
    or (not ends_item(words, at)
      and key_at(words, at + marker.size) is "above" | "below" | "of" | "and" | "or")
}

// As a label does on the line below "Commercial section". "28." may be the end of a sentence.
fn follows_subheading(words: [Word], at: Size, marker: Marker) -> Bool {
  words[at].token.starts_line()
    and marker.positions().any(position => position.ordinal == 1 or not position.is_clause_number())
    and subheading_before(words, at) is not none
}

fn is_title_line(words: [Word]) -> Bool {
  end = words[1..].find_where(word => word.token.starts_line()) else words.size - 1
  not has_obligation(words[..end + 1])
}

// Whether a sentence starts on this line, though no full stop need come before it. That happens
// after a title, and where paragraphs have no punctuation.
pub fn starts_afresh(words: [Word], at: Size) -> Bool {
  word = words[at]
  if not word.token.starts_line() { return false }

  // "Item (b) does not apply" is no part of an item above it that lacks a full stop.
  previous = key_at(words, at - 1)
  if word.token.is_capitalized and previous != "." and starts_ruling(words, at) {
    return previous == ";" or not is_mid_phrase(words, at)
  }

  if is_mid_phrase(words, at) { return false }
  if word.token.gap is :blank_line { return word.token.is_capitalized or not word.token.is_word }
  if not word.token.is_capitalized or word.role is :inside { return false }
  if word.is_in(determiners) or word.is_in(pronouns) or word.is_qualifier() { return true }

  // As in "Tenderers must attend", below "4.1 Site visit".
  words[at + 1..].first_items(4).any(next => next.is_obligation())
    and follows_short_label(words, at)
}

// Whether the line before `at` is too short to have been wrapped, and limits nothing after it.
fn follows_short_label(words: [Word], at: Size) -> Bool {
  start = words[..at].find_last_where(word => word.token.starts_line()) else return false
  words[at - 1].token.indent + words[at - 1].key().size < min_page_width
    and not words[start..at].any(
      word => word.is_limiting() or word.key() is "any" | "each" | "every" | "all"
    )
}

// Whether a word that isn't a marker belongs to the block before it.
fn continues(block: Block, words: [Word], at: Size) -> Bool {
  token = words[at].token
  if not token.starts_line() { return true }
  if block.marker?.style is some(:heading(_)) { return false }
  if block.text.is_empty() { return true }
  if token.gap is :blank_line or starts_afresh(words, at) { return false }

  // Words that close a list come back to the margin. So do wrapped lines, in some tenders.
  is_outdented = token.indent < block.indent
  if not is_outdented and not (block.marker is not none and token.indent == block.indent) {
    return true
  }

  is_deliberate = is_outdented or not is_full_line(words[at - 1])
  match key_at(words, at - 1) {
    "." | ";" => false
    "," => not (is_deliberate or words[at].is_qualifier())
    else => not (is_deliberate and words[at].is_qualifier())
  }
}

// Text that's wrapped to fit a page breaks at about these columns.
const min_page_width = 60
const max_page_width = 100

fn is_full_line(last: Word) -> Bool {
  min_page_width <= last.token.indent + last.key().size <= max_page_width
}
