// Reads the names that a sentence gives to clauses and items, as in "items (a) to (c) of clause
// 4.2".
import ./grammar { clause_words, conjunctions, word_set }
import ./markers { Marker, read_inserted_marker, read_marker }
import ./words { Word, key_at }

// "Item 2" has both a number and markers, since it's clause 2 where no item is marked 2.
pub data Reference {
  number: Text = "",   // A whole reference in lower case, such as "4.2(a)".
  markers: Text = "",  // Bare markers, such as "(b)(i)".
  within: Text = "",   // The clause that has those markers, unless it's the sentence's own.
}

// These are the same unless it says "4.1 to 4.3".
pub data ClauseRange { first: Reference, last: Reference }

pub fn ClauseRange.has_markers(self) -> Bool { @first.markers != "" or @last.markers != "" }

// A rider names what it's about with one of these.
pub const divisions = clause_words.union(word_set("sub-paragraphs item items"))

pub fn is_item_word(word: Word) -> Bool { word.key() is "item" | "items" }

// Reads "4.2", "4.2(a)" or "(b)(i)", and returns it with the position after it.
pub fn read_reference(words: [Word], start: Size) -> (Reference, Size)? {
  has_number = (try words.get(start)).token.is_number()
  var markers = "", at = if has_number { start + 1 } else { start }
  while key_at(words, at) == "(" and read_label(words[at..].first_items(3)) is some(marker) {
    markers.add("({marker.label})")
    at += marker.size
  }

  if has_number {
    return (Reference { number: words[start].key() + markers.lower_ascii() }, at)
  }

  if markers == "" { none } else { (Reference { markers }, at) }
}

// In "clause 4.2 (IT)", the brackets hold a title.
fn read_label(words: [Word]) -> Marker? {
  marker = try (read_marker(words) else read_inserted_marker(words))
  if marker.is_inserted() and words[1].token.is_capitalized { none } else { marker }
}

const ordinals = word_set("first second third fourth fifth sixth seventh eighth ninth tenth last")

// Whether "item (b)", "clause 3.1(b)", "item 2" or "second item" starts at `at`. A row of a table,
// such as "Item 2 Excavation", names nothing.
pub fn names_item(words: [Word], at: Size) -> Bool {
  claim if is_lettered_item(words, at) { result }

  word = words[at]
  if word.is_in(ordinals) {
    return key_at(words, at + 1) == "item" and key_at(words, at + 2) != "of"
  }

  if not word.is_in(divisions) { return false }

  has_number = words.get(at + 1) is some(number) and number.token.is_number()
  end = if has_number { at + 2 } else { at + 1 }
  if key_at(words, end) == "(" and key_at(words, end + 2) == ")" {
    label = key_at(words, end + 1)
    if label.size <= 2 or label.trim_chars(ascii_set("ivx")).is_empty() { return true }
  }

  is_row = words.get(end) is some(next)
    and not next.token.starts_line()
    and (next.token.is_capitalized or next.key() is ":" | "-" | "|")
  has_number and is_item_word(word) and not is_row
}

// As in "item (b)" and "clause 3.1(b)".
pub spec fn is_lettered_item(words: [Word], at: Int) -> Bool {
  if not (0 <= at and at + 3 < words.size) { return false }
  bracket = if words[at + 1].token.is_number() { at + 2 } else { at + 1 }
  words[at].token.key[..] is "item" | "items" | "clause" | "clauses" | "paragraph" | "paragraphs"
    and bracket + 2 < words.size
    and words[bracket].token.key == "("
    and words[bracket + 1].token.key.size == 1
    and words[bracket + 2].token.key == ")"
}

// Whether a word may stand between the references of one subject, or after them.
pub fn joins_names(words: [Word], at: Size) -> Bool {
  word = words[at]
  word.key() is "," | "-" | "to" | "through" | "of" | "in" | "this" | "above" | "below"
      | "inclusive"
    or word.is_in(conjunctions)
    or (key_at(words, at - 1) == "this" and key_at(words, at - 2) is "of" | "in")
    or (word.is_in(divisions) and read_reference(words, at + 1) is not none)
}

pub data Names {
  ranges: List<ClauseRange> = [],
  end: Size,
  has_item: Bool = false,  // Something is called an item, or is named by a marker.
}

// Reads on from a marker, or a word such as "clauses", for as long as the words do nothing but name
// them.
pub fn read_names(words: [Word], start: Size) -> Names? {
  first = if words[start].is_in(divisions) { start + 1 } else { start }
  if words[start].token.is_number() or read_reference(words, first) is none { return none }

  var reader = NameReader {}, has_item = false, at = start, last_end = start
  while at < words.size {
    if read_reference(words, at) is some((reference, end)) {
      reader.add(reference, links: words[last_end..at])
      if reader.is_item or words[end - 1].key() == ")" { has_item = true }
      at = end
      last_end = end
    } else if joins_names(words, at) {
      at += 1
    } else {
      at += title_size(words[at..]) else break
    }
  }

  if reader.ranges.is_empty() { none } else { Names { ranges: reader.ranges, end: at, has_item } }
}

// As in "clause 4.2 (Fencing)".
fn title_size(words: [Word]) -> Size? {
  if key_at(words, 0) != "(" { return none }
  (try words[1..].find_where(word => word.key() is "(" | ")" | ".")) + 2
}

type NameReader {
  ranges: List<ClauseRange> = [],
  group: Size = 0,          // The first of the ranges that an "of clause 4.2" would be about.
  is_placed: Bool = false,  // That group has had its "of".
  is_item: Bool = false,    // The latest word for a division was "item".
  within: Text = "",        // In "4.2(a) and (b)", the second marker is 4.2's as well.
}

// `links` are the words since the reference before this one.
fn NameReader.add(edit self, take reference: Reference, links: [Word]) {
  noun = links.last_where(word => word.is_in(divisions))
  if noun is some(word) { @is_item = is_item_word(word) }
  if not @ranges.is_empty() and links.any(word => word.key() is "of" | "in") {
    for edit range in @ranges[@group..] {
      range.first.place_in(reference)
      range.last.place_in(reference)
    }

    @is_placed = true
    return
  }

  if replace(edit @is_placed, false) { @group = @ranges.size }
  if @is_item and reference.is_whole_number() { reference.markers = "({reference.number})" }

  ends_range = links.any(word => word.key() is "to" | "through" | "-")
  is_joined = links.any(word => word.is_in(conjunctions))
  follows_number = @within != "" and @ranges.last()?.last.number == @within
  if reference.markers == "" {
    @within = reference.number.cut('(').0
  } else if follows_number and not ends_range and not is_joined {
    @ranges.truncate(@ranges.size - 1)  // "Clause 4.2, item (b)" names only the item.
  } else if noun is not none and not ends_range {
    @within = ""
  }

  reference.within = @within
  if ends_range and edit @ranges.last() is some(range) {
    range.last = reference
  } else {
    @ranges.push(ClauseRange { first: reference, last: reference })
  }
}

fn Reference.is_whole_number(self) -> Bool { @number.parse_digits(10) is not none }

fn Reference.place_in(edit self, outer: Reference) {
  if @is_whole_number() { @markers = "({replace(edit @number, "")})" }
  if @markers == "" { return }
  @markers = outer.markers + @markers
  @within = outer.number
}
