// Finds the items of a list that is numbered 1, 2, 3, with no brackets or full stops.
part of blocks

// What a bare number is, at the start of an indented line below a colon. If it were taken for a
// clause's number, the line would be lost as a title.
type BareNumber = label | quantity

fn read_bare_number(
  words: [Word],
  at: Size,
  marker: Marker,
  current: read Block?,
  history: History,
) -> BareNumber? {
  if marker.size > 1 { return none }
  above = try current
  number = try words[at].key().parse_digits(10)
  if (try words.get(at + 1)).token.gap is not :space { return none }

  indent = words[at].token.indent
  is_off_margin = indent > (history.clause_indent else 0) or history.bare_numbers.has(indent)
  if is_off_margin and counts_on(words, at, number, above, history) { return :label }
  if indent <= min(above.indent, history.clause_indent else above.indent) { return none }

  subheading = subheading_before(words, at)
  is_introduced = follows_colon(words, above.text.end)
    or (subheading is some(line)
      and (follows_colon(words, line.start) or history.bare_numbers.has(indent)))
  if number == 1 and is_introduced and has_second_item(words, at, history) { return :label }

  line = try words[..at].find_last_where(word => word.token.starts_line())
  is_in_column =
    line > above.text.start and words[line].token.is_number() and words[line].token.indent == indent
  is_in_clause = history.clause_indent is not none or history.clause_number != "0"
  if is_in_clause and (follows_colon(words, at) or is_in_column) { :quantity } else { none }
}

// Whether a line goes on with an open list of bare numbers. A line like a title may skip a number,
// or be out of line.
fn counts_on(words: [Word], at: Size, number: Int, above: Block, history: History) -> Bool {
  is_like_title = words[at + 1].token.is_capitalized and is_title_line(words[at..])
  is_next = history.bare_numbers.any((indent, last) => {
    offset = (indent - words[at].token.indent).abs()
    if number == last + 1 { offset <= 1 or is_like_title } else { offset == 0 and is_like_title }
  })

  is_next
    and (words[at].token.gap is :blank_line
      or ends_item(words, at)
      or ends_inline_item(words, at)
      or subheading_before(words, at) is not none
      or (above.marker is not none and not needs_quantity(words, at)))
}

// Whether the next label, past any items beneath the line at `at`, is a 2 in the same list.
fn has_second_item(words: [Word], at: Size, history: History) -> Bool {
  indent = words[at].token.indent
  var is_outdented = false
  for below in at + 1..words.size {
    token = words[below].token
    if not token.starts_line() { continue }

    // A tender's first clause may be indented below a colon.
    if token.key == "1.1" and history.clause_indent is none { return false }
    if token.indent <= indent + 1 and read_marker(words[below..]) is not none {
      if words.get(below + 1) is some(next) and next.token.starts_line() { continue }
      return token.key == "2"
        and token.indent + 1 >= indent
        and not (is_outdented and follows_colon(words, below))
    }

    is_outdented = token.indent < indent
  }

  false
}

// Whether a number that starts a line is part of the phrase around it.
fn needs_quantity(words: [Word], at: Size) -> Bool {
  units.has(key_at(words, at + 1))
    or (is_mid_phrase(words, at) and not conjunctions.has(key_at(words, at - 1)))
}
