import ./fixtures { words_of }

fn label(text: Str) -> Text? { (try read_marker(words_of(text))).label }

fn positions(text: Str) -> List<(Digits, Int)> {
  some(Marker { style: :item(found), .. }) = read_marker(words_of(text)) else return []
  found.map(position => (position.series.digits, position.ordinal))
}

test "clause numbers and headings are read" {
  expect label(each("4.2 Site", "4.2. Site", "Clause 4.2: Site", "## 4.2 Site", "**4.2** Site"))
    == "4.2"
  expect label("A1.3 Site") == "A1.3"
  expect label("# Site") == ""
}

test "an item has every position that its label can mean" {
  expect positions(each("(b) x", "b) x", "b. x")) == [(:letters, 2)]
  expect positions("(i) x") == [(:letters, 9), (:roman, 1)]
  expect positions("(XIV) x") == [(:capital_roman, 14)]
  expect positions("(aa) x") == [(:letters, 27)]
  expect positions("o) x") == [(:letters, 15)]
  expect positions("12. x") == [(:arabic, 12)]
  expect positions(each("- x", "• x", "o x")) == [(:bullet, 1)]
}

test "ordinary words and numbers aren't markers" {
  expect label(
    each("", "(see below)", "2027. Then", "-5 degrees", "(a), (b)", "#4", "e.g. x", "é.é x")
  ) is none
}

test "a clause number follows another by one step" {
  expect is_next_number("4.2", each("4.3", "4.2.1", "5", "5.1", "5.0"))
  expect not is_next_number("4.2", each("4.2", "4", "2.5", "4.4", "5.2", "4.2.2"))
}
