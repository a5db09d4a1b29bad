import ./fixtures { entries, statements, summaries, words_of }

fn label(text: Str) -> Text? { (try read_marker(words_of(text))).label }

fn positions(text: Str) -> List<(Digits, Int)> {
  some(Marker { style: :item(found), .. }) = read_marker(words_of(text)) else return []
  found.map(position => (position.series.digits, position.ordinal))
}

test "clause numbers and headings are read" {
  expect label(each("4.2 Site", "4.2. Site", "Clause 4.2: Site", "## 4.2 Site", "**4.2** Site"))
    == "4.2"
  expect label("A1.3 Site") == "A1.3"
  expect label("# Site") == ""
}

test "an item has every position that its label can mean" {
  expect positions(each("(b) x", "b) x", "b. x")) == [(:letters, 2)]
  expect positions("(i) x") == [(:letters, 9), (:roman, 1)]
  expect positions("(XIV) x") == [(:capital_roman, 14)]
  expect positions("(aa) x") == [(:letters, 27)]
  expect positions("o) x") == [(:letters, 15)]
  expect positions("12. x") == [(:arabic, 12)]
  expect positions(each("- x", "• x", "o x")) == [(:bullet, 1)]
}

test "ordinary words and numbers aren't markers" {
  expect label(
    each("", "(see below)", "2027. Then", "-5 degrees", "(a), (b)", "#4", "e.g. x", "é.é x")
  ) is none
}

test "a clause number follows another by one step" {
  expect is_next_number("4.2", each("4.3", "4.2.1", "5", "5.1", "5.0"))
  expect not is_next_number("4.2", each("4.2", "4", "2.5", "4.4", "5.2", "4.2.2"))
}

// Lays a list out, with `#1` and `#2` standing for its labels and | for a line break.
fn numbered(list: Str, style: Str) -> Text {
  var text = list.replace("|", "\n")
  for number in 1..=4 {
    text = text.replace("#{number}", style.replace("#", "{number}"))
  }

  text
}

test "a list reads the same, and is cited the same, however its numbers are written" {
  lead = each(
    "1.1 The Tenderer shall submit:",
    "1 If asked, the Contractor shall not use:",
    "1.1 Bids|  The Tenderer may offer:",
    "2.1 The Tenderer shall:|(a) submit:",
    "The Tenderer shall submit:-|",
  )
  list = each(
    "  #1 a bill; and|  #2 a bond of 5%.",
    "  #1 A bill|  #2 A bond|  #3 Two plans",
    "  #1 a bill|  #2 a bond",
    "  #1 A bill.||  #2 A bond.||  #4 A plan.",
    "   #1 A bill|  #2 A bond|    #3 A plan",
    "|12||  #1 a bill, but shall not:|  #2 sign it.",
    "  #1 a bill; or|  #2 a bond,|unless told.",
    "  #1 a bill for:|      #1 roads;|      #2 drains;|  #2 a bond.",
    "  #1 a bill for at least|  2 years; and|  #2 a bond for|    3 Lots.",
    "  #1 a bill; and|  #2 a bond.|Item 2 is not required if it is small.",
    "|Technical|  #1 A plan|  #2 A map||Commercial|  #1 A bill|  #2 A bond",
  )
  tender = "{lead}|{list}||3 Waste||3.1 The Contractor shall sweep."
  Log.line("{tender}")
  expect summaries(numbered(tender, each(".#", "#"))) == summaries(numbered(tender, "(#)"))
}

test "a point and a number need no colon above them" {
  tender = each(
    "1.1 The Contractor may|#1 dig; and|#2 fill.",
    "1.1 Site|#1 The Contractor shall dig.|#2 The Contractor shall fill.",
    "1.1 #1 The Contractor shall dig.|#2 The Contractor shall fill.",
  )
  expect summaries(numbered(tender, ".#")) == summaries(numbered(tender, "(#)"))
}

test "a quantity at the start of a line stays in its statement" {
  sentence = each(
    "It shall provide:\n  1 crane.",
    "It shall provide:\n  1 crane and\n  3 vans.",
    "It shall provide:\n  2 cranes\n  3 vans.",
    "It shall provide:\n  3 Cranes\n  2 Vans.",
    "It shall finish by:\n  1 June 2027.",
    "It shall leave:\n  .5 mm at doors.",
    "It shall leave a gap of\n.1 inch.",
    "It shall leave a gap at least\n.1 mm wide.",
  )
  expect statements("1.1 {sentence}") == [sentence.words().list().join(" ")]
}

test "quantities in different lists don't count up" {
  tender = each(
    "1.1 It shall:\n(a) hire:\n  1 crane\n(b) buy:\n  2 vans",
    "1.1 It shall hire:\n  1 crane.\nIt shall buy:\n  2 vans",
  )
  expect statements(tender) == ["It shall hire: 1 crane.", "It shall buy: 2 vans."]
}

test "a clause's number is no item's, though it's indented after a colon" {
  above = each("The terms are:", "  4.1 See these:")
  found = entries("{above}\n  1 General\n  1.1 It shall dig.\n  2 Pay\n  2.1 It shall pay.")
  expect found.map(entry => "{entry.clause} {entry.headings[0]}") == ["1.1 General", "2.1 Pay"]
}
