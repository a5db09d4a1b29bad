import ./fixtures { entries, lines, statements, summaries, words_of }

fn label(text: Str) -> Text? { (try read_marker(words_of(text))).label }

// A bullet has no digits.
fn positions(text: Str) -> List<(Digits?, Int)> {
  some(Marker { style: :item(found), .. }) = read_marker(words_of(text)) else return []
  found.map(position => match position.series {
    :labels(digits, _) => (some(digits), position.ordinal)
    :bullets(_) => (none, position.ordinal)
  })
}

test "clause numbers and headings are read" {
  expect label(each("4.2 Site", "4.2. Site", "Clause 4.2: Site", "## 4.2 Site", "**4.2** Site"))
    == "4.2"
  expect label("A1.3 Site") == "A1.3"
  expect label("# Site") == ""
}

test "an item has every position that its label can mean" {
  expect positions(each("(b) x", "b) x", "b. x")) == [(:letters, 2)]
  expect positions("(i) x") == [(:letters, 9), (:roman, 1)]
  expect positions("(XIV) x") == [(:capital_roman, 14)]
  expect positions("(aa) x") == [(:letters, 27)]
  expect positions("o) x") == [(:letters, 15)]
  expect positions("12. x") == [(:arabic, 12)]
  expect positions(each("- x", "• x", "o x")) == [(none, 1)]
}

test "a number is in another series for each way of setting it off" {
  (text, frame) = each(
    ("(2) x", Frame.brackets),
    ("2) x", Frame.closing_bracket),
    ("2. x", Frame.full_stop),
    (".2 x", Frame.point_before),
  )
  expect read_marker(words_of(text))?.positions()
    == [Position { series: :labels(:arabic, frame), ordinal: 2 }]
}

test "ordinary words and numbers aren't markers" {
  expect label(
    each("", "(see below)", "2027. Then", "-5 degrees", "(a), (b)", "#4", "e.g. x", "é.é x")
  ) is none
}

test "a clause number follows another by one step" {
  expect is_next_number("4.2", each("4.3", "4.2.1", "5", "5.1", "5.0"))
  expect not is_next_number("4.2", each("4.2", "4", "2.5", "4.4", "5.2", "4.2.2"))
}

test "an inserted label is read as its stem and what's added to that" {
  (text, written, stem, added) = each(
    ("(ba) x", "ba", "b", "a"),
    ("(Ba) x", "Ba", "b", "a"),
    ("ii1) x", "ii1", "ii", "1"),
    (".1A x", "1A", "1", "a"),
    ("## 2.5A Site", "2.5A", "2.5", "a"),
  )
  marker = read_inserted_marker(words_of(text)) else panic("the test has a label")
  expect marker.label == written and marker.insertion == Insertion { stem, added: added[0] }
  expect read_inserted_marker(words_of(each("(b) x", "12. x", "- x", "# Site", "of x"))) is none
}

// Lays a list out, with `#1` and `#2` standing for its labels and | for a line break.
fn numbered(list: Str, style: Str) -> Text {
  var text = lines(list)
  for number in 1..=4 {
    text = text.replace("#{number}", style.replace("#", "{number}"))
  }

  text
}

test "a list reads the same, and is cited the same, however its numbers are written" {
  lead = each(
    "1.1 The Tenderer shall submit:",
    "1 If asked, the Contractor shall not use:",
    "1.1 Bids|  The Tenderer may offer:",
    "2.1 The Tenderer shall:|(a) submit:",
    "The Tenderer shall submit:-|",
  )
  list = each(
    "  #1 a bill; and|  #2 a bond of 5%.",
    "  #1 A bill|  #2 A bond|  #3 Two plans",
    "  #1 a bill|  #2 a bond",
    "  #1 A bill.||  #2 A bond.||  #4 A plan.",
    "   #1 A bill|  #2 A bond|    #3 A plan",
    "|12||  #1 a bill, but shall not:|  #2 sign it.",
    "  #1 a bill; or|  #2 a bond,|unless told.",
    "  #1 a bill for:|      #1 roads;|      #2 drains;|  #2 a bond.",
    "  #1 a bill for at least|  2 years; and|  #2 a bond for|    3 Lots.",
    "  #1 a bill; and|  #2 a bond.|Item 2 is not required if it is small.",
    "|Technical|  #1 A plan|  #2 A map||Commercial|  #1 A bill|  #2 A bond",
  )
  tender = "{lead}|{list}||3 Waste||3.1 The Contractor shall sweep."
  Log.line("{tender}")
  expect summaries(numbered(tender, each(".#", "#"))) == summaries(numbered(tender, "(#)"))
}

test "a point and a number need no colon above them" {
  tender = each(
    "1.1 The Contractor may|#1 dig; and|#2 fill.",
    "1.1 Site|#1 The Contractor shall dig.|#2 The Contractor shall fill.",
    "1.1 #1 The Contractor shall dig.|#2 The Contractor shall fill.",
  )
  expect summaries(numbered(tender, ".#")) == summaries(numbered(tender, "(#)"))
}

test "a quantity at the start of a line stays in its statement" {
  sentence = each(
    "It shall provide:\n  1 crane.",
    "It shall provide:\n  1 crane and\n  3 vans.",
    "It shall provide:\n  2 cranes\n  3 vans.",
    "It shall provide:\n  3 Cranes\n  2 Vans.",
    "It shall finish by:\n  1 June 2027.",
    "It shall leave:\n  .5 mm at doors.",
    "It shall leave a gap of\n.1 inch.",
    "It shall leave a gap at least\n.1 mm wide.",
  )
  expect statements("1.1 {sentence}") == [sentence.words().list().join(" ")]
}

test "quantities in different lists don't count up" {
  tender = each(
    "1.1 It shall:\n(a) hire:\n  1 crane\n(b) buy:\n  2 vans",
    "1.1 It shall hire:\n  1 crane.\nIt shall buy:\n  2 vans",
  )
  expect statements(tender) == ["It shall hire: 1 crane.", "It shall buy: 2 vans."]
}

test "a clause's number is no item's, though it's indented after a colon" {
  above = each("The terms are:", "  4.1 See these:")
  found = entries("{above}\n  1 General\n  1.1 It shall dig.\n  2 Pay\n  2.1 It shall pay.")
  expect found.map(entry => "{entry.clause} {entry.headings[0]}") == ["1.1 General", "2.1 Pay"]
}

test "an inserted item reads as any other would, and is cited as it's written" {
  labels = each(
    "(b) (ba) (bb) (c)",
    "(a) (aa) (ab) (b)",
    "(a) (a1) (a2) (b)",
    "b) bA) bB) c)",
    "(B) (BA) (BB) (C)",
    "(ii) (iia) (iib) (iii)",
    "1. 1A. 1B. 2.",
    ".1 .1A .1B .2",
    "1 1A 1B 2",
    "1.1.1 1.1.1a 1.1.1b 1.1.2",
  )
    .words()
    .list()
  gap = each(";\n", ".\n", "\n", "\n\n", ":\n    - a pit;\n")
  tasks = ["dig{gap}", "not burn{gap}", "fill{gap}", "not sing."]
  items = List.filled_by(4, at => "  {labels[at]} {tasks[at]}").join("")
  Log.line("{items}")
  found = entries("1.1 The Contractor shall:\n{items}")
  expect found.map(entry => entry.kind) == [:duty, :prohibition, :duty, :prohibition]
  for at, entry in found {
    name = labels[at].trim_chars(ascii_set("()."))
    expect entry.clause.trim_suffix(" bullet 1")
      == if name.has('.') { "{name}" } else { "1.1({name})" }
    expect entry.flags.is_empty()
  }
}

test "an inserted item is found in a list that runs on in its sentence, wherever that's wrapped" {
  gap = each(" ", "\n")
  found = entries("1.1 It shall: (a) dig; (b) fill;{gap}(ba) not burn; and (c) sweep.")
  expect found.map(entry => "{entry.clause} {entry.kind.name}")
    == ["1.1(a) duty", "1.1(b) duty", "1.1(ba) prohibition", "1.1(c) duty"]
}

test "an inserted clause is cited as it's written, and so are those inside it and after it" {
  labels = each(
    "2.5 2.5A 2.5B 2.6",
    "2.5 2.5a 2.5a.1 2.6",
    "2.3A 2.4 2.5A 2.6",
    "2.5.3 2.5A 2.5A.1 2.5B",
    "1 1A 1A.1 2",
    "1. 1A. 1B. 2.",
  )
    .words()
    .list()
  form = each(
    "# The Contractor shall dig.\n",
    "# Site\nThe Contractor shall dig.\n",
    "## # Site\nIt shall dig.\n",
  )
  tender =
    labels.map(label => form.replace("# T", "{label} T").replace("# S", "{label} S")).join("")
  Log.line("{tender}")
  expect entries(tender).map(entry => entry.clause)
    == labels.map(label => "{label.trim_suffix(".")}")
}

test "an inserted clause needs no full stop before it" {
  expect entries("2.5 It shall dig\n2.5A It shall fill\n2.6 It shall go").map(entry => entry.clause)
    == ["2.5", "2.5A", "2.6"]
}

test "an exception may name an inserted label" {
  list = "1.1 It shall:\n(a) dig;\n(ab) fill.\n1.1A It shall sweep.\n1.2 "
  expect entries("{list}Item 1.1(ab) does not apply.").map(entry => entry.exceptions.size)
    == [0, 1, 0]
  expect entries("{list}Clause 1.1A does not apply.").map(entry => entry.exceptions.size)
    == [0, 0, 1]
}

test "a word or a quantity that only looks like an inserted label stays in its sentence" {
  sentence = each(
    "It shall dig\n2.5m down.",
    "It shall use a fuse of\n2.5A at most.",
    "It shall obey clause\n2.5A of the code.",
    "It shall send\n2D Drawings.",
    "It shall say what it will\nbe.",
  )
  expect statements("2.5 It may:\n(b) rest.\n\n{sentence}")[1] == sentence.replace("\n", " ")
}
