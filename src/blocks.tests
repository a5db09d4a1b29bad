import ./fixtures { entries, keys, statements, words_of }

fn blocks(text: Str) -> List<Text> {
  words = words_of(text)
  find_blocks(words).map(block => match block.marker {
    some(marker) => "[{marker.label}] {keys(words, block.text)}"
    none => keys(words, block.text)
  })
}

test "each marker and each paragraph begins a block" {
  expect blocks("# Title\nintro\n\n4.1 Lead:\n(a) one\n    more\n- two\n\nEnd")
    == ["[] title", "intro", "[4.1] lead :", "[a] one more", "[] two", "end"]
  expect blocks("4.1 (a) One\n4.2\nTwo") == ["[4.1] ", "[a] one", "[4.2] two"]
  expect blocks("4.1 Lead\n4.1.1 one\n4.1.2 two") == ["[4.1] lead", "[4.1.1] one", "[4.1.2] two"]
  expect blocks("4.1.1 one;\n4.1.3 two") == ["[4.1.1] one ;", "[4.1.3] two"]
}

test "a wrapped line that looks like a marker is text" {
  expect blocks(
    each(
      "4.1 As in clause\n4.2 of this tender",
      "4.1 As in clauses 3.9 and\n4.2 below",
      "4.1 As in paragraph\n(a) here",
      "4.1 A fence at least\n2.5 m high",
      "4.1 A fence in these sizes:\n2.5 m high",
      "4.1 Within\n14 Working Days",
      "4.1 Within seven\n(7) days",
      "4.1 Send one\n(1) copy",
      "4.1 By day\n28. Then stop",
    )
  ).size == 1
}

test "a number that begins a sentence stays in it" {
  expect blocks("7 Site\n\n5 Tenderers shall attend") == ["[7] site", "5 tenderers shall attend"]
  expect blocks("Clause 4.2 does not apply") == ["clause 4.2 does not apply"]
}

test "a title is apart from the sentence below it" {
  expect blocks("4.1 Fencing\nThe Contractor shall") == ["[4.1] fencing", "the contractor shall"]
  expect blocks("4.1 Site visit\nBidders must attend")
    == ["[4.1] site visit", "bidders must attend"]
  expect blocks("4.1 No nominated\nSubcontractor may bid").size == 1
  expect blocks("4.1 Then the\nContractor shall") == ["[4.1] then the contractor shall"]
}

test "closing words are apart from the last item, and a wrapped line isn't" {
  expect blocks("  (a) one,\nat no cost") == ["[a] one ,", "at no cost"]
  expect blocks("- one\nunless told") == ["[] one", "unless told"]
  expect blocks("(a) one,\n    unless told").size == 1
  expect blocks("  - one\nmore").size == 1
  expect blocks(
    "(a) take away from the site at the end of each day all of the timber,\nsteel and glass"
  ).size == 1
}

test "a wrapped quantity isn't the next clause" {
  expect statements("1.1 The Contractor shall dig to a depth of\n1.2 m, unless told.")
    == ["The Contractor shall dig to a depth of 1.2 m, unless told."]
}

test "wherever a line is wrapped, a quantity stays in its sentence" {
  action = each(
    "dig to a depth of # m, unless told",
    "dig at least # m down to rock",
    "keep the water below # metres",
    "pay more than # times the rate",
  ).replace("#", each("1.1", "1.2", "1.3", "2.1", "2"))
  layout = each("1.1 The Contractor shall @.", "1.1 The Contractor shall:\n(a) @.")
  words = action.words().list()
  at = each(1..words.size)
  wrapped = "{words[..at].join(" ")}\n{words[at..].join(" ")}"
  expect statements(layout.replace("@", wrapped)) == ["The Contractor shall {action}."]
}

test "numbered items need no punctuation" {
  expect statements(each("1 It shall\n1.1 dig\n1.2 fill", "1. It shall:\n1.1 Dig\n1.2 fill"))
    == ["It shall dig.", "It shall fill."]
  expect statements("1 It shall:\n1.1 dig:\n(a) holes\n(b) pits\n1.2 fill").size == 3
}

test "a page number doesn't end a list" {
  expect statements("1.1 It shall not:\n(a) dig;\n\n12\n\n(b) fill.")
    == ["It shall not dig.", "It shall not fill."]
}

test "a page may break before any item" {
  list = each(
    "1.1 It shall not:#(a) dig;#(b) lift:#(i) beams; or#(ii) slabs.",
    "1.1 It shall not:#(a) Dig.#(b) Fill.",
    "1.1 It shall not:#- dig#- fill",
    "1 It shall not:#1.1 dig; or#1.2 fill.",
    "It shall not:#1. Dig#2. Fill",
  )
  page = each("1", "2", "12", "- 12 -", "Page 12")
  Log.line("{list} {page}")
  expect statements(list.replace("#", "\n\n{page}\n\n")) == statements(list.replace("#", "\n"))
}

test "a page's number isn't cited as a clause" {
  tender = "4.1 It shall dig.\n\n{each("2", "4", "12")}\n\nThe Engineer may watch."
  expect entries(tender).map(entry => entry.clause) == ["4.1", "4.1"]
}

test "a number that an item needs stays in it" {
  lead = each("cranes:", "a total of")
  expect statements("It shall hire:\n(a) {lead}\n\n4\n\n(b) vans.")[0].contains("4")
}

test "a clause's number may still have a line to itself" {
  expect blocks("1 Site\n\n2\n\n(a) Pay") == ["[1] site", "[2] ", "[a] pay"]
  expect blocks("1 Dig.\n\n3\n\nPay") == ["[1] dig .", "[3] pay"]
}
