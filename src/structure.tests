import ./fixtures { entries, lines, statements, tender_of }
import ./parts { passages_for }
import ./reading { Reading }

// Returns the reading of each leaf, after its reference.
fn readings(text: Str) -> List<Text> {
  tender = tender_of(text)
  var found = List<Text>()
  for index, part in tender.parts {
    if not part.is_leaf { continue }
    reading = Reading.of(tender.words, passages_for(tender.parts, index))
    found.push("{part.reference}: {reading.words.map(word => word.token.key).join(" ")}")
  }

  found
}

test "an item is read with the lead-ins and closing words of every list above it" {
  tender = """
    4.1 It shall:
      (a) keep:
        - x;
        - y,
        if asked; and
      (b) z,
    unless told.
    """
  expect readings(tender) == [
    "4.1(a) bullet 1: it shall : keep : x if asked unless told",
    "4.1(a) bullet 2: it shall : keep : y if asked unless told",
    "4.1(b): it shall : z unless told",
  ]
}

test "numbered clauses complete a lead-in, but not a title or a plain introduction" {
  expect readings("4.1 It shall:\n4.1.1 x;\n4.1.2 y,\nunless told.\n4.2 Z.")
    == ["4.1.1: it shall : x unless told", "4.1.2: it shall : y unless told", "4.2: z"]
  expect readings("4 Site\n4.1 Z.") == ["4.1: z"]
  expect readings("The terms are:\n1. Site\n1.1 Z.") == ["paragraph 1: the terms are :", "1.1: z"]
}

test "a sentence after a list stands alone" {
  expect readings("1.1 It shall:\n- x.\nIt may go.")
    == ["1.1: it may go", "1.1 bullet 1: it shall : x"]
}

test "a list belongs to the last sentence above it" {
  expect readings("1.1 It may go. It shall do the following.\n- x")
    == ["1.1: it may go", "1.1 bullet 1: it shall do the following . x"]
}

test "a sentence between a lead-in and its list doesn't take the list" {
  expect statements("1.1 It shall not do the following. See the plan.\n(a) dig;\n(b) fill.")
    == ["It shall not do the following: dig.", "It shall not do the following: fill."]
}

test "whatever is said in between, items keep the lead-in that points to them" {
  lead = each(
    "If it rains, the Contractor shall do the following.",
    "The Contractor shall not act as follows.",
    "The following rules apply unless the Engineer objects.",
  )
  list = each(
    "(a) it shall dig;\n(b) it shall fill.",
    "- dig\n- fill",
    "(a) dig; and\n(b) fill,\nexcept in June.",
  )
  between = each(
    " See the plan.",
    " The site is flat. It is not fenced.",
    " The Employer shall pay for it.",
    "\n\nSee the plan.",
  )
  Log.line("{lead} {between} {list}")
  verb = each("dig", "fill")
  expect statements("1.1 {lead}{between}\n{list}").filter(text => text.contains(verb))
    == statements("1.1 {lead}\n{list}").filter(text => text.contains(verb))
}

test "the following day points to no list" {
  expect statements("It shall dig the following day. It shall supply these.\n- sand")
    == ["It shall dig the following day.", "It shall supply these: sand."]
}

test "a list under a title keeps its closing words" {
  expect statements("1.1 Site\n- It shall dig;\n- It may fill,\nexcept on Sundays.")
    == ["It shall dig, except on Sundays.", "It may fill, except on Sundays."]
}

test "closing words reach every item of their list, whatever comes above it, and no others" {
  above = each("", "1.1 Site\n", "## Site\n", "1.1 If it floods\n", "1.1 The site is flat.\n")
  (first, second) = each(("-", "-"), ("(i)", "(ii)"))
  closing = each("unless told", "provided that it is dry", "except:\n- in June")
  tender = "{above}{first} It shall dig;\n{second} It may fill,\n{closing}.\n\nIt shall sweep."
  Log.line("{tender}")
  expect statements(tender).map(text => text.contains(closing.replace("\n", " ")))
    == [true, true, false]
}

// Shows what each entry says, but not its clause. `labels` replace #1 and #2, and | ends a line.
fn said(tender: Str, labels: (Str, Str)) -> List<Text> {
  text = lines(tender.replace("#1", labels.0).replace("#2", labels.1))
  Log.line("{text}")
  entries(text).map(
    entry => "{entry.kind.name} {entry.headings} {entry.statement} {entry.flags.map(flag => flag.message())}"
  )
}

test "opening words that begin with a preposition read the same above 4.1.1 as above (a)" {
  opening = each(
    "In an emergency:",
    "On Sundays,",
    "For Lot 2 only:-",
    "Below ground:",
    "The site is flat. At night:",
    "Roads|In an emergency:",
    "Roads||Following completion:",
  )
  list = each(
    "#1 the Contractor may close the road; and|#2 the Contractor shall not dig.",
    "    #1 The Contractor shall dig.|    #2 The Engineer may watch, unless told.",
    "#1 the Contractor shall dig; or|#2 the Contractor shall fill,|unless told.",
    "#1 the Contractor shall:|    - dig;|    - fill,|unless told; and|#2 it may rest.",
    "#1 the Contractor shall dig, but shall not:|#2 burn waste",
    "#1 the Contractor shall dig.|On Mondays:|#2 the Contractor may rest.",
  )
  tender = "4.1 {opening}|{list}|4.2 The Employer shall pay."
  expect said(tender, ("4.1.1", "4.1.2")) == said(tender, ("(a)", "(b)"))
}

test "opening words reach every statement inside, and a subclause keeps its title and paragraphs" {
  tender = """
    4.1 In an emergency:
    4.1.1 Roads
    The Contractor may close the road.

    The Engineer shall be told.

    Mill Lane Tender

    4.1.2 Pits:
    4.1.2.1 The Contractor shall not dig.
    """
  expect entries(tender).map(entry => "{entry.clause} {entry.headings} {entry.statement}") == [
    `4.1.1 ["Roads"] In an emergency, the Contractor may close the road.`,
    `4.1.1 ["Roads"] In an emergency, the Engineer shall be told.`,
    `4.1.2.1 ["Mill Lane Tender", "Pits"] In an emergency, the Contractor shall not dig.`,
  ]
}

test "a subclause is still a clause of its own" {
  tender =
    "4.1 At night:\n4.1.1 It shall dig.\n4.1.2 It shall fill. This clause does not apply in June."
  expect entries(tender).map(entry => entry.exceptions.size) == [0, 1]
}

test "no words that lead into a subclause are dropped" {
  opening = each(
    "Site security",
    "Night work only",
    "The rules for the north yard, its two gates and the road that runs past them are these",
    "If it rains",
    "The Contractor",
    "Within the site",
  )
  above = each("4.1 ", "4 Site\n4.1 ", "4.1 Gates\n\n", "4 In June:\n4.1 ", "4.1 It is flat. ")
  tender = "{above}{opening}{each(":", ",", ":-")}\n4.1.1 It shall dig.\n4.1.2 It may fill."
  Log.line("{tender}")
  found = entries(tender)
  expect found.map(entry => entry.clause) == ["4.1.1", "4.1.2"]
  for entry in found {
    is_in_statement = entry.statement.lower_ascii().contains(opening.lower_ascii())
    expect is_in_statement != entry.headings.has(opening)
  }
}

test "new opening words take over from those before" {
  first = each("On Sundays", "Day work")
  found = entries("4.1 {first}:\n4.1.1 It shall dig.\nNight work:\n4.1.2 It shall rest.")[1]
  expect found.headings == ["Night work"] and found.statement == "It shall rest."
}

test "words above the tender's first clause are no clause's" {
  expect said("For the record:|1 Site|1.1 It shall dig.", ("", ""))
    == said("1 Site|1.1 It shall dig.", ("", ""))
}

test "a subclause takes its scene from the words that lead into a run-on list above it" {
  tender = "4.1 In June: (a) it shall dig; and (b) it may fill.\n4.1.1 it shall sweep."
  expect statements(tender).last() == "In June, it shall sweep."
}
