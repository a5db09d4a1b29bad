import ./fixtures { doubts, entries, flags, statements }

const start = "The Contractor shall:\n- dig;\n- paint:\n  - walls;\n  - doors"

test "an exception that's set off from the last item governs them all" {
  expect statements(
    each("{start}; unless told.", "{start};\n    unless told.", "{start}\n- unless told")
  )
    == [
      "The Contractor shall dig, unless told.",
      "The Contractor shall paint walls, unless told.",
      "The Contractor shall paint doors, unless told.",
    ]
  expect statements("{start}, in each case if asked.")[0]
    == "The Contractor shall dig, in each case if asked."
}

test "an exception after a comma stays with the last item, and the others are flagged" {
  tender = each("{start}, unless told.", "{start} unless told.")
  doubt = `May also apply: "unless told" (line 5)`
  expect flags(tender) == [doubt, doubt, ""]
  expect entries(tender).map(entry => entry.exceptions.size) == [0, 0, 1]
}

test "words that close only the last inner list aren't carried further" {
  expect statements("{start}, in each case in red.")[..2]
    == ["The Contractor shall dig.", "The Contractor shall paint walls, in each case in red."]
  expect flags("{start},\n  unless told.") == [`May also apply: "unless told" (line 6)`, "", ""]
}

test "a qualifier that's plainly the last item's own raises no flag" {
  expect flags(each("{start} if asked.", "{start} (except glass).")) == ["", "", ""]
}

test "an item that's only an exception closes its own list" {
  expect statements("The Contractor shall:\n- paint doors\n  - except glass, steel and oak\n- dig")
    == [
      "The Contractor shall paint doors, except glass, steel and oak.",
      "The Contractor shall dig.",
    ]
  expect flags("The Contractor shall:\n- paint\n- except glass\n- dig")
    == List.filled(2, "May also apply: \"except glass\" (line 3)")
}

test "an item that only begins with an exception is a demand" {
  expect entries(
    each(
      "The Contractor shall:\n- paint\n- unless told, dig",
      "The Contractor shall:\n- paint\n- except in winter, dig",
      "The Contractor shall:\n- paint; and\n- unless told dig",
      "The Contractor shall:\n- paint\n- unless told otherwise:\n  - dig",
    )
  ).size == 2
}

test "a list keeps its closing exception, though a demand follows from it" {
  closing = "unless told, in which case it shall give notice"
  expect entries("It shall not:\n(a) dig; or\n(b) fill,\n{closing}.").map(entry => entry.exceptions)
    == [["unless told"], ["unless told"]]
}

test "a closing condition that begins with but only if is flagged on the other items" {
  expect flags("{start}; but only if dry.")[0] == `May also apply: "only if dry" (line 5)`
}

test "a demand that follows from a closing limit never takes that limit from the items" {
  limit = each("unless told", "except in June", "if the Engineer objects")
  sequel = each("in which case", "in which event", "whereupon")
    + each(" it shall give notice", " the Engineer may attend", " notice must be given")
  tender = each("It shall not dig #.", "It shall not:\n(a) dig; or\n(b) fill,\n#.")
  Log.line("{tender} {limit} {sequel}")
  found = entries(tender.replace("#", "{limit}, {sequel}"))
  expect found.map(entry => (entry.kind, entry.conditions, entry.exceptions))
    == entries(tender.replace("#", limit))
      .map(entry => (entry.kind, entry.conditions, entry.exceptions))
  expect found.all(entry => entry.flags.any(flag => flag.concern is :further_demand))
}

test "a list keeps an exception that shares a sentence with the demand that follows from it" {
  found =
    entries("It shall not:\n- dig\n- fill\n\nUnless told, in which case it shall give notice.")
  expect found.all(entry => entry.statement.contains("Unless told"))
}

test "a limit that's set off from the last item reaches the others, or they're flagged" {
  limit = each("only if dry", "subject to clause 4", "provided that it is dry", "except in June")
  ending = each("; ", ", ") + each("", "but ", "however ", "but always ") + limit
  Log.line("{ending}")
  expect entries("{start}{ending}.").all(
    entry => entry.statement.contains(limit) or entry.flags.any(flag => flag.detail.contains(limit))
  )
}

// Each has a comma or an obligation word that doesn't end it.
const long_limits: List<Text> = [
  "except on Saturdays, Sundays and bank holidays",
  "except in June, July, August or May",
  "except glass, steel and oak",
  "except on Sundays, when the Employer shall do so",
  "unless the Employer, acting reasonably, consents",
  "unless the Employer, acting reasonably, shall consent",
  "unless the Employer shall object",
  "unless told, in which case it shall give notice",
  "without the consent of the Employer, which shall not be withheld",
  "if the school, nursery or hall is open",
  "if the school is open, the hall is let or the road is shut",
  "if it rains, hails or snows",
  "if asked, told or paid",
  "if the Engineer, in his view, needs it",
  "during frost, snow and rain",
  "subject to the Engineer's consent, which must be in writing",
]

test "a limit that ends the last item is flagged whole on every other, whatever is in it" {
  limit = each(long_limits)
  item = each("dig", "post a guard", "at night post a guard", "if asked, post a guard")
  list = each(
    "The Contractor shall:\n(a) sweep;\n(b) fill; and\n(c) #.",
    "The Contractor shall (a) sweep; (b) fill; and (c) #.",
    "The Contractor must not:\n- sweep\n- in the yard:\n  - fill\n  - #",
    "The Contractor may:\n\nNorth yard\n(a) sweep;\n\nSouth yard\n(b) fill; and\n(c) #.",
    "If it is dry:\n(a) it shall sweep;\n(b) it may fill; and\n(c) the Contractor shall #.",
  )
  found = doubts(list.replace("#", "{item}, {limit}"))
  expect found[..3] == [limit, limit, ""]
}

test "a limit that the last item goes on after is flagged on the others" {
  // The limit begins at the #.
  item = each(
    "shall:|dig, #unless wet, a trench",
    "shall:|dig, #except in June, a trench",
    "shall:|dig a trench, #if asked, by hand",
    "shall:|dig a trench #unless wet, by hand",
    "shall:|submit, if asked, a plan, #unless told, by post",
    "shall:|unless wet, dig a trench, #if asked, by hand",
    "shall:|dig, #unless wet, and the Engineer shall watch",
    "shall:|dig; #unless the Employer shall object",
    "shall:|at its own cost remove waste, #except glass, steel",
    "is prohibited:|on Sundays, #except in June, July and August",
    "is entitled to:|lighting, #except in June, July and August",
    "shall paint:|doors, #if asked, in red",
    "shall paint:|in June, #unless wet, doors",
    "shall paint:|doors:\n    (i) inside, #if asked, in red",
  )
  tender = "It {item.replace("|", "\n(a) one; and\n(b) ").replace("#", "")}."
  expect doubts(tender)[0] == item.cut('#').1
}

test "a limit with a sentence to itself in the last item is flagged on the others" {
  limit = each(
    "Except on Saturdays, Sundays and bank holidays",
    "Unless the Employer shall object",
    "Unless told, in which case it shall give notice",
    "This does not apply on Sundays, when the Employer shall do so",
  )
  expect doubts("It shall:\n(a) sweep; and\n(b) dig. {limit}.")[0] == limit
}

test "a limit before its demand's verb is the item's own" {
  limit = each(
    "unless told otherwise",
    "if asked",
    "except for Sundays",
    "except on Saturdays, Sundays and bank holidays",
    "unless the Employer, acting reasonably, objects",
  )
  item = each(
    "#, post a guard",
    "at night, #, dig and fill",
    "at the end of each day, #, post a guard and lock the gate",
    "if the ground is wet, #, lay mats",
    "not, #, dig or fill",
    "the Contractor shall, #, dig",
    "the Contractor, #, shall dig",
    "dig, and the Engineer may, #, watch",
    "dig; and #, the Engineer may watch",
    "dig. #, the Engineer may watch",
  )
  above = each("", "\nNorth yard\n")
  expect doubts("It shall:\n{above}(a) sweep; and\n(b) {item.replace("#", limit)}.")[0] == ""
}

test "a condition between commas, straight after the verb, is the item's own" {
  condition = each(
    "if asked",
    "where necessary",
    "if the Engineer asks",
    "before starting",
    "if the school, nursery or hall is open",
  )
  (lead, verb) = each(
    ("shall:", "submit"),
    ("shall:", "at night, promptly submit"),
    ("shall:", "the Engineer may send"),
    ("shall:", "on site:\n    (i) submit"),
    ("shall:\n\nNorth yard", "submit"),
    ("shall do the following:", "submit"),
  )
  object = each("a plan", "a plan, a budget and a chart")
  expect doubts("It {lead}\n(a) sweep; and\n(b) {verb}, {condition}, {object}.")[0] == ""
}

test "a flagged limit doesn't take the closing words from the list, and is flagged once" {
  tender = "{start}, unless wet, in red; except in June."
  doubt = "unless wet, in red; except in June"
  expect doubts(tender) == [doubt, doubt, ""]
  expect statements(tender) == [
    "The Contractor shall dig, except in June.",
    "The Contractor shall paint walls, except in June.",
    "The Contractor shall paint doors, unless wet, in red, except in June.",
  ]
}

test "a limit is flagged wherever its line is wrapped, even with no indent" {
  limit = each(long_limits)
  list = each("(a) sweep; and\n(b)", "(a) sweep; and\n(b) at night:\n(i) dig; and\n(ii)")
  for at, byte in limit.bytes {
    if byte != ' ' { continue }

    // After a comma, a line that begins with one of these is the list's closing words.
    if limit[at - 1] == ',' and limit[at + 1..].cut(' ').0 is "when" | "in" | "shall" { continue }
    tender = "It shall:\n{list} post a guard, {limit[..at]}\n{limit[at + 1..]}."
    expect doubts(tender)[0] == limit
  }
}

test "a last item's limit is its own if the list has closing words" {
  closing = each("except in June", "at its own cost", "all unless told", "and shall keep a log")
  expect doubts("It shall:\n(a) sweep; and\n(b) dig, unless wet,\n{closing}.")[0] == ""
}
