import ./fixtures { entries, flags, statements }

const start = "The Contractor shall:\n- dig;\n- paint:\n  - walls;\n  - doors"

test "an exception that's set off from the last item governs them all" {
  expect statements(
    each("{start}; unless told.", "{start};\n    unless told.", "{start}\n- unless told")
  )
    == [
      "The Contractor shall dig, unless told.",
      "The Contractor shall paint walls, unless told.",
      "The Contractor shall paint doors, unless told.",
    ]
  expect statements("{start}, in each case if asked.")[0]
    == "The Contractor shall dig, in each case if asked."
}

test "after a comma it stays with the last item, and the others are flagged" {
  tender = each("{start}, unless told.", "{start} unless told.")
  doubt = `May also apply: "unless told" (line 5)`
  expect flags(tender) == [doubt, doubt, ""]
  expect entries(tender).map(entry => entry.exceptions.size) == [0, 0, 1]
}

test "words that close only the last inner list aren't carried further" {
  expect statements("{start}, in each case in red.")[..2]
    == ["The Contractor shall dig.", "The Contractor shall paint walls, in each case in red."]
  expect flags("{start},\n  unless told.") == [`May also apply: "unless told" (line 6)`, "", ""]
}

test "a qualifier that's plainly the last item's own raises no flag" {
  expect flags(each("{start} if asked.", "{start} (except glass).", "{start}, if asked, in red."))
    == ["", "", ""]
}

test "an item that's only an exception closes its own list" {
  expect statements("The Contractor shall:\n- paint doors\n  - except glass, steel and oak\n- dig")
    == [
      "The Contractor shall paint doors, except glass, steel and oak.",
      "The Contractor shall dig.",
    ]
  expect flags("The Contractor shall:\n- paint\n- except glass\n- dig")
    == List.filled(2, "May also apply: \"except glass\" (line 3)")
}

test "an item that only begins with an exception is a demand" {
  expect entries(
    each(
      "The Contractor shall:\n- paint\n- unless told, dig",
      "The Contractor shall:\n- paint\n- except in winter, dig",
      "The Contractor shall:\n- paint; and\n- unless told dig",
      "The Contractor shall:\n- paint\n- unless told otherwise:\n  - dig",
    )
  ).size == 2
}

test "a list keeps its closing exception, though a demand follows from it" {
  closing = "unless told, in which case it shall give notice"
  expect entries("It shall not:\n(a) dig; or\n(b) fill,\n{closing}.").map(entry => entry.exceptions)
    == [["unless told"], ["unless told"]]
}

test "but only if is no less a condition of the list than if" {
  expect flags("{start}; but only if dry.")[0] == `May also apply: "only if dry" (line 5)`
}

test "what follows a closing limit never takes it from the items" {
  limit = each("unless told", "except in June", "if the Engineer objects")
  sequel = each("in which case", "in which event", "whereupon")
    + each(" it shall give notice", " the Engineer may attend", " notice must be given")
  tender = each("It shall not dig #.", "It shall not:\n(a) dig; or\n(b) fill,\n#.")
  Log.line("{tender} {limit} {sequel}")
  found = entries(tender.replace("#", "{limit}, {sequel}"))
  expect found.map(entry => (entry.kind, entry.conditions, entry.exceptions))
    == entries(tender.replace("#", limit))
      .map(entry => (entry.kind, entry.conditions, entry.exceptions))
  expect found.all(entry => entry.flags.any(flag => flag.concern is :further_demand))
}

test "nor does it if they're a sentence of their own" {
  found =
    entries("It shall not:\n- dig\n- fill\n\nUnless told, in which case it shall give notice.")
  expect found.all(entry => entry.statement.contains("Unless told"))
}

test "a limit that's set off from the last item reaches the others, or they're flagged" {
  limit = each("only if dry", "subject to clause 4", "provided that it is dry", "except in June")
  ending = each("; ", ", ") + each("", "but ", "however ", "but always ") + limit
  Log.line("{ending}")
  expect entries("{start}{ending}.").all(
    entry => entry.statement.contains(limit) or entry.flags.any(flag => flag.detail.contains(limit))
  )
}
