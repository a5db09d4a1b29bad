import ./fixtures { entries, summaries }

const items = "\n(a) one; and\n(b) two."

test "a list of conditions or exceptions stays whole" {
  lead = each(
    "shall not dig unless:",
    "shall not dig, unless the Engineer:",
    "shall not dig, unless the Engineer has approved:",
    "shall not dig unless, in the Engineer's view:",
    "shall not dig without the approval of:",
    "shall stop if the Engineer, acting reasonably:",
    "shall paint it all, except for the following.",
    "shall paint it all other than:",
    "may dig on the following conditions:",
    "may dig, provided that:",
    "shall:\n- stop work where",
  )
  [entry] = entries("The Contractor {lead}{items}") else panic("there's one entry")
  expect entry.statement.ends_with("(a) one; and (b) two.")
  expect (entry.conditions + entry.exceptions).any(text => text.ends_with("(a) one; and (b) two"))
}

test "a list of demands is shared out, though its lead-in has a qualifier" {
  lead = each(
    "shall not, unless the Engineer agrees:",
    "shall not without the consent of the Engineer:",
    "shall, before it starts, submit:",
    "shall if asked provide the following:",
    "shall submit before starting:",
    "shall provide, where required:",
    "shall provide, unless the Engineer agrees otherwise:",
    "shall provide the following if the site floods:",
    "shall provide plant, including but not limited to:",
    "shall:\n- if the site floods:",
  )
  expect entries("The Contractor {lead}{items}").size == 2
}

test "a list of conditions may come first" {
  expect summaries(
    each(
      "1.1 If:\n(a) it rains; or\n(b) it snows,\nthe Contractor shall stop.",
      "1.1 If:\n(a) it rains; or\n(b) it snows, the Contractor shall stop.",
    )
  ) == ["1.1 duty [Contractor] If: (a) it rains; or (b) it snows, the Contractor shall stop."]

  found = entries(
    "If:\n(a) it rains; and\n(b) it is dark,\nthen the Contractor shall:\n(i) stop;\n(ii) wait."
  )
  expect found.map(entry => entry.conditions)
    == List.filled(2, ["If: (a) it rains; and (b) it is dark"].map(text => "{text}"))
}

test "a kept list isn't cut short at a comma in its last item" {
  tender = "The Contractor shall dig if:\n(a) it is dry; and\n(b) in winter, the Engineer shall have agreed."
  expect entries(tender).map(entry => entry.statement) == [tender.replace("\n", " ")]
}

test "a condition that's a demand gets an entry of its own too" {
  expect summaries(
    "1.1 The Contractor may dig, provided that:\n(a) the Engineer shall attend; and\n(b) it is dry."
  )
    == [
      "1.1 permission [Contractor] The Contractor may dig, provided that: (a) the Engineer shall attend; and (b) it is dry. !further_demand",
      "1.1(a) duty [Engineer] The Contractor may dig, provided that … the Engineer shall attend.",
    ]
}

test "a rider reaches the entry of a condition that's a demand" {
  found = entries("It may dig, provided that:\n(a) it shall fill.\nThis does not apply in June.")
  expect found.map(entry => entry.exceptions.size) == [1, 1]
}

test "exceptions at the end may be a list too" {
  expect summaries(
    "1.1 The Contractor shall:\n(a) dig; and\n(b) fill,\nunless:\n(i) wet; or\n(ii) cold."
  )
    == [
      "1.1(a) duty [Contractor] The Contractor shall dig, unless: (i) wet; or (ii) cold.",
      "1.1(b) duty [Contractor] The Contractor shall fill, unless: (i) wet; or (ii) cold.",
    ]
}
