import ./fixtures { doubts_of, entries, flags, lines, passed_over }

// Returns what each item's entry says does limit it, or may.
fn limits(tender: Str) -> List<List<Text>> {
  entries(lines(tender))
    .filter(entry => entry.clause != "3.1")
    .map(entry => (entry.conditions + entry.exceptions + doubts_of(entry)).sorted())
}

test "wherever a header falls in a list, each item keeps its limits or is flagged with just those" {
  lead = each(
    "While it is open, the Contractor shall, unless told, comply with the following:",
    "If wet, the Contractor shall act as follows, except in June.",
    "Unless told:",
    "If the site floods",
    "If wet, the Contractor shall:|(z) pump;|and shall, where asked:",
  )
  list = each(
    "#- It shall dig.#- It may fill if dry.#- It shall go.",
    "#(a) It shall dig.#(b) It may fill.",
    "#(a) It shall dig;#(b) It may fill,|other than on Sundays.",
    "#- It shall dig;#- It may fill,|other than on Sundays.",
    "#3.1.1 It shall dig.#3.1.2 It may fill.#3.1.3 It shall go.",
    "#- when dry:#  - It shall dig.#  - It may fill.#- when icy:#  - It shall salt.#  - It shall go.",
    "||**During term**|- It shall dig.#- It may fill.||**After term**|- It shall salt.#- It shall go.",
  )
  header = each("Mill Lane Tender", "Page 2 of 9||Mill Lane Footbridge Tender, Volume 2 of 3")
  pieces = list.split('#').list()
  at = each(2..pieces.size + 1)
  cut = if at == pieces.size {
    "{pieces[..2].join("|")}{pieces[2..].map(piece => "||{header}||{piece}").join("")}"
  } else {
    "{pieces[..at].join("|")}||{header}||{pieces[at..].join("|")}"
  }

  Log.line("{lead} {cut}")
  expect limits("3.1 {lead}{cut}") == limits("3.1 {lead}{pieces.join("|")}")
}

test "an item under a line that comes too late to be a subheading is flagged too" {
  between = each(":||Mill Lane Tender", ". See the plan.")
  expect flags(
    lines(
      "If wet, the Contractor shall do the following{between}||On site|- The Contractor shall dig."
    )
  ).last() == `May also apply: "If wet" (line 1)`
}

test "a list that has nothing to do with the lead-in isn't flagged" {
  lead = each("If wet, the Contractor shall do the following:", "If wet:")
  other = each(
    "3.2 Pay",
    "## Pay",
    "The Employer shall act as follows:",
    "The site has the rules that are listed here:",
  )
  found = flags(
    lines(
      "3.1 {lead}|- The Contractor shall dig{each(".", ";")}||{other}|- The Employer shall pay."
    )
  )
  expect found == ["", ""]
}

test "an item isn't flagged with the condition of the one before it" {
  expect limits(
    "3.1 If wet, it shall do these:|- It shall dig if told.||Mill Lane Tender||{each("-", "(a)")} It shall fill."
  ) == [["If wet", "if told"], ["If wet"]]
}

test "one condition's list doesn't cast doubt on the next's" {
  next = each("If dry:", "If dry", "At night:")
  expect flags(lines("If wet:|- The Contractor shall pump.||{next}|- The Contractor shall dig."))
    == ["", ""]
}

test "an item that makes no entry is passed over, whatever its marker or the header's length" {
  (first, second) = each(("-", "-"), ("3.1.1", "3.1.2"))
  header = each("Mill Lane Tender", "Mill Lane Footbridge Tender, Volume 2 of 3")
  tender = lines("3.1 It shall:|{first} Dig.||{header}||{second} Fill.")
  expect passed_over(tender) == ["Fill.: this item may belong to the demand above it"]
}
