import ./fixtures { entries, statements, words_of }

fn count(text: Str) -> Int {
  words = words_of(text)
  split_sentences(words, Span { start: 0, end: words.size }).size
}

test "a full stop ends a sentence" {
  expect count(
    each(
      "Stop. Go",
      "stop. go.",
      "See Annex A. Waste is next.",
      "Ask for Mr. A. The rest follows.",
      "Sand, gravel etc. If asked, go.",
      `It reads "Stop. Wait." Then go.`,
      "Stop (see 4.2.) Then go.",
    )
  ) == 2
}

test "an abbreviation or a quotation doesn't" {
  expect count(
    each(
      "Use Gate No. 4 at 7 a.m. daily.",
      "Ask Mr. J. Smith of Acme Ltd. first.",
      "Use a sign, e.g. The Site.",
      `It reads "Stop. Wait." in red.`,
    )
  ) == 1
}

// Shows what the entries say, without any full stops.
fn checklist_of(tender: Str) -> List<Text> {
  entries(tender).map(entry => {
    "{entry.clause} {entry.kind.name} {entry.statement} {entry.conditions} {entry.exceptions}".replace(
      ".",
      "",
    )
  })
}

test "an abbreviation reads the same with its full stop as without" {
  name = each(
    "Dept. of Transport",
    "U.K. Government",
    "Acme Pty. Ltd. agent",
    "Messrs. Smith",
    "Rev. B author",
    "temp. works designer",
    "Bldg. 4 warden",
  )
  tender = each(
    "1.1 Unless # agrees, the Contractor shall not dig.",
    "1.1 If # asks:\n(a) the Contractor shall dig.",
    "1.1 The Contractor shall:\n(a) when # asks:\n(i) dig.",
    "1.1 It is flat. Except where # agrees, the Contractor shall dig.",
  )
  Log.line("{tender} {name}")
  expect checklist_of(tender.replace("#", name))
    == checklist_of(tender.replace("#", name.replace(".", "")))
}

test "nor does it cut a negative off its demand" {
  name = each("dept. head", "U.K. firm", "temp. works designer")
  expect entries("No {name} may dig.").map(entry => entry.kind) == [:prohibition]
}

test "a short sentence still ends" {
  expect statements("It shall dig. pH shall be measured.").size == 2
  first = each("Except on Sundays", "Unless told", "If in Kent", "Not Used", "No access on Sunday")
  next = each("The Contractor shall dig.", "Waste shall be burned.")
  expect statements("{first}. {next}") == [next]
}
