import ./fixtures { entries, statements, words_of }

fn count(text: Str) -> Int {
  words = words_of(text)
  split_sentences(words, Span { start: 0, end: words.size }).size
}

test "a full stop ends a sentence" {
  expect count(
    each(
      "Stop. Go",
      "stop. go.",
      "See Annex A. Waste is next.",
      "Ask for Mr. A. The rest follows.",
      "Sand, gravel etc. If asked, go.",
      `It reads "Stop. Wait." Then go.`,
      "Stop (see 4.2.) Then go.",
    )
  ) == 2
}

test "a full stop in an abbreviation or a quotation ends no sentence" {
  expect count(
    each(
      "Use Gate No. 4 at 7 a.m. daily.",
      "Ask Mr. J. Smith of Acme Ltd. first.",
      "Use a sign, e.g. The Site.",
      `It reads "Stop. Wait." in red.`,
    )
  ) == 1
}

// Shows what the entries say, without any full stops.
fn checklist_of(tender: Str) -> List<Text> {
  entries(tender).map(entry => {
    "{entry.clause} {entry.kind.name} {entry.statement} {entry.conditions} {entry.exceptions}".replace(
      ".",
      "",
    )
  })
}

test "an abbreviation reads the same with its full stop as without" {
  name = each(
    "Dept. of Transport",
    "U.K. Government",
    "Acme Pty. Ltd. agent",
    "Messrs. Smith",
    "Rev. B author",
    "temp. works designer",
    "Bldg. 4 warden",
  )
  tender = each(
    "1.1 Unless # agrees, the Contractor shall not dig.",
    "1.1 If # asks:\n(a) the Contractor shall dig.",
    "1.1 The Contractor shall:\n(a) when # asks:\n(i) dig.",
    "1.1 It is flat. Except where # agrees, the Contractor shall dig.",
  )
  Log.line("{tender} {name}")
  expect checklist_of(tender.replace("#", name))
    == checklist_of(tender.replace("#", name.replace(".", "")))
}

test "an abbreviation doesn't cut a negative off its demand" {
  name = each("dept. head", "U.K. firm", "temp. works designer")
  expect entries("No {name} may dig.").map(entry => entry.kind) == [:prohibition]
}

test "a short sentence still ends" {
  expect statements("It shall dig. pH shall be measured.").size == 2
  first = each("Except on Sundays", "Unless told", "If in Kent", "Not Used", "No access on Sunday")
  next = each("The Contractor shall dig.", "Waste shall be burned.")
  expect statements("{first}. {next}") == [next]
}

test "wherever an abbreviation stands before a number, it reads as it does with no full stop" {
  name =
    each("Drg. 101", "dia. 300", "Rs. 5,000", "Sched. A-7", "est. £40", "sq.ft. 90", "Réf. (12)")
  tender = each(
    "1.1 The Contractor shall, unless # shows otherwise, not fell trees.",
    "1.1 The Contractor shall follow #, except in the yard.",
    "1.1 The Contractor shall follow # and the Employer may check it.",
    "1.1 The Contractor shall dig and, if # shows a pipe, shall not fill.",
    "1.1 The Contractor shall ensure that:\n(a) no pipe on # shall leak.",
    "1.1 The Contractor shall dig; pipes on # shall not be moved.",
    "1.1 The pipe is on # now and shall not be moved.",
    "1.1 The Contractor shall dig. This does not apply to # unless the Engineer shall agree.",
    "1.1 No work that is shown on # may start.",
    "1.1 The Tenderer shall submit under #:\n(a) a bill; and\n(b) a bond.",
    "1.1 The Contractor shall:\n(a) dig; and\n(b) fill,\nunless # says so.",
    "1.1 The Contractor shall\n(a) follow #; and (b) fill.",
    "1.1 The Contractor shall dig. This does not apply to # in June.",
    "1.1 \"Works\" means the work on # that the Contractor shall build.",
    "1 Definitions\n\"Works\" means the work on # that the Contractor shall build.",
  )
  Log.line("{tender} {name}")
  expect checklist_of(tender.replace("#", name))
    == checklist_of(tender.replace("#", name.replace(".", "")))
}

test "a longer word, a number or the end of a line still ends a sentence before a number" {
  expect count(each("Lay the drains. 2 are due.", "By 2027. 2 are due.", "Dig it.\n2 are due."))
    == 2
}

test "if two sentences are joined, the second's demand keeps its entry or the first is flagged" {
  first = each(
    "The Employer shall pay.",
    "If asked, the Employer may cut and fill.",
    "The Employer shall not use:\n(a) a crane.",
    "The Employer shall:\n(a) dig,\nunless told.",
    "The Employer shall:\n(a) dig; and\n(b) fill.",
    "The site is flat.",
    "No fee is due.",
    "The Employer shall dig. This does not apply in June.",
    "\"Site\" means the land.",
    "Definitions\n\"Site\" means the land that the Employer shall buy.",
  )
  second = each(
    "2 copies shall be sent by the Contractor.",
    "A1 plans must not be folded.",
    "14 days later, the Contractor shall start.",
    "5 days before work starts, the Contractor may enter.",
  )
  Log.line("{first} {second}")
  apart = entries("1.1 {first}\n\n{second}")
  joined = entries("1.1 {first} {second}")
  if joined.size == apart.size {
    for at, entry in joined {
      expect entry.kind == apart[at].kind and entry.parties == apart[at].parties
      expect entry.statement.ends_with(apart[at].statement)
    }
  } else {
    last = joined[joined.size - 1]
    expect joined.size == apart.size - 1 and last.statement.ends_with(second)
    expect last.flags.any(flag => flag.concern is :further_demand)
  }
}
