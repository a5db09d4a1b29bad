import ./fixtures { entries, flags, statements }

fn exceptions(tender: Str) -> List<Text> {
  entries(tender).map(entry => entry.exceptions.join("; "))
}

const two_items = "1.1 The Contractor shall:\n(a) dig; and\n(b) fill."

test "an exception in the next sentence is carried to every item" {
  rider = each(
    "This shall not apply on Sundays",
    "Unless told",
    "However, Sundays are exempt",
    "This clause is not applicable in June",
  )
  expect statements("{two_items}\n{rider}.")
    == ["The Contractor shall dig. {rider}.", "The Contractor shall fill. {rider}."]
  expect exceptions("{two_items}\n\n{rider}.") == [rider, rider]
}

test "a rider keeps its own list" {
  expect statements("The Contractor shall dig. This does not apply to:\n- rock; or\n- clay.")
    == ["The Contractor shall dig. This does not apply to: - rock; or - clay."]
  expect exceptions("The Contractor shall dig.\n\nExceptions:\n(a) rock")
    == ["Exceptions: (a) rock"]
}

test "a rider reaches only what it's about" {
  expect exceptions("1.1 It shall dig. It shall fill. This does not apply here.")
    == ["", "This does not apply here"]
  expect exceptions(
    "1.1 It shall dig. It shall fill. This clause does not apply here.\n1.2 It shall rest."
  ) == ["This clause does not apply here", "This clause does not apply here", ""]
  expect exceptions(
    "1 Site\n1.1 It shall dig.\n1.2 This section does not apply here.\n2 Pay\n2.1 It shall pay."
  ) == ["This section does not apply here", ""]
  expect statements("It shall dig. The site is flat.\n\nThis tender is for a bridge.")
    == ["It shall dig."]
}

test "a rider may name its clauses" {
  expect exceptions("1.1 Unless agreed, clause 1.2 applies.\n1.2 It shall dig.")
    == ["Unless agreed, clause 1.2 applies"]
  tender = "{two_items}\n1.2 It shall rest.\n1.3 It shall pay.\n1.4 It shall go.\n1.5 "
  expect exceptions("{tender}Clause 1.1(b) does not apply here.").map(text => text.size > 0)
    == [false, true, false, false, false]
  expect exceptions("{tender}Clauses 1.1 to 1.3 shall not apply here.").map(text => text.size > 0)
    == [true, true, true, true, false]
  expect flags(
    "1.1 The Contractor shall dig.\n1.2 Clause 1.1 applies in June.\n\n1.1 The Engineer may go."
  ) == List.filled(2, "May also apply: \"Clause 1.1 applies in June\" (line 2)")
}

test "a condition may come first, as a sentence or a title" {
  expect entries("1.1 This clause applies only in winter. It shall grit.")[0].conditions
    == ["This clause applies only in winter"]
  expect statements("4 If the site floods\n4.1 The Contractor shall pump.")
    == ["If the site floods, the Contractor shall pump."]
  expect statements("4.1 If the site floods\nThe Contractor shall pump. The Engineer may go.") == [
    "If the site floods, the Contractor shall pump.",
    "If the site floods, the Engineer may go.",
  ]
}

test "an item keeps its later sentences" {
  expect statements("It shall:\n- dig. Use a spade.\n- fill.")
    == ["It shall dig. Use a spade.", "It shall fill."]
  expect flags("{two_items} This does not apply here.")
    == [`May also apply: "This does not apply here" (line 3)`, ""]
}

test "applying paint is a demand, and a proviso is both" {
  expect entries(
    "The Contractor shall not apply paint. These painters shall apply for passes."
  ).size == 2
  expect entries("Firms named in clause 4 must apply by Friday.").size == 1
  expect statements("It may dig. Provided that it shall fill.")
    == ["It may dig. Provided that it shall fill.", "Provided that it shall fill."]
}
