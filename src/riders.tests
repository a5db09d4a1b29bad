import ./checklist { extract }
import ./fixtures { entries, example_vocabulary, flags, statements }

fn exceptions(tender: Str) -> List<Text> {
  entries(tender).map(entry => entry.exceptions.join("; "))
}

const two_items = "1.1 The Contractor shall:\n(a) dig; and\n(b) fill."

test "an exception in the next sentence is carried to every item" {
  rider = each(
    "This shall not apply on Sundays",
    "Unless told",
    "However, Sundays are exempt",
    "This clause is not applicable in June",
  )
  expect statements("{two_items}\n{rider}.")
    == ["The Contractor shall dig. {rider}.", "The Contractor shall fill. {rider}."]
  expect exceptions("{two_items}\n\n{rider}.") == [rider, rider]
}

test "a rider keeps its own list" {
  expect statements("The Contractor shall dig. This does not apply to:\n- rock; or\n- clay.")
    == ["The Contractor shall dig. This does not apply to: - rock; or - clay."]
  expect exceptions("The Contractor shall dig.\n\nExceptions:\n(a) rock")
    == ["Exceptions: (a) rock"]
}

test "a rider reaches only what it's about" {
  expect exceptions("1.1 It shall dig. It shall fill. This does not apply here.")
    == ["", "This does not apply here"]
  expect exceptions(
    "1.1 It shall dig. It shall fill. This clause does not apply here.\n1.2 It shall rest."
  ) == ["This clause does not apply here", "This clause does not apply here", ""]
  expect exceptions(
    "1 Site\n1.1 It shall dig.\n1.2 This section does not apply here.\n2 Pay\n2.1 It shall pay."
  ) == ["This section does not apply here", ""]
  expect statements("It shall dig. The site is flat.\n\nThis tender is for a bridge.")
    == ["It shall dig."]
}

test "a rider may name its clauses" {
  expect exceptions("1.1 Unless agreed, clause 1.2 applies.\n1.2 It shall dig.")
    == ["Unless agreed, clause 1.2 applies"]
  tender = "{two_items}\n1.2 It shall rest.\n1.3 It shall pay.\n1.4 It shall go.\n1.5 "
  expect exceptions("{tender}Clause 1.1(b) does not apply here.").map(text => text.size > 0)
    == [false, true, false, false, false]
  expect exceptions("{tender}Clauses 1.1 to 1.3 shall not apply here.").map(text => text.size > 0)
    == [true, true, true, true, false]
  expect flags(
    "1.1 The Contractor shall dig.\n1.2 Clause 1.1 applies in June.\n\n1.1 The Engineer may go."
  ) == List.filled(2, "May also apply: \"Clause 1.1 applies in June\" (line 2)")
}

test "a condition may come first, as a sentence or a title" {
  expect entries("1.1 This clause applies only in winter. It shall grit.")[0].conditions
    == ["This clause applies only in winter"]
  expect statements("4 If the site floods\n4.1 The Contractor shall pump.")
    == ["If the site floods, the Contractor shall pump."]
  expect statements("4.1 If the site floods\nThe Contractor shall pump. The Engineer may go.") == [
    "If the site floods, the Contractor shall pump.",
    "If the site floods, the Engineer may go.",
  ]
}

test "an item keeps its later sentences" {
  expect statements("It shall:\n- dig. Use a spade.\n- fill.")
    == ["It shall dig. Use a spade.", "It shall fill."]
  expect flags("{two_items} This does not apply here.")
    == [`May also apply: "This does not apply here" (line 3)`, ""]
}

test "applying paint is a demand, and a proviso is both" {
  expect entries(
    "The Contractor shall not apply paint. These painters shall apply for passes."
  ).size == 2
  expect entries("Firms named in clause 4 must apply by Friday.").size == 1
  expect statements("It may dig. Provided that it shall fill.")
    == ["It may dig. Provided that it shall fill.", "Provided that it shall fill."]
}

const site =
  "3.1 The Contractor shall:\n    (a) fence;\n    (b) at night:\n        (i) guard; and\n"
    + "        (ii) light;\n    (c) sweep"

const other = "3.2 The Engineer may:\n    (a) watch; and\n    (b) wait."

// Returns the clauses of the entries that have `rider`, and says whether it was passed over.
fn reach(tender: Str, rider: Str) -> Text {
  checklist = extract(tender, example_vocabulary())
  reached: List<Text> = checklist.entries
    .filter(
      entry => entry.statement.contains(rider)
        or entry.flags.any(flag => flag.detail.contains(rider))
    )
    .map(entry => entry.clause)
  passed: List<Text> = checklist.passed_over
    .filter(omission => rider.starts_with(omission.context.text))
    .map(_ => "passed over")
  (reached + passed).join(" ")
}

fn reach_from_site(rider: Str) -> Text { reach("{site}.\n    {rider}.\n{other}", rider) }

test reach_from_site {
  "Item (c) applies only if the site is occupied"       => "3.1(c)"
  "Clause 3.2(b) is not required if it is dry"          => "3.2(b)"
  "Item (ii) shall not be required"                     => "3.1(b)(ii)"
  "Item (c) is not required to be done on Sundays"      => "3.1(c)"
  "Item (c) is only required in June"                   => "3.1(c)"
  "Item (c) is waived on Sundays"                       => "3.1(c)"
  "However, item (c) shall be omitted unless asked for" => "3.1(c)"
  "Clause 3.2 is suspended in June"                     => "3.2(a) 3.2(b)"
  "Item (c) is excluded"                                => "3.1(c)"
  "Items (a)-(b) above do not apply"                    => "3.1(a) 3.1(b)(i) 3.1(b)(ii)"
  "Items (a), (b)(i), and (c) (sweeping) do not apply"  => "3.1(a) 3.1(b)(i) 3.1(c)"
  "Sub-paragraph (i) of paragraph (b) of this clause does not apply" => "3.1(b)(i)"
  "Item (a) of clause 3.1 and item (b) of clause 3.2 do not apply" => "3.1(a) 3.2(b)"
  "Clause 3.2 (b) does not apply"                       => "3.2(b)"
  "Clauses 3.2(a) and (b) do not apply"                 => "3.2(a) 3.2(b)"
  "Clauses 3.1(c) to 3.2(a) do not apply"               => "3.1(c) 3.2(a)"
  "In clause 3.2, item (b) does not apply"              => "3.2(b)"
  "On Sundays item (c) does not apply"                  => "3.1(c)"
  "However, (c) is not required"                        => "3.1(c)"
  "Provided that item (c) shall not apply on Sundays"   => "3.1(c)"
  "If item (a) applies, item (c) is not required"       => "3.1(c)"
  "Item (c) is not required if item (a) applies"        => "3.1(c)"
  "Item (a) does not apply in June, and item (c) does not apply in July" => "3.1(a) 3.1(c)"
  "Item (a) does not apply in June and item (c) does not apply in July" => "passed over"
  "Item (b) of Schedule 2 is not required unless asked" => "passed over"
  "Paragraph (b) of Schedule 2 does not apply"          => "passed over"
  "(a) and (c) are not required"                        => "3.1(a) 3.1(c)"
  "Item (c) is not needed on Sundays"                   => "3.1(c)"
  "Item (c) is optional unless asked for"               => "passed over"
  "Only item (c) applies on Sundays"                    => "passed over"
  "This clause 3.1 does not apply"                      => "3.1(a) 3.1(b)(i) 3.1(b)(ii) 3.1(c)"
  "This paragraph (c) does not apply"                   => "3.1(c)"
  "Items (c) to (a) do not apply"                       => "passed over"
  "Clauses 3.1(a) and 3.2(d) do not apply"              => "passed over"
  "Clauses 3.1(a) and 3.2 to 3.9 do not apply"          => "passed over"
  "Items (a) and (d) do not apply"                      => "passed over"
}

test "a rider that names its items needs no full stops, and may stand anywhere in its clause" {
  rider = each("Item (a) is not required on Sundays", "Clause 3.1(a) does not apply on Sundays")
  tender = each(
    "{site}\n    {rider}\n{other}",
    "{site};\n        {rider}.\n{other}",
    "{site}. {rider}.\n{other}",
    "3.1 The Contractor shall (a) fence; and (b) sweep. {rider}.\n{other}",
    "3.1 {rider}.\n(a) The Contractor shall fence.\n(b) The Contractor shall sweep.",
    "3.1 The Contractor shall:\n(a) fence;\n{rider}.\n(b) sweep.",
  )
  expect reach(tender, rider) == "3.1(a)"
}

test "a marker means an item of its own numbered clause, if just one fits" {
  rider = "Item (a) is not required"
  expect reach("{site}.\n3.2 {rider}.", rider) == "passed over"
  expect reach("It shall:\n(a) dig;\n(b) fill.\n{rider}.", rider) == "passed over"
  expect reach("{site}.\nIt may:\n(a) rest;\n(b) go.\n{rider}.", rider) == "passed over"
  expect reach("1.1 It shall dig if:\n(a) dry; or\n(b) told.\n{rider}.", rider) == "passed over"
  expect reach("{site}.\n{rider} if:\n(a) it snows; or\n(b) it rains.", rider) == "3.1(a)"
  expect reach("{site}.\n{rider}.\n\nSchedule 1\n\n{site}.", rider) == "3.1(a)"
}

test "a numbered item is the clause's own, or else a clause" {
  rider = "Item 2 is not required"
  expect reach("2 Pay\nIt shall pay.\n3 Site\n3.1 It shall:\n(1) dig;\n(2) fill.\n{rider}.", rider)
    == "3.1(2)"
  expect reach("1. It shall dig.\n2. It shall fill.\n3. {rider}.", rider) == "2"
}

test "a demand isn't lost for naming an item" {
  rider = "item (a) is not required on Sundays"
  expect reach("{site}; {rider}.", rider) == "3.1(a) 3.1(c)"
  expect reach("{site}.\nIt shall pump, but {rider}.", rider) == "3.1(a) 3.1"
  expect entries(
    each(
      "Item 4 is required to be painted.",
      "Item 4 shall not be omitted.",
      "Item 4 painters shall apply for passes.",
      "Items over 4 tonnes are not required to be painted.",
      "Where item (a) does not apply, the Contractor shall dig.",
    )
  ).size == 1
  item = each("if asked say why item (a) is not required", "tip what item (a) does not apply to")
  expect statements("1.1 It shall:\n(a) dig;\n(b) {item}.").size == 2
  expect entries("It shall supply these items\n(a) sand;\n(b) lime.").size == 2
  expect entries("It:\n(a) shall obey clause 4, and\n(b) is not required to dig.").size == 2
}

test "a rider isn't lost from an item that has no clause of its own" {
  rider = "Clauses 3.1(a) and 3.2(b) do not apply"
  expect reach("{site}.\n3.2 It shall (a) supply and (b) fit the doors.\n3.3 {rider}.", rider)
    == "passed over"
}
