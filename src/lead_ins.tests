// In these tenders, a | stands for a line break.
import ./fixtures { entries, lines, summaries }

fn checklist_of(tender: Str) -> List<Text> {
  Log.line("{tender}")
  summaries(lines(tender))
}

// Puts a label in place of each #.
fn labeled(tender: Str, labels: Str) -> Text {
  var text = ""
  for at, piece in tender.split('#').list() {
    if at > 0 {
      text.add("{labels.split(',').get(at - 1) else panic("too few labels")} ")
    }

    text.add(piece)
  }

  text
}

fn any_labels() -> Str {
  each(
    "(a),(b),(c),(d),(e)",
    "  (a),  (b),  (c),  (d),  (e)",
    "(f),(g),(h),(i),(j)",
    "-,-,-,-,-",
    "1.1.1,1.1.2,1.1.3,1.1.4,1.1.5",
  )
}

test "an item has the kind, the party and the limits of the lead-in before it" {
  first = each("The Contractor shall", "The Contractor shall not", "The Contractor may")
  (second, kind, party, limits) = each(
    (", but shall not", "prohibition", "Contractor", ""),
    ("|and shall, unless told, not", "prohibition", "Contractor", "unless told"),
    (" and the Employer shall", "duty", "Employer", ""),
    ("; the Engineer may, if asked", "permission", "Engineer", "if asked"),
    (". If it rains, the Employer shall", "duty", "Employer", "If it rains"),
    (";|The Employer shall not", "prohibition", "Employer", ""),
    ("|the Employer shall not", "prohibition", "Employer", ""),
  )
  tender = labeled("1.1 {first}:|#sweep;|#dig;|#lock up{second}:|#burn it;|#bury it.", any_labels())
  Log.line("{tender}")
  found = entries(lines(tender))
  expect found.size == 5
  for at, item in ["sweep", "dig", "lock up"] { expect found[at].statement == "{first} {item}." }
  for entry in found[3..] {
    expect entry.kind.name == kind and entry.parties == [party]
    expect (entry.conditions + entry.exceptions).join("") == limits
  }
}

test "a lead-in reads the same at the end of an item as on its own line after a comma" {
  first = each("The Tenderer shall submit", "If wet, the Contractor shall, at its own cost")
  second = each(
    "but shall not",
    "and the Employer shall",
    "and, if asked, it may",
    "but on Sundays shall not",
    "and waste shall not go in",
  )
  colon = each(":", ":-", ":||")
  ending = each(".", ", except in June.", ",|unless told.")
  list = "1.1 {first}:|#a bill; or|#a bond,@{second}{colon}|#a plan; or|#a map{ending}"
  tender = labeled(list, any_labels())
  expect checklist_of(tender.replace("@", " ")) == checklist_of(tender.replace("@", "|"))
}

test "an item that's only a lead-in, or has its own subject, governs the items that follow" {
  above = each("If wet:", "If wet, the Contractor shall comply with the following:")
  lead_in = each("The Employer shall not", "the Employer shall pay, but shall not")
  list = "1.1 {above}|#The Contractor shall dig.|#{lead_in}:|#burn it;|#The Engineer may:|#watch."
  tender = labeled(list, any_labels())
  Log.line("{tender}")
  found = entries(lines(tender))
    .last_items(2)
    .map(entry => "{entry.kind.name} {entry.parties.join("")} {entry.conditions.join("")}")
  expect found == ["prohibition Employer If wet", "permission Engineer If wet"]
}

test "the condition of an item that's a lead-in doesn't reach the next lead-in's list" {
  tender = "1.1 Site|- If wet, the Contractor shall:|- pump|- The Employer shall:|- pay"
  expect checklist_of(tender) == [
    "1.1 bullet 2 duty [Contractor] If wet, the Contractor shall pump.",
    "1.1 bullet 4 duty [Employer] The Employer shall pay.",
  ]
}

test "an item that begins or ends with a negative or a condition governs those that follow" {
  (lead_in, last) = each(
    ("not", "prohibition [Contractor] The Contractor shall not burn it."),
    ("not do these", "prohibition [Contractor] The Contractor shall not do these burn it."),
    ("at night, not", "prohibition [Contractor] The Contractor shall, at night, not burn it."),
    ("rest, and not", "The Contractor shall rest, and not burn it. !further_demand"),
    ("if wet", "duty [Contractor] The Contractor shall, if wet, burn it."),
  )
  tender = labeled("1.1 The Contractor shall:|#sweep;|#{lead_in}:|#burn it.", any_labels())
  found = checklist_of(tender)
  expect found.size == 2 and found[1].ends_with(last)
}

test "a lead-in ends at the next, and may be in a list inside the item" {
  tender = "1.1 It shall:|(a) at night:|(i) light, but shall not:|(b) dig, and may:|(c) rest."
  expect checklist_of(tender.replace("It", "The Contractor")) == [
    "1.1(a)(i) duty [Contractor] The Contractor shall, at night, light.",
    "1.1(b) prohibition [Contractor] The Contractor shall not dig.",
    "1.1(c) permission [Contractor] The Contractor may rest.",
  ]
}

test "a subheading or a page's header doesn't cut a ban off from its items" {
  tender = each(
    "1.1 It shall:|North yard|(a) sweep, but shall not:|(b) burn it.",
    "1.1 It shall:|(a) sweep, but shall not:||Mill Lane Tender||(b) burn it.",
  )
  expect entries(lines(tender)).map(entry => entry.kind) == [:duty, :prohibition]
}

test "a colon leads no further if its item has a list, or no demand ends with it" {
  item = each(
    "lock up, but shall not:|(i) burn it;",
    "lock up, but shall not:|  - burn it;",
    "state its price:",
    "state its Company No:",
    "if a company, state its number:",
    "send a plan, which shall show:",
  )
  expect checklist_of("1.1 The Contractor shall:|(a) {item}|(b) sweep.").last()
    == "1.1(b) duty [Contractor] The Contractor shall sweep."
}

test "a demand that only wants an answer keeps its entry, above another party's" {
  item =
    each("The Tenderer shall state its price", "The Tenderer shall sign and shall give the date")
  found = entries("1.1 Bids\n(a) {item}:\n(b) The Employer shall pay.").last_items(2)
  expect found.map(entry => "{entry.clause} {entry.parties.join("")}")
    == ["1.1(a) Tenderer", "1.1(b) Employer"]
}
