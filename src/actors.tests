import ./demands { find_demands }
import ./fixtures { entries, flags, last_reading }
import ./selection { Selection }
import ./subjects { find_subject }

fn actor(text: Str) -> Text {
  reading = last_reading(text)
  demand = find_demands(reading).last() else panic("the test has a demand")
  match actor_of(reading, demand, find_subject(reading, demand), is_duty: true) {
    :named(parties) => parties.join("+")
    :unclear(obscurity) => obscurity.name
  }
}

test "the subject is found past conditions, asides and other parties" {
  expect actor(
    each(
      "The Contractor shall dig.",
      "The \"Contractor\" shall dig.",
      "The Main Contractor also must dig.",
      "If the Engineer asks, the Contractor shall dig.",
      "If the Engineer asks then the Contractor shall dig.",
      "On notice from the Engineer the Contractor shall dig.",
      "The Contractor, if told by the Engineer, shall dig.",
      "The Contractor, acting for the Employer, shall dig.",
      "The Contractor (not the Engineer) shall dig.",
      "The Contractor:\n(a) if asked:\n(i) shall dig.",
      "The Employer expects that the Contractor shall dig.",
      "Any Contractor engaged by the Employer shall dig.",
      "At no time shall the Contractor dig.",
      "The Contractor shall be insured.",
      "Waste shall be promptly sorted and removed from the site by the Contractor at its own cost.",
    )
  ) == "Contractor"
  expect actor("The successful Bidder shall sign.") == "Tenderer"
}

test "several parties may share a demand" {
  expect actor("The Contractor, the Engineer and the Client shall meet.")
    == "Contractor+Engineer+Employer"
  expect actor("Neither the Contractor nor its Subcontractors shall dig.")
    == "Contractor+Subcontractor"
}

test "an unclear subject isn't guessed" {
  expect actor("Must be clean.") == "missing"
  expect actor(each("It shall dig.", "If the Contractor is late it shall pay.")) == "pronoun"
  expect actor("The Contractor or the Engineer shall dig.") == "either"
  expect actor("The Engineer shall be told by the Contractor.") == "either"
  expect actor(
    each(
      "Waste shall be removed.",
      "The Contractor shall be paid monthly.",
      "Waste shall be taken to a tip approved by the Engineer.",
      "Bids shall be sent by Friday.",
    )
  ) == "passive"
  expect actor(
    each(
      "The Architect shall dig.",
      "The Contractor's staff shall dig.",
      "Contractor vehicles must stop.",
      "Vehicles of the Contractor must stop.",
      "The Roofing Contractor shall dig.",
      "The Contractor and the Architect shall meet.",
    )
  ) == "unlisted"
}

test "a party that's only spoken of isn't the subject" {
  expect actor("The Contractor, the Engineer having agreed, shall dig.") == "Contractor"
  expect actor("On arrival anyone visiting the Engineer shall sign in.") == "unlisted"
}

test "a remark about another party changes neither who must act nor the kind" {
  remark = each(
    "not the Employer",
    "like the Employer",
    "the Engineer having agreed",
    "the Employer's agent",
    "helped by the Engineer",
    "who reports to the Engineer",
  )
  tender = each("#.", "If the Employer asks, #.", "#:\n(a) at night.")
    .replace("#", "the Contractor, {remark}, shall dig")
  expect entries(tender).map(entry => (entry.kind, entry.parties)) == [(:duty, ["Contractor"])]
}

test "whatever comes before a subject, a party inside it doesn't get the duty" {
  front = each("", "On arrival ", "If it rains ", "If it rains, ")
  person = each("anyone", "any person", "everyone", "all those")
  tie = each("visiting", "employing", "who visits", "sent by")
  expect entries("{front}{person} {tie} the Engineer shall sign in.")[0].parties.is_empty()
}

fn is_shown_to_us(tender: Str) -> Bool {
  Log.line("{tender}")
  entries(tender).all(entry => Selection.only(["Contractor"]).shows(entry))
}

test "a party that only approves or receives something doesn't get the duty to provide it" {
  verb = each("be submitted", "be made available", "not be covered", "be signed and sent")
  purpose = each(
    "for approval",
    "for the prior written approval of the works",
    "open to inspection",
    "to the site for testing",
    "to the Employer for review",
    "ahead of any visit",
    "for:\n(a) approval",
  )
  above = each("", "The Contractor shall do the following:\n- ")
  tender = "{above}Samples shall {verb} {purpose}"
  expect is_shown_to_us("{tender} by the Engineer.")
  expect entries("{tender} by the Engineer.").map(entry => (entry.parties, entry.flags))
    == entries("{tender}.").map(entry => (entry.parties, entry.flags))
}

test "a passive demand with us as its subject is never hidden, whoever follows by" {
  subject =
    each("The Contractor", "The Contractor and the Engineer", "If asked, the Main Contractor")
  verb = each("shall", "shall not", "may", "shall:\n(a)", "shall dig and shall")
  rest = each("be guided", "be insured", "be promptly paid in full", "be reported to the Employer")
  tender = "{subject} {verb} {rest} by {each("the Engineer", "the Engineer and the Employer")}."
  expect is_shown_to_us(tender)
  expect flags(tender).last() == "Unclear subject: the duty falls on one party or another"
}

test "the party after by still acts, if at most a party's name comes after for, to or of" {
  rest = each(
    "paid for",
    "disposed of",
    "sent to the Engineer",
    "sent to the Project Manager,",
    "kept in a store",
    "paid for:\n(a)",
  )
  expect actor("Samples shall be {rest} by the Contractor for approval by the Engineer.")
    == "Contractor"
}
