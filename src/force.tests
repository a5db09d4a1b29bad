import ./checklist { extract }
import ./demands { find_demands }
import ./fixtures { entries, last_reading }
import ./subjects { find_subject }
import ./vocabulary { Vocabulary }

// Returns the force of the last demand.
fn force(text: Str) -> Force {
  reading = last_reading(text)
  demand = find_demands(reading).last() else panic("the test has a demand")
  force_of(reading, demand, find_subject(reading, demand))
}

test "a negative makes a prohibition, wherever it stands" {
  expect force(
    each(
      "The Contractor shall not burn waste.",
      "The Contractor mustn't burn waste.",
      "The Contractor may not burn waste.",
      "The Contractor shall not:\n(a) on the site:\n(i) burn waste.",
      "The Contractor shall:\n(a) never burn waste.",
      "The Contractor shall:\n(a) if it is dry, not burn waste.",
      "The Contractor shall if it rains not paint.",
      "The Contractor shall, if rain, sleet, hail or snow falls, not paint.",
      "The Contractor shall, if rain, high wind and snow come, not paint.",
      "The Contractor shall in any event not burn waste.",
      "The Contractor shall, under no circumstances, burn waste.",
      "The Contractor shall at no time burn waste.",
      "The Contractor shall on no occasion burn waste.",
      "The Contractor shall in no manner burn waste.",
      "The Contractor shall no longer burn waste.",
      "The Contractor shall nowhere burn waste.",
      "The Contractor shall be prohibited from burning waste.",
      "The Contractor shall be barred from burning waste.",
      "Burning waste shall be strictly forbidden.",
      "Under no condition may the Contractor burn waste.",
      "The Contractor shall neither burn nor bury waste.",
      "The Contractor shall burn no waste.",
      "The Contractor shall do none of the following:\n- burn waste",
      "The Contractor shall:\n- refrain from burning waste",
      "The Contractor is not permitted to burn waste.",
      "The Contractor shall not be entitled to burn waste.",
      "The Contractor is prohibited from burning waste.",
      "No Subcontractor may burn waste.",
      "If it is dry no Subcontractor may burn waste.",
      "Neither the Contractor nor the Engineer shall burn waste.",
      "Under no circumstances shall the Contractor burn waste.",
      "At no time may waste be burned.",
      "The Contractor is required to:\n- not burn waste",
      "The Contractor is required not to burn waste.",
      "The Contractor is obliged never to burn waste.",
      "Workers shall not be required to stay late.",
      "The Contractor shall not smoke, nor shall it burn waste.",
    )
  ) == Force { kind: :prohibition, negatives: 1 }
}

test "a negative elsewhere leaves a duty as it is" {
  expect force(
    each(
      "The Contractor shall paint.",
      "The Contractor shall, if asked, supply sand, not gravel.",
      "If it is not raining, the Contractor shall paint.",
      "If no Engineer attends, the Contractor shall wait.",
      "The Contractor shall, if it is not raining, paint.",
      "The Contractor shall, if not told otherwise:\n- paint",
      "The Contractor shall, at no cost to the Employer, paint.",
      "The Contractor shall, not later than noon, paint.",
      "The Contractor shall provide no fewer than two cranes.",
      "The Contractor shall remove waste that is not needed.",
      "The Contractor shall ensure that no waste is burned.",
      "The Contractor shall not burn waste but shall remove it.",
      "The Contractor shall be required to paint.",
      "The Contractor shall wait no longer than a day.",
      "The windows shall be barred.",
    )
  ) == Force { kind: :duty, negatives: 0 }
}

test "a release from a duty or a ban is a permission" {
  expect force(
    each(
      "The Contractor need not paint.",
      "The Contractor is not required to paint.",
      "The Contractor shall not be obliged to paint.",
      "The Contractor shall have no duty to paint.",
      "No Tenderer is required to attend.",
      "The Contractor is not prohibited from painting.",
      "The Contractor shall not be liable for delay.",
      "The Contractor is not to be held liable.",
      "The Contractor shall not have to paint.",
      "The Contractor is permitted not to paint.",
      "The Contractor shall no longer be required to paint.",
      "The Contractor shall bear no liability whatsoever.",
      "The Contractor may not be required to work on Sundays.",
    )
  ).kind == :permission
}

test "a ban isn't a release just because it speaks of a burden" {
  expect force(
    each(
      "The Contractor is forbidden to be responsible for two sites.",
      "The Contractor is not permitted to be responsible for two sites.",
      "The Contractor may not be responsible for two sites.",
      "The Contractor must not be liable to prosecution.",
      "The Contractor is required to:\n- not be bound by a cartel",
      "The Contractor shall not have liability insurance below £5m.",
      "The Contractor shall have no duty officers under 18.",
    )
  ) == Force { kind: :prohibition, negatives: 1 }
}

test "two negatives don't cancel" {
  expect force(
    each(
      "The Contractor shall not:\n- never paint",
      "The Contractor shall not refrain from painting.",
    )
  ) == Force { kind: :prohibition, negatives: 2 }
}

// Returns the kind of the entry that a phrase makes, when the user's list has it under `heading`.
fn kind_when_listed(heading: Str, phrase: Str) -> Kind {
  var vocabulary = Vocabulary.new()
  vocabulary.add_parties("Contractor")
  vocabulary.add_words("{heading}: {phrase}")
  extract("The Contractor {phrase} dig.", vocabulary).entries[0].kind
}

test "a ban that's listed with its negative is a prohibition" {
  phrase = each("is not permitted to", "shall not be entitled to", "must never try to", "must not")
  expect kind_when_listed(each("prohibition", "duty"), phrase) == :prohibition
}

test "a release that's listed with its negative is a permission" {
  expect kind_when_listed("permission", each("is not required to", "does not need to", "need not"))
    == :permission
}

test "every entry under a ban is a prohibition, however it's worded and laid out" {
  ban = each(
    "the Contractor must not",
    "the Contractor may never",
    "the Contractor is not permitted to",
    "the Contractor is required not to",
    "the Contractor undertakes not to",
    "the Contractor is forbidden to",
    "the Contractor shall be forbidden to",
    "no Contractor may",
    "on no occasion may the Contractor",
  )
  action =
    each("burn waste", "be responsible for two sites", "have liability for them", "burn no waste")
  tender = each(
    "# @.",
    "If it is dry, # @, unless told.",
    "#:\n(a) dig; or\n(b) @.",
    "#, if it is dry:\n(a) at night:\n  (i) @.",
    "The Engineer may watch, but # (a) dig; or (b) @.",
  )
    .replace("#", ban)
    .replace("@", action)
  Log.line("{tender}")
  found = entries(tender).filter(entry => not entry.statement.contains("watch"))
  expect found.any(entry => entry.statement.contains(action))
  expect found.all(entry => entry.kind is :prohibition)
}

test "no before a subject makes a ban, past a comma or with none" {
  expect force(each("No person, firm or company may dig.", "On Sundays no work shall be done."))
    == Force { kind: :prohibition, negatives: 1 }
}

test "no to a subject turns any demand into a ban, whatever the subject and the words before it" {
  subject = each(
    "worker",
    "other Subcontractor",
    "agent of the Contractor",
    "worker who is under 18",
    "person, firm or company",
    "van, truck, or crane",
    "worker, if tired,",
    "worker, however senior,",
  )
  tender = each(
    "# @ dig.",
    "On Sundays # @ dig.",
    "If it rains, # @ dig.",
    "Unless the Engineer agrees # @ dig.",
    "The Contractor accepts that # @ dig.",
    "If it rains:\n(a) # @ dig.",
    "During frost # @:\n(a) dig; or\n(b) fill.",
  ).replace("@", each("shall", "may"))
  Log.line("{tender} {subject}")
  allowed = entries(tender.replace("#", "any {subject}"))
  banned = entries(tender.replace("#", "no {subject}"))
  expect allowed.all(entry => entry.kind is not :prohibition)
  expect not banned.is_empty() and banned.all(entry => entry.kind is :prohibition)
}

test "no to a series or a list of subjects makes a ban" {
  series = each("Neither the Contractor, the Engineer nor the Employer", "No vans, cars and trucks")
  expect force("{series} may park.").kind == :prohibition

  lead = each("No", "None of the following", "On Sundays, none of these")
  found = entries("{lead}:\n(a) Contractor; or\n(b) Subcontractor,\n{each("shall", "may")} dig.")
  expect found.map(entry => entry.kind) == [:prohibition, :prohibition]
}

test "no to anything else before the subject bans nothing" {
  front = each(
    "If no notice comes",
    "If there is no notice",
    "If the Engineer gives no notice",
    "If the Engineer gives no notice that it objects",
    "At no cost to the Employer",
    "No notice having come,",
    "Nothing is exempt from this:\n(a)",
  )
  expect force("{front} the Contractor shall dig.") == Force { kind: :duty, negatives: 0 }
}

test "a no that a comma sets apart from the subject bans nothing" {
  front = each(
    "If the Engineer raises no objection",
    "If it rains and no cover exists",
    "No matter what the weather",
    "No visit is planned",
  )
  subject = each("work", "plant and labour", "and Tenderers", "the Contractor or the Employer")
  expect force("{front}, {subject} may start.").kind == :permission
  expect force("The Contractor, if he raises no objection, if asked, may start.").kind
    == :permission
  expect force("A Tenderer who finds that no plan exists may ask.").kind == :permission
}

test "a ban survives a remark or Markdown's marks before its not" {
  expect force(
    each(
      "The Contractor shall, even in summer, not dig.",
      "**The Contractor shall:**\n- not dig",
      "The Contractor shall carry out no work on Sundays.",
    )
  ) == Force { kind: :prohibition, negatives: 1 }
}

test "words that say when or how never change a demand's kind" {
  remark = each(
    "moreover",
    "even in summer",
    "regardless of cost",
    "despite clause 4",
    "once told",
    "below ground",
    "at night",
  )
  tender = each(
    "The Contractor shall, #, @.",
    "The Contractor shall # @.",
    "The Contractor shall, if asked, #, @.",
    "The Contractor shall, #:\n(a) @.",
    "The Contractor shall:\n(a) #, @.",
    "**The Contractor shall:**\n- [ ] #, @",
  ).replace("#", remark)
  Log.line("{tender}")
  ban = each("not dig", "<u>never</u> dig", "use no breaker", "dig on no account")
  expect force(tender.replace("@", ban)) == Force { kind: :prohibition, negatives: 1 }
  expect force(tender.replace("@", "dig at no cost")) == Force { kind: :duty, negatives: 0 }
}

test "a remark between a pair of commas never changes a demand's kind" {
  remark = each(
    "come what will",
    "rain or shine",
    "all else being equal",
    "every day",
    "wet or not",
    "whether or not it rains",
  )
  expect force("The Contractor shall, {remark}, not dig.").kind == :prohibition
  expect force("The Contractor shall, {remark}, dig.").kind == :duty
}

test "words that describe an object ban nothing" {
  expect force("The Contractor shall leave the site in no way damaged.").kind == :duty
}

test "a ban that's joined to a duty is flagged" {
  ban = each("and not", "but never", "and at no time", "but under no circumstances")
  expect entries("The Contractor shall dig {ban} fill.")[0].flags.map(flag => flag.concern)
    == [:further_demand]
}

test "a negative that only says when or where leaves a duty as it is" {
  expect force(
    each(
      "If the road is no longer open, the Contractor shall dig.",
      "The Contractor shall, in areas not fenced, post a guard.",
    )
  ) == Force { kind: :duty, negatives: 0 }
}

test "a negative inside a condition or a description never changes a demand's kind" {
  circumstance = each(
    "if the road is no longer open",
    "where there is no place to park",
    "if there is no time",
    "if the pipe is in no way damaged",
    "if rain, snow or ice is not cleared",
    "in areas not fenced",
    "for work not yet done",
    "for plant that is no longer needed",
    "on roads that are not open",
    "on roads that do not flood",
  )
  tender = each(
    "#, the Contractor @ dig.",
    "#:\n(a) the Contractor @ dig.",
    "The Contractor, #, @ dig.",
    "The Contractor @, #, dig.",
    "The Contractor @ dig #.",
  ).replace("#", circumstance)
  Log.line("{tender}")
  expect force(tender.replace("@", "shall")) == Force { kind: :duty, negatives: 0 }
  expect force(tender.replace("@", "may")) == Force { kind: :permission, negatives: 0 }
  expect force(tender.replace("@", "must not")) == Force { kind: :prohibition, negatives: 1 }
}

test "a ban in front counts once, with or without a condition before it" {
  ban = each(
    "at no time shall the Contractor dig",
    "under no circumstances whatsoever shall the Contractor dig",
    "at no time may waste be burned",
    "in no case whatsoever may waste be burned",
    "the Contractor shall at night be not allowed to dig",
    "no time shall be lost",
    "the Contractor no longer may dig",
    "the Contractor never shall dig",
  )
  expect force(each("", "If it rains, ", "If it rains ") + ban)
    == Force { kind: :prohibition, negatives: 1 }
}

test "a subheading doesn't hide a ban" {
  expect force(
    each(
      "The Contractor shall:\n\nSite works\n- not burn waste",
      "No Subcontractor:\n\nSite works\n- may burn waste",
    )
  ) == Force { kind: :prohibition, negatives: 1 }
}

test "an item has the same kind with a subheading as without one" {
  (lead, item) = each(
    (
      "The Contractor {each("shall", "may", "must not", "shall not")}:",
      each(
        "dig",
        "not dig",
        "at no time dig",
        "if asked, never dig",
        "use no breaker",
        "refrain from digging",
        "be liable",
        "not be liable",
      ),
    ),
    (
      each("The Contractor:", "No Subcontractor:", "If it rains, nobody:"),
      each("may dig", "shall not dig"),
    ),
  )
  name = each(
    "General",
    "Site works",
    "Off site",
    "On site:",
    "During frost",
    "Roads, paths and yards",
    "### Roads",
  )
  tender = "{lead}\n\n{name}\n- {item}"
  Log.line("{tender}")
  expect force(tender) == force("{lead}\n- {item}")
}

test "a subheading may be the ban itself" {
  (name, item) = each(
    ("Not", "dig"),
    ("Never:", "dig"),
    ("Do not", "dig"),
    ("Refrain from", "digging"),
    ("Use", "no saw"),
  )
  expect force("The Contractor shall:\n\nOn site\n- fill\n\n{name}\n- {item}")
    == Force { kind: :prohibition, negatives: 1 }
  expect force("These rules hold:\n\nNo Subcontractor\n- may dig").kind == :prohibition
}

fn kinds(tender: Str) -> List<Kind> { entries(tender).map(entry => entry.kind) }

test "a phrase such as in no event gives the kind that not would, with or without commas" {
  phrase = each("in no event", "at no time", "under no circumstances whatsoever", "by no means")
  sentence = each(
    "The Employer {each("shall", "must", "may")} # " + each(
      "dig",
      "be liable",
      "be required to dig",
      "be under any obligation",
      "be on duty",
      "be entitled to dig",
      "have to dig",
      "bear any liability",
      "have liability insurance",
      "later than Monday, pay",
    ),
    "The Employer shall be # {each("liable", "absent", "more than a mile away")}",
    "The Employer is # {each("required to dig", "permitted to dig", "to dig", "to be held liable")}",
    "The Employer is required # to dig",
    "The Employer need # dig",
    "Workers shall # be required to stay",
    "The Employer shall:\n(a) # be liable;\n(b) # dig",
    "The Employer shall # be liable and shall # dig",
  )
  Log.line("{sentence} {phrase}")
  expected = kinds(sentence.replace("#", "not"))
  expect not expected.is_empty()
  expect kinds(sentence.replace("#", phrase)) == expected
  expect kinds(sentence.replace(" #", ", {phrase},").replace("),", ")")) == expected
  if not sentence.contains(" than ") {
    expect kinds(sentence.replace("#", "not {phrase.replace(" no ", " any ")}")) == expected
    expect kinds(sentence.replace("#", "not, {phrase.replace(" no ", " any ")},")) == expected
  }
}

test "at no time gives the kind that not would, even after the verb" {
  (sentence, kind) = each(
    ("shall park#on the verge", Kind.prohibition),
    ("shall park vans#on the verge", Kind.prohibition),
    ("shall be liable#for loss", Kind.permission),
  )
  expect kinds("The Contractor {sentence.replace("#", each(" at no time ", ", at no time, "))}.")
    == [kind]
}

test "being under no burden has the kind that having none has" {
  lead = each("The Employer shall", "The Employer must", "It shall in any event", "Workers shall")
  burden = each("obligation to pay", "liability", "further duty")
  expected = kinds("{lead.trim_suffix(" in any event")} have no liability.")
  wording = each("be under no", "not be under any", "be:\n- under no")
  Log.line("{lead} {wording} {burden}")
  expect kinds("{lead} {wording} {burden}.") == expected
}

test "what only resembles a release isn't a permission" {
  (action, kind) = each(
    ("be under an obligation to insure", Kind.duty),
    ("be under no illusion", Kind.duty),
    ("wait for no longer than a day", Kind.duty),
    ("be under no duty officer", Kind.duty),
    ("not be under the responsibility of a learner", Kind.prohibition),
    ("not be on duty for more than a day", Kind.prohibition),
    ("at no time be off duty", Kind.prohibition),
    ("at any time it likes not dig", Kind.prohibition),
    ("in no event dig or be liable", Kind.prohibition),
  )
  expect kinds("The Contractor shall {action}.") == [kind]
}

test "a duty to prevent something is a duty with no flag, as the owner has settled" {
  action = each("take care not to dig", "ensure that staff do not dig", "avoid noise")
  expect entries("The Contractor shall {action}.").map(entry => (entry.kind, entry.flags.size))
    == [(Kind.duty, 0)]
}
