import ./checklist { extract }
import ./fixtures { example_vocabulary, passed_over, statements }

const list = "1.1 The Contractor shall:\n    (a) fence;\n    (b) guard; and\n    (c) light"

test "whatever its verb, an exception that names an item is in just that item or is passed over" {
  name = each("item (b)", "paragraph (b)", "clause 1.1(b)", "the second item")
  exception = each(
    "On Sundays, # is waived",
    "On Sundays # lapses",
    "However, # is dropped on Sundays unless asked for",
    "The Employer waives # on Sundays",
    "There is no need for # on Sundays",
    "This does not apply to # on Sundays",
    "Sundays are exempt from #",
    "Except for #, this applies on Sundays",
  ).replace("#", name)
  tender = each(
    "{list}.\n{exception}.",
    "{list}. {exception}.",
    "{list}.\n\n{exception}\n\n1.2 It shall go.",
    "{list}.\n1.2 {exception}.",
    "{exception}.\n\n{list}.",
    list.replace("fence;", "fence. {exception}."),
  )
  Log.line("{tender}")
  checklist = extract(tender, example_vocabulary())
  reached = checklist.entries.filter(entry => entry.statement.contains("Sundays"))
  listed = checklist.passed_over.count(omission => omission.context.text.contains(name))
  expect listed == if reached.map(entry => entry.clause) == ["1.1(b)"] { 0 } else { 1 }
}

test "closing words that name an item stay with every item, and are passed over too" {
  closing = each("except that item (b) is not required", "except, on Sundays, for item (b)")
  tender = "{list},\n{closing}."
  expect statements(tender).map(statement => statement.contains(closing)) == [true, true, true]
  expect passed_over(tender) == ["{closing}: this names an item, and may be in the wrong entries"]
}

test "an exception in a demand's own sentence is passed over, if its item doesn't get it" {
  sentence = each(
    "Items (a) and (z) are not required, but it shall pump",
    "It shall pump, except that item (b) lapses",
    "Item (b) need not be done on Sundays",
    "Item (b) may be left out",
  )
  expect passed_over("{list}.\n{sentence}.")
    == ["{sentence}: this names an item, and may be in the wrong entries"]
}

test "a demand may refer to an item, and a table may number its rows" {
  sentence = each(
    "It shall comply with clause 1.1(b).",
    "Unless told, it shall pay for item (b).",
    "It shall pump, but item (b) is not required.",
    "Item 2 Excavation",
    "The first item of plant is a crane.",
  )
  expect passed_over("{list}.\n\n{sentence}").is_empty()
}

test "items under a line that isn't a subheading don't vanish" {
  expect passed_over("1.1 It shall not:\n\n- smoke\n\nOff site\n- park")
    == ["park: this item may belong to the demand above it"]
}

test "whatever interrupts a demand's list, each item is in an entry or is passed over" {
  lead = each("It shall not:", "It shall do the following.", "It may", "## It shall:")
  (first, second) = each(("(a)", "(b)"), ("-", "-"), ("1.", "2."), ("1.2", "1.3"))
  (before, between) = each(
    ("", ""),
    ("", "Mill Lane Footbridge Tender"),
    ("", "12\n\nMill Lane Footbridge Tender"),
    ("On site", "Off site"),
    ("On site:", "Off site:"),
    ("**On site**", "**Off site**"),
    ("### On site", "### Off site"),
  )
  tender = "1.1 Site\n\n{lead}\n\n{before}\n\n{first} smoke;\n\n{between}\n\n{second} park."
  Log.line("{tender}")
  checklist = extract(tender, example_vocabulary())
  item = each("smoke", "park")
  expect checklist.entries.count(entry => entry.statement.contains(item))
      + checklist.passed_over.count(omission => omission.context.text.contains(item))
    == 1
}

test "a list that has nothing to do with a demand isn't passed over" {
  other = each(
    "1.2 Access\n- a gate",
    "## Access\n- a gate",
    "The site has the features that are listed here:\n- a gate",
    "These definitions shall apply:\n- \"Gate\" means:\n  - a door",
  )
  expect passed_over("{list}.\n\n{other}").all(line => not line.contains("this item"))
}

test "an exception isn't lost for naming its item by a bare marker, a number or a permission" {
  expect statements("{list}.\n(b) is waived.")[1] == "The Contractor shall guard. (b) is waived."
  expect passed_over("{list}.\nThe Engineer may waive item (b).").size == 1
  expect passed_over("4.1 It shall:\n4.1.1 dig;\n4.1.2 fill.\n4.2 Clause 4.1.2 lapses.").size == 1
}

test "however an item is marked, and whoever lifts it, it has the exception or that's passed over" {
  (items, name) = each(
    ("(a) fence;\n(b) guard;\n(c) light", "item (b)"),
    ("1.1.1 fence;\n1.1.2 guard;\n1.1.3 light", "clause 1.1.2"),
    ("1.1.1 fence;\n1.1.2 guard;\n1.1.3 light", "paragraph 1.1.2"),
  )
  exception = each(
    "On Sundays # lapses",
    "The Employer drops # on Sundays",
    "The Engineer may waive # on Sundays",
    "On Sundays the Contractor is entitled to skip #",
    "The Contractor need not obey # on Sundays",
  ).replace("#", name)
  tender = "1.1 The Contractor shall:\n{items}.{each("\n", "\n\n", "\n1.2 ")}{exception}."
  Log.line("{tender}")
  expect passed_over(tender).count(line => line.contains(name)) == 1
}

test "a line that begins with an earlier item's marker, and rules on it, isn't an item" {
  rider =
    each("(a)", "(b)", "(c)") + each(" is waived", " does not apply in June", " is not required")
  found = statements("{list}.{each("\n", "\n\n", "\n    ")}{rider}.")
  expect found.size == 3
  expect found.count(statement => statement.contains(rider)) == 1
}

test "an item of a new list may begin with words that would rule on an earlier item" {
  expect statements(
    "1.1 It shall:\n(a) dig.\n(b) fill.\nIt:\n(a) may rest.\n(b) is not required to go."
  ).size == 4
}

test "a sentence that lifts a demand without naming it doesn't vanish" {
  expect passed_over("1.1 It shall dig.\n1.2 The preceding clause does not apply on Sundays.").size
    == 1
}

test "whatever is said not to apply is in an entry, or else is passed over" {
  sentence = each("It", "This", "The preceding clause", "The next clause", "The duty to fence")
    + each(
      " does not apply on Sundays",
      " applies only on Sundays",
      " only applies on Sundays",
      " is not applicable on Sundays",
      " is waived on Sundays",
      " is excluded on Sundays",
    )
  tender =
    each("{list}.\n#.", "{list}.\n\n#.", "{list}.\n1.2 #.", "#.\n\n{list}.").replace("#", sentence)
  Log.line("{tender}")
  is_stated = statements(tender).any(statement => statement.contains("Sundays"))
  expect passed_over(tender).count(line => line.contains("Sundays"))
    == if is_stated { 0 } else { 1 }
}
