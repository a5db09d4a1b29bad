// Generates a list whose items are in groups under subheadings, and compares the checklist with
// what README.md says that it should be. The model uses none of the parser.
import ./checklist { extract }
import ./fixtures { example_vocabulary }
import ./vocabulary { Kind }

table Lead | text: Str                                         | kind: Kind   | is_whole: Bool {
  shall    | "the Contractor shall:"                           | :duty        | false
  must_not | "the Contractor must not:"                        | :prohibition | false
  nobody   | "no Subcontractor may:"                           | :prohibition | false
  may      | "the Engineer may do the following."              | :permission  | false
  comply   | "the Contractor shall comply with the following:" | :duty        | true
  dry      | "if it is dry:"                                   | :duty        | true
}

table Name | text: Str                   | is_condition: Bool {
  noun     | "Zone"                      | false
  place    | "On the highway"            | false
  longest  | "Works of the second stage" | false
  time     | "During term"               | true
  weather  | "If it snows in"            | true
}

table Style | before: Str | after: Str {
  plain     | ""          | ""
  bold      | "**"        | "**"
  heading   | "### "      | ""
}

type Labels = bullets | letters | fresh_letters | numerals | numbers | fresh_numbers | decimals

data Group { name: Name, has_colon: Bool, has_second_item: Bool }

data Tender {
  lead: Lead,
  groups: [Group; 3],
  style: Style,
  labels: Labels,
  has_condition: Bool,
  has_exception: Bool,
  is_indented: Bool,
  has_blank_lines: Bool,
}

// Returns an item's marker and reference, from its places in the whole list and in its group.
fn Labels.of(self, in_list: Size, in_group: Size) -> (Text, Text) {
  label = match self {
    :bullets => return ("-", "3.1 bullet {in_list + 1}")
    :decimals => return ("3.1.{in_list + 1}", "3.1.{in_list + 1}")
    :numbers => return ("{in_list + 1}.", "3.1({in_list + 1})")
    :fresh_numbers => return ("{in_group + 1}.", "3.1({in_group + 1})")
    :letters => ["g", "h", "i", "j", "k", "l"][in_list]
    :fresh_letters => ["a", "b"][in_group]
    :numerals => ["i", "ii", "iii", "iv", "v", "vi"][in_list]
  }

  ("({label})", "3.1({label})")
}

fn bare_words(text: Str) -> List<Text> {
  text.lower_ascii().split_in(ascii_set(" ,:;.*")).filter(word => word != "").map(word => "{word}")
}

test "an item is read with its lead-in, its own subheading and the closing words, and no others" (
  tender: Tender,
) {
  condition = if tender.has_condition { "While the school is open" } else { "" }
  exception = if tender.has_exception { "except in an emergency" } else { "" }
  lead = "{if tender.has_condition { "{condition}, " } else { "" }}{tender.lead.text}"
  margin = if tender.is_indented { "    " } else { "" }

  var lines: List<Text> = ["3.1 {lead}"], expected = List<(Text, Text, List<Text>)>()
  for number, group in tender.groups {
    name = "{group.name.text} W{number}"
    style = tender.style
    lines.push("{margin}{style.before}{name}{style.after}{if group.has_colon { ":" } else { "" }}")
    for at in 0..if group.has_second_item { 2 } else { 1 } {
      (marker, clause) = tender.labels.of(expected.size, at)
      item = "{if tender.lead.is_whole { "the Contractor shall " } else { "" }}paint wall{at}"
      lines.push("{margin}{marker} {item};")
      conditions: List<Text> = [
        condition,
        if tender.lead is :dry { "if it is dry" } else { "" },
        if group.name.is_condition { name } else { "" },
      ]
      expected.push((clause, "{lead} {name} {item} {exception}", conditions.filter(c => c != "")))
    }
  }

  if tender.has_exception { lines.push("{exception}.") }
  lines.push("3.2 The Employer shall pay.")
  text = lines.join(if tender.has_blank_lines { "\n\n" } else { "\n" })
  Log.line("{text}")

  checklist = extract(text, example_vocabulary())
  expect checklist.passed_over.is_empty()
  expect checklist.entries.size == expected.size + 1
  expect checklist.entries[expected.size].statement == "The Employer shall pay."
  for at, (clause, words, conditions) in expected {
    entry = checklist.entries[at]
    expect entry.clause == clause and entry.headings.is_empty() and entry.flags.is_empty()
    expect bare_words(entry.statement) == bare_words(words)
    expect entry.conditions.map(found => bare_words(found))
      == conditions.map(stated => bare_words(stated))
    expect entry.exceptions.join("") == exception
    expect entry.kind == tender.lead.kind
  }
}

// What an entry says, apart from its wording. A subheading's own condition is left out.
fn meanings(tender: Str, subheading: Str) -> List<Text> {
  Log.line("{tender}")
  extract(tender, example_vocabulary()).entries.map(entry => {
    conditions = entry.conditions.filter(condition => condition != subheading)
    "{entry.clause} {entry.kind.name} {entry.parties} {conditions} {entry.exceptions}"
  })
}

// In `list`, each # is a place for the subheading.
fn expect_same_entries(list: Str, subheading: Str) {
  expect meanings(list.replace("#", "\n{subheading}\n"), subheading)
    == meanings(list.replace("#", ""), subheading)
}

const leads: List<Text> = [
  "The Contractor shall:",
  "The Contractor shall not:",
  "The Contractor may:",
  "The Contractor shall, if asked,",
  "The Contractor shall use:",
  "The Contractor shall not be:",
]

const subheadings: List<Text> = ["South yard", "Roads, paths and yards", "During frost", "On site:"]

test "an item with a list has the same entries under a subheading as without one" {
  lead_in = each(
    "if the ground is wet",
    "unless the Engineer objects",
    "unless wet",
    "at night",
    "not",
    "provide, if asked",
    "stop work if",
    "stop work if the wind is high at",
    "liable for",
  )
  (first, second) = each(
    ("not use the crane", "lay mats"),
    ("be paid by the Employer", "save on fuel"),
    ("the Engineer shall watch", "the Employer may, if asked, pay"),
  )
  list = each(
    "#(a) paint; and\n#(b) @:\n    (i) %; and\n    (ii) $.",
    "#- paint; and\n#- dig;\n- @:\n  - %\n  - $",
    "#(a) paint; and\n(b) @:\n(i) %; and\n(ii) $;\n#(c) dig,\nexcept in June.",
  )
  item = list.replace("@", lead_in).replace("%", first).replace("$", second)
  expect_same_entries("1.1 {each(leads)}\n{item}", each(subheadings))
}

test "an item with no list has the same entry under a subheading as without one" {
  item = each(
    "if the ground is wet, not use the crane",
    "unless told otherwise, lay mats",
    "except for Sundays, lay mats",
    "if rain, sleet or snow falls, stop",
    "at night, if asked, be paid by the Employer",
    "submit, if asked, a plan",
    "dig, unless wet, a trench",
    "save on fuel",
    "no breaker",
    "liable for loss",
  )
  list = each("#(a) paint; and\n#(b) @.", "#(a) paint; and\n(b) @;\n#(c) dig.")
  expect_same_entries("1.1 {each(leads)}\n{list.replace("@", item)}", each(subheadings))
}
