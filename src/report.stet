// Writes a checklist for people to read.
import printf
import ./checklist { Checklist }
import ./entries { Entry }
import ./vocabulary { Kind }

// Returns the entries that are listed under one kind's heading.
pub fn section(checklist: Checklist, kind: Kind) -> List<Entry> {
  checklist.entries.filter(entry => entry.kind == kind)
}

pub fn entry_id(kind: Kind, position: Size) -> Text { "{kind.letter}{position + 1}" }

pub fn as_text(checklist: Checklist) -> Text {
  var text = ""
  for kind in Kind.all {
    entries = section(checklist, kind)
    text.add("{kind.plural.upper_ascii()} ({entries.size})\n\n")
    for position, entry in entries { add_entry(edit text, entry_id(kind, position), entry) }
  }

  if not checklist.passed_over.is_empty() {
    text.add("PASSED OVER ({checklist.passed_over.size})\n\n")
  }

  for omission in checklist.passed_over {
    text.add("    {printable(omission.context.cited())}\n    Why: {printable(omission.reason)}\n\n")
  }

  flagged = checklist.entries.count(entry => not entry.flags.is_empty())
  text.add("{checklist.entries.size.with_noun("entry", "entries")}, {flagged} to check.\n")
  text
}

fn add_entry(edit text: Text, id: Str, entry: Entry) {
  heading = if entry.headings.is_empty() { "" } else { " ({entry.headings.join(" > ")})" }
  text.add("[ ] {id}  {printable(entry.clause + heading)}\n    {printable(entry.statement)}\n")
  add_field(
    edit text,
    "Who:",
    if entry.parties.is_empty() { "UNCLEAR" } else { entry.parties.join(", ") },
  )
  for condition in entry.conditions { add_field(edit text, "Condition:", condition) }
  for exception in entry.exceptions { add_field(edit text, "Exception:", exception) }
  for flag in entry.flags { add_field(edit text, "CHECK:", flag.message()) }
  for at, quotation in entry.source {
    add_field(edit text, if at == 0 { "Source:" } else { "" }, quotation.cited())
  }

  text.add("\n")
}

fn add_field(edit text: Text, label: Str, value: Str) {
  text.add("    {label.pad_end(11)}{printable(value)}\n")
}

// A tender comes from outside, so it mustn't be able to send escape codes to the terminal.
fn printable(text: Str) -> Text {
  text.split('\t').map(part => printf.replace_control_chars(part)).join("\t")
}
