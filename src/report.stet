// Writes a checklist: as text to read, as CSV to answer in a spreadsheet, or as JSON.
import csv
import format
import json { Json }
import printf
import ./checklist { Checklist }
import ./columns { Column, passed_over_kind, plain_columns, titles }
import ./entries { Entry }
import ./omissions { Omission }
import ./selection { Selection }
import ./vocabulary { Kind }

pub type Format = text | csv | json

pub fn write(checklist: Checklist, chosen: Format, selection: Selection = :everyone) -> Text {
  claim if chosen is :text { result == as_text(checklist, selection) }

  match chosen {
    :text => as_text(checklist, selection)
    :csv => as_csv(checklist, selection)
    :json => as_json(checklist, selection)
  }
}

// Returns the entries that belong under one kind's heading.
fn section(checklist: Checklist, kind: Kind) -> List<Entry> {
  claim every entry in checklist.entries { result.has(entry) == (entry.kind == kind) }

  checklist.entries.filter(entry => entry.kind == kind)
}

fn entry_id(kind: Kind, position: Size) -> Text { "{kind.letter}{position + 1}" }

proof fn is_only_id(kind: Kind, position: Size) {
  claim every other_kind: Kind {
    every other: Size {
      if entry_id(other_kind, other) == entry_id(kind, position) {
        other_kind == kind and other == position
      }
    }
  }
}

data Numbered { id: Text, entry: Entry }

// Entries are numbered before any is left out, so an Id doesn't depend on the selection.
fn shown(checklist: Checklist, kind: Kind, selection: Selection) -> List<Numbered> {
  // Each entry that's selected is there whole, with the Id of its place among all of its kind.
  claim every position, entry in section(checklist, kind) {
    if selection.shows(entry) { result.has(Numbered { id: entry_id(kind, position), entry }) }
  }

  // And no other is there.
  claim result.map(each => each.entry)
    == section(checklist, kind).filter(entry => selection.shows(entry))

  entries = section(checklist, kind)
  var numbered = List<Numbered>()
  for position, entry in take entries {
    if selection.shows(entry) {
      numbered.push(Numbered { id: entry_id(kind, position), entry })
    }
  }

  numbered
}

pub fn left_out_ids(checklist: Checklist, selection: Selection) -> Set<Text> {
  // No two entries share an Id, so one that's selected doesn't lose its row.
  claim every kind: Kind {
    every position, entry in section(checklist, kind) {
      result.has(entry_id(kind, position)) == not selection.shows(entry)
    }
  }

  var ids = Set<Text>()
  if selection is :everyone { return ids }
  for done, kind in Kind.all {
    for position, entry in section(checklist, kind) {
      invariant are_left_out(ids, checklist, selection, done, position)

      proof is_only_id(kind, position)
      if not selection.shows(entry) { ids.add(entry_id(kind, position)) }
    }
  }

  ids
}

// Whether `ids` is right for the first `sections` sections, and the first `entries` of the next.
spec fn are_left_out(
  ids: Set<Text>,
  checklist: Checklist,
  selection: Selection,
  sections: Int,
  entries: Int,
) -> Bool {
  every kind: Kind {
    every position, entry in section(checklist, kind) {
      is_done = Int(kind) < sections or (Int(kind) == sections and position < entries)
      ids.has(entry_id(kind, position)) == (is_done and not selection.shows(entry))
    }
  }
}

fn as_text(checklist: Checklist, selection: Selection) -> Text {
  claim result.bytes.starts_with(
    section_text(checklist, :duty, selection).bytes
      + section_text(checklist, :prohibition, selection).bytes
      + section_text(checklist, :permission, selection).bytes
  )

  claim every omission in checklist.passed_over { result.contains(omission_text(omission)) }

  var text = section_text(checklist, :duty, selection)
  text.add(section_text(checklist, :prohibition, selection))
  text.add(section_text(checklist, :permission, selection))
  if not checklist.passed_over.is_empty() {
    text.add("PASSED OVER ({checklist.passed_over.size})\n\n")
  }

  for omission in checklist.passed_over { text.add(omission_text(omission)) }
  prove every omission in checklist.passed_over { text.contains(omission_text(omission)) }

  text.add(last_line(checklist.entries, selection))
  text
}

fn last_line(entries: [Entry], selection: Selection) -> Text {
  count = entries.count(entry => selection.shows(entry))
  flagged = entries.count(entry => selection.shows(entry) and not entry.flags.is_empty())
  left_out = if selection is :everyone {
    ""
  } else {
    ", {(entries.size - count).with_commas()} left out"
  }

  "{count.with_noun("entry", "entries")}, {flagged.with_commas()} to check{left_out}.\n"
}

fn section_text(checklist: Checklist, kind: Kind, selection: Selection) -> Text {
  claim result.starts_with(kind.plural.upper_ascii())
  claim every position, entry in section(checklist, kind) {
    if selection.shows(entry) { result.contains(entry_text(entry_id(kind, position), entry)) }
  }

  blocks = shown(checklist, kind, selection).map(each => entry_text(each.id, each.entry))
  "{kind.plural.upper_ascii()} ({blocks.size})\n\n{joined(blocks)}"
}

fn joined(pieces: [Text]) -> Text {
  claim every piece in pieces { result.contains(piece) }

  var text = ""
  for piece in pieces { text.add(piece) }
  text
}

fn omission_text(omission: Omission) -> Text {
  "    {printable(omission.context.cited())}\n    Why: {printable(omission.reason)}\n\n"
}

fn entry_text(id: Str, entry: Entry) -> Text {
  claim every line in entry_lines(id, entry) { result.contains(line) }

  joined(entry_lines(id, entry))
}

fn entry_lines(id: Str, entry: Entry) -> List<Text> {
  // The statement comes below the clause, and each other thing has a line with its own label.
  claim result.size > 1 and result[1] == field("", entry.statement, width: 0)
  claim every condition in entry.conditions { result.has(field("Condition:", condition)) }
  claim every exception in entry.exceptions { result.has(field("Exception:", exception)) }
  claim every flag in entry.flags { result.has(field("CHECK:", flag.message())) }

  // It cites its clause and every one of its quotations, and says who must act.
  claim result[0].contains(printable(entry.clause))
  claim entry.parties.is_empty() or result.has(field("Who:", entry.parties.join(", ")))
  claim every at, quotation in entry.source {
    result.has(field(if at == 0 { "Source:" } else { "" }, quotation.cited()))
  }

  heading = if entry.headings.is_empty() { "" } else { " ({entry.headings.join(" > ")})" }
  var lines: List<Text> = [
    "[ ] {id}  {printable(entry.clause)}{printable(heading)}\n",
    field("", entry.statement, width: 0),
    field("Who:", if entry.parties.is_empty() { "UNCLEAR" } else { entry.parties.join(", ") }),
  ]
  for condition in entry.conditions { lines.push(field("Condition:", condition)) }
  for exception in entry.exceptions { lines.push(field("Exception:", exception)) }
  for flag in entry.flags { lines.push(field("CHECK:", flag.message())) }
  for at, quotation in entry.source {
    lines.push(field(if at == 0 { "Source:" } else { "" }, quotation.cited()))
  }

  lines.push("\n")
  lines
}

fn field(label: Str, value: Str, width: Size = 11) -> Text {
  claim result.contains(label) and result.contains(printable(value))

  "    {label.pad_end(width)}{printable(value)}\n"
}

// A tender comes from outside, so it mustn't be able to send escape codes to the terminal.
fn printable(text: Str) -> Text {
  text.split('\t').map(part => printf.replace_control_chars(part)).join("\t")
}

// Excel needs the byte-order mark.
fn as_csv(checklist: Checklist, selection: Selection) -> Text {
  var writer = csv.Writer.for_people(',')
  writer.write_row(titles(plain_columns))
  for kind in Kind.all {
    for Numbered { id, entry } in shown(checklist, kind, selection) {
      writer.write_row(plain_columns.map(column => entry_cell(id, entry, column)))
    }
  }

  for omission in checklist.passed_over {
    writer.write_row(plain_columns.map(column => omission_cell(omission, column)))
  }

  "\u{feff}{writer.take_text()}"
}

fn entry_cell(id: Str, entry: Entry, column: Column) -> Text {
  match column {
    :id => id
    :kind => entry.kind.name
    :clause => clause_cell(entry.clause)
    :heading => cell(entry.headings)
    :who => cell(entry.parties)
    :statement => printable(entry.statement)
    :conditions => cell(entry.conditions)
    :exceptions => cell(entry.exceptions)
    :check => cell(entry.flags.map(flag => flag.message()))
    :source => cell(entry.source.map(quotation => quotation.cited()))
    :response | :change | :earlier_clause | :earlier_statement | :earlier_response => ""
  }
}

fn omission_cell(omission: Omission, column: Column) -> Text {
  match column {
    :kind => passed_over_kind
    :check => printable(omission.reason)
    :source => printable(omission.context.cited())
    else => ""
  }
}

// A spreadsheet would show a bare 4.10 as 4.1.
fn clause_cell(reference: Str) -> Text {
  if reference.get(0) is some('0'..='9') { "clause {reference}" } else { reference }
}

// A cell with several values has a line for each.
fn cell(values: [Text]) -> Text { values.map(value => printable(value)).join("\n") }

data JsonEntry { id: Text, entry: format.Flat<Entry> }

data JsonChecklist {
  duties: List<JsonEntry>,
  prohibitions: List<JsonEntry>,
  permissions: List<JsonEntry>,
  passed_over: List<Omission>,
}

JsonChecklist is Json

fn as_json(checklist: Checklist, selection: Selection) -> Text {
  document = JsonChecklist {
    duties: json_section(checklist, :duty, selection),
    prohibitions: json_section(checklist, :prohibition, selection),
    permissions: json_section(checklist, :permission, selection),
    passed_over: checklist.passed_over,
  }

  "{json.pretty(json.encode(document))}\n"
}

fn json_section(checklist: Checklist, kind: Kind, selection: Selection) -> List<JsonEntry> {
  claim result.map(each => each.entry.value)
    == section(checklist, kind).filter(entry => selection.shows(entry))

  shown(checklist, kind, selection)
    .map(each => JsonEntry { id: each.id, entry: format.Flat { value: each.entry } })
}
