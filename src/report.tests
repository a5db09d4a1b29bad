// The text format has claims. The other two are read back, and compared with the checklist.
import ./checklist { extract }
import ./fixtures { entries, example_vocabulary }
import ./flags { Concern, Flag }

const tender = """
  4 Site
  4.1 If asked, the Contractor shall, while it is dry:
      (a) dig, unless told;
      (b) not burn "green" waste; and
      (c) fill, and the Engineer may watch,
      except in winter.
      Item (a) is waived on Sundays. Item (c) lapses in June.
  4.2 Skips must be covered. Nobody may smoke.
  4.3 "Skip" means what may hold waste.
  """

fn sample() -> Checklist { extract(tender, example_vocabulary()) }

fn of_kind(checklist: Checklist, kind: Kind) -> List<Entry> {
  checklist.entries.filter(entry => entry.kind == kind)
}

test "JSON has each entry whole, in the list for its kind" {
  checklist = sample()
  document = json.decode<JsonChecklist>(write(checklist, :json))
  expect document.duties.map(each => each.entry.value) == of_kind(checklist, :duty)
  expect document.prohibitions.map(each => each.entry.value) == of_kind(checklist, :prohibition)
  expect document.permissions.map(each => each.entry.value) == of_kind(checklist, :permission)
  expect document.passed_over == checklist.passed_over
  expect Kind.all.all(kind => not of_kind(checklist, kind).is_empty())
}

test "CSV has each of an entry's conditions, exceptions and flags under its heading" {
  checklist = sample()
  rows = csv.rows(write(checklist, :csv), ',')
  entries = checklist.entries.sorted_by(entry => Int(entry.kind))
  expect rows.size == 1 + entries.size + checklist.passed_over.size
  expect entries.any(entry => entry.conditions.size > 1 and entry.exceptions.size > 1)
  for at, entry in entries {
    row = Map.of_pairs(
      List.filled_by(rows[0].size, column => (rows[0][column], rows[at + 1][column]))
    )
    expect row.get("Kind") == entry.kind.name
    expect row.get("Who") == entry.parties.join("\n")
    expect row.get("Statement") == entry.statement
    expect row.get("Conditions") == entry.conditions.join("\n")
    expect row.get("Exceptions") == entry.exceptions.join("\n")
    expect row.get("Check") == entry.flags.map(flag => flag.message()).join("\n")
  }

  expect rows[1 + entries.size..].map(row => row[9])
    == [`7:36 "Item (c) lapses in June"`, `9:1 "4.3 "Skip" means what may hold waste."`]
}

test "printing changes only control characters" (text: Text) {
  shown = printable(text).char_list()
  expect shown
    == text.char_list().map(c => if c != '\t' and c.is_unsafe_to_print() { '\u{fffd}' } else { c })
}

// Returns the flags that the text and the CSV show, in order.
fn shown_flags(checklist: Checklist) -> (List<Text>, List<Text>) {
  in_text =
    write(checklist, :text).lines().filter_map(line => "{try line.strip_prefix("    CHECK:     ")}")
  in_csv = csv.rows(write(checklist, :csv), ',')[1..]
    .filter(row => row[0] != "")
    .flat_map(row => row[8].lines().map(line => "{line}"))
  (in_text, in_csv)
}

table flagged_tender(concern: Concern) -> Str {
  :unclear_subject => "Skips must be covered."
  :may_also_apply  => "The Contractor shall:\n(a) dig; and\n(b) fill, unless told otherwise."
  :double_negative => "The Contractor shall not refrain from digging."
  :further_demand  => "The Contractor may dig and not fill."
  :alternative     => "The Contractor shall:\n(a) dig; or\n(b) fill."
  :unmarked_list   => "The Contractor shall provide:\nA crane.\nA hoist."
}

test "the CSV shows each kind of flag that a tender raises, as the text does" {
  concern = each(Concern.all)
  (in_text, in_csv) = shown_flags(extract(flagged_tender(concern), example_vocabulary()))
  expect in_csv.any(flag => flag.starts_with(concern.label))
  expect in_csv == in_text
}

test "the CSV shows every flag of every entry, however many it has" (
  flagged: List<(Kind, List<Flag>)>,
) {
  model = sample().entries[0]
  entries = flagged.map(((kind, flags)) => Entry { ..model, kind, flags })
  (in_text, in_csv) = shown_flags(Checklist { entries, passed_over: [] })
  expect in_csv.size == flagged.sum(((_, flags)) => flags.size)

  // The CSV puts an apostrophe before whatever a spreadsheet could take for a formula.
  expect in_csv.map(flag => flag.replace("'", "")) == in_text.map(flag => flag.replace("'", ""))
}

// The rest compares each format with the whole checklist's, less the entries that aren't wanted.
type Party = contractor | employer | engineer

data Sketch { kind: Kind, parties: List<Party>, concerns: List<Concern> }

fn sketched(sketches: [Sketch]) -> Checklist {
  model = sample()
  entries = List.filled_by(sketches.size, at => Entry {
    ..model.entries[0],
    kind: sketches[at].kind,
    statement: "Demand {at}.",
    parties: sketches[at].parties.first_items(2).map(party => "{party.name}"),
    flags: sketches[at].concerns.first_items(2).map(concern => Flag { concern, detail: "why" }),
  })

  Checklist { entries, passed_over: model.passed_over }
}

// Decides from a row's Who and Check, as the user did by hand.
fn is_skipped(row: [Text], chosen: [Text]) -> Bool {
  row[4] != ""
    and chosen.all(party => not row[4].contains(party))
    and not row[8].contains("Holds another demand")
    and not row[8].contains("Unclear subject")
}

test "a selection takes other parties' entries out of each format, and changes nothing else" (
  sketches: List<Sketch>,
  first: Party,
  second: Party,
) {
  checklist = sketched(sketches)
  chosen: List<Text> = [first.name, second.name]
  all_rows = csv.rows(write(checklist, :csv), ',')[1..]
  rows = all_rows.filter(row => not is_skipped(row, chosen))
  expect csv.rows(write(checklist, :csv, :only(chosen)), ',')[1..] == rows

  ids = rows.map(row => row[0]).filter(id => id != "")
  var document = json.decode<JsonChecklist>(write(checklist, :json))
  document.duties.retain(each => ids.has(each.id))
  document.prohibitions.retain(each => ids.has(each.id))
  document.permissions.retain(each => ids.has(each.id))
  expect json.decode<JsonChecklist>(write(checklist, :json, :only(chosen))) == document

  flagged = rows.count(row => row[0] != "" and row[8] != "")
  counts = "{flagged} to check, {all_rows.size - rows.size} left out.\n"
  var blocks = List<Text>()
  for block in write(checklist, :text).split_text("\n\n") {
    if Kind.all.first_where(kind => block.starts_with(kind.plural.upper_ascii())) is some(kind) {
      blocks.push("{kind.plural.upper_ascii()} ({rows.count(row => row[1] == kind.name)})")
    } else if block.ends_with(" to check.\n") {
      blocks.push("{ids.size.with_noun("entry", "entries")}, {counts}")
    } else if not block.starts_with("[ ]") or ids.any(id => block.starts_with("[ ] {id} ")) {
      blocks.push(block)
    }
  }

  expect write(checklist, :text, :only(chosen)) == blocks.join("\n\n")
}

test "each number in the last line has its digits grouped" {
  unclear = entries("It shall dig.")[0]
  theirs = entries("The Employer shall pay.")[0]
  many = List.filled_by(3000, at => if at < 1000 { unclear } else { theirs })
  expect last_line(many, :everyone) == "3,000 entries, 1,000 to check.\n"
  expect last_line(many, :only(["Contractor"]))
    == "1,000 entries, 1,000 to check, 2,000 left out.\n"
}
