import ./checklist { extract }
import ./fixtures { example_vocabulary }
import ./report
import ./selection { Selection }
import ./sheet

fn plain(tender: Str) -> Sheet {
  sheet.read(report.write(extract(tender, example_vocabulary()), :csv))
}

fn answered(tender: Str) -> Sheet {
  var checklist = plain(tender)
  for edit row in checklist.rows { row.response = "Yes" }
  checklist
}

// Goes through a file, as the user's routine does.
fn revised(earlier: Sheet, tender: Str) -> Sheet {
  sheet.read(sheet.write(carry_over(earlier, plain(tender).rows)))
}

// Shows each row's cells from Response on.
fn endings(checklist: Sheet) -> List<Text> {
  checklist.rows.map(row => {
    Earlier { clause, statement, response } = row.earlier
    "{row.response}|{row.change}|{clause}|{statement}|{response}"
  })
}

const dig = "1.1 The Contractor shall dig."
const fill = "1.1 The Contractor shall fill."
const was_dig = "|changed|clause 1.1|The Contractor shall dig.|Yes"

test "a demand has moved if its clause or its heading differs" {
  expect endings(revised(answered(dig), "\n\n{dig}")) == ["Yes|unchanged|||"]
  expect endings(revised(answered(dig), each("2.1 The Contractor shall dig.", "# Site\n\n{dig}")))
    == ["Yes|moved|clause 1.1||"]
}

test "a demand has changed if only its kind differs" {
  var earlier = answered(dig)
  earlier.rows[0].listing.kind = "permission"
  expect endings(revised(earlier, dig)) == [was_dig]
}

test "only the words of the flags that may also apply are compared" {
  listing = Listing {
    checks: "May also apply: \"if (a)\" (line 1)\nMay also apply: \"b\" (line 2)",
  }

  same =
    "May also apply: \"b\" (line 7)\r\nDouble negative: c\r\nMay also apply: \"if (a)\" (line 8)"
  other = each("", listing.checks.replace("(a)", "(c)"), "May also apply: \"b\" (line 2)")
  expect is_same_demand(listing, Listing { checks: same })
  expect not is_same_demand(listing, Listing { checks: other })
}

test "the flag for an alternative counts on any line of Check, but not in a quotation" {
  flag = "May be an alternative: its list offers a choice, so one item may be enough"
  flagged = Listing { checks: each(flag, "Double negative: a\r\n{flag}\nList without bullets: b") }
  unflagged = Listing { checks: each("", "Holds another demand: \"{flag}\" (line 1)") }
  expect is_same_demand(flagged, Listing { checks: flag })
  expect is_same_demand(unflagged, Listing {})
  expect not is_same_demand(flagged, unflagged) and not is_same_demand(unflagged, flagged)
}

test "a list's or that becomes and changes a duty in any layout, but not a ban or a permission" {
  (verb, change) = each(("shall", "changed"), ("shall not", "unchanged"), ("may", "unchanged"))
  list = each(":\n(a) dig; #\n(b) fill.", ":\n- dig, #\n- fill.", " (a) dig; # (b) fill.")
  tender = "1.1 The Contractor {verb}{list}"
  (before, after) = each(("or", "and"), ("and", "or"))
  rows = revised(answered(tender.replace("#", before)), tender.replace("#", after)).rows
  expect rows.map(row => row.change) == [change, change]
}

test "a changed row keeps its Earlier cells until it's answered again" {
  var earlier = revised(answered(dig), fill)
  earlier.rows[0].response = each("", " ")
  earlier.rows[0].change = each("changed", "", "seen")
  tender = each(dig, fill, "2.1 The Contractor shall fill.", "1.1 The Contractor shall sweep.")
  expect endings(revised(earlier, tender)) == [was_dig]
}

test "a changed row that never had a response stays changed" {
  expect endings(revised(revised(plain(dig), fill), fill))
    == ["|changed|clause 1.1|The Contractor shall dig.|"]
}

test "a new response replaces the earlier one" {
  var earlier = revised(answered(dig), fill)
  earlier.rows[0].response = "No"
  expect endings(revised(earlier, fill)) == ["No|unchanged|||"]
  expect endings(revised(earlier, dig)) == ["|changed|clause 1.1|The Contractor shall fill.|No"]
}

test "a withdrawn row keeps its Earlier cells, and stays when its demand comes back" {
  earlier = revised(revised(answered(dig), fill), "")
  expect endings(earlier) == [was_dig.replace("changed", "withdrawn")]
  expect endings(revised(earlier, fill)) == ["|new|||"] + endings(earlier)
  expect revised(earlier, fill).rows[1] == earlier.rows[0]
}

test "a note stays just as it was, among the withdrawn rows" {
  note = Row { listing: Listing { ..plain(dig).rows[0].listing, source: "" }, change: "ask" }
  row = answered(fill).rows[0]
  rows = revised(Sheet { added_columns: [], rows: [row, note, row] }, "").rows
  expect rows.map(each => each.change) == ["withdrawn", "ask", "withdrawn"] and rows[1] == note
}

test "a guard is no change, even if a spreadsheet has dropped it" {
  tender = "1.1 =1+1 shall run.\n1.2 'Lot 2' shall be fenced."
  var earlier = answered(tender)
  expect earlier.rows.map(row => row.listing.statement)
    == ["'=1+1 shall run.", "''Lot 2' shall be fenced."]
  if each(false, true) {
    for edit row in earlier.rows {
      row.listing.statement = row.listing.statement.trim_prefix("'")
    }
  }

  expect revised(earlier, tender) == revised(answered(tender), tender)
  expect endings(revised(earlier, tender)) == ["Yes|unchanged|||", "Yes|unchanged|||"]
}

// The same, for a user who only answers for the Contractor.
fn revised_for_us(earlier: Sheet, tender: Str) -> Sheet {
  ids = report.left_out_ids(extract(tender, example_vocabulary()), Selection.only(["Contractor"]))
  leave_out(revised(earlier, tender), ids)
}

const pay = "1.1 The Employer shall pay."

test "another party's row is left out, whether it's new, unchanged, moved or changed" {
  var earlier = plain(each("", pay, "2.1 The Employer shall pay.", "1.1 The Employer may pay."))
  for edit row in earlier.rows { row.response = each("", " ") }
  expect revised_for_us(earlier, pay).rows.is_empty()
}

test "another party's row stays while it has a response, as when its clause was ours before" {
  expect endings(revised_for_us(answered(pay), pay)) == ["Yes|unchanged|||"]
  once = revised_for_us(answered(dig), pay)
  expect endings(once) == [was_dig] and once == revised(answered(dig), pay)
  expect revised_for_us(once, pay) == once
}

test "another party's row stays while it has more than spaces in any column of our own" {
  var earlier = plain(each(pay, "2.1 The Employer shall pay.", dig))
  (first, second, kept) = each(("Ann", "", 1), ("", "0", 1), (" ", "", 0))
  earlier.added_columns = ["Owner", "Cost"]
  earlier.rows[0].added = [first, second]
  expect revised_for_us(earlier, pay).rows == revised(earlier, pay).rows[..kept]
}

test "a withdrawn row stays, and so does a note, even with the Id of a row that's left out" {
  note = Row { listing: Listing { ..plain(pay).rows[0].listing, source: "" }, change: "ask" }
  earlier = Sheet { added_columns: [], rows: [plain(pay).rows[0], note] }
  expect revised_for_us(earlier, "2.1 The Engineer shall watch.").rows.map(row => row.change)
    == ["withdrawn", "ask"]
}

// The rest follows a tender through several revisions, with responses and sorting in between.
table LeadIn | words: Str {
  plain      | "The Contractor shall:"
  soon       | "The Contractor shall, within 7 days:"
  ban        | "The Contractor shall not:"
  theirs     | "The Employer shall:"
}

table Ending  | words: Str {
  plain       | "."
  closing     | ",\nexcept on Sundays."
  flagged     | ", except on Sundays."
  other_flag  | ", except in August."
  passed_over | ". Item (d) lapses in June."
}

type Task = dig | fill | sweep

data Draft {
  number: Bool,
  lead_in: LeadIn,
  first: Task,
  is_choice: Bool,
  last: Task,
  ending: Ending,
}

type Drafts = List<Draft> where it.size <= 4

data Round { drafts: Drafts, is_answered: [Bool; 3], is_sorted: Bool, is_only_ours: Bool }
type Rounds = List<Round> where it.size <= 6

fn Draft.text(self) -> Text {
  items = "(a) {@first.name}; {if @is_choice { "or" } else { "and" }}\n(b) {@last.name}"
  "1.{Int(@number) + 1} {@lead_in.words}\n{items}{@ending.words}\n"
}

// What a response answers, whatever its clause and its lines.
fn demand(listing: Listing) -> Text {
  limits = ["Sundays", "August", "alternative"].filter(word => listing.checks.contains(word))
  "{listing.kind} {listing.statement} {limits}"
}

fn responses(rows: [Row]) -> List<Text> {
  (rows.map(row => row.response) + rows.map(row => row.earlier.response))
    .filter(response => response != "")
    .sorted()
}

test "no response is lost, or stands against another demand" (rounds: Rounds) {
  var current = Sheet { added_columns: ["Owner"], rows: [] }, asked = Map<Text, Text>()
  for round in rounds {
    tender = round.drafts.map(draft => draft.text()).join("")
    today = plain(tender).rows
    due = responses(current.rows)
    replaced = current.rows.filter(row => row.response != "").map(row => row.earlier.response)
    whole = revised(current, tender)
    expect whole.rows[..today.size].map(row => row.listing) == today.map(row => row.listing)
    expect whole.rows[today.size..].all(row => row.change == "withdrawn")

    ours = revised_for_us(current, tender)
    expect ours.rows == whole.rows.filter(
      row => row.listing.who != "Employer" or row.is_withdrawn() or responses([row]).size > 0
    )

    current = if round.is_only_ours { ours } else { whole }
    kept = responses(current.rows)
    expect kept == due.filter(response => kept.has(response) or not replaced.has(response))

    for at, edit row in current.rows {
      if row.is_withdrawn() { continue }
      if row.response != "" {
        expect asked.get(row.response) == demand(row.listing) and row.added == [row.response]
      } else if round.is_answered[at % 3] {
        row.response = "'- reply {asked.size}"
        row.added = [row.response]
        asked[row.response] = demand(row.listing)
      }
    }

    if round.is_sorted { current.rows.sort_by(row => row.response) }
  }
}
