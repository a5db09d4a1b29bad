import ./checklist { extract }
import ./fixtures { example_vocabulary }
import ./report
import ./sheet

fn plain(tender: Str) -> Sheet {
  sheet.read(report.write(extract(tender, example_vocabulary()), :csv))
}

fn answered(tender: Str) -> Sheet {
  var checklist = plain(tender)
  for edit row in checklist.rows { row.response = "Yes" }
  checklist
}

// Goes through a file, as the user's routine does.
fn revised(earlier: Sheet, tender: Str) -> Sheet {
  sheet.read(sheet.write(carry_over(earlier, plain(tender).rows)))
}

// Shows each row's cells from Response on.
fn endings(checklist: Sheet) -> List<Text> {
  checklist.rows.map(row => {
    Earlier { clause, statement, response } = row.earlier
    "{row.response}|{row.change}|{clause}|{statement}|{response}"
  })
}

const dig = "1.1 The Contractor shall dig."
const fill = "1.1 The Contractor shall fill."
const was_dig = "|changed|clause 1.1|The Contractor shall dig.|Yes"

test "a demand has moved if its clause or its heading differs" {
  expect endings(revised(answered(dig), "\n\n{dig}")) == ["Yes|unchanged|||"]
  expect endings(revised(answered(dig), each("2.1 The Contractor shall dig.", "# Site\n\n{dig}")))
    == ["Yes|moved|clause 1.1||"]
}

test "a demand has changed if only its kind differs" {
  var earlier = answered(dig)
  earlier.rows[0].listing.kind = "permission"
  expect endings(revised(earlier, dig)) == [was_dig]
}

test "only the words of the flags that may also apply are compared" {
  listing = Listing {
    checks: "May also apply: \"if (a)\" (line 1)\nMay also apply: \"b\" (line 2)",
  }

  same =
    "May also apply: \"b\" (line 7)\r\nDouble negative: c\r\nMay also apply: \"if (a)\" (line 8)"
  other = each("", listing.checks.replace("(a)", "(c)"), "May also apply: \"b\" (line 2)")
  expect is_same_demand(listing, Listing { checks: same })
  expect not is_same_demand(listing, Listing { checks: other })
}

test "a changed row keeps its Earlier cells until it's answered again" {
  var earlier = revised(answered(dig), fill)
  earlier.rows[0].response = each("", " ")
  earlier.rows[0].change = each("changed", "", "seen")
  tender = each(dig, fill, "2.1 The Contractor shall fill.", "1.1 The Contractor shall sweep.")
  expect endings(revised(earlier, tender)) == [was_dig]
}

test "a changed row that never had a response stays changed" {
  expect endings(revised(revised(plain(dig), fill), fill))
    == ["|changed|clause 1.1|The Contractor shall dig.|"]
}

test "a new response replaces the earlier one" {
  var earlier = revised(answered(dig), fill)
  earlier.rows[0].response = "No"
  expect endings(revised(earlier, fill)) == ["No|unchanged|||"]
  expect endings(revised(earlier, dig)) == ["|changed|clause 1.1|The Contractor shall fill.|No"]
}

test "a withdrawn row keeps its Earlier cells, and stays when its demand comes back" {
  earlier = revised(revised(answered(dig), fill), "")
  expect endings(earlier) == [was_dig.replace("changed", "withdrawn")]
  expect endings(revised(earlier, fill)) == ["|new|||"] + endings(earlier)
  expect revised(earlier, fill).rows[1] == earlier.rows[0]
}

test "a note stays just as it was, among the withdrawn rows" {
  note = Row { listing: Listing { ..plain(dig).rows[0].listing, source: "" }, change: "ask" }
  row = answered(fill).rows[0]
  rows = revised(Sheet { added_columns: [], rows: [row, note, row] }, "").rows
  expect rows.map(each => each.change) == ["withdrawn", "ask", "withdrawn"] and rows[1] == note
}

test "a guard is no change, even if a spreadsheet has dropped it" {
  tender = "1.1 =1+1 shall run.\n1.2 'Lot 2' shall be fenced."
  var earlier = answered(tender)
  expect earlier.rows.map(row => row.listing.statement)
    == ["'=1+1 shall run.", "''Lot 2' shall be fenced."]
  if each(false, true) {
    for edit row in earlier.rows {
      row.listing.statement = row.listing.statement.trim_prefix("'")
    }
  }

  expect revised(earlier, tender) == revised(answered(tender), tender)
  expect endings(revised(earlier, tender)) == ["Yes|unchanged|||", "Yes|unchanged|||"]
}
