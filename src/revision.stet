// Carries the responses in an earlier checklist over to the checklist of a revised tender.
import ./flags { Concern }
import ./pairing { comparable, pair }
import ./sheet { Earlier, Listing, Row, Sheet, is_blank }

pub fn carry_over(earlier: Sheet, today: [Row]) -> Sheet {
  pairs = pair(earlier.rows, today)
  var rows = List<Row>()
  for at, row in today {
    rows.push(match pairs.of_today[at] {
      some(from) => carried(earlier.rows[from], row.listing)
      none => Row {
        listing: row.listing,
        change: "new",
        added: earlier.added_columns.map(_ => Text.new()),
      }
    })
  }

  for at, row in earlier.rows {
    if pairs.of_earlier[at] is none { rows.push(left_over(row)) }
  }

  Sheet { added_columns: earlier.added_columns, rows }
}

// Returns today's row for a listing that was paired with the row `from`.
fn carried(from: Row, listing: Listing) -> Row {
  row = Row { listing, added: from.added }
  was = from.listing
  if awaits_new_response(from) {
    Row { ..row, change: "changed", earlier: from.earlier }
  } else if not is_same_demand(was, listing) {
    earlier = Earlier { clause: was.clause, statement: was.statement, response: from.response }
    Row { ..row, change: "changed", earlier }
  } else if not is_same(was.clause, listing.clause) or not is_same(was.heading, listing.heading) {
    Row { ..row, response: from.response, change: "moved", earlier: Earlier { clause: was.clause } }
  } else {
    Row { ..row, response: from.response, change: "unchanged" }
  }
}

// An Earlier response mustn't be lost just because the row's Change was edited.
fn awaits_new_response(row: Row) -> Bool {
  is_blank(row.response) and (row.change == "changed" or not is_blank(row.earlier.response))
}

fn is_same(a: Str, b: Str) -> Bool { comparable(a) == comparable(b) }

fn is_same_demand(a: Listing, b: Listing) -> Bool {
  is_same(a.kind, b.kind)
    and is_same(a.statement, b.statement)
    and may_also_apply(a.checks) == may_also_apply(b.checks)
}

// Returns the quotation in each flag such as `May also apply: "if asked" (line 3)`.
fn may_also_apply(checks: Str) -> List<Text> {
  var quotations = comparable(checks).lines().filter_map(flag => {
    detail = try flag.strip_prefix("{Concern.may_also_apply.label}: ")
    (quotation, _) = detail.cut_last('(')
    "{quotation}"
  })

  quotations.sort()
  quotations
}

fn left_over(row: Row) -> Row {
  if row.is_note() { return row }
  Row { ..row, listing: Listing { ..row.listing, id: "" }, change: "withdrawn" }
}
