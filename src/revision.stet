// Carries the responses in an earlier checklist over to the checklist of a revised tender.
import ./columns { Change }
import ./flags { Concern }
import ./pairing { comparable, pair, points_back }
import ./sheet { Earlier, Listing, Row, Sheet, is_blank }

pub fn carry_over(earlier: Sheet, today: [Row]) -> Sheet {
  // Today's rows come first, in order, with the cells that the tender gives them.
  claim result.rows.size >= today.size
  claim every at, row in today { result.rows[at].listing == row.listing }

  // A response only stands against the demand that it answered.
  claim every row in result.rows[..today.size] {
    row.response == "" or any from in earlier.rows {
      from.response == row.response and asks_the_same(from.listing, row.listing)
    }
  }

  // And it does stand, if its row is paired with the same demand.
  claim every at, found in pair(earlier.rows, today).of_today {
    if found is some(from) and asks_the_same(earlier.rows[from].listing, today[at].listing) {
      is_blank(earlier.rows[from].response)
        or result.rows[at].response == earlier.rows[from].response
    }
  }

  // No response is lost or repeated, except that an Earlier response may give way to a new one.
  claim every response: Text {
    is_blank(response)
      or (earlier.rows.sum(row => copies_due(row, response))
        <= result.rows.sum(row => copies(row, response))
        <= earlier.rows.sum(row => copies(row, response)))
  }

  pairs = pair(earlier.rows, today)
  var rows = List<Row>()
  for at, row in today {
    invariant rows.size == at and have_origins(rows, pairs.of_today, earlier.rows)

    rows.push(match pairs.of_today[at] {
      some(from) => carried(earlier.rows[from], row.listing)
      none => Row {
        listing: row.listing,
        change: Change.new.name,
        added: earlier.added_columns.map(_ => Text.new()),
      }
    })
  }

  spec var origins = pairs.of_today
  spec var places = pairs.of_earlier
  for at, row in earlier.rows {
    invariant origins.size == rows.size and places.size == earlier.rows.size
    invariant points_back(origins, places) and points_back(places, origins)
    invariant have_origins(rows, origins, earlier.rows)
    invariant every from in 0..places.size {
      if from < at { places[from] is not none } else { places[from] == pairs.of_earlier[from] }
    }

    if pairs.of_earlier[at] is none {
      spec places[at] = rows.size
      spec origins.push(at)
      rows.push(left_over(row))
    }
  }

  prove every response: Text {
    is_blank(response)
      or (earlier.rows.sum(row => copies_due(row, response))
        <= rows.sum(row => copies(row, response))
        <= earlier.rows.sum(row => copies(row, response)))
  } by {
    copies_add_up(earlier.rows, rows, places, origins, response)
  }

  Sheet { added_columns: earlier.added_columns, rows }
}

// Takes out today's rows that have these Ids, unless that would lose what the user typed. A note
// may have been given any Id, and a withdrawn row has none.
pub fn leave_out(take revised: Sheet, ids: Set<Text>) -> Sheet {
  // No response is lost or repeated.
  claim every response: Text {
    is_blank(response)
      or result.rows.sum(row => copies(row, response))
        == (old revised).rows.sum(row => copies(row, response))
  }

  // Nor is anything in a column of the user's own.
  claim every row in (old revised).rows {
    every cell in row.added { is_blank(cell) or result.rows.has(row) }
  }

  // Only a row with one of the Ids goes, and the rest are left alone.
  claim every row in (old revised).rows { ids.has(row.listing.id) or result.rows.has(row) }
  claim every row in result.rows { (old revised).rows.has(row) }

  var rest = revised
  rest.rows.retain(row => not ids.has(row.listing.id) or row.is_note() or has_typing(row))
  rest
}

fn has_typing(row: Row) -> Bool {
  not is_blank(row.response)
    or not is_blank(row.earlier.response)
    or row.added.any(cell => not is_blank(cell))
}

spec fn copies(row: Row, response: Text) -> Int {
  Int(row.response == response) + Int(row.earlier.response == response)
}

spec fn copies_due(row: Row, response: Text) -> Int {
  Int(row.response == response) + Int(row.earlier.response == response and is_blank(row.response))
}

spec fn asks_the_same(a: Listing, b: Listing) -> Bool {
  comparable(a.kind) == comparable(b.kind)
    and comparable(a.statement) == comparable(b.statement)
    and may_also_apply(a.checks) == may_also_apply(b.checks)
    and is_alternative(a.checks) == is_alternative(b.checks)
}

// Returns today's row for a listing that was paired with the row `from`.
fn carried(from: Row, listing: Listing) -> Row {
  row = Row { listing, added: from.added }
  was = from.listing
  if awaits_new_response(from) {
    Row { ..row, change: Change.changed.name, earlier: from.earlier }
  } else if not is_same_demand(was, listing) {
    earlier = Earlier { clause: was.clause, statement: was.statement, response: from.response }
    Row { ..row, change: Change.changed.name, earlier }
  } else if not is_same(was.clause, listing.clause) or not is_same(was.heading, listing.heading) {
    Row {
      ..row,
      response: from.response,
      change: Change.moved.name,
      earlier: Earlier { clause: was.clause },
    }
  } else {
    Row { ..row, response: from.response, change: Change.unchanged.name }
  }
}

// An Earlier response mustn't be lost just because the row's Change was edited.
fn awaits_new_response(row: Row) -> Bool {
  is_blank(row.response) and (row.is_marked(:changed) or not is_blank(row.earlier.response))
}

fn is_same(a: Str, b: Str) -> Bool { comparable(a) == comparable(b) }

fn is_same_demand(a: Listing, b: Listing) -> Bool {
  is_same(a.kind, b.kind)
    and is_same(a.statement, b.statement)
    and may_also_apply(a.checks) == may_also_apply(b.checks)
    and is_alternative(a.checks) == is_alternative(b.checks)
}

// A list's "or" is in no statement, so only this flag shows that one item may be enough.
fn is_alternative(checks: Str) -> Bool {
  comparable(checks).lines().any(flag => flag.starts_with(Concern.alternative.label))
}

// Returns the quotation in each flag such as `May also apply: "if asked" (line 3)`.
fn may_also_apply(checks: Str) -> List<Text> {
  var quotations = comparable(checks).lines().filter_map(flag => {
    detail = try flag.strip_prefix("{Concern.may_also_apply.label}: ")
    (quotation, _) = detail.cut_last('(')
    "{quotation}"
  })

  quotations.sort()
  quotations
}

fn left_over(row: Row) -> Row {
  if row.is_note() { return row }
  Row { ..row, listing: Listing { ..row.listing, id: "" }, change: Change.withdrawn.name }
}

// The rest is the proof that no response is lost or repeated.
spec fn has_responses_of(row: Row, from: Row) -> Bool {
  (row.response == from.response and row.earlier.response == from.earlier.response)
    or (is_blank(from.response)
      and row.response == ""
      and row.earlier.response == from.earlier.response)
    or ((not is_blank(from.response) or is_blank(from.earlier.response))
      and ((row.response == from.response and row.earlier.response == "")
        or (row.response == "" and row.earlier.response == from.response)))
}

spec fn have_origins(rows: [Row], origins: [Size?], earlier: [Row]) -> Bool {
  rows.size <= origins.size and every at in 0..rows.size {
    if origins[at] is some(from) {
      from < earlier.size and has_responses_of(rows[at], earlier[from])
    } else {
      rows[at].response == "" and rows[at].earlier.response == ""
    }
  }
}

proof fn copies_add_up(
  earlier: [Row],
  rows: [Row],
  places: [Size?],
  origins: [Size?],
  response: Text,
) {
  require origins.size == rows.size and places.size == earlier.size
  require points_back(origins, places) and points_back(places, origins)
  require have_origins(rows, origins, earlier)
  require every at in 0..places.size { places[at] is not none }

  claim is_blank(response)
    or (earlier.sum(row => copies_due(row, response))
      <= rows.sum(row => copies(row, response))
      <= earlier.sum(row => copies(row, response)))

  if not is_blank(response) {
    found = rows.map(row => copies(row, response))
    matched_sum(earlier.map(row => copies_due(row, response)), found, places, origins)
    matched_sum(found, earlier.map(row => copies(row, response)), origins, places)
  }
}

// If each count has a match of its own that's at least as large, the matches add up to as much.
proof fn matched_sum(counts: [Int], matches: [Int], to: [Size?], back: [Size?]) {
  require counts.size <= to.size and matches.size == back.size and points_back(to, back)
  require every at in 0..matches.size { matches[at] >= 0 }
  require every at in 0..counts.size {
    counts[at] <= if to[at] is some(other) { matches[other] } else { 0 }
  }

  claim counts.sum() <= matches.sum()
  decreases counts.size

  if counts.size > 0 {
    last = counts.size - 1
    rest = if to[last] is some(other) { matches.with_item_at(other, 0) } else { matches }
    matched_sum(counts[..last], rest, to, back)
  }
}
