fn entry(statement: Str, heading: Str, clause: Str, kind: Str = "duty", line: Int = 1) -> Row {
  Row { listing: Listing { kind, clause, heading, statement, source: "{line}:5 \"x\"" } }
}

fn passed_over(source: Str, checks: Str = "") -> Row {
  Row { listing: Listing { kind: "passed over", checks, source } }
}

test "each step comes before the next" {
  candidates: List<Row> = [
    entry("dig", "North", "1"),
    entry("dig", "North", "2"),
    entry("dig", "South", "1"),
    entry("dig", "South", "2"),
    entry("fill", "North", "1"),
    entry("fill", "North", "1", "permission"),
  ]
  left = candidates[each(0..6)..].reversed()
  expect pair([entry("dig", "North", "1")], left).of_earlier == [left.size - 1]
  expect pair(left, [entry("dig", "North", "1")]).of_today == [left.size - 1]
}

test "twins pair in the tender's order, however the rows were sorted" {
  twins = [9, 10, 11].map(line => entry("dig", "", "1", line: line))
  expect pair(twins.reversed(), twins[..2]).of_today == [2, 1]
}

test "no later step chooses between twins" {
  twins: List<Row> = [entry("dig", "", "1"), entry("dig", "", "2")]
  expect pair(twins, [entry("dig", "", "3")]).of_today == [none]
  expect pair([entry("dig", "", "3")], twins).of_earlier == [none]
}

test "a passed-over row pairs by its words alone" {
  earlier: List<Row> = [passed_over(`7:1 "what  may be"`), passed_over(`8:1 "in May"`)]
  today: List<Row> = [
    entry("", "", ""),
    passed_over(`7:1 "by May"`),
    passed_over(`12:4 "what may be"`),
  ]
  expect pair(earlier, today).of_today == [none, none, 0]
}

test "words that were passed over on one line keep their own rows" {
  rows = ["must", "may"].map(word => passed_over(`7:1 "must or may"`, "\"{word}\" is quoted"))
  expect pair(rows.reversed(), rows).of_today == [1, 0]
}

test "a note or a withdrawn row never pairs, and is no rival" {
  row = entry("dig", "", "1")
  note = Row { listing: Listing { ..row.listing, source: each("", " ") } }
  withdrawn = Row { ..row, change: "withdrawn" }
  expect pair([note, withdrawn], [row]).of_today == [none]
  expect pair([note, withdrawn, row], [entry("dig", "", "2")]).of_today == [2]
}

test "a guard and a line ending make no difference" {
  (saved, written) =
    each(("=1 shall", "'=1 shall"), ("'Lot 2' shall", "''Lot 2' shall"), ("a\r\n-b", "a\n'-b"))
  expect pair([entry(saved, "", "1")], [entry(written, "", "2")]).of_today == [0]
}

// The rest compares pairing with a slow model of its rules, on rows that often agree.
type Choice = Int where 0 <= it <= 2

data Sketch { statement: Choice, heading: Bool, clause: Choice, kind: Choice }

fn Sketch.row(self, line: Int) -> Row {
  if @kind == 2 { return passed_over("{line}:1 \"{@statement}\"") }
  entry("{@statement}", "{@heading}", "{@clause}", "{@kind}", line)
}

fn agree(rule: Int, a: Sketch, b: Sketch) -> Bool {
  if a.kind == 2 or b.kind == 2 {
    return rule == 1 and a.kind == b.kind and a.statement == b.statement
  }

  match rule {
    1 => a.statement == b.statement and a.heading == b.heading and a.clause == b.clause
    2 => a.statement == b.statement and a.heading == b.heading
    3 => a.statement == b.statement and a.clause == b.clause
    4 => a.statement == b.statement
    5 => a.clause == b.clause and a.heading == b.heading and a.kind == b.kind
    else => a.clause == b.clause
  }
}

fn model(earlier: [Sketch], today: [Sketch]) -> List<Size?> {
  var found: List<Size?> = List.filled(today.size, none)
  for rule in 1..=6 {
    for at, sketch in today {
      rows = List
        .filled_by(earlier.size, row => row)
        .filter(row => not found.has(row) and agree(rule, earlier[row], sketch))
      rivals = List
        .filled_by(today.size, other => other)
        .count(other => found[other] is none and agree(rule, today[other], sketch))
      if found[at] is none and (rule == 1 or (rows.size == 1 and rivals == 1)) {
        found[at] = rows.first()
      }
    }
  }

  found
}

test "pairing agrees with the model, in either order of the rows" (
  earlier: List<Sketch>,
  today: List<Sketch>,
) {
  earlier_rows = List.filled_by(earlier.size, at => earlier[at].row(at + 1))
  today_rows = List.filled_by(today.size, at => today[at].row(at + 5))
  expected = model(earlier, today)
  expect pair(earlier_rows, today_rows).of_today == expected
  expect pair(earlier_rows.reversed(), today_rows).of_today
    == expected.map(found => found.map(at => Size(earlier.size - 1 - at)))
}
