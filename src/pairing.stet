// Finds which row of an earlier checklist became each row of today's.
import csv
import unicode
import ./sheet { Listing, Row }

// Returns a cell as it's compared. A spreadsheet may drop a guard, even the first of the two
// apostrophes in "''Lot 2' shall …", and may save a line break as CR LF.
pub fn comparable(cell: Str) -> Text {
  csv.unescape_formula(cell).trim_start_chars("'").replace("\r\n", "\n")
}

// What two rows have to agree on, in the order that they're tried.
table Step                 | pairs_twins: Bool {
  quoted_words             | true
  statement_heading_clause | true
  statement_heading        | false
  statement_clause         | false
  statement                | false
  clause_heading_kind      | false
  clause                   | false
}

// Passed-over rows have a step to themselves.
fn Step.applies_to(self, row: Row) -> Bool {
  not row.is_note() and not row.is_withdrawn() and row.is_passed_over() == (self is :quoted_words)
}

fn Step.key(self, listing: Listing) -> List<Text> {
  cells: List<Text> = match self {
    :quoted_words => [quoted_words(listing.source)]
    :statement_heading_clause => [listing.statement, listing.heading, listing.clause]
    :statement_heading => [listing.statement, listing.heading]
    :statement_clause => [listing.statement, listing.clause]
    :statement => [listing.statement]
    :clause_heading_kind => [listing.clause, listing.heading, listing.kind]
    :clause => [listing.clause]
  }

  cells.map(cell => comparable(cell))
}

// Leaves out the line and column of a Source such as `7:1 "Item (b) lapses"`.
fn quoted_words(source: Str) -> Text {
  (_, quotation) = source.cut(' ')
  unicode.words(quotation else source).list().join(" ")
}

// Sorts twins as their tender had them, however the rows were sorted since. Two words that were
// passed over on one line have the same Source, and differ only in the reason.
fn tender_order(listing: Listing) -> (List<(Int, Int)>, Text) {
  (listing.source.lines().filter_map(line => position(line)), listing.checks)
}

fn position(citation: Str) -> (Int, Int)? {
  (place, _) = citation.cut(' ')
  (line, column) = place.cut(':')
  (try line.to_int(), try (try column).to_int())
}

// For each row on one side, the position of its pair on the other.
pub type Pairs { pub readonly of_earlier: List<Size?>, pub readonly of_today: List<Size?> }
  // No row has two pairs.
  claim points_back(@of_earlier, @of_today) and points_back(@of_today, @of_earlier)

pub spec fn points_back(side: [Size?], other: [Size?]) -> Bool {
  every at in 0..side.size {
    if side[at] is some(to) {
      to < other.size and other[to] is some(back) and back == at
    } else {
      true
    }
  }
}

fn Pairs.link(edit self, from: Size, to: Size) {
  require @of_earlier[from] is none and @of_today[to] is none

  @of_earlier[from] = to
  @of_today[to] = from
}

// This spells the cells out, so that a slip in the code's names for them can't change it too.
pub spec fn may_pair(from: Row, to: Row) -> Bool {
  not from.is_note()
    and from.change != "withdrawn"
    and (from.listing.kind == "passed over") == (to.listing.kind == "passed over")
    and (from.listing.kind != "passed over"
      or comparable(quoted_words(from.listing.source))
        == comparable(quoted_words(to.listing.source)))
}

pub fn pair(earlier: [Row], today: [Row]) -> Pairs {
  claim result.of_earlier.size == earlier.size and result.of_today.size == today.size

  // A note or a withdrawn row never pairs, and a passed-over row pairs only with its like.
  claim every to in 0..today.size {
    if result.of_today[to] is some(from) { may_pair(earlier[from], today[to]) }
  }

  var pairs = Pairs {
    of_earlier: List.filled(earlier.size, none),
    of_today: List.filled(today.size, none),
  }

  for step in Step.all {
    today_groups = unpaired_groups(step, today, pairs.of_today)
    for key, from in unpaired_groups(step, earlier, pairs.of_earlier) {
      to = today_groups.get(key) else continue
      if not step.pairs_twins and (from.size > 1 or to.size > 1) { continue }
      for twin in 0..min(from.size, to.size) { pairs.link(from[twin], to[twin]) }
    }
  }

  pairs
}

// Returns the positions of the rows that a step could pair, by their key and in the tender's order.
fn unpaired_groups(step: Step, rows: [Row], paired_with: [Size?]) -> Map<List<Text>, List<Size>> {
  claim every key, twins in result {
    every at in twins {
      at < rows.size and step.applies_to(rows[at]) and step.key(rows[at].listing) == key
    }
  }

  var unpaired = List<Size>()
  for at, row in rows {
    if paired_with[at] is none and step.applies_to(row) { unpaired.push(at) }
  }

  var groups = unpaired.group_by(at => step.key(rows[at].listing))
  for _, edit twins in groups { twins.sort_by(at => tender_order(rows[at].listing)) }
  groups
}
