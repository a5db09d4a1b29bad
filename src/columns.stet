// The columns of a CSV checklist, in the order that they're written, and the fixed words in them.

// Every checklist has the plain ones, and --previous adds the rest.
pub table Column    | title: Str          | is_plain: Bool {
  id                | "Id"                | true
  kind              | "Kind"              | true
  clause            | "Clause"            | true
  heading           | "Heading"           | true
  who               | "Who"               | true
  statement         | "Statement"         | true
  conditions        | "Conditions"        | true
  exceptions        | "Exceptions"        | true
  check             | "Check"             | true
  source            | "Source"            | true
  response          | "Response"          | true
  change            | "Change"            | false
  earlier_clause    | "Earlier clause"    | false
  earlier_statement | "Earlier statement" | false
  earlier_response  | "Earlier response"  | false
}

pub const plain_columns: List<Column> = Column.all.filter(column => column.is_plain)

pub fn titles(chosen: [Column]) -> List<Text> { chosen.map(column => "{column.title}") }

// The Kind of a row that's no entry.
pub const passed_over_kind = "passed over"

// What the program writes under Change. The user may write anything else there, so a row keeps the
// text.
pub type Change = new | changed | moved | unchanged | withdrawn
