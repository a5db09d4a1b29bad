// The columns of a CSV checklist, in the order that they're written.

// Every checklist has the plain ones, and --previous adds the rest.
pub table Column    | title: Str          | is_plain: Bool {
  id                | "Id"                | true
  kind              | "Kind"              | true
  clause            | "Clause"            | true
  heading           | "Heading"           | true
  who               | "Who"               | true
  statement         | "Statement"         | true
  conditions        | "Conditions"        | true
  exceptions        | "Exceptions"        | true
  check             | "Check"             | true
  source            | "Source"            | true
  response          | "Response"          | true
  change            | "Change"            | false
  earlier_clause    | "Earlier clause"    | false
  earlier_statement | "Earlier statement" | false
  earlier_response  | "Earlier response"  | false
}

pub const plain_columns: List<Column> = Column.all.filter(column => column.is_plain)

pub fn titles(chosen: [Column]) -> List<Text> { chosen.map(column => "{column.title}") }
