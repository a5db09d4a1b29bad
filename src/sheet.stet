// A CSV checklist with the user's responses: reads one, and writes it with the columns for changes.
// Cells are held as the file has them, with any apostrophe that guards against a formula.
import csv
import unicode
import ./columns { Change, Column, passed_over_kind, plain_columns, titles }

// The ten cells that are made from the tender.
pub data Listing {
  id: Text = "",
  kind: Text = "",
  clause: Text = "",
  heading: Text = "",
  who: Text = "",
  statement: Text = "",
  conditions: Text = "",
  exceptions: Text = "",
  checks: Text = "",
  source: Text = "",
}

// What a row said before it moved or changed.
pub data Earlier { clause: Text = "", statement: Text = "", response: Text = "" }

pub data Row {
  listing: Listing,
  response: Text = "",
  change: Text = "",
  earlier: Earlier = Earlier {},
  added: List<Text> = [],  // A cell for each of the sheet's added columns.
}

pub fn Row.is_note(self) -> Bool { is_blank(@listing.source) }

pub fn Row.is_passed_over(self) -> Bool { @listing.kind == passed_over_kind }

pub fn Row.is_marked(self, change: Change) -> Bool { @change == change.name }

pub fn Row.is_withdrawn(self) -> Bool { @is_marked(:withdrawn) }

pub data Sheet { added_columns: List<Text>, rows: List<Row> }

pub type Problem =
  | not_csv(csv.ParseError)
  | empty
  | missing_columns(List<Text>)
  | repeated_column(Text)
  | long_row(line: Size)

pub fn Problem.message(self) -> Text {
  match self {
    :not_csv(error) => "this isn't CSV: {error.text()}"
    :empty => "this is empty, so it isn't a CSV checklist"
    :missing_columns(names) => "the first row has no column named {names.join(" or ")}"
    :repeated_column(name) => "more than one column is named {name}"
    :long_row(line) => "this isn't CSV: line {line} has more cells than there are columns"
  }
}

pub fn is_blank(cell: Str) -> Bool { unicode.trim(cell).is_empty() }

pub fn read(text: Str) -> Sheet {
  var reader = csv.reader(text, ',')
  if not next_row(edit reader) { fail Problem.empty }
  names = copy reader.row
  layout = Layout.of(names)

  var rows = List<Row>()
  while next_row(edit reader) {
    // A stray comma would have put the cells after it under the wrong names.
    if reader.row.size > names.size and not reader.row[names.size..].all(cell => is_blank(cell)) {
      fail Problem.long_row(reader.line)
    }

    rows.push(layout.row(reader.row))
  }

  Sheet { added_columns: layout.added.map(at => names[at]), rows }
}

// Moves to the next row that isn't empty, if there is one.
fn next_row(edit reader: csv.Reader) -> Bool {
  loop {
    has_row = reader.next() catch error { fail Problem.not_csv(error) }
    if not has_row or not reader.row.all(cell => is_blank(cell)) { return has_row }
  }
}

// Where a file has each column. `known` has an item for each Column.
type Layout { known: List<Size?>, added: List<Size> }

fn Layout.of(names: [Text]) -> Layout {
  needed = titles(plain_columns)
  missing = needed.filter(name => not names.has(name))
  if not missing.is_empty() { fail Problem.missing_columns(missing) }
  for name in needed {
    if names.count(each => each == name) > 1 { fail Problem.repeated_column(name) }
  }

  known: List<Size?> = titles(Column.all).map(name => names.find(name))
  var added = List<Size>()
  for at in 0..names.size {
    if not known.has(at) { added.push(at) }
  }

  Layout { known, added }
}

fn Layout.row(self, cells: [Text]) -> Row {
  Row {
    listing: Listing {
      id: @cell(cells, :id),
      kind: @cell(cells, :kind),
      clause: @cell(cells, :clause),
      heading: @cell(cells, :heading),
      who: @cell(cells, :who),
      statement: @cell(cells, :statement),
      conditions: @cell(cells, :conditions),
      exceptions: @cell(cells, :exceptions),
      checks: @cell(cells, :check),
      source: @cell(cells, :source),
    },
    response: @cell(cells, :response),
    change: @cell(cells, :change),
    earlier: Earlier {
      clause: @cell(cells, :earlier_clause),
      statement: @cell(cells, :earlier_statement),
      response: @cell(cells, :earlier_response),
    },
    added: @added.map(at => cell_at(cells, at)),
  }
}

fn Layout.cell(self, cells: [Text], column: Column) -> Text { cell_at(cells, @known[Int(column)]) }

// A first checklist has no columns for changes, and Excel may leave off a row's last empty cells.
fn cell_at(cells: [Text], column: Size?) -> Text {
  if column is some(at) and at < cells.size { cells[at] } else { "" }
}

pub fn write(sheet: Sheet) -> Text {
  var text = "\u{feff}{row_text(titles(Column.all) + sheet.added_columns)}"
  for row in sheet.rows { text.add(row_text(row.cells())) }
  text
}

fn Row.cells(self) -> List<Text> { Column.all.map(column => @cell(column)) + @added }

fn Row.cell(self, column: Column) -> Text {
  match column {
    :id => @listing.id
    :kind => @listing.kind
    :clause => @listing.clause
    :heading => @listing.heading
    :who => @listing.who
    :statement => @listing.statement
    :conditions => @listing.conditions
    :exceptions => @listing.exceptions
    :check => @listing.checks
    :source => @listing.source
    :response => @response
    :change => @change
    :earlier_clause => @earlier.clause
    :earlier_statement => @earlier.statement
    :earlier_response => @earlier.response
  }
}

// Each guard is taken off for the writer to put back, so that they never pile up. That also takes
// the apostrophe off "'Lot 2' only", which the writer puts back only in a column of codes.
fn row_text(cells: [Text]) -> Text {
  formats: List<csv.ColumnFormat> =
    cells.map(cell => if cell.starts_with("'") { :codes } else { :general })
  var writer = csv.Writer.for_people(',', formats)
  writer.write_row(cells.map(cell => csv.unescape_formula(without_controls(cell))))
  writer.take_text()
}

// No file may send escape codes to the terminal. Tabs and line breaks of every kind stay.
fn without_controls(cell: Str) -> Text {
  var text = ""
  for c in cell.chars {
    is_control = c is '\u{0}'..='\u{1f}' | '\u{7f}'..='\u{9f}' and not c.is_space()
    text.push_char(if is_control { '\u{fffd}' } else { c })
  }

  text
}
