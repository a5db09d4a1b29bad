const header = "Id,Kind,Clause,Heading,Who,Statement,Conditions,Exceptions,Check,Source,Response"
const changes = "Change,Earlier clause,Earlier statement,Earlier response"

fn rewritten(text: Str) -> List<Text> { write(read(text)).lines().map(line => "{line}") }

test "columns are found by name, and added ones go last" {
  text = """
    Owner,Earlier response,Response,Source,Check,Exceptions,Conditions,Statement,Who,Heading,Clause,Kind,Id,Change,Cost
    Ann,o,k,j,i,h,g,f,e,d,c,b,a,l,900
    """
  expect rewritten(text) == ["{header},{changes},Owner,Cost", "a,b,c,d,e,f,g,h,i,j,k,l,,,o,Ann,900"]
}

test "added columns may share a name, or have none" {
  expect rewritten("Note,,{header},Note,Change,Change\nw,x,,,,,,,,,,,,y,new,z")
    == ["{header},{changes},Note,,Note,Change", ",,,,,,,,,,,new,,,,w,x,y,z"]
}

test "empty rows are skipped, and a row may stop short or end with empty cells" {
  expect rewritten("\u{feff},,\r\n{header}\r\n\r\n,, ,\u{a0}\r\nD1,duty\r\nD2,,,,,,,,,,Yes,,\r\n")
    == ["{header},{changes}", "D1,duty,,,,,,,,,,,,,", "D2,,,,,,,,,,Yes,,,,"]
}

test "each of the eleven columns is needed, just once" {
  names = header.split(',').map(name => "{name}")
  name = names[each(0..11)]
  expect read(names.filter(other => other != name).join(",")) fails Problem.missing_columns([name])
  expect read("{header},{name}") fails Problem.repeated_column(name)
}

test "what isn't CSV is refused" {
  expect read(each("", "\u{feff}", "\r\n,,\r\n")) fails Problem.empty
  expect read("{header}\nD1,\"duty") fails Problem.not_csv(_)
  expect read("{header}\nD1\nD2,,,,,,,,,,Yes, by June") fails Problem.long_row(3)
}

// Returns a cell as it's next read from a file.
fn written(cell: Str) -> Text {
  row = Row { listing: Listing { id: "D1" }, response: cell }
  read(write(Sheet { added_columns: [], rows: [row] })).rows[0].response
}

test "a formula gets one guard" {
  expect written(each("=B2", "'=B2")) == "'=B2"
  expect written(each("- a\n- b", "'- a\n'- b", "'- a\n- b")) == "'- a\n'- b"
}

test "a cell keeps its own apostrophe, its spaces and its line breaks" {
  cell = each(
    "'Lot 2' only",
    "''Lot 2' only",
    "'007",
    "'tis",
    "-5",
    " a\tb ",
    "a\nb\r\nc\rd\u{b}e\u{2028}f",
    "\u{200f}a",
  )
  expect written(cell) == cell
}

test "a cell can't send escape codes to the terminal" {
  expect written("\u{1b}[2J\u{9b}\u{7}") == "\u{fffd}[2J\u{fffd}\u{fffd}"
}

table Piece       | spelling: Str {
  apostrophe      | "'"
  equals          | "="
  minus           | "-"
  at_sign         | "@"
  digit           | "5"
  letter          | "é"
  space           | " "
  comma           | ","
  line_feed       | "\n"
  carriage_return | "\r"
  quote           | "\""
}

test "writing a cell adds nothing but guards, and only the first time" (pieces: List<Piece>) {
  cell = pieces.map(piece => piece.spelling).join("")
  once = written(cell)
  expect once.replace("'", "") == cell.replace("'", "") and once.size >= cell.size
  expect written(once) == once
}

test "a row that the plain checklist wrote is written the same again" (cells: List<List<Piece>>) {
  var writer = csv.Writer.for_people(',')
  writer.write_row(["D1"] + cells.map(pieces => pieces.map(piece => piece.spelling).join("")))
  text = writer.take_text()
  expect row_text(csv.rows(text, ',')[0]) == text
}
