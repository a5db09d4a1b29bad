fn keys(text: Str) -> Text { tokenize(text).map(token => token.key).join("|") }

test "words keep their inner punctuation" {
  expect keys("The Sub-contractor’s plant, and/or 1,000 m")
    == "the|sub-contractor's|plant|,|and/or|1,000|m"
  expect keys("4.2(a) at 07:30, e.g. here.Next") == "4.2|(|a|)|at|07:30|,|e.g|.|here|.|next"
}

test "a contraction shows its negative" {
  expect keys("mustn't shan’t won't cannot can't cannon")
    == "must|not|shall|not|will|not|can|not|can|not|cannon"
}

test "Markdown's emphasis and block quotes don't hide a word" {
  expect keys("> * **SHALL** _not_") == "*|shall|not"
  expect keys("loads\n> 5 t") == "loads|>|5|t"
}

test "ruled lines and page numbers are left out" {
  expect keys("Site\n====\none\n\u{c}Page 3 of 10\r\n* * *\ntwo\nPage 3 applies")
    == "site|one|two|page|3|applies"
}

test "lines, columns and gaps are counted for each kind of line ending" {
  tokens = tokenize("\u{feff}é b\r\n\tc\r\rd")
  expect tokens.map(token => (token.line, token.column, token.indent))
    == [(1, 1, 0), (1, 3, 2), (2, 2, 8), (4, 1, 0)]
  expect tokens.map(token => token.gap) == [Gap.blank_line, :space, :line_break, :blank_line]
}

test "tokens are in order, and stand at the line and column that they name" (pieces: List<Text>) {
  text = pieces.join("\n").replace("\r", "").replace("\u{feff}", "")
  lines = text.split('\n').list()
  var end = 0
  for token in tokenize(text) {
    expect end <= token.start < token.end
    for skipped in text[end..token.start].split('\n') {
      marks = skipped.char_list().filter(char => not char.is_space() and char != '>')
      is_rule = skipped.size >= 3 and marks.all(char => char is '-' | '=' | '_' | '*')
      expect marks.is_empty() or is_rule or skipped.contains("Page")
    }

    line = lines[token.line - 1]
    expect line[line.first_chars(token.column - 1).size..].starts_with(text[token.start..token.end])
    end = token.end
  }
}
