import ./tokens { tokenize }

fn quoted_words(text: Str) -> Text {
  tokens = tokenize(text)
  is_quoted = find_quoted(tokens)
  var found = List<Text>()
  for at, token in tokens {
    if is_quoted[at] and token.is_word { found.push(token.key) }
  }

  found.join(" ")
}

test "each style of quotation mark is paired" {
  expect quoted_words(each(`a "b c" d`, "a “b c” d", "a 'b c' d", "a ‘b c’ d", `a ("b c") d`))
    == "b c"
  expect quoted_words("a “b “c” d” e") == "b c d"
  expect quoted_words(`a "'b' c" d`) == "b c"
  expect quoted_words("a \"b:\n\n- c;\n- d.\" e") == "b c d"
}

test "apostrophes, inches and stray marks quote nothing" {
  expect quoted_words("the Contractor's and the Tenderers' plant") == ""
  expect quoted_words(`6" pipes shall join 4" pipes`) == ""
  expect quoted_words(`a "stray mark and "b" c`) == "b"
  expect quoted_words("a \"stray mark\nshall join 6\" pipes") == ""
  expect quoted_words("a \"stray mark.\n4.2 It shall end\" here") == ""
}
