import ./fixtures { keys, statements, words_of }

// Shows each clause as its reference and its body, as in `4.1{lead : 4.1(a){one}}`.
fn shape(text: Str) -> Text {
  words = words_of(text)
  body_shape(words, outline(words), 0)
}

fn body_shape(words: [Word], clauses: [Clause], index: Size) -> Text {
  clauses[index].body
    .map(piece => match piece {
      :title(span) => "<{keys(words, span)}>"
      :subheading(subheading) => "#{keys(words, subheading.span)}"
      :text(paragraph) => keys(words, paragraph.span)
      :clause(inner) => "{clauses[inner].reference}[{body_shape(words, clauses, inner)}]"
    })
    .join(" ")
}

test "clauses nest by their numbers, under their titles" {
  expect shape(
    each(
      "4 Site\n4.1 One.\n4.1.1 Two.\n4.2 Three.\n5 Pay",
      "4. Site\n4.1 One.\n4.1.1 Two.\n4.2 Three.\n5. Pay",
      "## 4 Site\n4.1 One.\n4.1.1 Two.\n4.2 Three.\n## 5 Pay",
    )
  ) == "4[<site> 4.1[one . 4.1.1[two .]] 4.2[three .]] 5[<pay>]"
}

test "a title isn't the subject of the sentence below it" {
  expect shape("2 Bids\n2.1 It must bid.") == "2[<bids> 2.1[it must bid .]]"
  expect shape("2 The Bidder\n(a) must bid.") == "2[the bidder 2(a)[must bid .]]"
}

test "a schedule starts its own numbering" {
  expect shape("5.3 One.\n\nSchedule 2\n\n  1. Two.") == "5.3[one .] <schedule 2> 1[two .]"
}

test "labels nest with or without indentation" {
  expect shape(
    each(
      "4.1 Do:\n  (a) x:\n    (i) y;\n    (ii) z;\n  (b) w.",
      "4.1 Do:\n(a) x:\n(i) y;\n(ii) z;\n(b) w.",
      "4.1 Do:\n\ta) x:\n\t\t i. y;\n\t\tii. z;\n\n\tb) w.",
    )
  ) == "4.1[do : 4.1(a)[x : 4.1(a)(i)[y ;] 4.1(a)(ii)[z ;]] 4.1(b)[w .]]"
}

test "bullets nest by indentation or by their shape" {
  expect shape(each("Do:\n- x\n  - y\n    - z\n- w", "Do:\n• x\no y\n▪ z\n• w"))
    == "do : paragraph 1 bullet 1[x paragraph 1 bullet 1.1[y paragraph 1 bullet 1.1.1[z]]] paragraph 1 bullet 2[w]"
}

test "(i) after (h) is a letter, unless it's introduced" {
  expect shape("1.1 Do:\n(h) x;\n(i) y.") == "1.1[do : 1.1(h)[x ;] 1.1(i)[y .]]"
  expect shape("1.1 Do:\n(h) x:\n(i) y.") == "1.1[do : 1.1(h)[x : 1.1(h)(i)[y .]]]"
}

test "a list may skip a label" {
  expect shape("1.1 Do:\n(a) x;\n(c) y.") == "1.1[do : 1.1(a)[x ;] 1.1(c)[y .]]"
}

test "a numbered list isn't confused with numbered clauses" {
  expect shape("1. A.\n2. It shall:\n1. x;\n2. y.\n3. B.")
    == "1[a .] 2[it shall : 2(1)[x ;] 2(2)[y .]] 3[b .]"
}

test "closing words belong to the clause that they line up with" {
  expect shape("1.1 Do:\n  (a) x:\n    (i) y,\n    unless p;\n  (b) z,\n  unless q.")
    == "1.1[do : 1.1(a)[x : 1.1(a)(i)[y ,] unless p ;] 1.1(b)[z ,] unless q .]"
}

test "with no indentation, closing words close every list that doesn't go on" {
  expect shape("1.1 Do:\n(a) x:\n(i) y,\nunless p;\n(b) z:\n(i) w,\nunless q.")
    == "1.1[do : 1.1(a)[x : 1.1(a)(i)[y ,] unless p ;] 1.1(b)[z : 1.1(b)(i)[w ,]] unless q .]"
}

test "a new lead-in starts a new list" {
  expect shape("1.1 It shall:\n- x\n\nIt may:\n- y")
    == "1.1[it shall : 1.1 bullet 1[x] it may : 1.1 bullet 2[y]]"
}

test "a Markdown list may number every item 1" {
  expect statements("The Contractor shall:\n1. dig;\n1. fill.")
    == ["The Contractor shall dig.", "The Contractor shall fill."]
}

test "labels that repeat or skip never merge a list's items" {
  names = each("(a) (b) (c) (d)", "1) 2) 3) 4)", "i. ii. iii. iv.").words().list()
  second = each(0..3)
  third = each(second..4)
  gap = each(";\n", ".\n", "\n", "\n\n")
  tender = "1.1 It shall not:\n{names[0]} dig{gap}{names[second]} fill{gap}{names[third]} smoke."
  Log.line("{tender}")
  expect statements(tender) == ["It shall not dig.", "It shall not fill.", "It shall not smoke."]
}
