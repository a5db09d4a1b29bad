import ./fixtures { entries, example_vocabulary, passed_over, summaries }

const three_levels = """
  4 Site

  4.2 If it is windy, the Contractor shall not:
      (a) lift:
          (i) over the railway:
              - panels; or
              - beams;
      (b) burn waste,
      except where the Engineer agrees.
  """

test "one sentence governs three levels of items and an exception at the end" {
  expect summaries(three_levels) == [
    "4.2(a)(i) bullet 1 prohibition [Contractor] If it is windy, the Contractor shall not lift over the railway: panels, except where the Engineer agrees.",
    "4.2(a)(i) bullet 2 prohibition [Contractor] If it is windy, the Contractor shall not lift over the railway: beams, except where the Engineer agrees.",
    "4.2(b) prohibition [Contractor] If it is windy, the Contractor shall not burn waste, except where the Engineer agrees.",
  ]
  for entry in entries(three_levels) {
    expect entry.headings == ["Site"]
    expect entry.conditions == ["If it is windy"]
    expect entry.exceptions == ["except where the Engineer agrees"]
  }
}

test "an entry quotes its words line by line" {
  expect entries(three_levels)[2].source
      .map(quotation => (quotation.line, quotation.column, quotation.text))
    == [
      (3, 5, "If it is windy, the Contractor shall not"),
      (8, 9, "burn waste"),
      (9, 5, "except where the Engineer agrees"),
    ]
  expect entries("It  shall\r\ndig.")[0].source.map(quotation => quotation.text)
    == ["It  shall", "dig"]
}

test "a demand before a list is listed once, and equal items are each listed" {
  expect summaries("1.1 The Engineer may watch and the Contractor shall:\n(a) dig;\n(b) dig.") == [
    "1.1 permission [Engineer] The Engineer may watch.",
    "1.1(a) duty [Contractor] The Contractor shall dig.",
    "1.1(b) duty [Contractor] The Contractor shall dig.",
  ]
}

test "an unclear subject is flagged, unless a lead-in says who must act" {
  expect summaries("Skips must be covered.")
    == ["paragraph 1 duty [] Skips must be covered. !unclear_subject"]
  expect entries("The Contractor shall obey these:\n- Skips must be covered.")[0].parties
    == ["Contractor"]
  expect entries("The Contractor may use the yard.\n- Skips must be covered.")[1].parties == []
}

test "a double negative is flagged" {
  expect summaries("1.1 No Tenderer shall:\n(a) not bid.")
    == ["1.1(a) prohibition [Tenderer] No Tenderer shall not bid. !double_negative"]
}

// Returns the line and the column of each thing that's passed over.
fn places(tender: Str) -> List<Text> {
  extract(tender, example_vocabulary()).passed_over
    .map(omission => "{omission.context.line}:{omission.context.column}")
}

test "an obligation word that's in no entry is listed, with the reason" {
  tender = """
    1.1 "Works" means what it shall build.
    1.2 Signs read "you must stop".
    1.3 Rain that may fall is its risk.
    1.4 Clause 9.9 does not apply.
    1.5 It shall put up "you must stop" signs.
    """
  expect passed_over(tender) == [
    `1.1 "Works" means what it shall build.: "shall" is inside a definition`,
    `1.2 Signs read "you must stop".: "must" is inside quotation marks`,
    `1.3 Rain that may fall is its risk.: "may" describes something, and demands nothing`,
    `Clause 9.9 does not apply: this may limit a demand, but it's unclear which`,
  ]
  expect places(tender) == ["1:1", "2:1", "3:1", "4:5"]
  expect passed_over(three_levels).is_empty()
}

test "a sentence that's passed over is listed once" {
  tender = "1.1 Item (d) shall not be required."
  expect passed_over(tender)
    == ["Item (d) shall not be required: this may limit a demand, but it's unclear which"]
  expect places(tender) == ["1:5"]
}

test "text that follows a list with no lead-in still has a clause to cite" {
  expect entries("(a) one\n\nit shall dig")[0].clause == "paragraph 1"
}

test "a pronoun may be listed as a party" {
  var vocabulary = example_vocabulary()
  vocabulary.add_parties("Tenderer: you")
  expect extract("You must bid.", vocabulary).entries[0].parties == ["Tenderer"]
}

test "an abbreviation doesn't cut an exception off its demand" {
  expect entries(
    "Unless the Dept. of Transport agrees, the Contractor shall not dig."
  )[0].exceptions == ["Unless the Dept. of Transport agrees"]
}

test "an item that's not used is passed over" {
  tender = "1.1 The Contractor shall:\n(a) sweep;\n(b) not used;\n(c) lock up."
  expect summaries(tender) == [
    "1.1(a) duty [Contractor] The Contractor shall sweep.",
    "1.1(c) duty [Contractor] The Contractor shall lock up.",
  ]
  expect passed_over(tender) == ["not used: this item is only a placeholder"]
  expect places(tender) == ["3:5"]
}

test "wherever a placeholder stands, it's passed over and changes no entry" {
  placeholder = each("not used", "Not Used", "[NOT USED]", "deleted", "[Deleted.]", "*Deleted*")
  (before, item, after) = each(
    ("1.1 It shall:\n", "(a) #.\n", "(b) dig."),
    ("1.1 It shall not:\n(a) dig;\n", "(b) #; and\n", "(c) fill."),
    ("1.1 It may:\n- dig,\n", "- #,\n", "unless told."),
    ("1.1 It shall:\n1.1.1 dig;\n", "1.1.2 #\n", "1.1.3 fill."),
    ("1.1 Site\n(a) It shall:\n  (i) dig;\n", "  (ii) #;\n", "(b) It may rest."),
    ("1.1 It shall:\nNorth yard\n(a) dig.\n", "\nSouth yard\n(b) #.\n", ""),
    ("1.1 It shall: (a) dig; (b) fill", "; (c) #", "."),
  )
  tender = before + item.replace("#", placeholder) + after
  Log.line("{tender}")
  expect entries(tender).map(entry => (entry.kind, entry.statement, entry.flags))
    == entries(before + after).map(entry => (entry.kind, entry.statement, entry.flags))
  expect passed_over(tender) is [line]
    and line.ends_with("{placeholder}: this item is only a placeholder")
}

test "a list of nothing but placeholders hides no demand before it" {
  expect summaries("1.1 The Engineer may watch and the Contractor shall:\n(a) deleted.")
    == ["1.1 permission [Engineer] The Engineer may watch."]
}

test "an item that says more than not used is no placeholder" {
  item = each("not used again", "deleted from the plan", "not used:\n(i) in June")
  expect entries("1.1 Timber shall be:\n(a) {item}.").size == 1
}
