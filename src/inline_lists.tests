import ./fixtures { statements, summaries }

test "a list in a sentence is read like any other, wherever its lines are wrapped" {
  pieces = [
    "1.1 The Contractor shall",
    "(a) dig;",
    "(b) paint",
    "(i) walls, and",
    "(ii) doors; and",
    "(c) sweep; unless told. It is flat.",
  ]
  wrapped = each(0..pieces.size)
  tender = "{pieces[..wrapped].join(" ")}\n{pieces[wrapped..].join(" ")}"
  expect summaries(tender) == [
    "1.1(a) duty [Contractor] The Contractor shall dig, unless told.",
    "1.1(b)(i) duty [Contractor] The Contractor shall paint walls, unless told.",
    "1.1(b)(ii) duty [Contractor] The Contractor shall paint doors, unless told.",
    "1.1(c) duty [Contractor] The Contractor shall sweep, unless told.",
  ]
}

test "a sentence stays whole if its labels don't divide it into demands" {
  tender = each(
    "The Contractor shall (a) supply and (b) fit the doors.",
    "The Contractor shall obey paragraphs (a), (b) and (c) above.",
    "The Contractor shall send one (1) plan, and two (2) copies.",
    "The Contractor shall not dig unless (a) it is dry; and (b) the Engineer agrees.",
    "If (a) it rains, or (b) it snows, the Contractor shall stop.",
    "All (a) cranes, and (b) hoists shall be tested.",
  )
  expect statements(tender) == [tender]
}
