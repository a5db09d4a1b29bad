import ./fixtures { doubts, entries, flags, lines, passed_over, statements }

// Returns the statements after "It shall submit:", without those words.
fn submitted(list: Str) -> List<Text> {
  statements(lines("3.1 It shall submit:|{list}"))
    .map(statement => statement.trim_prefix("It shall submit: "))
}

const cut_off = "this item may belong to the demand above it"

test "a subheading is a short line with a capital, after a blank line or closing punctuation" {
  name = each(
    "Price",
    "Price section",
    "Stage one",
    "Lot No. 2 (north)",
    "Price of the new steel bridge",
  )
  gap = each("||", ";|", "; and|", ".|", ".||")
  label = each("(a)", "(b)", "(d)", "(1)", "-")
  expect submitted("Quality|(a) a plan{gap}{name}{each("", ":")}|{label} a bill.")
    == ["Quality: a plan.", "{name}: a bill."]
}

test "a line isn't a subheading if its length, case, ending or style is wrong" {
  line = each(
    "Price of the new steel road bridge",
    "price",
    "Price.",
    "Price;",
    "Price,",
    "Prices shall be firm",
    "4 Price",
    "**Price**",
    "### Price",
    "Price||See the table",
  )
  found = statements(lines("3.1 It shall submit:|Quality|- a plan||{line}|- a bill"))
  expect found[0].contains("a plan")
  expect not found.any(text => text.contains("submit: {line}") or text.ends_with("Price: a bill."))
}

test "a list has subheadings only if one comes straight after its lead-in" {
  between = each("- a plan", "Mill Lane Tender", "See the plan.")
  expect passed_over(lines("3.1 It shall submit the following:||{between}||Price|- a bill"))
    == ["a bill: {cut_off}"]
  expect entries(lines("3.1 It shall dig.||Price|- It may bill."))[1].headings == ["Price"]
}

test "a subheading that's a heading is at the same level as the first" {
  tender = "3.1 It shall submit:||### Quality|- a plan||# Price|- a bill||### Time|- a chart"
  expect passed_over(lines(tender.replace("|# ", "|#### "))) == ["a bill: {cut_off}"]
  expect passed_over(lines(tender.replace("|# ", "|## ")))
    == ["a bill: {cut_off}", "a chart: {cut_off}"]
}

test "a list goes on past a header, a note or another demand" {
  between = each("Mill Lane Tender", "Mill Lane Tender||- a map", "See the plan.", "It may ask.")
  found = submitted("**Quality**|- a plan||{between}||**Price**|- a bill,|unless told.")
  expect found.filter(text => text != "It may ask.")
    == ["**Quality**: a plan, unless told.", "**Price**: a bill, unless told."]
}

test "the next numbered clause ends the list, and so does a new lead-in" {
  first = each("Quality", "### Quality")
  next = each("3.2 Pay||#|-", "#|3.2", "#|4.", "3.1.1 Pay||#|(b)", "## 4 Pay||#|-")
    .replace("#|", "{first.replace("Quality", "Price")}|")
  expect submitted("|{first}|(a) a plan||{next} It may bill.")
    == ["Quality: a plan.", "It may bill."]
  expect submitted("Quality|(a) a plan,|and shall not send:||Price|(b) a bill.")
    == ["Quality: a plan.", "It shall not send: Price: a bill."]
}

test "an item's own list may have subheadings too" {
  expect submitted("Quality|(a) plans of:|Roads|(i) lanes;|Paths|(ii) steps;|Price|(b) a bill.")
    == ["Quality: plans of: Roads: lanes.", "Quality: plans of: Paths: steps.", "Price: a bill."]
}

test "a list's closing words reach every group, wherever they're set" {
  closing = each(",|unless told", "; unless told", ";|(c) unless told")
  expect submitted("Quality|(a) a plan;|Price|(b) a bill{closing}.")
    == ["Quality: a plan, unless told.", "Price: a bill, unless told."]
  expect flags(lines("We shall send:|Quality|(a) a plan;|Price|(b) a bill, unless told."))[0]
    .ends_with(`May also apply: "unless told" (line 5)`)
}

test "words that close one group don't reach the next" {
  closing = each(",|unless told.", "; unless told;", ".||This does not apply unless told.")
  found = submitted("Quality|(a) a plan;|(b) a map{closing}||Price|{each("(a)", "(c)")} a bill.")
  expect found.map(text => text.contains("unless told")) == [true, true, false]
}

test "a list of exceptions stays whole, with subheadings or below them" {
  expect entries(lines("It shall not dig unless:|Summer|- it is dry;|Winter|- it thaws."))
      .map(entry => entry.exceptions)
    == [["unless: Summer - it is dry; Winter - it thaws"]]
  lead = each("Except:", "Except for the following:", "Exceptions:")
  expect entries(lines("It shall hire:|Plant|- vans;|Labour|- drivers;|{lead}|- learners."))
      .map(entry => entry.exceptions)
    == [["{lead} - learners"], ["{lead} - learners"]]
}

test "a group with nothing but an exception still cites its clause" {
  expect entries(lines("It may dig:|Roads|- except in June")).map(entry => entry.clause)
    == ["paragraph 1"]
}

test "an item under a subheading can be named" {
  found = submitted(
    "Quality|(a) a plan;|(b) a map;|Price|(c) a bill;|(d) a form.|Items (b) to (c) are waived."
  )
  expect found.map(text => text.contains("waived")) == [false, true, true, false]
}

test "a definition under a subheading makes no duty" {
  (lead, name) =
    each(("These definitions apply:", "Other"), ("It shall note these:", "Definitions"))
  found = statements(
    lines(
      `3.1 # |General|- "Site" the land||@|- "Works" what it must build`
        .replace("#", lead)
        .replace("@", name)
    )
  )
  expect found.all(text => not text.contains("must"))
}

test "lines with no bullets are still flagged under a subheading" {
  expect flags(lines("The Contractor shall provide:|Plant|- these:|  A crane.|  A hoist."))
    == ["List without bullets: check the lines after the colon for more demands"]
}

test "a later subheading beside a page number is flagged with the one before it" {
  page = each("Page 12", "Page 12 of 20", "- 12 -", "12")
  (before, after) = each(("{page}||", ""), ("", "||{page}|"))
  marks = each("", "### ")
  (first, second, third) = each(("-", "-", "-"), ("(a)", "(b)", "(c)"), ("(a)", "(a)", "(b)"))
  tender = "3.1 The Tenderer shall submit:||{marks}Quality:|{first} a plan{each("", ";")}||"
    + "{before}{marks}Price{after}|{second} a bill;|{third} a form;||{marks}Time|- a chart."
  expect doubts(lines(tender)) == ["", "Quality", "Quality", ""]
  expect entries(lines(tender)).map(entry => entry.flags.size) == [0, 1, 1, 0]
}

test "a first subheading isn't flagged, and nor is one beside a ruled line or far from the number" {
  list = each(
    "Page 2||Quality|- a plan||Price|- a bill",
    "Quality|- a plan||-----||Price|- a bill",
    "Quality||Page 2||- a plan||Price|- a bill",
    "Quality|- a plan||Page 2||Mill Lane Tender||Price|- a bill",
  )
  expect flags(lines("3.1 The Tenderer shall submit:||{list}")) == ["", ""]
}
