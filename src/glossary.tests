// Generates a list of definitions in one of many layouts, between real demands.
import ./checklist { extract }
import ./fixtures { example_vocabulary, statements }

table Heading    | text: Str {
  title          | "2 Definitions\n\n"
  tight_title    | "2 Meaning of terms\n"
  markdown_title | "## 2 Definitions and interpretation\n\n"
  run_in_title   | "2 Definitions. In this tender:\n"
  under_title    | "2 Definitions\n\n2.1 In this tender:\n"
  lead_in        | "2.1 The following definitions apply:\n"
  shall_have     | "2.1 These words shall have the following meanings:\n\n"
  this_clause    | "2.1 In this clause these definitions apply unless it says otherwise:\n"
  finished       | "2.1 The following definitions apply.\n"
}

table Body    | text: Str                                    | words: Int {
  plain       | "a calendar day"                             | 0
  excepting   | "a day other than Sunday"                    | 0
  duty        | "the works which the Contractor shall build" | 1
  two_demands | "what the Employer must provide and shall not take back" | 2
  wrapped     | "the works which the\n            Contractor shall build" | 1
  capitalized | "The day the Contractor must finish"         | 1
  sentences   | "the yard. It includes what the Employer shall let" | 1
  with_means  | "means what the Contractor shall build"      | 1
}

table Quotes | opening: Str | closing: Str {
  straight   | "\""         | "\""
  curly      | "“"          | "”"
  bold       | "**\""       | "\"**"
}

table Gap | text: Str {
  space   | " "
  spaces  | "    "
  tab     | "\t"
}

table Ending | text: Str {
  bare       | "\n"
  semicolon  | ";\n"
  stop       | ".\n"
  blank_line | "\n\n"
}

type Labels = lines | letters | bullets

// A line is a definition, or else a demand whose term is followed by its obligation word.
type Line = definition(Body) | demand

data Glossary {
  heading: Heading,
  labels: Labels,
  quotes: Quotes,
  gap: Gap,
  ending: Ending,
  first: Body,
  others: List<Line>,
} where others.size <= 4

test "a list of definitions makes no entry, and hides none" (glossary: Glossary) {
  before = `"Type 1" fill shall be laid by the Contractor.`
  after = `"No smoking" signs shall be put up by the Contractor.`
  var tender = "1.1 {before}\n\n{glossary.heading.text}", defined = 0, demands = List<Text>()
  for at, line in [Line.definition(glossary.first)].list() + glossary.others {
    term = "{glossary.quotes.opening}Term{at}{glossary.quotes.closing}"
    tender.add(match glossary.labels {
      :lines => ""
      :letters => "    ({["a", "b", "c", "d", "e"][at]}) "
      :bullets => "- "
    })

    match line {
      :definition(body) => {
        tender.add("{term}{glossary.gap.text}{body.text}{glossary.ending.text}")
        defined += body.words
      }
      :demand => {
        demands.push("{term} shall not be disclosed")
        tender.add("{term} shall not be disclosed{glossary.ending.text}")
      }
    }
  }

  tender.add("\n3 Signs\n\n3.1 {after}\n")
  Log.line("{tender}")
  checklist = extract(tender, example_vocabulary())
  entries = checklist.entries
  expect entries.size == demands.size + 2
  expect entries[0].statement == before and entries[entries.size - 1].statement == after
  for at, demand in demands {
    expect entries[at + 1].kind is :prohibition
    expect entries[at + 1].source.last()?.text == demand
  }

  first_line = 3 + glossary.heading.text.count("\n")
  listed = checklist.passed_over.filter(omission => omission.context.line >= first_line)
  expect listed.size == defined
  expect listed.all(omission => omission.reason.ends_with("is inside a definition"))
}

const works = `"Works" the works which the Contractor shall build`
const signs = `"No smoking" signs shall be put up`

test "definitions in the less usual layouts make no entry" {
  tender = each(
    "Definitions\n\n{works}",
    "Definitions\n\n1.1 {works}",
    "1 Definitions:\n\"Day\" a day.\n1.1 {works}",
    "1 Definitions and how this tender is read\n\"Day\" a day\n1.1 {works}",
    "1 Definitions\n1.1 General\n1.1.1 {works}",
    "1 Definitions\nThe singular includes the plural.\n{works}",
    "1 Terms\nThe following definitions apply:\n1.1 \"Day\" a day\n1.2 {works}",
    "1.1 These definitions apply: (a) {works}; and (b) {works}.",
    "1.1 These definitions apply: (a) \"Day\" a day; and (b) {works}.",
    "1 Definitions\n\n\"Works\"\nThe works which the Contractor shall build.",
    "1 Definitions\n\n1.1 \"Works\"\nThe works which the Contractor shall build.",
    "1 Definitions\n\n\"Works\"   the works.\n          They include what it shall build.",
    "1 Definitions\n\n\"Works\" all of:\n(a) what it shall build; and\n(b) what it must keep.",
    "1 Definitions\n\n'Works' or 'Job' the works which the Contractor shall build",
  )
  expect statements(tender) == []
}

test "a quoted term outside a list of definitions is read as usual" {
  tender = each(
    "1 Safety\n\n{signs}.",
    "1.1 Words have their ordinary meaning.\n{signs}.",
    "Definitions\n\n{works}\n\nSafety\n\n{signs}.",
    "Definitions\n\n{works}\n\n2.1 {signs}.",
    "Definitions\n\n1.1 {works}\n\n2 Safety\n\n2.1 {signs}.",
    "1.1 These definitions apply:\n    (a) {works}.\n{signs}.",
    "1 Definitions\n\n1.1 This is a building site. {signs}.",
  )
  expect statements(tender) == ["{signs}."]
  expect statements("1 Definitions\n\n1.1 It shall put up\n\"Stop\" signs and shall light them.")
    == ["It shall put up \"Stop\" signs.", "It shall light them."]
}

test "a party's demand after a definition is kept" {
  duty = "The Contractor shall insure them."
  tender = each("{works}. {duty}", "{works}\n{duty}", "(a) {works}. {duty}", "{works}\n1.1 {duty}")
  expect statements("1 Definitions\n\n{tender}") == [duty]
  expect statements("1 Definitions\n\n\"Site\" the yard; the Contractor shall fence it.").size == 1
  expect statements("1 Definitions\n\n\"Site\" means the yard. It must be fenced.")
    == ["It must be fenced."]
}

test "a demand under a title of definitions keeps its lead-in" {
  expect statements("1 Definitions\n\nUnless agreed:\n\"Secrets\" shall not be told.")
    == ["Unless agreed: \"Secrets\" shall not be told."]
}
