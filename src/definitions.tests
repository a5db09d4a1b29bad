import ./fixtures { statements }

const duty = "The Contractor shall dig."

test "an obligation word in a quoted definition creates no duty" {
  definition = each(
    `"Works" means all that the Contractor shall build.`,
    `“Works” shall mean all that the Contractor must build and shall keep.`,
    `'Works' means all that the Contractor's staff shall build.`,
    `Works means "all that the Contractor shall build. It must stand."`,
    `In this tender, the term "Works" or "Job" refers to what the Contractor shall build.`,
    `"Works", for Lot 2, means what the Contractor shall build.`,
    `"Works" shall have the meaning that the Engineer shall give it.`,
    `"Works" shall include what the Contractor must build.`,
    `**"Works"**: what the Contractor shall build.`,
    `"Works" are what the Contractor shall build.`,
    "\"Works\" means:\n(a) what the Contractor shall build; and\n(b) what it must remove.",
    "Works is defined as \"the following:\n(a) the Contractor shall build;\n(b) it must remove.\"",
    "These definitions shall apply:\n(a) \"Works\" means what the Contractor shall build;\n(b) \"Day\" means a day.",
  )
  expect statements("1.1 {definition}\n1.2 {duty}") == [duty]
  expect statements("{duty}\n\n{definition}\n\n{duty}") == [duty, duty]
}

test "a duty beside a definition is kept" {
  expect statements("\"Site\" means the yard. {duty}") == [duty]
  expect statements(`"Site" means the yard; the Contractor shall dig.`).size == 1
  expect statements(`The yard ("Site" means what the Employer shall let) must be fenced.`).size == 1
  expect statements(`The Contractor shall dig; "Site" means what the Employer shall let.`).size == 1
}

test "a quoted term that isn't being defined hides nothing" {
  tender = each(
    `The "Contractor" shall dig.`,
    `"Type 1" fill shall be laid by any means.`,
    `The Contractor shall fit "Type A" means of escape.`,
    `The Contractor shall put up a sign reading "Visitors must report".`,
  )
  expect statements(tender) == [tender]
}

test "a term may be deemed to include something" {
  expect statements(`"Works" shall be deemed to include all that the Contractor shall build.`) == []
}

test "no usual way to define a quoted term creates a duty" {
  front = each("", "In this contract ", "For the purposes of this clause ", "References to ")
  term = each(`"Works"`, "“Works”", `**"Works"**`)
  verb = each(
    "means",
    "includes",
    "denotes",
    "signifies",
    "is meant to be",
    "is taken to mean",
    "shall be deemed to include",
    "shall be understood to mean",
  )
  tender = "1.1 {front}{term} {verb} all that the Contractor shall build.\n1.2 {duty}"
  Log.line("{tender}")
  expect statements(tender) == [duty]
}

test "a verb that can define a term hides no demand that only uses a quoted term" {
  tender = each(
    `The price for "Lot 1" shall be deemed to include fencing.`,
    `"Day" rates shall be deemed to include fuel.`,
    `"Lot 1" covers the bridge, and the Contractor shall price it.`,
    `For this work "Type 1" is the fill that the Contractor shall use.`,
    `References to "Lot 1" shall be in writing.`,
  )
  expect statements(tender) == [tender]
}
