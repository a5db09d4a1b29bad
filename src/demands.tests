import ./fixtures { keys, last_reading }

// Shows each demand with its head in brackets.
fn demands(text: Str) -> List<Text> {
  reading = last_reading(text)
  find_demands(reading).map(demand => {
    before = keys(reading.words, Span { start: demand.span.start, end: demand.head })
    after = keys(reading.words, demand.after_head(reading))
    "{before} [{reading.key(demand.head)}] {after}".trim().lower_ascii()
  })
}

test "demands are divided at a conjunction, a semicolon or a comma" {
  expect demands(
    each(
      "It shall x and must y.",
      "It shall x; must y",
      "It shall x, but must y",
      "It shall x, must y",
    )
  ) == ["it [shall] x", "[must] y"]
  expect demands("It shall lay sand and gravel and the Engineer may test it.")
    == ["it [shall] lay sand and gravel", "the engineer [may] test it"]
  expect demands("It shall x and the Engineer and the Employer may y.")
    == ["it [shall] x", "the engineer and the employer [may] y"]
  expect demands("It shall tell the Engineer and must y.")
    == ["it [shall] tell the engineer", "[must] y"]
}

test "a qualifier stays with the demand that it introduces" {
  expect demands("It shall x and, if wet or cold, must y.")
    == ["it [shall] x", "if wet or cold , [must] y"]
  expect demands("It shall x; if it rains the Engineer may y.")
    == ["it [shall] x", "if it rains the engineer [may] y"]
  expect demands("It shall x, and if it rains, the Engineer may y.")
    == ["it [shall] x", "if it rains , the engineer [may] y"]
  expect demands("It shall x if the Engineer asks and must y.")
    == ["it [shall] x if the engineer asks", "[must] y"]
}

test "a subordinate obligation word makes no demand of its own" {
  expect demands("It shall send a plan, which must be signed and must be dated.")
    == ["it [shall] send a plan , which must be signed and must be dated"]
  expect demands("It may x; provided that it shall y.") == ["it [may] x ; provided that it shall y"]
  expect demands("It shall x (and must y).") == ["it [shall] x ( and must y )"]
  expect demands("If the Contractor shall fail, the Employer may y.")
    == ["if the contractor shall fail , the employer [may] y"]
  expect demands("It shall not lose or alter the plans it must keep.").size == 1
  expect demands("Pipes that are bent shall go.") == ["pipes that are bent [shall] go"]
}

test "obligation words that share a verb make one demand" {
  expect demands("It shall not, and must see that staff do not, smoke.")
    == ["it [shall] not , and must see that staff do not , smoke"]
}

test "an item with an obligation word of its own is a new demand" {
  expect demands("It shall obey these:\n- sand and gravel must be clean")
    == ["it [shall] obey these :", "sand and gravel [must] be clean"]
  expect demands("It shall obey these:\n- the Engineer and the Employer may y")
    == ["it [shall] obey these :", "the engineer and the employer [may] y"]
  expect demands("It shall:\n- x and must y") == ["it [shall] : x", "[must] y"]
  expect demands("It shall:\n- dig. Sand and the gravel must be clean.")
    == ["it [shall] :", "sand and the gravel [must] be clean"]
}
