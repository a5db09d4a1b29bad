import ./fixtures { flags }

test "another demand's qualifier is quoted, if it might govern this one" {
  expect flags("The Contractor shall dig if asked, and shall not:\n- smoke")
    == ["", `May also apply: "if asked" (line 1)`]
  expect flags("The Contractor shall dig and shall fill unless it rains.")
    == [`May also apply: "unless it rains" (line 1)`, ""]
  expect flags("If wet, the Contractor shall stop; the Engineer may leave.")
    == ["", `May also apply: "If wet" (line 1)`]
  expect flags("The Contractor shall dig if dry and shall pump if wet.") == ["", ""]
}

test "a demand inside another is pointed out" {
  expect flags("The Contractor shall sweep and not smoke.")
    == [`Holds another demand: "not" (line 1)`]
  expect flags("The Contractor may dig, provided that it shall fill.")
    == [`Holds another demand: "shall" (line 1)`]
  expect flags("The Contractor shall send a plan, which must not be late.")
    == [`Holds another demand: "must" (line 1)`]
  expect flags("The Contractor shall send a plan, which must be signed.") == [""]
}

test "alternative duties are pointed out" {
  choice = "May be an alternative: its list offers a choice, so one item may be enough"
  expect flags(
    each(
      "The Contractor shall:\n(a) mend it; or\n(b) replace it.",
      "The Contractor shall do one of the following:\n- mend it\n- replace it",
    )
  ) == [choice, choice]
  expect flags("The Contractor shall see that staff do not:\n(a) smoke; or\n(b) drink.") == ["", ""]
  expect flags("The Contractor shall not:\n(a) mend it; or\n(b) replace it.") == ["", ""]
}

test "a list that lost its bullets is pointed out" {
  expect flags("The Contractor shall provide:\nA crane.\nA hoist.")
    == ["List without bullets: check the lines after the colon for more demands"]
}
