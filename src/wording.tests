import ./fixtures { statements }

test "an item and its lead-ins read as one sentence" {
  expect statements("The Contractor shall not:\n- Burn waste")
    == ["The Contractor shall not burn waste."]
  expect statements("It shall provide:\n- Portland cement") == ["It shall provide Portland cement."]
  expect statements("It shall send these papers:\n- a plan")
    == ["It shall send these papers: a plan."]
  expect statements("It shall send the following.\n- A plan")
    == ["It shall send the following: A plan."]
  expect statements("It shall, at its own cost—\n(a) dig.") == ["It shall, at its own cost, dig."]
  expect statements("It shall:\n(a) if asked:\n(i) dig,\nunless told.")
    == ["It shall, if asked, dig, unless told."]
  expect statements("It shall:\n(a) at night:\n(i) dig.") == ["It shall, at night, dig."]
  expect statements("At no time shall the Contractor:\n- dig")
    == ["At no time shall the Contractor dig."]
  expect statements("It shall:\n(a) If asked, dig.") == ["It shall, if asked, dig."]
  expect statements("If it rains:\n- The Engineer may stop work.")
    == ["If it rains, the Engineer may stop work."]
  expect statements("The Contractor:\n(a) shall dig; and\n(b) may rest.")
    == ["The Contractor shall dig.", "The Contractor may rest."]
}

test "a second demand shares the subject and the opening condition" {
  expect statements(
    "If it rains, the Contractor shall stop and must not paint, and the Engineer may leave."
  )
    == [
      "If it rains, the Contractor shall stop.",
      "If it rains, the Contractor must not paint.",
      "If it rains, the Engineer may leave.",
    ]
  expect statements("If wet, it shall stop; but if dry, may paint.")
    == ["If wet, it shall stop.", "It, if dry, may paint."]
}

test "each demand of a sentence takes its own list" {
  expect statements(
    "It shall rest and must:\n(a) dig; and\n(b) fill,\nand shall not:\n(c) smoke,\nunless told."
  )
    == [
      "It shall rest.",
      "It must dig, unless told.",
      "It must fill, unless told.",
      "It shall not smoke, unless told.",
    ]
}

test "an item with an obligation word of its own keeps the conditions above it" {
  expect statements(
    "In winter, the Contractor shall, unless told:\n- grit and must not salt,\nif cold."
  )
    == [
      "In winter, the Contractor shall, unless told, grit, if cold.",
      "In winter, the Contractor, unless told, must not salt, if cold.",
    ]
  expect statements("If wet, the Contractor shall:\n- stop. The Engineer may leave.")
    == ["If wet, the Contractor shall stop.", "If wet, the Engineer may leave."]
  expect statements("The Contractor shall obey these rules:\n- Skips must be covered.")
    == ["The Contractor shall obey these rules: Skips must be covered."]
  expect statements("The Contractor shall not:\n- smoke, but may vape.")
    == ["The Contractor shall not smoke.", "The Contractor shall not … may vape."]
}
