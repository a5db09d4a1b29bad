import ./fixtures { words_of }

fn count(text: Str) -> Int {
  words = words_of(text)
  split_sentences(words, Span { start: 0, end: words.size }).size
}

test "a full stop ends a sentence" {
  expect count(
    each(
      "Stop. Go",
      "stop. go.",
      "See Annex A. Waste is next.",
      "Ask for Mr. A. The rest follows.",
      "Sand, gravel etc. If asked, go.",
      `It reads "Stop. Wait." Then go.`,
      "Stop (see 4.2.) Then go.",
    )
  ) == 2
}

test "an abbreviation or a quotation doesn't" {
  expect count(
    each(
      "Use Gate No. 4 at 7 a.m. daily.",
      "Ask Mr. J. Smith of Acme Ltd. first.",
      "Use a sign, e.g. The Site.",
      `It reads "Stop. Wait." in red.`,
    )
  ) == 1
}
