import ./fixtures { entries, keys, last_reading }
import ./scope { find_scopes }

fn qualifications(text: Str) -> List<Text> {
  reading = last_reading(text)
  find_qualifications(reading, find_scopes(reading)[0])
    .map(found => "{found.kind.name}: {keys(reading.words, found.span)}")
}

test "a qualifier ends where the sentence resumes" {
  expect qualifications(
    each(
      "If it rains, the Contractor shall stop.",
      "If it rains the Contractor shall stop.",
      "The Contractor, if it rains, shall stop.",
      "The Contractor shall, if it rains, stop, wait and report.",
      "The Contractor shall provide, if it rains, a tent.",
      "The Contractor shall stop (if it rains) at once.",
      "The Contractor shall stop if it rains, and report.",
      "The Contractor shall:\n(a) if it rains:\n(i) stop",
    )
  ) == ["condition: if it rains"]
}

test "a series stays in its qualifier" {
  expect qualifications("If it rains, and it is dark, it shall stop.")
    == ["condition: if it rains , and it is dark"]
  expect qualifications("If rain, hail and snow fall, it shall stop.")
    == ["condition: if rain , hail and snow fall"]
  expect qualifications("It shall, if rain, hail or snow falls, stop.")
    == ["condition: if rain , hail or snow falls"]
  expect qualifications("It shall paint it all, except glass, steel, and timber.")
    == ["exception: except glass , steel , and timber"]
}

test "conditions and exceptions are listed apart" {
  expect qualifications("It shall dig when asked unless it rains.")
    == ["condition: when asked", "exception: unless it rains"]
  expect qualifications("It shall dig, except where it floods.")
    == ["exception: except where it floods"]
}

test "a condition's label has all the items that run on in it" {
  expect entries("If (a) it rains; or (b) it snows, it shall stop.")[0].conditions
    == ["If (a) it rains; or (b) it snows"]
}

test "everything before the subject is under the label of the limit that begins it" {
  joint = each(", ", "; ") + each("", "and ", "or ")
  limit = each("If", "Unless", "Where:") + " (a) it rains; (b) it hails{joint}(c) it snows"
  entry = entries("{limit}, the Contractor shall stop.")[0]
  expect entry.conditions + entry.exceptions == [limit]
}
