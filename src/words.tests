import ./fixtures { entries, words_of }
import ./tokens { tokenize }

// Lists the phrases that have a role, each by its first word.
fn roles(text: Str) -> Text {
  words_of(text)
    .filter_map(word => match word.role {
      :plain | :inside => none
      :negative => "{word.key()}=negative"
      :party(name) => "{word.key()}={name}"
      :qualifier(qualifier) => "{word.key()}={qualifier.name}"
      :obligation(kind) => "{word.key()}={kind.name}"
      :mention(mention) => "{word.key()}={mention.name}"
    })
    .join(" ")
}

test "parties, obligation words, negatives and qualifiers are found" {
  expect roles("If asked, the Bidder must not bid, except by post")
    == "if=condition bidder=Tenderer must=duty not=negative except=exception"
  expect roles("weather permitting, barring floods") == "weather=condition barring=exception"
}

test "a quoted obligation word is only a mention" {
  expect roles(`signs shall read "you must not enter unless asked"`) == "shall=duty must=quoted"
}

test "a limit isn't a negative" {
  expect roles(each("shall not later than noon", "shall, no more than twice", "shall not only"))
    == "shall=duty"
  expect roles("Gate No. 4 shall") == "shall=duty"

  var vocabulary = Vocabulary.new()
  vocabulary.add_words("duty: shall\nprohibition: shall not")
  expect classify(tokenize("shall not go"), vocabulary)[0].role == :obligation(:prohibition)
  expect classify(tokenize("shall not later than"), vocabulary)[0].role == :obligation(:duty)
}

test "the month of May permits nothing" {
  expect roles(each("on 1 May", "May 2027", "in May", "April, May and June", "by 3rd May,")) == ""
  expect roles(each("Lot 2 may start", "4.1 May start", "IT MAY START")) == "may=permission"
}

test "a descriptive may permits nothing" {
  expect roles(each("damage that may occur", "as the case may be", "as it may see fit"))
    == "may=descriptive"
  expect roles("as the Project Manager may direct") == "project=Engineer may=descriptive"
  expect roles("agrees that the Engineer may enter") == "engineer=Engineer may=permission"
  expect roles("an agent, who may enter") == "may=permission"
}

test "some words begin a qualifier only in the right company" {
  expect roles("Should it rain, provided the gate is open") == "should=condition provided=condition"
  expect roles("without the Engineer's prior written consent") == "without=exception"
  expect roles("plant provided by others, once a crane") == "once=condition"
  expect roles("without delay, with consent") == ""
}

test "may is told from the month by its capital" {
  expect roles("The plant referred to may be removed") == "may=permission"
  expect roles("Between April and May the gate") == ""
}

test "may makes an entry wherever must does" {
  tender = each(
    "The plant referred to @ be removed.",
    "The area that the Contractor works in @ close.",
    "Any tip that it is taken from @ not be reused.",
    "The Contractor @ 2 days later dig.",
  )
  expect entries(tender.replace("@", "may")).size == entries(tender.replace("@", "must")).size
  expect entries("The plant referred to MAY be removed.").size == 1
}

test "May changes a checklist no more than June does" {
  tender = each(
    "Between April and @ the Contractor shall dig.",
    "Before @ the Contractor shall dig.",
    "The Contractor shall dig through @ and rest.",
    "The Contractor shall dig on 3 @ at noon.",
    "The Contractor shall dig by the end of @.",
    "For April or @ deliveries, the Contractor must not park.",
  )
  expect entries(tender.replace("@", "May")).map(entry => (entry.kind, entry.parties, entry.flags))
    == entries(tender.replace("@", "June")).map(entry => (entry.kind, entry.parties, entry.flags))
}
