import ./checklist { extract }
import ./fixtures { entries, example_vocabulary, summaries }

fn find(text: Str) -> (Size, Meaning, Bool)? {
  found = try example_vocabulary().longest_match(tokenize(text))
  (found.size, found.meaning, found.has_inserted_negative)
}

test "the longest phrase wins, whatever its case or spacing" {
  expect find("SHALL be paid") == (1, :obligation(:duty), false)
  expect find("shall  be\nentitled to rest") == (4, :obligation(:permission), false)
  expect find("shallow") is none
  expect find("is required") is none
}

test "a phrase may have a negative inside it" {
  expect find("is not required to") == (4, :obligation(:duty), true)
  expect find("is required not to") == (4, :obligation(:duty), true)
  expect find("is responsible not for") is none
  expect find("shall never be entitled to") == (5, :obligation(:permission), true)
}

test "a party is found by its other names and its plural, but not as a possessive" {
  expect find("Bidders") == (1, :party("Tenderer"), false)
  expect find("project managers") == (2, :party("Engineer"), false)
  expect find("Contractor's plant") is none
  expect find("musts") is none
}

test "a mistake in a list is reported with its line" {
  var vocabulary = Vocabulary.new()
  expect vocabulary.add_words("# Words\nshall") fails :bad_line(2)
  expect vocabulary.add_words("duties: shall") fails :bad_line(1)
  expect vocabulary.add_words("duty: shall,, must") fails :no_words(1)
  expect vocabulary.add_words("duty: shall\n\npermission: Shall") fails :two_meanings(3, "Shall")
  expect vocabulary.add_words("exception: barring") fails :no_obligation_words
  expect vocabulary.add_parties("# Nobody\n") fails :no_parties
  expect vocabulary.add_parties(": Bidder") fails :no_words(1)
  expect vocabulary.add_parties("A: Firm\nB: Firm") fails :two_meanings(2, "Firm")
}

test "an adverb inside a listed phrase doesn't hide its demand" {
  expect summaries("1.1 The Contractor is strictly prohibited from digging.")
    == ["1.1 prohibition [Contractor] The Contractor is strictly prohibited from digging."]
}

const phrases: List<Text> = [
  "is # required to",
  "is # not required to",
  "is not # required to",
  "is # required not to",
  "is # responsible for",
  "is # prohibited from",
  "is # not prohibited from",
  "is # permitted to",
  "is not # permitted to",
  "is entitled # to",
  "shall # be entitled to",
  "shall # not be entitled to",
]

test "an adverb inside any listed phrase changes neither the entry's kind nor its party" {
  tender = "The Contractor {each(phrases)} dig."
  adverb = each("also", "expressly", "therefore normally", "jointly and severally")
  Log.line("{tender} {adverb}")
  expect entries(tender.replace("#", adverb)).map(entry => (entry.kind, entry.parties))
    == entries(tender.replace("#", "")).map(entry => (entry.kind, entry.parties))
}

test "inside a listed phrase, no longer is a negative and not only isn't" {
  phrase = each("required to", "permitted to", "prohibited from")
  (words, like) = each(("no longer", "not"), ("not only", ""))
  expect entries("It is {words} {phrase} dig.").map(entry => entry.kind)
    == entries("It is {like} {phrase} dig.").map(entry => entry.kind)
}

test "a listed phrase that anything else interrupts is passed over" {
  tender = each(
    "The Contractor is, if asked, # to dig.",
    "The Contractor is not, without consent, # to dig.",
    "The Contractor is (at its own cost) # to dig.",
    "The Contractor is #, if asked, to dig.",
    "The Contractor is # by law to dig.",
    "The Contractor is:\n(a) # to dig.",
    "The Contractor is #:\n- to dig.",
    "At no time is the Contractor # to dig.",
    "Nor is it # to dig.",
  ).replace("#", each("required", "permitted", "forbidden"))
  Log.line("{tender}")
  checklist = extract(tender, example_vocabulary())
  expect checklist.entries.size + checklist.passed_over.size == 1
}

test "words that only look like an interrupted phrase are left alone" {
  tender = each(
    "It is likely to rain.",
    "It is the key to the gate.",
    "It is only to the north.",
    "Consent is required for access to it.",
  )
  checklist = extract(tender, example_vocabulary())
  expect checklist.entries.is_empty() and checklist.passed_over.is_empty()
}
