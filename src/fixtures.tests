// The lists that the tests share, which are the ones in the README's example.
import ./checklist { extract }
import ./entries { Entry }
import ./parts { passages_for }
import ./reading { Reading }
import ./tender { Tender }
import ./tokens { Span, tokenize }
import ./vocabulary { Vocabulary }
import ./words { Word, classify }

pub const parties: Str = embed "../examples/parties.txt"
pub const obligation_words: Str = embed "../examples/words.txt"

pub fn example_vocabulary() -> Vocabulary {
  var vocabulary = Vocabulary.new()
  vocabulary.add_parties(parties) catch e { panic("{e.message()}") }
  vocabulary.add_words(obligation_words) catch e { panic("{e.message()}") }
  vocabulary
}

// Turns each | into a line break, so that a tender fits on one line of a test.
pub fn lines(text: Str) -> Text { text.replace("|", "\n") }

pub fn words_of(text: Str) -> List<Word> { classify(tokenize(text), example_vocabulary()) }

// Returns a span's words, with one space between them.
pub fn keys(words: [Word], span: Span) -> Text {
  words[span.start..span.end].map(word => word.token.key).join(" ")
}

pub fn tender_of(text: Str) -> Tender { Tender.of(text, example_vocabulary()) }

// Returns the reading of a tender's last sentence or item.
pub fn last_reading(text: Str) -> Reading {
  tender = tender_of(text)
  Reading.of(tender.words, passages_for(tender.parts, tender.parts.size - 1))
}

pub fn entries(tender: Str) -> List<Entry> { extract(tender, example_vocabulary()).entries }

// Shows an entry as its clause, kind, parties, statement and flags.
pub fn summaries(tender: Str) -> List<Text> {
  entries(tender).map(entry => {
    flags = entry.flags.map(flag => " !{flag.concern.name}").join("")
    "{entry.clause} {entry.kind.name} [{entry.parties.join(", ")}] {entry.statement}{flags}"
  })
}

// Returns the flags of each entry, with a semicolon between them.
pub fn flags(tender: Str) -> List<Text> {
  entries(tender).map(entry => entry.flags.map(flag => flag.message()).join("; "))
}

pub fn statements(tender: Str) -> List<Text> { entries(tender).map(entry => entry.statement) }

// Returns the words that an entry's flags say may also apply to it.
pub fn doubts_of(entry: Entry) -> List<Text> {
  entry.flags
    .filter(flag => flag.concern is :may_also_apply)
    .map(flag => "{flag.detail.cut_text(" (line").0.trim_chars("\"")}")
}

// The same for each entry, with " | " between them.
pub fn doubts(tender: Str) -> List<Text> {
  Log.line("{tender}")
  entries(tender).map(entry => doubts_of(entry).join(" | "))
}

// Shows each thing that's passed over as its words and the reason.
pub fn passed_over(tender: Str) -> List<Text> {
  extract(tender, example_vocabulary()).passed_over
    .map(omission => "{omission.context.text}: {omission.reason}")
}
