// Finds the verb that comes after an obligation word.
import ./grammar { rare_prepositions, word_set }
import ./phrases {
  is_adverbial, is_in_subheading, is_separator, opening, past_subheadings, phrases,
}
import ./reading { Reading }
import ./tokens { Span }
import ./words { Word }

// Returns the main verb, past any negatives and any phrases such as ", at its own cost,". A lead-in
// such as "shall, unless told otherwise:" has none.
pub fn find_verb(reading: Reading, after_head: Span) -> Size? {
  claim if result is some(verb) {
    after_head.has(verb)
      and reading.words[verb].role is not :negative
      and not is_separator(reading, verb)
  }

  var is_in_qualifier = false, is_in_series = false
  for phrase in phrases(reading, after_head) {
    words = reading.words[phrase.start..phrase.end]
    has_conjunction = words.any(word => word.key() is "and" | "or")
    is_paired = reading.key(phrase.start - 1) == "," and reading.key(phrase.end) == ","
    precedes_negative = has_conjunction and reading.key(phrase.end + 1) is "not" | "never"

    // In "shall, if rain, sleet or snow falls, stop", the condition has a comma inside it.
    if is_paired
        and words[0].role is not :negative
        and (is_in_series or (is_in_qualifier and precedes_negative)) {
      is_in_series = is_in_series and not has_conjunction
      continue
    }

    is_in_qualifier = words.any(word => word.is_qualifier())
    is_in_series = is_unfinished_condition(words)

    start = past_negatives(reading, phrase)

    // Whatever its words, a phrase that's set off straight after "shall" is only a remark.
    is_remark = phrase.start == after_head.start + 1
      and reading.key(after_head.start) == ","
      and reading.key(phrase.end) is "," | ":"
    if is_remark or remark_openers.has(reading.key(start)) { continue }
    if not is_adverbial(reading, Span { start, end: phrase.end }) { return start }
  }

  none
}

// A subheading such as "South yard" stands where the verb is due, but the verb is in its items.
pub fn find_verb_past_subheadings(reading: Reading, after_head: Span) -> Size? {
  claim if result is some(verb) { after_head.has(verb) and not is_in_subheading(reading, verb) }

  var verb = try find_verb(reading, after_head)
  while is_in_subheading(reading, verb) {
    verb = try find_verb(reading, Span { ..after_head, start: past_subheadings(reading, verb) })
  }

  verb
}

fn past_negatives(reading: Reading, phrase: Span) -> Size {
  var start = opening(reading, phrase)
  while start < phrase.end and reading.words[start].role is :negative {
    start = opening(reading, Span { start: start + 1, end: phrase.end })
  }

  start
}

// Also finds the verb of "shall in no event be liable", where no comma shows it. Only the verbs of
// a release are looked for, since a word such as "it" in "at any time it likes" is no verb.
pub fn find_verb_or_release(reading: Reading, after_head: Span) -> Size? {
  claim if result is some(verb) {
    after_head.has(verb)
      and reading.words[verb].role is not :negative
      and not is_separator(reading, verb)
  }

  verb = find_verb(reading, after_head)
  for phrase in phrases(reading, Span { ..after_head, end: verb else after_head.end }) {
    occasion = reading.occasion(past_negatives(reading, phrase)) else continue
    at = past_negatives(reading, Span { ..phrase, start: min(occasion.end, phrase.end) })
    if phrase.has(at) and is_release_verb(reading.words[at]) { return at }
  }

  verb
}

pub fn is_release_verb(word: Word) -> Bool {
  word.role is not :negative and word.key() is "be" | "have" | "bear"
}

// These aren't verbs either, though a subject may begin with some of them.
const remark_openers =
  rare_prepositions.union(word_set("even regardless irrespective despite whether once"))

// "If rain" needs more words, but "if asked" and "if necessary" don't.
fn is_unfinished_condition(phrase: [Word]) -> Bool {
  [first, second] = phrase else return false
  first.key() is "if" | "unless" | "when" | "where" and not is_elliptical(second.key())
}

// Whether a word makes a whole condition after "if", as "asked" and "applicable" do.
pub fn is_elliptical(key: Str) -> Bool {
  key is "appropriate" | "relevant" | "told" | "so"
    or ["ed", "ble", "ary"].any(ending => key.ends_with(ending))
}
