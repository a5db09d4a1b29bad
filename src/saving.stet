// "Save" begins an exception in "shall dig save on Sundays", and is a verb in "shall save on fuel".
// Telling them apart needs the outline, since an item's verb may be missing from its lead-in.
import ./cues { points_forward, within }
import ./grammar {
  auxiliaries, conjunctions, determiners, is_adverb, prepositions, relatives, word_set,
}
import ./outline { Clause }
import ./provisions { Provision, Run, provisions_of }
import ./tokens { Span }
import ./words { Word, approvals, key_at }

// Whether a demand's verb comes next. It may or may not in "- dig" and then "- save …".
type VerbSlot = open | doubtful | closed

// A run of a sentence, or a title, and the clause that it's in.
data Stretch { clause: Size, run: Run, is_title: Bool = false }

// Takes the exception's role from each "save" that's a verb. Returns whether there were any.
pub fn unmark_saving_verbs(edit words: List<Word>, clauses: [Clause]) -> Bool {
  // It changes no word but such a "save", so no negative or other qualifier is lost.
  claim words.size == (old words).size
  claim every at in 0..words.size {
    words[at] == (old words)[at]
      or (is_save((old words)[at]) and words[at] == Word { ..(old words)[at], role: :plain })
  }

  claim if not result { words == old words }

  // "Shall save on fuel" has no exception.
  claim every stretch in find_stretches(old words, clauses) {
    every at in 0..words.size {
      if is_plainly_verb(old words, stretch.run.text, at) { words[at].role is :plain }
    }
  }

  // "Shall save during frost dig" keeps its exception.
  claim every at in 0..words.size {
    words[at] == (old words)[at] or any stretch in find_stretches(old words, clauses) {
      stretch.run.text.has(at) and not precedes_long_condition(old words, stretch.run.text, at)
    }
  }

  var slots = List.filled(clauses.size, VerbSlot.closed), has_verb = false
  for stretch in find_stretches(words, clauses) {
    run = stretch.run
    slot = if stretch.is_title { :doubtful } else { slots[stretch.clause] }
    slots[stretch.clause] = :closed
    for at in run.text.start..run.text.end {
      if not is_save(words[at]) or not is_verb(words, run, at, slot) { continue }
      words[at].role = :plain
      has_verb = true
    }

    if not run.items.is_empty() { open_slots(words, clauses, run, slot, edit slots) }
  }

  has_verb
}

// Sets the slots of a run's items. `slot` is that of its own first word.
fn open_slots(words: [Word], clauses: [Clause], run: Run, slot: VerbSlot, edit slots: [VerbSlot]) {
  is_subheading = run.subheading is not none
  leaves_verb = if is_subheading {
    slot is not :closed
  } else {
    leaves_verb_to_items(within(words, run.text), slot)
  }

  if not leaves_verb { return }

  for item in run.items {
    is_demand = key_at(words, clauses[item].span.start - 1) is ":" | "and" | "or"
    slots[item] = if is_demand { :open } else { :doubtful }
  }

  // The first item of a group is joined to whatever comes before its subheading.
  if is_subheading { slots[run.items[0]] = slot }
}

// Whether `text` ends as in "shall save on fuel."
spec fn is_plainly_verb(words: [Word], text: Span, at: Int) -> Bool {
  text.start < at < text.end <= words.size
    and words[at - 1].key() is "shall" | "must"
    and is_save(words[at])
    and is_short_object(words[at + 1..text.end])
}

// A preposition, one word and a full stop.
spec fn is_short_object(rest: [Word]) -> Bool {
  rest.size == 3
    and (every word in rest { word.role is :plain })
    and rest[0].is_in(prepositions)
    and rest[1].key() is not "," | ":" | "otherwise"
    and rest[2].key() == "."
}

// Whether the word at `at` is followed in `text` by a condition that has two words of its own.
spec fn precedes_long_condition(words: [Word], text: Span, at: Int) -> Bool {
  if not (0 <= at and at + 1 < text.end <= words.size) { return false }
  cue = words[at + 1]
  first = at + 1 + cue.size
  cue.role is :qualifier(:condition)
    and cue.key() is not "the" | ":"
    and first + 1 < text.end
    and not words[first].is_in(determiners)
    and not words[first + 1].is_in(conjunctions)
    and words[first + 1].key() is not "," | ";" | "."
}

// Returns all the text of each clause that has a "save" to decide on. A clause's comes before that
// of its items.
fn find_stretches(words: [Word], clauses: [Clause]) -> List<Stretch> {
  claim every index, clause in clauses {
    if within(words, clause.span).any(is_save) {
      every provision in provisions_of(words, clauses, index) { is_covered(provision, result) }
    }
  }

  var stretches = List<Stretch>()
  for index, clause in clauses {
    if within(words, clause.span).any(is_save) {
      stretches.append(stretches_of(provisions_of(words, clauses, index), index))
    }
  }

  stretches
}

fn stretches_of(provisions: [Provision], clause: Size) -> List<Stretch> {
  claim every provision in provisions { is_covered(provision, result) }

  var stretches = List<Stretch>()
  for provision in provisions {
    match provision {
      :sentence(sentence) => stretches.append(sentence.runs.map(run => Stretch { clause, run }))
      :title(text) => stretches.push(Stretch { clause, run: Run { text }, is_title: true })
      :clause(_, _) => {}
    }
  }

  stretches
}

spec fn is_covered(provision: Provision, stretches: [Stretch]) -> Bool {
  if provision is :sentence(sentence) {
    every run in sentence.runs {
      any stretch in stretches { stretch.run.text == run.text }
    }
  } else {
    true
  }
}

fn is_save(word: Word) -> Bool {
  word.role is :qualifier(:exception) and word.size == 1 and word.key() == "save"
}

// `slot` is that of the run's first word.
fn is_verb(words: [Word], run: Run, at: Size, slot: VerbSlot) -> Bool {
  claim if is_plainly_verb(words, run.text, at) { result }
  claim if precedes_long_condition(words, run.text, at) { not result }

  rest = words[at + 1..run.text.end]
  if may_hide_verb(rest) { return false }

  match if follows_verb_cue(words[..at]) {
    :open
  } else {
    slot_after(words[run.text.start..at], slot)
  } {
    :open => key_at(rest, 0) == "," or not has_other_verb(rest)
    :doubtful =>
      not has_other_verb(rest) and not names_occasion(rest) and key_at(rest, 0) is not "as" | "for"
    :closed => false
  }
}

const modals = word_set("shall must may should will would can could to")

// As in "try to", "lamps that" and "reduce waste and", but not "unless told and".
fn follows_verb_cue(before: [Word]) -> Bool {
  claim if before.last() is some(last) and last.key() is "shall" | "must" { result }

  at = before.find_last_where(word => not is_adverb(word.key())) else return false
  cue = before[at]
  if cue.key() == "may" and cue.role is :plain { return false }  // It's the month.
  if cue.is_in(modals) or cue.key() is "help" | "that" | "which" | "who" | "they" { return true }
  if not cue.is_in(conjunctions) { return false }

  phrase = before[..if key_at(before, at - 1) == "," { at - 1 } else { at }]
  start = phrase.last_where(
    word => word.role is :obligation(_) | :qualifier(:exception)
      or word.key() is "," | ";" | ":" | "."
  )
  start?.role is not some(:qualifier(_))
}

// Returns the slot after some words of a run, given the slot before them.
fn slot_after(text: [Word], first: VerbSlot) -> VerbSlot {
  var slot = first, start = 0
  if text.find_last_where(word => word.is_obligation()) is some(head) {
    // "Is prohibited" needs no verb.
    start = min(head + text[head].size, text.size)
    slot = if text[start - 1].is_in(modals) or text[start - 1].key() == "not" {
      :open
    } else {
      :closed
    }
  }

  rest = without_fillers(text[start..])
  if slot is :closed or rest.is_empty() { return slot }
  if rest.size == 1 or rest.any(word => word.key() == ";") { return :closed }  // "shall, save …"

  // Only phrases such as ", at its own cost," may come between. With no comma to end one, the verb
  // may be inside it.
  var is_open = false
  for words in rest.split_where(word => word.key() is "," | ":") {
    phrase = without_fillers(words)
    is_open = not phrase.is_empty()
    if is_open and not phrase[0].is_qualifier() and not phrase[0].is_in(prepositions) {
      return :closed
    }
  }

  if not is_open { return slot }
  if rest.size <= 3 { :doubtful } else { :closed }
}

// Skips the words of "shall not always", "shall:" and "at no time shall the Contractor".
fn without_fillers(text: [Word]) -> [Word] {
  start = text.find_where(
    word => word.role is not :negative | :party(_) | :inside
      and word.key() is not "the" | ":"
      and (word.is_qualifier() or not is_adverb(word.key()))
  )
  text[start else text.size..]
}

// As "shall:", "shall take steps to:" and "shall ensure that its staff:" do.
fn leaves_verb_to_items(lead_in: [Word], first: VerbSlot) -> Bool {
  slot_after(lead_in, first) is not :closed
    or lead_in.last_items(2).any(word => word.is_in(modals))
    or lead_in.any(word => word.key() == "that")
}

const occasion_words = word_set(
  "monday tuesday wednesday thursday friday saturday sunday weekday weekend holiday night winter "
    + "summer emergency emergencies case circumstance"
)

// Whether the words after "save" say when, or with whose consent.
fn names_occasion(rest: [Word]) -> Bool {
  starts_condition(rest)
    or rest.first_items(5)
      .any(word => occasion_words.has(word.key().trim_suffix("s")) or word.is_in(approvals))
}

fn starts_condition(rest: [Word]) -> Bool {
  without_fillers(rest).first() is some(word) and word.is_qualifier()
}

// Nothing but a dictionary tells "shall save during frost dig" from "shall save during term time".
// To call an exception a condition would say the opposite of the tender, so "save" is only taken
// for the verb if its condition has no room for another.
fn may_hide_verb(rest: [Word]) -> Bool {
  at = rest.find_where(word => word.is_qualifier() or word.key() is "," | ";" | ".")
    else return false
  rest[at].is_qualifier()
    and names_occasion(rest)
    and not is_one_word(rest[min(at + rest[at].size, rest.size)..])
}

// Whether a condition ends after its first word, as in "where possible" and "during the works".
fn is_one_word(text: [Word]) -> Bool {
  after = text[min(if determiners.has(key_at(text, 0)) { 2 } else { 1 }, text.size)..]
  at = after.find_where(word => word.key() != "," and not word.is_in(conjunctions)) else return true
  after[at].key() is ";" | "."
    or (at > 0 and after[at].role is :obligation(_) | :qualifier(:exception))
}

// Whether the words after "save" go on to the demand's real verb, as in "shall save on Sundays lock
// the gate" and "(a) save on Sundays, dig".
fn has_other_verb(rest: [Word]) -> Bool {
  claim if is_short_object(rest) { not result }

  var is_first_phrase = true
  for at in 1..rest.size {
    word = rest[at]
    if word.key() is ";" | "." { break }
    if word.key() == ":" {
      return not rest[at - 1].is_in(prepositions) and not points_forward(rest[..at])
    }

    if word.key() == "," and resumes_after_comma(rest, at) { return true }
    if word.key() == ","
        or word.is_in(conjunctions)
        or word.is_in(relatives)
        or (word.is_qualifier() and at > 1) {
      is_first_phrase = false
    }

    if is_first_phrase and shows_verb(rest, at) { return true }
  }

  false
}

// It doesn't in "save on fuel, water and power".
fn resumes_after_comma(rest: [Word], comma: Size) -> Bool {
  next = rest.get(comma + 1) else return false
  is_series = key_at(rest, comma + 2) is "," | "and" | "or" and not names_occasion(rest)
  not is_series and not links_phrases(next)
}

fn links_phrases(word: Word) -> Bool {
  word.role is :qualifier(_) | :inside
    or word.is_in(prepositions)
    or word.is_in(conjunctions)
    or word.is_in(relatives)
    or word.key().ends_with("ing")
}

// A second noun phrase, as in "on Sundays lock the gate", shows that a verb came between. It needs
// an occasion, since "in PDF format a copy" has no verb.
fn shows_verb(rest: [Word], at: Size) -> Bool {
  word = rest[at]
  previous = rest[at - 1]
  if word.is_obligation() or word.key() == "otherwise" { return true }
  if previous.is_in(auxiliaries) or links_phrases(previous) { return false }

  // "Sundays" ends its phrase, as "Sunday" needn't.
  follows_days = previous.key().strip_suffix("s") is some(day) and occasion_words.has(day)
  word.key() is "not" | "never" | "be"
    or (follows_days
      and word.token.is_word
      and not links_phrases(word)
      and not is_adverb(word.key()))
    or (word.key() is "the" | "a" | "an" | "its"
      and names_occasion(rest)
      and not determiners.has(key_at(rest, at - 2)))
}
