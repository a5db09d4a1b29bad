// Writes a statement from the words that were selected. It adds no words of its own: only the
// punctuation between runs of them changes, and the case of a run's first letter.
import unicode
import ./cues { has_obligation, points_forward, within }
import ./grammar { auxiliaries, conjunctions, determiners, prepositions, relatives }
import ./phrases { is_adverbial, is_break, is_separator, phrases, starts_subheading }
import ./reading { Reading }
import ./scope { Scope }
import ./subjects { predicate }
import ./tokens { Span }
import ./verbs { find_verb }
import ./words { Word }

// Returns the unbroken runs of selected words, without the punctuation at their ends.
pub fn find_runs(reading: Reading, is_selected: [Bool]) -> List<Span> {
  require is_selected.size == reading.size()

  claim every at in 0..reading.size() {
    if is_selected[at] and not is_separator(reading, at) {
      any run in result { run.has(at) }
    }
  }

  var runs = List<Span>(), is_open = false
  for at in 0..reading.size() {
    invariant every run in runs { run.start < run.end <= at }

    if not is_selected[at] or is_break(reading, at) { is_open = false }
    if not is_selected[at] or is_separator(reading, at) { continue }
    if is_open {
      runs[runs.size - 1].end = at + 1
    } else {
      runs.push(Span { start: at, end: at + 1 })
    }

    is_open = true
  }

  runs
}

// Returns the words as they're spelled in the source, on one line.
pub fn spell(source: Str, words: [Word]) -> Text {
  claim result.bytes == spelled(source, words)

  var text = ""
  for at, word in words {
    if at > 0 and word.token.gap is not :touching { text.add(" ") }
    text.add(source[word.token.start..word.token.end])
  }

  text
}

// Each word's own bytes, in order, with one space wherever the source has a gap.
pub spec fn spelled(source: [u8], words: [Word]) -> [u8] {
  decreases words.size

  last = words.last() else return []
  token = last.token
  spelled(source, words[..words.size - 1])
    + (if words.size > 1 and token.gap is not :touching { [' '] } else { [] })
    + if token.start <= token.end <= source.size { source[token.start..token.end] } else { [] }
}

// Whether a text has these words, though their first letter may have changed its case.
pub spec fn says(text: [u8], words: [u8]) -> Bool {
  text.contains(words)
    or text.contains(recased(words, to_upper: true))
    or text.contains(recased(words, to_upper: false))
}

spec fn recased(text: [u8], to_upper: Bool) -> [u8] {
  if text.is_empty() or not utf8_whole(text, 0) { return text }
  first = Char.of(u32.of(utf8_point(text, 0)) else 0) else return text
  letter = if to_upper { unicode.upper_char(first) } else { unicode.lower_char(first) }
  utf8_of(Int(letter)) + text[utf8_width(text[0])..]
}

pub fn write_statement(source: Str, reading: Reading, scope: Scope, runs: [Span]) -> Text {
  claim every run in runs { says_run(result, source, reading, run) }

  verb = find_verb(reading, predicate(reading, scope.demand, scope.subject))
  var text = "", has_lead = false
  for at, run in runs {
    invariant every done in runs[..at] { says_run(text, source, reading, done) }

    spelling = spell(source, reading.words[run.start..run.end])
    if at == 0 {
      text.add(with_first_letter(spelling, to_upper: true))
    } else {
      starts_demand = has_lead and run.start == scope.demand.span.start
      joint = if starts_demand {
        lead_joint(reading, runs[at - 1], run)
      } else {
        joint_between(reading, runs[at - 1], run, verb)
      }

      is_ordinary = run.start == verb or is_function_word(reading.words[run.start])
      is_lowered =
        joint is " " | ", " and is_ordinary and has_one_capital(source, reading.words[run.start])
      text.add(joint)
      text.add(if is_lowered { with_first_letter(spelling, to_upper: false) } else { spelling })
    }

    if has_obligation(within(reading.words, run)) { has_lead = true }
  }

  as_sentence(text)
}

pub spec fn says_run(text: [u8], source: [u8], reading: Reading, run: Span) -> Bool {
  run.start <= run.end <= reading.words.size
    and says(text, spelled(source, reading.words[run.start..run.end]))
}

pub fn as_sentence(text: Str) -> Text {
  claim result == text or result.bytes == text.bytes + "."

  if text.trim_suffix("”").trim_suffix("\"").bytes.last() is some('.' | '?' | '!') {
    text
  } else {
    "{text}."
  }
}

// Joins a lead-in to an item that has an obligation word of its own.
fn lead_joint(reading: Reading, lead: Span, item: Span) -> Str {
  is_adjacent =
    item.start <= lead.end + 1 and not reading.places[item.start].passage.starts_sentence
  if not is_adjacent { " … " } else if reading.key(lead.end) == "." { ". " } else { ": " }
}

fn joint_between(reading: Reading, before: Span, after: Span, verb: Size?) -> Str {
  last = reading.words[before.end - 1]
  if reading.places[after.start].passage.closes_list and is_break(reading, after.start) {
    return if reading.words[after.start].is_obligation() { " " } else { ", " }
  }

  if starts_subheading(reading, after.start) { return ": " }

  is_lead_in = reading.opens_list(before.end - 1)
    or (before.end < reading.size() and reading.opens_list(before.end))
  if is_lead_in
      and (points_forward(reading.words[before.start..before.end])
        or reading.key(before.end) == ".") {
    return ": "
  }

  runs_on = is_function_word(last)
    or last.key() == "then"
    or last.role is :inside and not is_lead_in
    or verb == before.end - 1
  if not runs_on and ends_in_aside(reading, before, verb) { return ", " }
  if starts_with_aside(reading, after, verb) { return ", " }

  is_before_verb = verb is some(at) and before.end <= at
  is_label = starts_subheading(reading, before.start)
  if is_lead_in and not runs_on and (is_label or not is_before_verb) { ": " } else { " " }
}

// As in "if it rains" and "shall, at its own cost", which need a comma after them.
fn ends_in_aside(reading: Reading, run: Span, verb: Size?) -> Bool {
  phrase = phrases(reading, run).last() else return false
  is_set_off = phrase.start > run.start
    or (verb is some(at) and phrase.end <= at)
    or reading.words[phrase.start].is_qualifier()
  is_set_off and is_adverbial(reading, phrase) and not has_obligation(within(reading.words, phrase))
}

// As in "if asked, dig", which needs a comma before it.
fn starts_with_aside(reading: Reading, run: Span, verb: Size?) -> Bool {
  phrase = phrases(reading, run).first() else return false
  is_before_verb = verb is some(at) and phrase.end <= at
  is_before_verb
    and is_adverbial(reading, phrase)
    and not has_obligation(within(reading.words, phrase))
}

fn is_function_word(word: Word) -> Bool {
  word.role is :obligation(_) | :negative | :qualifier(_)
    or word.is_in(determiners)
    or word.is_in(prepositions)
    or word.is_in(relatives)
    or word.is_in(conjunctions)
    or word.is_in(auxiliaries)
}

// "Fence" may lose its capital in the middle of a statement, but "SHALL" may not.
fn has_one_capital(source: Str, word: Word) -> Bool {
  source[word.token.start..word.token.end].char_list().count(unicode.is_upper) == 1
}

fn with_first_letter(text: Str, to_upper: Bool) -> Text {
  claim result.bytes == recased(text, to_upper)

  var rest = text
  first = rest.next_char() else return ""
  letter = if to_upper { unicode.upper_char(first) } else { unicode.lower_char(first) }
  "{letter}{rest}"
}
