// Finds the subject of a demand.
import ./demands { Demand }
import ./grammar {
  auxiliaries, conjunctions, determiners, prepositions, pronouns, relatives, word_set,
}
import ./phrases {
  is_adverbial, is_conjunction, is_one_noun_phrase, opening, party_before, phrases, starts_subject,
}
import ./reading { Reading }
import ./tokens { Span }
import ./words { Word, role_at }

// Returns none for "and shall sweep", which shares the subject of the demand before it.
pub fn find_subject(reading: Reading, demand: Demand) -> Span? {
  candidates = phrases(reading, Span { start: demand.span.start, end: demand.head })
  if candidates.last() is some(front)
      and inverted_subject(reading, demand, front) is some(subject) {
    return subject
  }

  for at, phrase in reverse candidates {
    is_last = reading.key(phrase.end) != ","
    trailing = if is_last { trailing_subject(reading, phrase) } else { none }
    if late_denial(reading, phrase, has_rival: trailing is not none) is some(start)
        and (is_last or not describes_setting(reading, demand, phrase)) {
      return Span { start, end: phrase.end }
    }

    if trailing is some(subject) { return subject }
    if is_adverbial(reading, phrase) { continue }
    if at > 0 and only_labels(reading, candidates[..at], phrase) { continue }
    if not is_last and at > 0 and is_remark_on(reading, candidates[at - 1], phrase) { continue }

    // "The Contractor, the Engineer and the Employer" has a comma inside it.
    var start = opening(reading, phrase)
    is_series =
      reading.words[phrase.start..phrase.end].any(word => word.key() is "and" | "or" | "nor")
    for earlier in reverse candidates[..at] {
      if not is_series or party_before(reading, earlier.end) != earlier.start { break }
      start = earlier.start
    }

    denial = earlier_denial(reading, candidates[..at], Span { start, end: phrase.end }, demand)
    return Span { start: denial else start, end: phrase.end }
  }

  none
}

// Whether a phrase is a subheading such as "Site works", below a lead-in that has the subject.
fn only_labels(reading: Reading, earlier: [Span], phrase: Span) -> Bool {
  if not reading.places[phrase.start].passage.is_subheading
      or is_denial(reading.words[phrase.start])
      or party_before(reading, phrase.end) is not none {
    return false
  }

  lead = earlier.last_where(other => not reading.places[other.start].passage.is_subheading)
    else return false
  is_denial(reading.words[lead.start]) or party_before(reading, lead.end) is not none
}

// As in "the Contractor, not the Employer," where the second phrase doesn't add to a series.
fn is_remark_on(reading: Reading, party: Span, phrase: Span) -> Bool {
  party_before(reading, party.end) == party.start
    and party_before(reading, phrase.end) != phrase.start
    and not reading.words[phrase.start..phrase.end].any(word => word.key() is "and" | "or" | "nor")
}

fn is_denial(word: Word) -> Bool {
  word.role is :negative and word.key() is not "not" | "never" | "nor"
}

// Whether a phrase with a comma after it only says when or where. "On Sundays no worker, if tired,
// may" needs its subject, but "shall dig and, if he raises no objection, shall fill" has one.
fn describes_setting(reading: Reading, demand: Demand, phrase: Span) -> Bool {
  is_adverbial(reading, phrase)
    and (demand.span.start > 0
      or phrase.end + 1 == demand.head
      or reading.key(phrase.start - 1) == ",")
}

// Returns where a negative subject starts, if `rest` is only its end: the last of a series, as in
// "no person, firm or company", a remark on it, or an item of "none of these:".
fn earlier_denial(reading: Reading, earlier: [Span], rest: Span, demand: Demand) -> Size? {
  joined = reading.words[max(rest.start - 1, 0)..rest.end]
  is_choice = joined.any(word => word.key() == "nor")
    or (joined.any(word => word.key() is "or" | "and/or")
      and not determiners.has(reading.key(rest.start)))
  is_series = is_choice or joined[1..].any(word => word.key() == "and")
  is_remark = rest.end + 1 == demand.head and not starts_subject(reading, rest.start)
  is_item = reading.depth(rest.start) > reading.depth(demand.head)
  if not (is_series or is_remark or is_item) { return none }

  for phrase in reverse earlier {
    if reading.depth(phrase.start) < reading.depth(demand.head) { break }
    start = opening(reading, phrase)
    if start < phrase.end and is_denial(reading.words[start]) {
      is_subject = is_one_noun_phrase(reading, Span { start, end: phrase.end })
        and reading.key(start + 1) != "matter"
      return if is_subject { start } else { none }
    }

    // "If he raises no objection, plant and labour may" has no negative subject.
    if (is_choice or not is_series) and late_denial(reading, phrase, has_rival: false) is some(at) {
      return at
    }
  }

  none
}

// Returns where "no work" starts in "on Sundays no work". It isn't the subject in "if no notice
// comes", "at no cost" or "if there is no notice". `has_rival` says that a party ends the phrase.
fn late_denial(reading: Reading, phrase: Span, has_rival: Bool) -> Size? {
  at = phrase.start + try reading.words[phrase.start..phrase.end].find_last_where(is_denial)
  if at == phrase.start or reading.places[at].is_aside { return none }

  before = reading.words[at - 1]
  is_placed = if is_adverbial(reading, phrase) {
    not (before.is_in(prepositions) or before.is_in(auxiliaries) or before.is_qualifier())
      and not before.is_in(conjunctions)
      and before.key() != "that"
  } else {
    // As in "accepts that no work", but not "who finds that no plan exists" or "that no longer".
    reading.words[phrase.start..at].find_where(word => word.is_in(relatives))
        == at - 1 - phrase.start
      and before.key() == "that"
      and reading.key(at + 1) != "longer"
  }

  clause =
    reading.words[at..phrase.end].find_where(word => word.is_in(relatives) or word.is_qualifier())
  end = if clause is some(offset) and not has_rival { at + offset } else { phrase.end }
  if is_placed and is_one_noun_phrase(reading, Span { start: at, end }) { at } else { none }
}

// As in "at no time shall the Contractor" and "nor may it".
fn inverted_subject(reading: Reading, demand: Demand, front: Span) -> Span? {
  start = demand.after_head(reading).start
  is_negative = reading.words[front.start..front.end].any(word => word.role is :negative)
  if not is_negative or not (reading.key(front.end - 1) == "nor" or is_adverbial(reading, front)) {
    return none
  }

  if start >= demand.span.end { return none }
  if pronouns.has(reading.key(start)) { return Span { start, end: start + 1 } }

  name = if determiners.has(reading.key(start)) { start + 1 } else { start }
  if role_at(reading.words, name) is not some(:party(_)) { return none }
  Span { start, end: min(name + reading.words[name].size, demand.span.end) }
}

// As in "on completion the Contractor" and "it is agreed that the Engineer", where no comma shows
// where the subject starts. In "on receipt of notice from the Engineer", the party isn't a subject.
fn trailing_subject(reading: Reading, phrase: Span) -> Span? {
  is_pronoun = pronouns.has(reading.key(phrase.end - 1))
  start = if is_pronoun { phrase.end - 1 } else { try party_before(reading, phrase.end) }
  if start <= phrase.start
      or prepositions.has(reading.key(start - 1))
      or is_conjunction(reading, start - 1) {
    return none
  }

  if not is_adverbial(reading, phrase) and reading.key(start - 1) != "that" { return none }

  // In "on arrival anyone visiting the Engineer", the party is only the end of the subject.
  person = if reading.key(start - 2) == "who" {
    start - 3
  } else if reading.key(start - 1).ends_with("ing") {
    start - 2
  } else {
    return Span { start, end: phrase.end }
  }

  is_person = person >= phrase.start and persons.has(reading.key(person))
  Span { start: if is_person { person } else { start }, end: phrase.end }
}

const persons = word_set("anyone anybody everyone everybody someone person persons those")

// Returns what follows the obligation word, and the subject too if that comes after it.
pub fn predicate(reading: Reading, demand: Demand, subject: Span?) -> Span {
  after = demand.after_head(reading)
  if subject is some(inverted) and inverted.start > demand.head {
    Span { ..after, start: inverted.end }
  } else {
    after
  }
}
