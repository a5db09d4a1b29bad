// Decides whether a condition or an exception is plainly its own item's, so that the other items of
// the list need no flag. In doubt, it isn't.
import ./cues { begins_sequel, names_things }
import ./demands { is_subordinate }
import ./grammar { determiners, is_adverb, is_present_participle, prepositions, word_set }
import ./lists { is_dangling }
import ./phrases { is_adverbial, is_break, opening, party_before, phrases, starts_subject }
import ./reading { Reading }
import ./scope { Scope }
import ./subjects { predicate }
import ./tokens { Span }
import ./verbs { find_verb, is_elliptical }

// `at` is the limit's first word.
pub fn is_own_limit(reading: Reading, scopes: [Scope], at: Size) -> Bool {
  scope = scopes.first_where(each => each.demand.span.has(at)) else return false
  if at < scope.demand.head { return precedes_head(reading, scope, at) }

  after = predicate(reading, scope.demand, scope.subject)
  front = Span { start: min(after.start, at), end: at }
  rest = Span { start: at, end: after.end }
  verb = find_verb(reading, front)
    else return awaits_verb(reading, front, rest) or is_closed_before_verb(reading, rest)

  // With a series in it, a limit at the front of a demand may have been left in the one before.
  // That happens to "and, except in May, June and July, it shall".
  before = if reading.key(at - 1) == "," { at - 1 } else { at }
  begins_next = (reading.key(before - 1) == "and" or party_before(reading, before) == verb)
    and reading.key(rest.end) == ","
    and scopes.any(next => next.demand.span.start == rest.end + 1)
  begins_next or interrupts_verb(reading, verb, rest)
}

// As in "the Contractor, unless told, shall dig", but not "dig, unless the Employer shall object".
fn precedes_head(reading: Reading, scope: Scope, at: Size) -> Bool {
  head = scope.demand.head
  rest = Span { start: at, end: head + 1 }
  not is_subordinate(reading, head)
    and phrases(reading, Span { start: scope.demand.span.start, end: at }).all(
      phrase => is_adverbial(reading, phrase)
        or scope.subject?.end == phrase.end
        or party_before(reading, phrase.end) == phrase.start
    )
    and ((scope.subject is some(subject) and subject.start > at)
      or find_resumption(reading, rest, start => start == head) is not none)
}

// Whether the verb must be still to come, as after "shall: at night,". It needn't be after "is
// prohibited: at night," or "shall: at night dig,". Here and below, `rest` runs from the limit's
// first word to the end of its demand.
fn awaits_verb(reading: Reading, front: Span, rest: Span) -> Bool {
  reading.key(front.start - 1) is "shall" | "must" | "may" | "will" | "to" | "not"
    and not phrases(reading, front).any(phrase => may_hide_verb(reading, phrase))
    and (front.is_empty() or find_verb(reading, rest) is not none)
}

// With no comma before it, a verb comes straight after the word that ends a phrase such as "at
// night". "Lighting," only looks like such a phrase.
fn may_hide_verb(reading: Reading, phrase: Span) -> Bool {
  var follows_full_word = false
  for word in reading.words[phrase.start..phrase.end] {
    if is_adverb(word.key()) or word.key() == "own" or word.role is :inside { continue }

    is_full_word = word.role is :plain | :party(_)
      and not word.is_in(prepositions)
      and not word.is_in(determiners)
      and word.key() is not "is" | "are"
    if is_full_word and follows_full_word { return true }
    follows_full_word = is_full_word
  }

  is_present_participle(reading.key(opening(reading, phrase)))
}

fn is_closed_before_verb(reading: Reading, rest: Span) -> Bool {
  start = find_resumption(
    reading,
    rest,
    at => reading.words[at].role is :negative or determiners.has(reading.key(at + 1)),
  ) else return false
  verb = find_verb(reading, Span { ..rest, start }) else return false
  not starts_subject(reading, verb) and not is_present_participle(reading.key(verb))
}

// As the condition does in "submit, if asked, a programme".
fn interrupts_verb(reading: Reading, verb: Size, rest: Span) -> Bool {
  if reading.words[rest.start].role != :qualifier(:condition) { return false }

  joint = reading.words[..rest.start].find_last_where(
    word => word.key() != "but" and not is_adverb(word.key())
  ) else return false
  previous = Size.of(if reading.key(joint) == "," { joint - 1 } else { joint }) else return false

  // In "if there is a fire, a flood or a storm", the "a" begins no object.
  article = rest.start
    + (reading.words[rest.start..].find_where(word => word.key() is "a" | "an") else rest.end)
  object = find_resumption(reading, rest, at => at == article) else return false

  // Under "shall do the following:", only its object shows that an item begins with a verb.
  previous == verb or (is_break(reading, previous) and determiners.has(reading.key(object)))
}

// A limit that ends with one of these needs nothing more.
const last_words = word_set(
  "asked requested required needed necessary applicable appropriate relevant possible practicable "
    + "otherwise"
)

// Returns where a demand goes on after the comma that closes a limit, or none if the limit may run
// to the end. A phrase may be more of a series in it, unless `is_due` says that the demand needs
// it.
fn find_resumption(reading: Reading, rest: Span, is_due: fn(Size) -> Bool) -> Size? {
  pieces = phrases(reading, rest)
  first = try pieces.first()
  is_whole =
    last_words.has(reading.key(first.end - 1)) and not is_elliptical(reading.key(first.end + 1))
  series_end = if names_things(reading.words, rest.start) {
    rest.end
  } else if is_whole {
    first.end
  } else {
    pieces[1..].first_where(each => is_joined(reading, each))?.end else first.end
  }

  var needs_more = is_dangling(reading, first)
  for phrase in pieces[1..] {
    at = phrase.start
    if reading.key(at) is "which" | "who" | "or" or begins_sequel(reading.words, at) { continue }

    // As in "unless the site manager, acting reasonably, consents".
    if is_adverbial(reading, phrase)
        and (needs_more or (is_present_participle(reading.key(at)) and not is_whole)) {
      needs_more = true
    } else if needs_more {
      needs_more = false
    } else if at >= series_end or is_due(at) {
      return at
    }
  }

  none
}

fn is_joined(reading: Reading, phrase: Span) -> Bool {
  reading.words[phrase.start..phrase.end].any(word => word.key() is "and" | "or" | "and/or")
}
