// Decides who must act, or why that's unclear.
import ./demands { Demand }
import ./grammar { determiners, is_adverb, prepositions, pronouns, relatives, word_set }
import ./phrases { is_conjunction, is_in_subheading, is_separator, party_before }
import ./reading { Reading }
import ./subjects { predicate }
import ./tokens { Span }
import ./verbs { find_verb_past_subheadings }
import ./words { Word }

pub type Parties = List<Text> where it.size > 0

pub table Obscurity | reason: Str {
  missing           | "the sentence has no subject"
  pronoun           | "the subject is a pronoun"
  passive           | "the sentence is passive, and doesn't say by whom"
  unlisted          | "the subject isn't a listed party"
  either            | "the duty falls on one party or another"
}

pub type Actor = named(Parties) | unclear(Obscurity)

pub fn actor_of(reading: Reading, demand: Demand, subject: Span?, is_duty: Bool) -> Actor {
  after = predicate(reading, demand, subject)
  if passive_participle(reading, after) is some(participle) {
    agent = find_agent(reading, Span { start: participle + 1, end: after.end })
      else return :unclear(:passive)
    actor = named_in(reading, agent, is_duty) else return :unclear(:passive)
    return if has_other_party(reading, subject, actor) { :unclear(:either) } else { actor }
  }

  span = subject else return :unclear(:missing)
  is_pronoun = span.end == span.start + 1 and reading.words[span.start].is_in(pronouns)
  named_in(reading, span, is_duty) else :unclear(if is_pronoun { :pronoun } else { :unlisted })
}

// Either party may have to act in "the Contractor shall be guided by the Engineer".
fn has_other_party(reading: Reading, subject: Span?, agent: Actor) -> Bool {
  some(:named(parties)) =
    named_in(reading, subject else return false, is_duty: false) else return false
  agent != :named(parties)
}

// These leave a party the same party. "The Roofing Contractor" may be another.
const modifiers =
  word_set("successful unsuccessful appointed selected preferred relevant said other")

// Reads "the Contractor and each Subcontractor". Returns none unless they're all listed parties.
fn named_in(reading: Reading, span: Span, is_duty: Bool) -> Actor? {
  var names = List<Text>(), is_choice = false, needs_party = true, at = span.start
  while at < span.end {
    word = reading.words[at]
    if word.role is :party(name) and needs_party {
      names.push_unique(name)
      needs_party = false
      at += word.size
      continue
    }

    if word.key() is "\"" | "'" {
      // A defined term may keep its quotation marks.
    } else if needs_party {
      if not word.is_in(determiners)
          and not word.is_in(modifiers)
          and not is_conjunction(reading, at) {
        return none
      }
    } else if is_conjunction(reading, at)
        or (word.key() == ","
          and reading.words[at + 1..span.end].first_items(2).any(next => next.role is :party(_))) {
      needs_party = true
      if word.key() is "or" | "and/or" { is_choice = true }
    } else if describes_party(word) {
      break
    } else {
      return none
    }

    at += 1
  }

  if needs_party { return none }
  if is_duty and is_choice and names.size > 1 {
    :unclear(:either)
  } else {
    :named(try Parties.of(names))
  }
}

// As in "a Tenderer who withdraws". "Contractor vehicles" aren't the Contractor.
fn describes_party(word: Word) -> Bool {
  not word.token.is_word
    or word.is_qualifier()
    or word.is_in(relatives)
    or word.is_in(prepositions)
    or is_adverb(word.key())
    or (not word.token.is_capitalized and (is_past_participle(word) or word.key().ends_with("ing")))
}

const irregular_participles = word_set(
  "made paid laid kept given taken sent built done held worn drawn shown written borne met set put "
    + "cut left told brought chosen driven hung lit sold spent thrown withdrawn undertaken burnt dug read"
)

fn is_past_participle(word: Word) -> Bool {
  word.key().ends_with("ed") or word.is_in(irregular_participles)
}

// "Shall be insured" is up to the subject, though it looks like "shall be paid".
const states = word_set(
  "required obliged entitled permitted allowed registered certified accredited qualified insured "
    + "licensed experienced represented prepared"
)

fn passive_participle(reading: Reading, after_head: Span) -> Size? {
  verb = try find_verb_past_subheadings(reading, after_head)
  if reading.key(verb) != "be" { return none }

  for at in verb + 1..after_head.end {
    word = reading.words[at]
    if is_separator(reading, at) or is_adverb(word.key()) or is_in_subheading(reading, at) {
      continue
    }

    has_agent = reading.key(at + 1) == "by" and word.key() != "represented"
    return if is_past_participle(word) and (has_agent or not word.is_in(states)) {
      at
    } else {
      none
    }
  }

  none
}

// The Engineer doesn't act in "shall be taken to a tip approved by the Engineer".
fn find_agent(reading: Reading, span: Span) -> Span? {
  for at in span.start..span.end {
    word = reading.words[at]
    is_second_verb = is_past_participle(word) and reading.key(at - 1) is not "and" | "or" | ","
    if is_second_verb or word.is_qualifier() or word.is_in(relatives) { return none }
    if word.key() == "by"
        and reading.words[at + 1..span.end].first_items(2).any(next => next.role is :party(_)) {
      is_anothers = has_own_object(reading, Span { ..span, end: at })
      return if is_anothers { none } else { Span { start: at + 1, end: span.end } }
    }
  }

  none
}

// Whether the words between a verb and "by" are like "for approval", which that "by" may be about.
// "Paid for" and "sent to the Engineer" aren't.
fn has_own_object(reading: Reading, between: Span) -> Bool {
  text = reading.words[between.start..between.end]
  link = text.find_where(word => word.key() is "for" | "to" | "of" and word.role is not :inside)
    else return false
  last = text.find_last_where(word => word.token.is_word) else return false
  last > link and party_before(reading, between.start + last + 1) != between.start + link + 1
}
