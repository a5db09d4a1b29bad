// Decides whether a demand is a duty, a prohibition or a permission.
import ./demands { Demand }
import ./grammar { auxiliaries, pronouns, word_set }
import ./phrases { phrases }
import ./reading { Reading }
import ./subjects { find_verb, predicate }
import ./tokens { Span }
import ./vocabulary { Kind }

// `negatives` counts those that apply to the obligation word itself.
pub data Force { kind: Kind, negatives: Size }

// What a demand's words say, before they're weighed.
data Evidence {
  listed: Kind,             // The kind that the user's list gives the obligation word.
  is_negated_inside: Bool,  // As in "is not required to".
  other_negatives: Size,
  names_burden: Bool,  // It speaks of being required or liable.
}

// Two negatives don't cancel. Drafters use them for emphasis, and the entry is flagged.
fn weigh(evidence: Evidence) -> Force {
  spec is_negated = evidence.is_negated_inside or evidence.other_negatives > 0
  claim if not is_negated and not evidence.names_burden { result.kind == evidence.listed }

  // What a tender forbids is never demanded, and only a release turns it into a permission.
  claim if is_negated or evidence.listed is :prohibition { result.kind is not :duty }
  claim if is_negated and evidence.listed is not :prohibition and not evidence.names_burden {
    result.kind is :prohibition
  }

  is_ban = evidence.listed is :prohibition
  if is_ban and evidence.is_negated_inside and evidence.other_negatives == 0 {
    return Force { kind: :permission, negatives: 1 }  // "is not prohibited from"
  }

  negatives = evidence.other_negatives + if is_ban or evidence.is_negated_inside { 1 } else { 0 }
  if negatives == 0 { return Force { kind: evidence.listed, negatives } }
  is_release = negatives == 1 and evidence.names_burden
  Force { kind: if is_release { :permission } else { :prohibition }, negatives }
}

const burdens = word_set(
  "required obliged obligated bound expected liable responsible obligation duty liability responsibility"
)

// `subject` may have been lent by an earlier demand.
pub fn force_of(reading: Reading, demand: Demand, subject: Span?) -> Force {
  :obligation(listed) = reading.words[demand.head].role else panic("a head is an obligation word")
  head = reading.words[demand.head..demand.after_head(reading).start]
  after = predicate(reading, demand, subject)

  verb = find_verb(reading, after)
  is_subject_negative = subject is some(span) and reading.words[span.start].role is :negative
  has_negative_verb = verb is some(at) and is_negative_verb(reading, at)

  // "Workers shall not be required to stay" forbids something, and releases no party.
  is_person = subject is some(span)
    and reading.words[span.start..span.end].any(
      word => word.role is :party(_) or word.is_in(pronouns)
    )

  // A list that has "prohibition: is not permitted to" has already counted that "not".
  is_negated_inside = reading.words[demand.head].has_inserted_negative
    or (listed is :duty and head.any(word => word.key() is "not" | "never"))
  before_head = negatives_in_front(reading, Span { start: demand.span.start, end: demand.head })
    + if is_subject_negative { 1 } else { 0 }
  after_head = negatives_before_verb(reading, Span { start: after.start, end: verb else after.end })
    + if has_negative_verb { 1 } else { 0 }

  // "Is not required to paint" is a release, but "is required to: not paint" is a ban.
  names_burden = (after_head == 0 and head.any(word => word.is_in(burdens)))
    or (is_person and verb is some(at) and is_burden(reading, at))
  weigh(Evidence {
    listed,
    is_negated_inside,
    other_negatives: before_head + after_head,
    names_burden,
  })
}

// "At no time" forbids something, but "at no cost" doesn't.
const occasions =
  word_set("time circumstances circumstance event account case way point stage means reason")

fn is_emphatic(reading: Reading, at: Size) -> Bool {
  reading.words[at].role is :negative
    and reading.key(at) == "no"
    and occasions.has(reading.key(at + 1))
}

fn negatives_in_front(reading: Reading, front: Span) -> Size {
  var count = 0
  for at in front.start..front.end {
    is_nor = at == front.start and reading.key(at) == "nor" and at + 1 == front.end
    if is_nor or is_emphatic(reading, at) { count += 1 }
  }

  count
}

// The "not" in "shall, if it is not raining, paint" belongs to the condition.
fn negatives_before_verb(reading: Reading, span: Span) -> Size {
  var count = 0
  for phrase in phrases(reading, span) {
    var is_qualified = false
    for at in phrase.start..phrase.end {
      word = reading.words[at]
      if word.is_qualifier() { is_qualified = true }
      if word.role is not :negative or reading.places[at].is_aside { continue }

      // With no comma, as in "shall if it rains not paint", only the word before it can tell.
      runs_on = phrase.end == span.end
        and reading.key(phrase.end) != ","
        and not auxiliaries.has(reading.key(at - 1))
        and not reading.words[at - 1].is_qualifier()
      is_negating = word.key() is "not" | "never" | "neither" or is_emphatic(reading, at)
      if is_negating and (runs_on or not is_qualified) { count += 1 }
    }
  }

  count
}

// As in "burn no waste", "do none of the following" and "refrain from". "Ensure no waste is
// burned" is a duty.
fn is_negative_verb(reading: Reading, verb: Size) -> Bool {
  if reading.key(verb) is "refrain" | "abstain" { return true }
  object = if reading.key(verb + 1) == ":" { verb + 2 } else { verb + 1 }
  reading.key(verb) is not "ensure" | "confirm" | "check" | "certify" | "warrant"
    and reading.words.get(object) is some(word)
    and word.role is :negative
    and word.key() != "nor"
}

// As in "be required to", "have to" and "have no duty".
fn is_burden(reading: Reading, verb: Size) -> Bool {
  if reading.key(verb) is not "be" | "have" | "bear" { return false }
  reading.key(verb + 1) == "to"
    or reading.words[verb + 1..].first_items(2).any(word => word.is_in(burdens))
}
