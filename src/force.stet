// Decides whether a demand is a duty, a prohibition or a permission.
import ./demands { Demand }
import ./grammar {
  auxiliaries, conjunctions, is_adverb, prepositions, pronouns, relatives, word_set,
}
import ./occasions { occasions }
import ./phrases { opens_with_not, past_subheadings, phrases, starts_subheading }
import ./reading { Reading }
import ./subjects { predicate }
import ./tokens { Span }
import ./verbs { find_verb_or_release, is_release_verb }
import ./vocabulary { Kind }
import ./words { Word }

// `negatives` counts those that apply to the obligation word itself.
pub data Force { kind: Kind, negatives: Size }

// What a demand's words say, before they're weighed.
data Evidence {
  listed: Kind,             // The kind that the user's list gives the obligation word.
  is_negated_inside: Bool,  // As in "is not required to".
  other_negatives: Size,
  is_passive: Bool,    // As "is prohibited from" is, and "shall refrain from" isn't.
  names_burden: Bool,  // It speaks of being required or liable.
}

// Two negatives don't cancel. Drafters use them for emphasis, and the entry is flagged.
fn weigh(evidence: Evidence) -> Force {
  spec count = evidence.other_negatives + if evidence.is_negated_inside { 1 } else { 0 }
  claim if count == 0 { result.kind == evidence.listed }

  // What a tender forbids is never demanded, and two negatives never allow anything.
  claim if count > 0 { result.kind is not :duty }
  claim if count > 1 { result.kind is :prohibition and result.negatives > 1 }

  // One negative makes a permission only as "is not prohibited" and "is not required" do.
  claim if count == 1 {
    (result.kind is :permission)
      == if evidence.listed is :prohibition {
        evidence.is_negated_inside and evidence.is_passive
      } else {
        evidence.names_burden
      }
  }

  is_ban = evidence.listed is :prohibition
  stated = evidence.other_negatives + if evidence.is_negated_inside { 1 } else { 0 }
  is_release = if is_ban {
    evidence.is_negated_inside and evidence.is_passive
  } else {
    evidence.names_burden
  }

  if stated == 1 and is_release { return Force { kind: :permission, negatives: 1 } }

  negatives = stated + if is_ban { 1 } else { 0 }
  Force { kind: if negatives == 0 { evidence.listed } else { :prohibition }, negatives }
}

// Only another person can impose these, so no tender can forbid a party to be "required".
const compulsions = word_set("required obliged obligated expected")

const burdens =
  compulsions.union(word_set("bound liable responsible obligation duty liability responsibility"))

// `subject` may have been lent by an earlier demand.
pub fn force_of(reading: Reading, demand: Demand, subject: Span?) -> Force {
  spec role = reading.words[demand.head].role
  spec is_listed_ban = role is :obligation(:prohibition)

  // "Is prohibited from" is a prohibition, unless a negative has been put inside it.
  claim if is_listed_ban and not reading.words[demand.head].has_inserted_negative {
    result.kind is :prohibition
  }

  // "Shall not dig", "shall: (a) never dig" and "nobody may dig" are prohibitions. If they speak of
  // a burden they may be releases, but they're never duties.
  claim if opens_with_not(reading, predicate(reading, demand, subject))
      or has_negative_subject(reading, subject) {
    result.kind is :prohibition
      or (result.kind is :permission and speaks_of_burden(reading, demand))
  }

  :obligation(listed) = reading.words[demand.head].role else panic("a head is an obligation word")
  head = reading.words[demand.head..demand.after_head(reading).start]
  keys = head_keys(reading, demand)
  after = predicate(reading, demand, subject)

  Action { verb, negatives_before } = find_action(reading, after)
  is_subject_negative = subject is some(span) and reading.words[span.start].role is :negative
  has_negative_verb = if verb is some(at) {
    is_negative_verb(reading, Span { start: at, end: after.end })
  } else {
    hides_negative_verb(reading, after)
  }

  // "Workers shall not be required to stay" forbids something, and releases no party.
  is_person = subject is some(span)
    and reading.words[span.start..span.end].any(
      word => word.role is :party(_) or word.is_in(pronouns)
    )

  // A list that has "prohibition: is not permitted to" has already counted that "not".
  has_negative = reading.words[demand.head].has_inserted_negative
    or (listed is :duty and keys.any(key => key is "not" | "never") and not keys.has("only"))

  // The "not" of "is required not to" belongs to the verb, and "is permitted not to" bans nothing.
  second = keys[1..].first_where(key => not is_adverb(key) and key != "and")
  is_late = has_negative and second is not some("not" | "never" | "no")
  is_negated_inside = has_negative and not is_late
  before_head = negatives_in_front(reading, demand, subject)
    + if is_subject_negative { 1 } else { 0 }
  after_head = negatives_before
    + (if has_negative_verb { 1 } else { 0 })
    + if is_late and listed is not :permission { 1 } else { 0 }

  // "Is not required to paint" is a release, but "is required to: not paint" is a ban.
  names_burden = (after_head == 0 and head.any(word => word.is_in(burdens)))
    or (is_person and verb is some(at) and is_burden(reading, keys, at))
  weigh(Evidence {
    listed,
    is_negated_inside,
    other_negatives: before_head + after_head,
    is_passive: head.any(word => word.key() is "is" | "are" | "be"),
    names_burden,
  })
}

// Returns the words of a demand's listed phrase, with "not" in place of one such as "in no way".
fn head_keys(reading: Reading, demand: Demand) -> List<Str> {
  var keys: List<Str> = [reading.key(demand.head)], at = demand.head + 1
  while at < demand.after_head(reading).start {
    if reading.occasion(at) is some(occasion) {
      if occasion.is_negative { keys.push("not") }
      at = occasion.end
    } else {
      keys.push(reading.key(at))
      at += 1
    }
  }

  keys
}

// What a demand tells its subject to do, and how many negatives come before that.
data Action { verb: Size?, negatives_before: Size }

fn find_action(reading: Reading, after: Span) -> Action {
  claim if opens_with_not(reading, after) { result.negatives_before > 0 }
  claim if result.verb is some(verb) { after.has(verb) }

  // A subheading such as "Site works" isn't the verb, though "Be liable for" and "Refrain from"
  // are.
  var action = first_action(reading, after)
  while action.verb is some(verb) and reading.places[verb].passage.is_subheading {
    size = reading.places[verb..after.end].find_where(place => not place.passage.is_subheading)
      else break
    item = first_action(reading, Span { start: verb + size, end: after.end })
    is_ban =
      item.negatives_before == 0 and is_negative_verb(reading, Span { start: verb, end: after.end })
    if is_ban or is_release_verb(reading.words[verb]) { break }
    action = Action { ..item, negatives_before: action.negatives_before + item.negatives_before }
  }

  action
}

fn first_action(reading: Reading, span: Span) -> Action {
  claim if opens_with_not(reading, span) { result.negatives_before > 0 }
  claim if result.verb is some(verb) { span.has(verb) }

  verb = find_verb_or_release(reading, span)
  Action {
    verb,
    negatives_before: negatives_before_verb(reading, Span { ..span, end: verb else span.end }),
  }
}

spec fn has_negative_subject(reading: Reading, subject: Span?) -> Bool {
  subject is some(span)
    and span.start < reading.size()
    and reading.words[span.start].role is :negative
}

// As "is required to", "be liable", "have no duty", "have to" and "be under any obligation" do.
spec fn speaks_of_burden(reading: Reading, demand: Demand) -> Bool {
  (any at in demand.head..demand.after_head(reading).start { burdens.has(reading.key(at)) })
    or any at in demand.head..demand.span.end { bears_burden(reading, at) }
}

spec fn bears_burden(reading: Reading, verb: Int) -> Bool {
  reading.key(verb) is "be" | "have" | "bear"
    and (reading.key(verb + 1) == "to" or any at in verb + 1..reach_end(reading, verb) {
      is_within_reach(reading, verb, at) and burdens.has(reading.key(at))
    })
}

// A burden is within twelve words of its verb, not counting a subheading after "be:".
spec fn reach_end(reading: Reading, verb: Int) -> Int {
  if Size.of(verb + 2) is some(start) { past_subheadings(reading, start) + 11 } else { verb + 13 }
}

// Only a phrase such as ", in any way whatsoever," or "under any" puts a burden further off.
spec fn is_within_reach(reading: Reading, verb: Int, at: Int) -> Bool {
  at <= verb + 2
    or reading.key(verb + 1) is "," | ":" | "not" | "under"
    or prepositions.has(reading.key(verb + 1))
}

pub fn is_emphatic(reading: Reading, at: Size) -> Bool {
  reading.words[at].role is :negative
    and reading.key(at) == "no"
    and occasions.has(reading.key(at + 1))
}

// As the "no" at `at` does in "in no event later than", which denies no more than "not later than".
fn sets_limit(reading: Reading, at: Size) -> Bool {
  at > 0 and reading.occasion(at - 1)?.is_limit == true
}

// Counts those before the obligation word, apart from one that begins the subject. The "no" of "if
// the road is no longer open" belongs to the condition.
fn negatives_in_front(reading: Reading, demand: Demand, subject: Span?) -> Size {
  var count = 0
  for phrase in phrases(reading, Span { start: demand.span.start, end: demand.head }) {
    var is_in_clause = false
    for at in phrase.start..phrase.end {
      word = reading.words[at]
      if word.is_qualifier() or word.is_in(relatives) { is_in_clause = true }
      if word.role is not :negative or at == subject?.start { continue }

      is_ban = if is_emphatic(reading, at) {
        is_whole = at == phrase.start
          or (prepositions.has(reading.key(at - 1)) and not auxiliaries.has(reading.key(at - 2)))
        precedes_subject = subject is some(span) and at < span.start < demand.head
        is_remark =
          sets_limit(reading, at) and reading.key(phrase.end) == "," and phrase.end > at + 2
        at + 2 == demand.head
          or (is_whole and not is_remark and not (is_in_clause and precedes_subject))
      } else {
        word.key() is "nor" | "never" and at + 1 == demand.head
      }

      if is_ban { count += 1 }
    }
  }

  count
}

// The "not" in "shall, if it is not raining, paint" belongs to the condition.
fn negatives_before_verb(reading: Reading, span: Span) -> Size {
  claim if opens_with_not(reading, span) { result > 0 }

  var count = 0
  for index, phrase in phrases(reading, span) {
    var is_qualified = false
    for at in phrase.start..phrase.end {
      invariant if opens_with_not(reading, span) and (index > 0 or at > phrase.start) { count > 0 }
      invariant if at == phrase.start { not is_qualified }

      word = reading.words[at]
      if word.is_qualifier() { is_qualified = true }
      if word.role is not :negative or reading.places[at].is_aside { continue }
      if at > phrase.start and begins_description(reading, at) { continue }

      // With no comma, as in "shall if it rains not paint", only the word before it can tell.
      runs_on = phrase.end == span.end
        and reading.key(phrase.end) != ","
        and not auxiliaries.has(reading.key(at - 1))
        and not reading.words[at - 1].is_qualifier()
      is_negating = word.key() is "not" | "never" | "neither" | "nowhere"
        or (is_emphatic(reading, at) and not sets_limit(reading, at))
      if is_negating and (runs_on or not is_qualified) { count += 1 }
    }
  }

  count
}

// As the negative does in "areas not fenced", "work not yet done" and "ice is not cleared".
fn begins_description(reading: Reading, at: Size) -> Bool {
  next = reading.key(at + 1)
  if reading.key(at - 1) == "be" { return false }
  auxiliaries.has(reading.key(at - 1))
    or next is "yet" | "being"
    or (next.ends_with("ed")
      and not next.ends_with("eed")
      and next is not "shed" | "shred" | "embed")
}

// "Ensure no waste is burned" is a duty.
const assurances = word_set("ensure confirm check certify warrant")
const particles = word_set(": out up off down away back forward")

// As in "burn no waste", "carry out none of these", "dig at no time", "refrain from" and "be
// forbidden". `rest` starts at the verb.
fn is_negative_verb(reading: Reading, rest: Span) -> Bool {
  verb = rest.start
  if reading.key(verb) is "refrain" | "abstain" { return true }
  if reading.key(verb) == "be" and is_forbidden(reading, verb + 1) { return true }

  if assurances.has(reading.key(verb)) { return false }

  var object = verb + 1
  while particles.has(reading.key(object)) { object += 1 }
  if object < reading.size()
      and starts_subheading(reading, object)
      and reading.words[object].role is not :negative {
    object = past_subheadings(reading, object)
  }

  if reading.words.get(object) is some(word) and word.role is :negative and word.key() != "nor" {
    return true
  }

  // "Be under no obligation" says what "have no obligation" does.
  if reading.key(verb) == "be"
      and reading.key(object) == "under"
      and reading.key(object + 1) == "no"
      and find_burden(reading, verb) is not none {
    return true
  }

  for at in verb + 1..rest.end {
    if reading.occasion(at) is some(occasion) and occasion.is_negative {
      if occasion.is_limit { return false }

      // After an object, "in no way damaged" describes that.
      next = reading.words[..rest.end].get(occasion.end) else return true
      if reading.key(at) == "," {
        return reading.key(occasion.end - 1) == "," or not next.token.is_word
      }

      return at <= object
        or reading.key(occasion.end - 1) is "," | "whatsoever"
        or ends_own_words(next)
        or next.is_in(prepositions)
    }

    if ends_own_words(reading.words[at]) { break }
  }

  false
}

// Whether a negative after this word would belong to some other verb.
fn ends_own_words(word: Word) -> Bool {
  not word.token.is_word
    or word.is_qualifier()
    or word.is_in(relatives)
    or word.is_in(conjunctions)
    or word.is_in(assurances)
}

// Enough for "at all times use no".
const max_words_to_object = 5

// In "shall at night use no breaker", no comma shows where the verb is.
fn hides_negative_verb(reading: Reading, after: Span) -> Bool {
  phrase = phrases(reading, after).last() else return false
  for at in phrase.start..min(phrase.start + max_words_to_object, phrase.end) {
    word = reading.words[at]
    if ends_own_words(word) or word.key().ends_with("ing") { break }
    if word.role is :negative and word.key() == "no" {
      return not is_emphatic(reading, at) and not prepositions.has(reading.key(at - 1))
    }
  }

  false
}

// Windows can be "barred" too.
fn is_forbidden(reading: Reading, start: Size) -> Bool {
  at = if is_adverb(reading.key(start)) { start + 1 } else { start }
  reading.key(at) is "prohibited" | "forbidden" | "banned"
    or (reading.key(at) is "barred" | "precluded" and reading.key(at + 1) == "from")
}

// As in "be required to", "have to" and "have no duty". "Shall not be responsible for" says what
// the contract does, but "must not be responsible for" tells a party what to avoid.
fn is_burden(reading: Reading, head: [Str], verb: Size) -> Bool {
  claim if result { bears_burden(reading, verb) }

  if not is_release_verb(reading.words[verb]) { return false }

  declares = head.all(key => key is "shall" | "will" | "is" | "are" | "not" | "to")
  if reading.key(verb + 1) == "to" { return declares }

  at = find_burden(reading, verb) else return false
  declares or reading.words[at].is_in(compulsions)
}

// Returns the last word of "be held liable", "be in any way liable" or "be under any obligation".
fn find_burden(reading: Reading, verb: Size) -> Size? {
  claim if result is some(at) {
    verb < at < reach_end(reading, verb)
      and is_within_reach(reading, verb, at)
      and burdens.has(reading.key(at))
  }

  var start = reading.occasion(
    if reading.key(verb + 1) == "not" { verb + 2 } else { verb + 1 }
  )?.end else verb + 1
  if reading.key(start) == ":" and reading.key(start + 1) == "under" { start += 1 }
  if start == verb + 1 and reading.key(start) == ":" {
    item = past_subheadings(reading, verb + 2)
    if reading.key(item) == "under" or burdens.has(reading.key(item)) { start = item }
  }

  if reading.key(start) == "under" and reading.key(start + 1) is "no" | "any" | "a" | "an" {
    start += 2
  }

  at = start + try reading.words[start..].first_items(2).find_where(word => word.is_in(burdens))
  if reading.key(at - 1) is "on" | "off" or begins_compound(reading, at) { none } else { at }
}

// As "liability" does in "shall not have liability insurance below £5m".
fn begins_compound(reading: Reading, at: Size) -> Bool {
  next = reading.words.get(at + 1) else return false
  reading.key(at) is "obligation" | "duty" | "liability" | "responsibility"
    and next.token.is_word
    and next.role is :plain
    and not next.is_in(prepositions)
    and not next.is_in(conjunctions)
    and not is_adverb(next.key())
    and next.key() is not "whatsoever" | "whatever" | "hereunder" | "towards"
    and not next.key().ends_with("ing")
}
