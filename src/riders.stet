// A rider is a sentence that demands nothing itself, but limits or adds to a demand in another, as
// "This does not apply on Sundays" does.
import ./cues { begins_sequel, has_comma, has_obligation, is_mid_phrase }
import ./grammar { conjunctions, is_adverb, prepositions, word_set }
import ./references {
  ClauseRange, Names, divisions, is_item_word, joins_names, read_names, read_reference,
}
import ./vocabulary { Qualifier }
import ./words { Word, key_at }

// What a rider is about. A sentence that names clauses, but not clearly, has an empty list.
pub type Target = previous_sentence | this_clause | this_section | clauses(List<ClauseRange>)

pub data Rider {
  qualifier: Qualifier?,
  target: Target,
  says_more: Bool = false,  // The sentence has other words, which may make a demand.
}

const exemptions = word_set("exempt exempted excepted excluded exception exceptions")
const waivers = word_set("waived disapplied omitted suspended deleted")
const backward_words = word_set("this these that those such however above foregoing")

const rules = word_set(
  "requirement requirements obligation obligations restriction restrictions prohibition duty "
    + "provisions"
)

// As in "items (a) and (b) are not required".
data Ruling {
  names: Names,
  verb: Size,
  is_release: Bool,  // It says that they don't apply.
  limits: Bool,      // It says that, or that they only sometimes do.
}

// Reads a subject that's nothing but the names of clauses, and a verb that says if they apply.
fn read_ruling(words: [Word], start: Size) -> Ruling? {
  ruling_on(words, try read_names(words, start))
}

fn ruling_on(words: [Word], take names: Names) -> Ruling? {
  verb = names.end + try words[names.end..].find_where(word => not is_before_verb(word))
  helpers = words[names.end..verb]
  is_negated = helpers.any(word => word.key() is "not" | "never" | "no")

  // "Item (b) shall not be omitted" is a demand.
  is_exempt = (words[verb].is_in(exemptions) and names.has_item)
    or (words[verb].is_in(waivers) and not is_negated)
  is_release = is_exempt or is_negated
  limits = is_release
    or words[names.end..].first_items(helpers.size + 2).any(word => word.key() == "only")
    or (words.get(verb + 1) is some(next) and next.is_qualifier() and not has_obligation(helpers))
  is_verdict = if is_apply(words[verb]) {
    limits or names.has_item
  } else {
    is_exempt or (words[verb].key() is "required" | "needed" and limits)
  }

  if is_verdict and not words[verb].is_quoted {
    Ruling { names, verb, is_release, limits }
  } else {
    none
  }
}

fn is_before_verb(word: Word) -> Bool {
  word.key() is "shall" | "will" | "do" | "does" | "is" | "are" | "be" | "not" | "never" | "no"
      | "longer"
    or is_adverb(word.key())
}

fn is_apply(word: Word) -> Bool {
  word.key() is "apply" | "applies" | "applicable" and not word.is_quoted
}

// Returns where a subject starts, if its names start at `at`, as in "the provisions of clause 4".
fn subject_start(words: [Word], at: Size) -> Size {
  (words[..at].find_last_where(
    word => word.key() is not "the" | "of" | "in" | "both" | "this" and not word.is_in(rules)
  ) else -1) + 1
}

// Whether a rider's subject starts at `at`, which may be anywhere in a tender.
pub fn starts_ruling(words: [Word], at: Size) -> Bool {
  words[at].is_in(divisions) and read_ruling(words, at) is not none
}

// Whether a marker at `at` is the subject of a verb that says if it applies, and of nothing more.
pub fn is_ruling(words: [Word], at: Size) -> Bool {
  words[at].key() == "("
    and read_ruling(words, at) is some(ruling)
    and key_at(words, ruling.verb + 1) != "to"
}

// Whether what looks like a marker at `at` is part of a rider's subject.
pub fn is_in_ruling(words: [Word], at: Size) -> Bool {
  // No item begins "(a) and (b) are not required".
  is_pair = key_at(words, at + 3) is "and" | "or" | "to" and key_at(words, at + 4) == "("
  if is_pair and read_ruling(words, at) is not none { return true }

  var start = at
  while not words[start].is_in(divisions) {
    gap = words[start].token.gap
    if start == 0 or gap is :blank_line { return false }
    if gap is not :touching
        and not joins_names(words, start)
        and not joins_names(words, start - 1) {
      return false
    }

    start -= 1
  }

  // After "shall obey clause 4, and" comes a real item.
  first = subject_start(words, start)
  is_object = first > 0 and words[first - 1].token.is_word and not words[first].token.is_capitalized
  (start == at - 1 or not is_object)
    and read_ruling(words, start) is some(ruling)
    and at < ruling.names.end
}

// Reads a sentence whose subject is some clauses or items, and says when they apply. Any list that
// it has comes after its first `lead` words.
pub fn read_named_rider(sentence: [Word], lead: Size) -> Rider? {
  text = sentence[..lead]
  var rulings = List<Ruling>(), says_more = false, is_clear = true, done = 0, skipped = 0
  for at in 0..text.size {
    if at < max(done, skipped) { continue }
    names = read_names(text, at) else continue
    ruling = ruling_on(text, names) else {
      skipped = names.end
      continue
    }

    if text[at].key() == "(" and has_obligation(sentence) { continue }

    front = text[..subject_start(text, at)]
    if not begins_statement(front, text[front.size..], ruling) {
      // In "if it rains and item (b) does not apply", this may be a condition or a second ruling.
      if text[at].key() != "(" and conjunctions.has(key_at(text, front.size - 1)) {
        is_clear = false
      }

      continue
    }

    if has_obligation(text[done..at]) or (rulings.is_empty() and not is_introduction(front)) {
      says_more = true
    }

    done = ruling.verb + 1
    rulings.push(ruling)
  }

  if has_obligation(sentence[done..]) { says_more = true }
  if not rulings.any(ruling => ruling.limits or not says_more) { return none }

  is_exception = rulings.any(ruling => ruling.is_release) or has_exception(sentence)
  Rider {
    qualifier: if is_exception { :exception } else { :condition },
    target: :clauses(if is_clear { rulings.flat_map(ruling => ruling.names.ranges) } else { [] }),
    says_more,
  }
}

// Whether some words are a rider that names its clauses, and nothing else.
pub fn is_named_rider(text: [Word]) -> Bool {
  read_named_rider(text, text.size) is some(rider) and not rider.says_more
}

// Whether a ruling is something that the sentence states, and not part of the words in front of it.
fn begins_statement(front: [Word], rest: [Word], ruling: Ruling) -> Bool {
  end = (front.find_last_where(word => not is_connective(word)) else return true) + 1
  if front[end - 1].key() is "," | ";" | ":" {
    return rest[0].key() != "(" or not is_in_series(front)
  }

  // As in "on Sundays item (b) does not apply" and "except that item (b) does not apply".
  follows_that = front.size <= 3 and front[front.size - 1].key() == "that" and ruling.names.has_item
  is_introduction(front)
    and rest[0].is_in(divisions)
    and not has_comma(rest[ruling.verb - front.size..])
    and (follows_that or not (is_mid_phrase(front, front.size) or is_in_qualifier(front)))
}

fn is_connective(word: Word) -> Bool {
  word.is_in(conjunctions) or (is_adverb(word.key()) and word.key() != "only")
}

// Whether a marker after these words would only be the next in a row of them.
fn is_in_series(front: [Word]) -> Bool { front.last_items(3).any(word => word.key() == ")") }

fn is_in_qualifier(front: [Word]) -> Bool { front[front.size - 1].role is :inside }

// As in "If the site is empty," and "However,".
fn is_introduction(front: [Word]) -> Bool {
  first = front.first() else return true
  (first.is_qualifier()
      or first.is_in(prepositions)
      or is_connective(first)
      or first.key() == "note")
    and not front.any(word => word.key() == ";")
    and not (front.size > 1 and front[front.size - 1].is_in(conjunctions))
}

fn has_exception(text: [Word]) -> Bool {
  text.any(word => word.role is :negative | :qualifier(:exception))
}

// Returns the position of the last word of "is not required", if the words say that.
fn find_not_required(text: [Word]) -> Size? {
  claim if result is some(at) { at < text.size }

  for at, word in text {
    if word.key() != "required" or word.is_quoted { continue }
    helpers = text[(text[..at].find_last_where(other => not is_before_verb(other)) else -1) + 1..at]
    if helpers.any(helper => helper.key() is "not" | "never" | "no") { return at }
  }

  none
}

// Returns the position of a verb that lifts something, as in "does not apply", "applies only" and
// "is waived", whatever its subject.
pub fn find_release(text: [Word]) -> Size? {
  claim if result is some(at) { at < text.size }

  for at, word in text {
    is_waiver = (word.is_in(waivers) or word.is_in(exemptions)) and not word.is_quoted
    if not is_waiver and not is_apply(word) { continue }

    helpers = text[(text[..at].find_last_where(other => not is_before_verb(other)) else -1) + 1..at]
    is_limited = helpers.any(helper => helper.key() is "not" | "never" | "no" | "only")
      or key_at(text, at + 1) == "only"
    is_passive = helpers.any(helper => helper.key() is "is" | "are" | "be")
    if (is_waiver and is_passive) or (not is_waiver and is_limited) { return at }
  }

  find_not_required(text)
}

// Reads any other sentence that says when a sentence or a clause applies, or doesn't.
pub fn read_scope_rider(text: [Word], lead: Size) -> Rider? {
  verb = try (text.find_where(is_apply) else find_not_required(text[..lead]))
  if has_obligation(text) and not is_apply(text[verb]) { return none }

  subject_end = text[..verb].find_where(
    word => word.is_obligation() or word.key() is "not" | "is" | "are" | "does" | "do"
  ) else verb
  front = if text[0].is_qualifier() {
    text[..subject_end].find_where(word => word.key() == ",")
  } else {
    none
  }

  subject = text[(front else 0)..subject_end]

  // "The Contractor shall not apply paint" is a demand, and so is "This coat shall be applied".
  is_main_verb = verb - subject_end <= 3 and not text[verb - min(verb, 1)].is_qualifier()
  if not is_main_verb or has_obligation(text[verb..]) { return none }
  if subject.any(word => word.role is :party(_)) { return none }

  target: Target = if loosely_named(subject, says_more: verb >= lead or has_obligation(text))
      is some(ranges) {
    :clauses(ranges)
  } else if is_apply(text[verb]) {
    try target_of(subject)
  } else {
    return none
  }

  Rider { qualifier: if has_exception(text) { :exception } else { :condition }, target }
}

fn target_of(subject: [Word]) -> Target? {
  if not subject.any(word => word.is_in(backward_words)) { return none }
  if subject.any(word => word.key() == "section") { return :this_section }
  if subject.any(word => word.key() is "clause" | "requirements" | "obligations" | "restrictions") {
    return :this_clause
  }

  last = subject[subject.size - 1]
  if last.is_in(backward_words) or last.is_in(rules) or last.is_in(divisions) {
    :previous_sentence
  } else {
    none
  }
}

// Reads a subject that has other words among its names. Those may change what an item's name means,
// as in "item (b) of Schedule 2", so only clause numbers are followed.
fn loosely_named(subject: [Word], says_more: Bool) -> List<ClauseRange>? {
  start = try subject.find_where(word => word.is_in(divisions))
  var ranges = List<ClauseRange>(), has_item = false
  for at in start + 1..subject.size {
    if subject[at].token.gap is :touching { continue }
    (reference, end) = read_reference(subject, at) else continue
    if is_item_word(subject[at - 1]) or subject[end - 1].key() == ")" { has_item = true }
    if key_at(subject, at - 1) == "to" and edit ranges.last() is some(range) {
      range.last = reference
    } else {
      ranges.push(ClauseRange { first: reference, last: reference })
    }
  }

  // The subject of "firms named in clause 4 must apply" isn't the clause.
  is_clause = not is_item_word(subject[start])
    and subject[..start].all(
      word => word.key() is "the" | "of" | "in" | "however" | "," or word.is_in(rules)
    )
  is_about_item = has_item and not says_more and not subject.any(word => word.key() is ";" | "that")
  if ranges.is_empty() or not (is_clause or is_about_item) { return none }
  if is_clause and not ranges.any(range => range.has_markers()) { ranges } else { [] }
}

// Reads a sentence that goes on from the demand before it, as "This includes: …" does.
// `is_in_item` says that it's in a list item, all of whose words belong to the item's entry.
pub fn read_continuation(text: [Word], has_list: Bool, is_in_item: Bool) -> Rider? {
  if is_trailing_proviso(text) {
    return Rider { qualifier: :condition, target: :previous_sentence }
  }

  if is_exception_with_sequel(text) {
    return Rider { qualifier: :exception, target: :previous_sentence }
  }

  if has_obligation(text) { return none }

  is_exception = text.any(word => word.role == :qualifier(:exception) or word.is_in(exemptions))

  // "Item (b) is optional unless asked for" isn't about the sentence before it.
  if is_exception and text[0].is_in(divisions) and read_names(text, 0)?.has_item == true {
    return Rider { qualifier: :exception, target: :clauses([]) }
  }

  refers_back = text.first_items(2).any(word => word.is_in(backward_words))
  is_fragment = text[0].is_qualifier() and (is_exception or not has_comma(text))
  is_linked = if text[0].token.gap is :blank_line {
    refers_back and (is_exception or has_list)
  } else {
    refers_back or is_exception or has_list
  }

  if not (is_in_item or is_fragment or is_linked) { return none }

  is_condition = text.any(word => word.is_qualifier())
  qualifier: Qualifier? = if is_exception {
    :exception
  } else if is_condition {
    :condition
  } else {
    none
  }

  Rider { qualifier, target: :previous_sentence }
}

// "Provided that it shall give notice" is a demand, and a condition of the one before it too.
// "Provided that it's dry, it may paint" stands alone.
fn is_trailing_proviso(text: [Word]) -> Bool {
  before_demand = text[..text.find_where(word => word.is_obligation()) else 0]
  text[0].is_qualifier() and text[0].key() == "provided" and not has_comma(before_demand)
}

// As in "Unless told, in which case it shall give notice", which has no main clause.
fn is_exception_with_sequel(text: [Word]) -> Bool {
  comma = text.find_where(word => word.key() == "," or word.is_obligation()) else return false
  text[0].role == :qualifier(:exception)
    and text[comma].key() == ","
    and begins_sequel(text, comma + 1)
}
