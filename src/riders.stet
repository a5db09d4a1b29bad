// A rider is a sentence that demands nothing itself, but limits or adds to a demand in another, as
// "This does not apply on Sundays" does.
import ./grammar { word_set }
import ./provisions { Sentence, has_obligation, within }
import ./vocabulary { Qualifier }
import ./words { Word, key_at }

// What a rider is about.
pub type Target = previous_sentence | this_clause | this_section | clauses(List<ClauseRange>)

// References in lower case, such as "4.2(a)". They're the same unless it says "4.1 to 4.3".
pub data ClauseRange { first: Text, last: Text }

pub data Rider { qualifier: Qualifier?, target: Target }

const divisions =
  word_set("clause clauses sub-clause sub-clauses subclause paragraph paragraphs section sections")

const exemptions = word_set("exempt exempted excepted excluded exception exceptions")
const backward_words = word_set("this these that those such however above foregoing")

const rules = word_set(
  "requirement requirements obligation obligations restriction restrictions prohibition duty "
    + "provisions"
)

// Reads a sentence that says when a sentence or a clause applies, or doesn't.
pub fn read_scope_rider(text: [Word]) -> Rider? {
  verb = try text.find_where(
    word => word.key() is "apply" | "applies" | "applicable" and not word.is_quoted
  )
  subject_end = text[..verb].find_where(
    word => word.is_obligation() or word.key() is "not" | "is" | "are" | "does" | "do"
  ) else verb
  front = if text[0].is_qualifier() {
    text[..subject_end].find_where(word => word.key() == ",")
  } else {
    none
  }

  subject = text[(front else 0)..subject_end]

  // "The Contractor shall not apply paint" is a demand, and so is "This coat shall be applied".
  is_main_verb = verb - subject_end <= 3 and not text[verb - min(verb, 1)].is_qualifier()
  if not is_main_verb or text[verb..].any(word => word.is_obligation()) { return none }
  if subject.any(word => word.role is :party(_)) { return none }

  is_exception = text.any(word => word.role is :negative | :qualifier(:exception))
  Rider {
    qualifier: if is_exception { :exception } else { :condition },
    target: try target_of(subject),
  }
}

fn target_of(subject: [Word]) -> Target? {
  named = named_clauses(subject)
  if not named.is_empty() { return :clauses(named) }
  if not subject.any(word => word.is_in(backward_words)) { return none }
  if subject.any(word => word.key() == "section") { return :this_section }
  if subject.any(word => word.key() is "clause" | "requirements" | "obligations" | "restrictions") {
    return :this_clause
  }

  last = subject[subject.size - 1]
  if last.is_in(backward_words) or last.is_in(rules) or last.is_in(divisions) {
    :previous_sentence
  } else {
    none
  }
}

fn named_clauses(subject: [Word]) -> List<ClauseRange> {
  var ranges = List<ClauseRange>()
  start = subject.find_where(word => word.is_in(divisions)) else return ranges

  // The subject of "firms named in clause 4 must apply" isn't the clause.
  if not subject[..start].all(
    word => word.key() is "the" | "of" | "in" | "however" | "," or word.is_in(rules)
  ) {
    return ranges
  }

  for at in start + 1..subject.size {
    token = subject[at].token
    if token.gap is :touching or not (token.is_number() or token.key == "(") { continue }

    var reference = token.key
    for word in subject[at + 1..] {
      if word.token.gap is not :touching or word.key() == "," { break }
      reference.add(word.key())
    }

    if key_at(subject, at - 1) == "to" and edit ranges.last() is some(range) {
      range.last = reference
    } else {
      ranges.push(ClauseRange { first: reference, last: reference })
    }
  }

  ranges
}

// Reads a sentence that goes on from the demand before it, as "This includes: …" does.
// `is_in_item` says that it's in a list item, all of whose words belong to the item's entry.
pub fn read_continuation(words: [Word], sentence: Sentence, is_in_item: Bool) -> Rider? {
  text = within(words, sentence.span)
  if is_proviso(text) {
    return Rider { qualifier: :condition, target: :previous_sentence }
  }

  if has_obligation(words, sentence.span) { return none }

  is_exception = text.any(word => word.role == :qualifier(:exception) or word.is_in(exemptions))
  has_list = not sentence.runs[0].items.is_empty()
  refers_back = text.first_items(2).any(word => word.is_in(backward_words))
  is_fragment = text[0].is_qualifier() and (is_exception or not has_comma(text))
  is_linked = if text[0].token.gap is :blank_line {
    refers_back and (is_exception or has_list)
  } else {
    refers_back or is_exception or has_list
  }

  if not (is_in_item or is_fragment or is_linked) { return none }

  is_condition = text.any(word => word.is_qualifier())
  qualifier: Qualifier? = if is_exception {
    :exception
  } else if is_condition {
    :condition
  } else {
    none
  }

  Rider { qualifier, target: :previous_sentence }
}

// "Provided that it shall give notice" is a demand, and a condition of the one before it too.
// "Provided that it's dry, it may paint" stands alone.
fn is_proviso(text: [Word]) -> Bool {
  before_demand = text[..text.find_where(word => word.is_obligation()) else 0]
  text[0].is_qualifier() and text[0].key() == "provided" and not has_comma(before_demand)
}

fn has_comma(text: [Word]) -> Bool { text.any(word => word.key() == ",") }
