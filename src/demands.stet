// Divides a reading into its demands. "The Contractor shall fence the site and shall not burn
// waste" makes two. "The Contractor shall submit a plan, which must be signed" makes one.
import ./cues { begins_sequel, points_forward }
import ./grammar { relatives }
import ./phrases {
  is_adverbial, is_break, is_conjunction, is_one_noun_phrase, is_qualifier_at, is_separator,
  opening, party_before, phrases, starts_subject, trimmed,
}
import ./reading { Reading }
import ./sentences { precedes_number }
import ./tokens { Span }
import ./verbs { find_verb, find_verb_or_release }

// `head` is the obligation word that makes the demand. The span may hold others.
pub data Demand { span: Span, head: Size }

// An obligation phrase is cut short if it runs over the end of a block.
pub fn Demand.after_head(self, reading: Reading) -> Span {
  Span { start: min(@head + reading.words[@head].size, @span.end), end: @span.end }
}

pub fn find_demands(reading: Reading) -> List<Demand> {
  // Only an obligation word makes a demand, and a reading that has one always makes some demand.
  claim every demand in result {
    demand.head < reading.size() and reading.words[demand.head].is_obligation()
  }

  claim result.is_empty() == not reading.words.any(word => word.is_obligation())

  // No condition or exception falls between two demands.
  claim every at in 0..reading.size() {
    if is_qualifier_at(reading, at) {
      result.is_empty() or result.any(demand => demand.span.has(at))
    }
  }

  var demands = List<Demand>(), previous = 0
  for at, word in reading.words {
    if not word.is_obligation() { continue }

    found = Demand { span: Span { start: 0, end: reading.size() }, head: at }
    if edit demands.last() is some(current) {
      if start_of_next(reading, current, previous, at) is some(start)
          and not may_start_at_number(reading, previous, start, at) {
        current.span.end = start
        demands.push(Demand { ..found, span: Span { start, end: reading.size() } })
      } else if is_subordinate(reading, current.head) and not is_subordinate(reading, at) {
        current.head = at
      }
    } else {
      demands.push(found)
    }

    previous = at
  }

  demands.map(demand => Demand { ..demand, span: trimmed(reading, demand.span) })
}

// Returns where a new demand starts, if the obligation word at `at` makes one. `previous` is the
// obligation word before it.
fn start_of_next(reading: Reading, current: Demand, previous: Size, at: Size) -> Size? {
  from = min(previous + reading.words[previous].size, at)
  if last_where(from, at, start => starts_sentence(reading, start)) is some(start) { return start }
  if is_subordinate(reading, at) { return none }

  // The condition in "If it shall rain, the Contractor shall stop" isn't a demand of its own.
  if subordinator(reading, current.head) is some(word) and reading.words[word].is_qualifier() {
    return none
  }

  division = last_where(from, at, start => is_division(reading, start))
  joint = find_joint(reading, Span { start: division else from, end: at }) else return division
  next = opening(reading, Span { start: joint, end: at })

  // In "a plan which must be signed and must be dated", both belong to the plan.
  if next == at and previous != current.head and division is none { return none }

  // In "shall not, and shall ensure that its staff do not, smoke", the verb is shared.
  first = Span { start: from, end: max(joint, from) }
  if next == at and division is none and find_verb_or_release(reading, first) is none {
    return none
  }

  // "(a) sand and gravel must be clean" has one subject, and not two demands.
  joins_clauses = next == at
    or starts_subject(reading, next)
    or reading.words[next].is_qualifier()
    or is_separator(reading, next)

  // In "shall not lose or alter the plans it must keep", what follows "or" isn't a subject.
  is_new_subject = division is none and is_one_noun_phrase(reading, Span { start: next, end: at })
  if joins_clauses or is_new_subject { joint } else { division }
}

// Whether the demand whose obligation word is at `at` may really start after a full stop that was
// taken for an abbreviation's, and not at `start`. As in "shall cut and fill. 2 plans shall be
// sent", one demand would then lose words to the other, so they stay in one entry, which is
// flagged.
fn may_start_at_number(reading: Reading, previous: Size, start: Size, at: Size) -> Bool {
  stop = last_where(previous, at, each => precedes_number(reading.words, each)) else return false
  if stop < start {
    return not is_conjunction(reading, start) and not is_division(reading, start)
  }

  if reading.places[start].passage.closes_list and is_break(reading, start) { return true }

  // After "ensure that:" or "the following:", an item may well be a whole sentence.
  is_whole_item = is_break(reading, start)
    and (reading.key(start - 2) == "that" or points_forward(reading.words[previous..start]))
  not (is_whole_item or starts_sentence(reading, start) or reading.key(start - 1) == ";")
    and find_verb(reading, Span { start, end: stop }) is not none
}

// Searches `from..=to` backward.
pub fn last_where(from: Size, to: Size, is_wanted: fn(Size) -> Bool) -> Size? {
  for at in reverse from..to + 1 {
    if is_wanted(at) { return at }
  }

  none
}

fn starts_sentence(reading: Reading, at: Size) -> Bool {
  is_break(reading, at)
    and (reading.places[at].passage.starts_sentence or reading.key(at - 1) == ".")
}

fn is_division(reading: Reading, at: Size) -> Bool {
  is_break(reading, at) or (is_separator(reading, at - 1) and reading.key(at - 1) is ";" | ":")
}

// Returns the conjunction or comma that begins the clause whose verb comes just after `span`.
fn find_joint(reading: Reading, span: Span) -> Size? {
  var after_comma: Size? = if reading.key(span.end - 1) == "," and span.end > span.start {
    span.end
  } else {
    none
  }

  for phrase in reverse phrases(reading, span) {
    is_closed = phrase.end < span.end
    if is_closed and phrase.start > span.start and is_adverbial(reading, phrase) {
      if is_conjunction(reading, phrase.start) { return phrase.start }
      continue
    }

    conjunction = last_where(phrase.start, phrase.end - 1, at => is_conjunction(reading, at))
    if conjunction is some(at)
        and (not is_closed or at == phrase.end - 1 or party_before(reading, phrase.end) == at + 1) {
      return before_joint_subject(reading, span, at)
    }

    if phrase.start == span.start and is_adverbial(reading, phrase) { return none }
    if not starts_subject(reading, phrase.start) { break }
    if phrase.start == span.start { return none }
    after_comma = phrase.start
  }

  after_comma
}

// In "and the Engineer and the Employer may", it's the first "and" that joins the clauses.
fn before_joint_subject(reading: Reading, span: Span, conjunction: Size) -> Size? {
  party = party_before(reading, conjunction) else return conjunction
  if not starts_subject(reading, conjunction + 1) { return conjunction }
  if party <= span.start { return none }
  if is_conjunction(reading, party - 1) { party - 1 } else { conjunction }
}

pub fn is_subordinate(reading: Reading, at: Size) -> Bool {
  reading.places[at].is_aside or subordinator(reading, at) is not none
}

// Returns the word, such as "which" or "if", whose clause has the obligation word at `at` as its
// verb.
pub fn subordinator(reading: Reading, at: Size) -> Size? {
  var start = at
  while start > 0 and not is_break(reading, start) and not is_separator(reading, start - 1) {
    start -= 1
    word = reading.words[start]
    if reading.places[start].is_aside or word.role is :inside { continue }
    if word.is_obligation() { return none }
    if begins_sequel(reading.words, start) or begins_sequel(reading.words, start - 1) {
      return start
    }

    if not word.is_in(relatives) and not begins_clause(reading, start) { continue }

    between = Span { start: min(start + word.size, at), end: at }
    is_subject = between.is_empty()
      or starts_subject(reading, between.start)
      or reading.key(between.start - 1) == "that"
    return if is_subject and is_one_noun_phrase(reading, between) { start } else { none }
  }

  none
}

// "If" is followed by a clause, but "during" by a noun.
fn begins_clause(reading: Reading, at: Size) -> Bool {
  word = reading.words[at]
  word.is_qualifier()
    and reading.key(at + word.size - 1) is not "during" | "upon" | "to" | "than" | "of" | "for"
      | "from" | "excluding" | "without" | "with"
}
