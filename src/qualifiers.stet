// Finds how far each condition and exception runs, so that an entry can list them.
import ./cues { begins_sequel }
import ./grammar { relatives }
import ./phrases {
  is_adverbial, is_break, is_conjunction, is_qualifier_at, is_separator, starts_subheading, trimmed,
}
import ./reading { Reading }
import ./scope { Scope }
import ./subjects { predicate }
import ./tokens { Span }
import ./verbs { find_verb_past_subheadings }
import ./vocabulary { Qualifier }

pub data Qualification { kind: Qualifier, span: Span }

// Where a qualifier stands: before the subject, between that and the verb, or after the verb.
type Zone = front | middle | back

pub fn find_qualifications(reading: Reading, scope: Scope) -> List<Qualification> {
  // Each phrase has the label of its first word.
  claim every found in result { has_own_label(reading, found) }

  // Every condition and exception in the demand is in a phrase.
  claim every at in scope.demand.span.start..scope.demand.span.end {
    is_labeled(reading, result, at)
  }

  // The "during" inside "save during frost" doesn't start a condition as well.
  claim every later in 0..result.size {
    every earlier in 0..later { result[earlier].span.end <= result[later].span.start }
  }

  demand = scope.demand
  verb = find_verb_past_subheadings(reading, predicate(reading, demand, scope.subject))
    else demand.span.end
  subject_start = scope.subject?.start else demand.head

  var found = List<Qualification>()
  for at in demand.span.start..demand.span.end {
    :qualifier(kind) = reading.words[at].role else continue

    // The "where" of "except where" is part of the exception, but "unless" starts a new one.
    if edit found.last() is some(open) and open.span.has(at) {
      if kind is :condition or open.kind is :exception or reading.places[at].is_aside { continue }
      open.span = trimmed(reading, Span { start: open.span.start, end: at })
    }

    limit = if at < subject_start {
      subject_start
    } else if at < demand.head {
      demand.head
    } else if at < verb {
      verb
    } else {
      demand.span.end
    }

    zone: Zone = if at < min(subject_start, demand.head) {
      :front
    } else if at > verb {
      :back
    } else {
      :middle
    }

    span = Span { start: at, end: end_of(reading, Span { start: at, end: limit }, zone) }
    found.push(Qualification { kind, span: trimmed(reading, span) })
  }

  found
}

pub spec fn has_own_label(reading: Reading, found: Qualification) -> Bool {
  found.span.start < found.span.end
    and found.span.start < reading.words.size
    and reading.words[found.span.start].role == :qualifier(found.kind)
}

// An exception is only part of a condition if it's in an aside, as in "if wet (unless told)".
pub spec fn is_labeled(reading: Reading, found: [Qualification], at: Int) -> Bool {
  not is_qualifier_at(reading, at) or any each in found {
    each.span.has(at)
      and (each.kind is :exception
        or reading.words[at].role is :qualifier(:condition)
        or reading.places[at].is_aside)
  }
}

// `rest` runs from the qualifier's first word to the furthest that it could reach.
fn end_of(reading: Reading, rest: Span, zone: Zone) -> Size {
  claim if rest.start < rest.end { rest.start < result }

  is_aside = reading.places[rest.start].is_aside
  for at in rest.start + 1..rest.end {
    if is_break(reading, at)
        or starts_subheading(reading, at)
        or (is_aside and reading.key(at) == ")") {
      return at
    }

    if reading.key(at) == "then" and (at + 1 == rest.end or reading.key(at + 1) == ":") {
      return at
    }

    if not is_separator(reading, at) or (zone is :front and precedes_label(reading, at)) {
      continue
    }

    if reading.key(at) != "," or not continues_after_comma(reading, rest, at, zone) { return at }
  }

  rest.end
}

// As the semicolon does in "if (a) it rains; or (b) it snows".
fn precedes_label(reading: Reading, at: Size) -> Bool {
  start = if reading.key(at + 1) is "and" | "or" | "and/or" { at + 2 } else { at + 1 }
  reading.key(start) == "(" and reading.key(start + 2) == ")"
}

// A comma may end a qualifier, or divide a series in it, as in "except glass, steel and timber".
fn continues_after_comma(reading: Reading, rest: Span, comma: Size, zone: Zone) -> Bool {
  if comma + 1 >= rest.end or starts_subheading(reading, comma + 1) { return false }
  next = reading.words[comma + 1]
  if next.is_qualifier() or next.is_in(relatives) or begins_sequel(reading.words, comma + 1) {
    return false
  }

  if zone is :front { return true }
  if zone is :middle {
    return not is_adverbial(reading, Span { start: comma + 1, end: rest.end })
      and next.role is not :negative
  }

  if reading.key(comma + 2) == "or" or reading.words[comma - 1].is_qualifier() { return true }

  // In "provide, where needed, a crane", the commas are a pair.
  first = rest.start
  names_things = reading.words[first].role == :qualifier(:exception)
    and reading.key(first) != "unless"
    and not reading.words[first + 1].is_qualifier()
  is_paired = reading.key(first - 1) == "," and not names_things
  not is_paired and (names_things or not is_conjunction(reading, comma + 1) or next.key() == "or")
}
