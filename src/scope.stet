// Chooses the words of a reading that make up one demand's statement: its own, those that it shares
// with an earlier demand, and those of the lists above it.
import ./demands { Demand, find_demands }
import ./phrases { is_break, party_before, phrases }
import ./reading { Reading }
import ./subjects { find_subject }
import ./tokens { Span }
import ./verbs { find_verb }

// A demand, with what it takes from the demands before it.
pub data Scope {
  demand: Demand,
  subject: Span?,
  fronts: List<Span>,  // What comes before a subject, such as "If it rains,".
  depth: Size,         // That of its deepest word.
  anchor: Size,        // Its first word at that depth.
}

pub fn find_scopes(reading: Reading) -> List<Scope> {
  claim result.map(scope => scope.demand) == find_demands(reading)

  var scopes = List<Scope>()
  for demand in find_demands(reading) {
    own_subject = find_subject(reading, demand)
    front = front_of(reading, demand, own_subject)
    lender: read Scope? =
      scopes.last_where(earlier => reading.depth(earlier.demand.head) <= reading.depth(demand.head))

    var subject = own_subject, fronts = List<Span>()
    if lender is some(earlier) {
      if subject is none { subject = earlier.subject }
      if shares_front(
        reading,
        earlier,
        demand,
        has_own_start: own_subject is not none or not front.is_empty(),
      ) {
        fronts.extend(earlier.fronts)
      }
    }

    if not front.is_empty() { fronts.push(front) }
    var anchor = demand.head
    for at in demand.span.start..demand.span.end {
      if reading.depth(at) > reading.depth(anchor) { anchor = at }
    }

    scopes.push(Scope { demand, subject, fronts, depth: reading.depth(anchor), anchor })
  }

  scopes
}

fn front_of(reading: Reading, demand: Demand, subject: Span?) -> Span {
  start = demand.span.start
  span = subject else return Span { start, end: demand.head }
  if span.start < demand.head { return Span { start, end: span.start } }

  // In "if dry, at no time shall it", the last phrase belongs to this demand alone.
  Span { start, end: phrases(reading, Span { start, end: demand.head }).last()?.start else start }
}

// "If it rains" governs both demands that "and" joins, but not one that starts over after "but".
fn shares_front(reading: Reading, earlier: Scope, demand: Demand, has_own_start: Bool) -> Bool {
  joint = reading.words[min(earlier.demand.span.end, demand.span.start)..demand.span.start]
  not has_own_start or not joint.any(word => word.key() is "but" | ";" | ".")
}

// Whether a demand is whole in this reading. A lead-in isn't, unless one of its items completes it.
pub fn is_complete(reading: Reading, demand: Demand) -> Bool {
  for at in demand.span.start..demand.span.end {
    is_completed = at + 1 < demand.span.end
      and reading.depth(at + 1) > reading.depth(at)
      and (at < demand.head or not reading.places[at + 1].passage.starts_sentence)
    if reading.opens_list(at) and reading.key(at) != "." and not is_completed { return false }
  }

  true
}

// Marks the words that govern a list in this reading: the demand that ends its lead-in, and its
// closing words as far as the next demand.
pub fn find_governing(reading: Reading, scopes: [Scope]) -> List<Bool> {
  claim result.size == reading.size()
  claim every at in 0..reading.size() {
    result[at] == (is_in_lead_in(reading, scopes, at) or is_in_closing(reading, scopes, at))
  }

  var starts_demand = List.filled(reading.size() + 1, false)
  var ends_demand = List.filled(reading.size() + 1, false)
  for index, scope in scopes {
    invariant every at in 0..=reading.size() {
      starts_demand[at] == is_start(scopes[..index], at)
        and ends_demand[at] == is_end(scopes[..index], at)
    }

    starts_demand[scope.demand.span.start] = true
    ends_demand[scope.demand.span.end] = true
  }

  var governs = List.filled(reading.size(), false), is_inside = false
  for at in reverse 0..reading.size() {
    invariant every done in at..reading.size() {
      governs[done] == is_in_lead_in(reading, scopes, done)
    }

    invariant is_inside
      == (at < reading.size()
        and not is_break(reading, at)
        and not is_start(scopes, at)
        and is_in_lead_in(reading, scopes, at))

    if reading.opens_list(at)
        and at + 1 < reading.size()
        and reading.depth(at + 1) > reading.depth(at) {
      is_inside = true
    }

    governs[at] = is_inside
    if starts_demand[at] or is_break(reading, at) { is_inside = false }
  }

  is_inside = false
  for at in 0..reading.size() {
    invariant is_inside == is_in_closing(reading, scopes, at - 1)
    invariant every each in 0..reading.size() {
      governs[each]
        == (is_in_lead_in(reading, scopes, each)
          or (each < at and is_in_closing(reading, scopes, each)))
    }

    if is_break(reading, at) { is_inside = reading.places[at].passage.closes_list }
    if starts_demand[at] or ends_demand[at] { is_inside = false }
    if is_inside { governs[at] = true }
  }

  governs
}

// Whether the words from `at` run on to a list, with no new demand on the way.
spec fn is_in_lead_in(reading: Reading, scopes: [Scope], at: Int) -> Bool {
  decreases reading.words.size - at

  next = at + 1
  if at < 0 or next >= reading.words.size { return false }
  (reading.opens_list(at) and reading.depth(next) > reading.depth(at))
    or (not is_break(reading, next)
      and not is_start(scopes, next)
      and is_in_lead_in(reading, scopes, next))
}

// Whether the words up to `at` run on from a list, with no demand starting or ending on the way.
spec fn is_in_closing(reading: Reading, scopes: [Scope], at: Int) -> Bool {
  decreases at

  if at <= 0 or at >= reading.words.size or is_start(scopes, at) or is_end(scopes, at) {
    return false
  }

  if is_break(reading, at) {
    reading.places[at].passage.closes_list
  } else {
    is_in_closing(reading, scopes, at - 1)
  }
}

spec fn is_start(scopes: [Scope], at: Int) -> Bool {
  any scope in scopes { scope.demand.span.start == at }
}

spec fn is_end(scopes: [Scope], at: Int) -> Bool {
  any scope in scopes { scope.demand.span.end == at }
}

// Returns a flag for each word of the reading.
pub fn select(reading: Reading, scopes: [Scope], scope: Scope, governs: [Bool]) -> List<Bool> {
  require governs.size == reading.size()

  claim result.size == reading.size()
  claim every at in 0..reading.size() {
    if scope.demand.span.has(at) { result[at] }
  }

  // A negative, a condition or an exception that governs a list above is never dropped.
  claim every at in 0..reading.size() {
    if governs[at]
        and reading.depth(at) < scope.depth
        and reading.words[at].role is :negative | :qualifier(_) {
      result[at]
    }
  }

  replaced = replaced_words(reading, scopes, scope, governs)
  List.filled_by(
    reading.size(),
    at => scope.demand.span.has(at)
      or (scope.subject is some(subject) and subject.has(at))
      or scope.fronts.any(front => front.has(at))
      or (governs[at]
        and reading.depth(at) < scope.depth
        and (reading.words[at].is_limiting() or not replaced.has(at))),
  )
}

// An item that says "the Engineer may" has no use for the "the Contractor shall" above it, though
// it keeps the rest of that lead-in.
fn replaced_words(reading: Reading, scopes: [Scope], scope: Scope, governs: [Bool]) -> Set<Size> {
  var replaced = Set<Size>()
  subject = scope.subject else return replaced
  if party_before(reading, subject.end) is none { return replaced }

  for lead in scopes {
    head = lead.demand.head
    if head >= scope.demand.span.start { break }
    if not governs[head] or not is_bare(reading, lead.demand, governs) { continue }

    for at in head..lead.demand.after_head(reading).start { replaced.add(at) }
    if lead.subject is some(span) and party_before(reading, span.end) == span.start {
      for at in span.start..span.end { replaced.add(at) }
    }
  }

  replaced
}

// Whether a lead-in has neither a verb nor a negative, as "the Contractor shall, if asked:" has.
fn is_bare(reading: Reading, lead: Demand, governs: [Bool]) -> Bool {
  after = lead.after_head(reading)
  end = after.start + (governs[after.start..after.end].find(false) else after.end - after.start)
  find_verb(reading, Span { start: after.start, end }) is none
    and reading.words[lead.head].role != :obligation(:prohibition)
    and not reading.words[lead.span.start..end].any(
      word => word.role is :negative or word.key() == "not"
    )
}
