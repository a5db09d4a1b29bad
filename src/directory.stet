// Finds the clauses that a sentence's names for them mean.
import ./outline { Clause }
import ./references { ClauseRange, Reference }
import ./tokens { Span }

// An index of a tender's clauses. Each method is given the clauses that it was made from.
pub type Directory {
  in_order: List<Size>,  // By where they start.
  by_reference: Map<Text, List<Size>>,  // In lower case.
  numbered: List<Size?>,  // For each, the nearest numbered clause that it is or is in.
}

pub fn Directory.of(clauses: [Clause]) -> Directory {
  var by_reference = Map<Text, List<Size>>()
  var numbered: List<Size?> = List.filled_by(clauses.size, _ => none)
  for index, clause in clauses {
    if not clause.is_group() {
      by_reference.get_or_insert(clause.reference.lower_ascii(), []).push(index)
    }

    if clause.has_number { numbered[index] = index }
    for piece in clause.body {
      if piece is :clause(inner) { numbered[inner] = numbered[index] }
    }
  }

  var in_order: List<Size> = List.filled_by(clauses.size, index => index)
  in_order.sort_by_int(index => clauses[index].span.start)
  Directory { in_order, by_reference, numbered }
}

// The clauses that a range names. Schedules often reuse the numbers of the main text.
pub type Resolution = clear(List<Size>) | doubtful(List<Size>)

// The range is in `sentence`, which is in clause `home`.
pub fn Directory.resolve(
  self,
  clauses: [Clause],
  range: ClauseRange,
  home: Size,
  sentence: Span,
) -> Resolution? {
  // "Item (b)" is never guessed: it's the one clause that fits, whose reference ends in (b).
  claim if range.has_markers() { result is not some(:doubtful(_)) }
  claim if range.first == range.last and result is some(:clear(named)) {
    named.size == 1
      and named == @find(clauses, range.first, home, sentence)
      and fits_markers(clauses, named, range.first)
  }

  firsts = @find(clauses, range.first, home, sentence)
  lasts = @find(clauses, range.last, home, sentence)
  if firsts is [first] and lasts is [last] {
    found = @between(clauses, first, last)
    return if found.is_empty() { none } else { :clear(found) }
  }

  if range.has_markers() or firsts.is_empty() or lasts.is_empty() { return none }
  :doubtful(firsts + lasts)
}

spec fn fits_markers(clauses: [Clause], found: [Size], reference: Reference) -> Bool {
  reference.markers == "" or reference.number != "" or every item in found {
    item < clauses.size and clauses[item].reference.ends_with(reference.markers)
  }
}

// Returns every clause that a reference fits.
fn Directory.find(
  self,
  clauses: [Clause],
  reference: Reference,
  home: Size,
  sentence: Span,
) -> List<Size> {
  claim fits_markers(clauses, result, reference)

  if reference.markers == "" { return @with_reference(reference.number) }

  scopes: List<Size> = if reference.within != "" {
    @with_reference(reference.within)
  } else if @numbered[home] is some(own) {
    [own]
  } else {
    []
  }

  items = scopes.flat_map(
    scope => @starting_in(clauses, clauses[scope].span).filter(
      item => item != scope
        and not clauses[item].is_group()
        and clauses[item].reference.ends_with(reference.markers)
        and not sentence.has(clauses[item].span.start)
    )
  )
  if items.is_empty() and reference.number != "" {
    @with_reference(reference.number)
  } else {
    items
  }
}

// Returns the clauses from `first` to `last`, without those that are inside the others.
fn Directory.between(self, clauses: [Clause], first: Size, last: Size) -> List<Size> {
  if first == last { return [first] }

  var found = List<Size>(), rest = clauses[last].span
  rest.start = clauses[first].span.start
  for index in @starting_in(clauses, copy rest) {
    span = clauses[index].span
    if index == 0 or span.start < rest.start or span.end > rest.end { continue }
    found.push(index)
    rest.start = span.end
  }

  found
}

fn Directory.with_reference(self, reference: Str) -> List<Size> {
  copy (@by_reference.get(reference) else return [])
}

fn Directory.starting_in(self, clauses: [Clause], span: Span) -> List<Size> {
  later = @in_order[@in_order.partition_point(index => clauses[index].span.start < span.start)..]
  copy later[..later.partition_point(index => clauses[index].span.start < span.end)]
}
