// Adds a rider such as "Item (b) is not required" to the clauses that it names.
part of structure

// A rider that names its clauses, which may come later in the tender. It's in clause `home`.
data CrossReference { passage: Passage, home: Size, ranges: List<ClauseRange> }

fn Builder.resolve_cross_references(edit self) {
  if @cross_references.is_empty() { return }

  directory = Directory.of(@clauses)
  for rider in replace(edit @cross_references, []) { @place(directory, rider) }
}

// Adds a rider to the clauses that it names. If one of them can't be reached, it's added to none,
// so that it's reported as passed over.
fn Builder.place(edit self, directory: Directory, rider: CrossReference) {
  spec named = (old self).destinations(directory, rider)
  spec own = rider.passage.part

  // If a name is in doubt, the rider isn't added anywhere or marked as placed.
  claim @parts.size == (old @parts).size
  claim if named is none { @parts == old @parts }

  // Otherwise each named clause gets it.
  claim if named is some(found) {
    every destination in found { has_rider(@parts, destination, rider.passage.span) }
  }

  // No other clause does, and none loses a passage.
  claim every part in 0..@parts.size {
    if part != own {
      (old @parts)[part].passages.is_prefix_of(@parts[part].passages)
    }
  }

  claim if named is some(found) {
    every part in 0..@parts.size {
      part == own or @parts[part] == (old @parts)[part] or found.any(each => each.part == part)
    }
  }

  found = @destinations(directory, rider) else return
  for destination in found {
    @attach(destination.part, Passage {
      ..rider.passage,
      purpose: destination.purpose,
      is_placed: true,
    })
  }

  @parts[rider.passage.part].passages[0].is_placed = not found.is_empty()
}

data Destination { part: Size, purpose: Purpose }

fn Builder.destinations(self, directory: Directory, rider: CrossReference) -> List<Destination>? {
  // There are none only if a name can't be found, or one of its clauses has no entries of its own.
  claim (result is not none) == every range in rider.ranges {
    directory.resolve(@clauses, range, rider.home, rider.passage.span) is some(resolution)
      and @can_reach(resolution)
  }

  claim if result is some(found) {
    every range in rider.ranges {
      if directory.resolve(@clauses, range, rider.home, rider.passage.span) is some(:clear(named)) {
        every clause in named {
          any each in found {
            @clause_parts.get(clause) == each.part and each.purpose == rider.passage.purpose
          }
        }
      }
    }
  }

  claim if result is some(found) {
    every each in found {
      each.purpose is :doubt or any range in rider.ranges {
        directory.resolve(@clauses, range, rider.home, rider.passage.span) is some(:clear(named))
          and any clause in named { @clause_parts.get(clause) == each.part }
      }
    }
  }

  var found = List<Destination>()
  for range in rider.ranges {
    match try directory.resolve(@clauses, range, rider.home, rider.passage.span) {
      :clear(clauses) => for clause in clauses {
        found.push(Destination {
          part: try @clause_parts.get(clause),
          purpose: rider.passage.purpose,
        })
      }
      :doubtful(clauses) => for clause in clauses {
        found.push(Destination { part: @clause_parts.get(clause) else continue, purpose: :doubt })
      }
    }
  }

  found
}

spec fn Builder.can_reach(self, resolution: Resolution) -> Bool {
  if resolution is :clear(named) {
    every clause in named { @clause_parts.has(clause) }
  } else {
    true
  }
}

spec fn has_rider(parts: [Part], destination: Destination, span: Span) -> Bool {
  destination.part < parts.size and any passage in parts[destination.part].passages {
    passage.span == span
      and passage.purpose == destination.purpose
      and passage.part == destination.part
  }
}
