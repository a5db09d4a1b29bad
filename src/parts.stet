// A tender as a tree of parts. A part is a sentence, less the lists inside it, or a title. Each
// part governs those below it, so an item is read together with all of its ancestors.
import ./tokens { Span }
import ./vocabulary { Qualifier }

pub type Purpose =
  | sentence           // Words of the sentence itself.
  | kept_list          // A list of conditions or exceptions, which stays whole in its sentence.
  | rider(Qualifier?)  // Another sentence, which limits or adds to this part.
  | doubt              // A qualifier or a subheading from nearby, which may govern this part too.
  | placeholder        // An item such as "not used", which is passed over.
  | title

pub data Passage {
  span: Span,
  purpose: Purpose = :sentence,
  part: Size,  // Parents come first, so a passage with a lower number is higher in the tree.
  leads_in: Bool = false,  // A list comes straight after it.
  offers_choice: Bool = false,  // That list's items are alternatives.
  closes_list: Bool = false,  // A list comes straight before it.
  starts_sentence: Bool = false,  // It doesn't complete the lead-in above it.
  is_subheading: Bool = false,
  is_placed: Bool = false,  // It's a rider that has been added to the clauses that it names.
}

pub data Part {
  parent: Size?,
  reference: Text,
  passages: List<Passage> = [],
  is_leaf: Bool = false,  // A sentence with no list to share it out among.
}

// Returns what a part says together with everything that governs it, in the tender's order.
pub fn passages_for(parts: [Part], index: Size) -> List<Passage> {
  // Nothing is lost from any list above, however deep the part is.
  claim every above in 0..parts.size {
    if is_within(parts, index, above) {
      every passage in parts[above].passages { result.has(passage) }
    }
  }

  // Nothing comes in from a neighboring item or another clause.
  claim every passage in result {
    any above in 0..parts.size {
      is_within(parts, index, above) and parts[above].passages.has(passage)
    }
  }

  var passages = List<Passage>(), at = index
  loop {
    invariant every above in 0..parts.size {
      if is_within(parts, at, above) { is_within(parts, index, above) }
    }

    invariant every above in 0..parts.size {
      if is_within(parts, index, above) and not is_within(parts, at, above) {
        every passage in parts[above].passages { passages.has(passage) }
      }
    }

    passages.extend(parts[at].passages)
    parent = parts[at].parent else break
    if parent >= at { panic("a parent comes before its children") }
    at = parent
  }

  passages.sorted_by(passage => passage.span.start)
}

// Returns what leads in to the words at `start`, from a part and those above it. Subheadings are
// left out, since one could be taken for the demand's verb.
pub fn lead_ins_before(parts: [Part], index: Size, start: Size) -> List<Passage> {
  passages_for(parts, index)
    .filter(passage => passage.span.end <= start and not passage.is_subheading)
}

// Returns passages for some lead-ins and the words below them, none of which has a part yet. Each
// is one deeper than the last, from `depth` on.
pub fn below_lead_ins(
  lead_ins: [Span],
  span: Span,
  depth: Size = 0,
  starts_sentence: Bool = false,
) -> List<Passage> {
  var passages = List.filled_by(lead_ins.size, at => Passage {
    span: lead_ins[at],
    part: depth + at,
    leads_in: true,
  })

  passages.push(Passage { span, part: depth + lead_ins.size, starts_sentence })
  passages
}

// Whether `inner` is `outer`, or is below it.
spec fn is_within(parts: [Part], inner: Size, outer: Int) -> Bool {
  decreases inner

  if inner == outer { return true }
  if inner >= parts.size { return false }
  parts[inner].parent is some(parent) and parent < inner and is_within(parts, parent, outer)
}
