// A tender as a tree of parts. A part is a sentence, less the lists inside it, or a title. Each
// part governs those below it, so an item is read together with all of its ancestors.
import ./tokens { Span }
import ./vocabulary { Qualifier }

pub type Purpose =
  | sentence           // Words of the sentence itself.
  | kept_list          // A list of conditions or exceptions, which stays whole in its sentence.
  | rider(Qualifier?)  // Another sentence, which limits or adds to this part.
  | doubt              // A qualifier of a neighboring item, which may govern this part too.
  | title

pub data Passage {
  span: Span,
  purpose: Purpose = :sentence,
  part: Size,  // Parents come first, so a passage with a lower number is higher in the tree.
  leads_in: Bool = false,  // A list comes straight after it.
  offers_choice: Bool = false,  // That list's items are alternatives.
  closes_list: Bool = false,  // A list comes straight before it.
  starts_sentence: Bool = false,  // It doesn't complete the lead-in above it.
}

pub data Part {
  parent: Size?,
  reference: Text,
  passages: List<Passage> = [],
  is_leaf: Bool = false,  // A sentence with no list to share it out among.
}

// Returns what a part says together with everything that governs it, in the tender's order.
pub fn passages_for(parts: [Part], index: Size) -> List<Passage> {
  var passages = List<Passage>(), next: Size? = index
  while next is some(at) {
    passages.extend(parts[at].passages)
    next = parts[at].parent
  }

  passages.sorted_by(passage => passage.span.start)
}
