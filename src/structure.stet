// Turns the outline into a tree of parts, by deciding which words govern which.
import ./outline { Clause, outline }
import ./parts { Part, Passage }
import ./provisions { Sentence, provisions_of, without_ending }
import ./words { Word }

// Where a clause's own parts go. `is_item` says that its first sentence completes its parent.
data Anchor { parent: Size, is_item: Bool }

type Builder { clauses: List<Clause>, anchors: List<Anchor?>, parts: List<Part> }

pub fn find_parts(words: [Word]) -> List<Part> {
  clauses = outline(words)
  var builder = Builder {
    anchors: List.filled_by(clauses.size, _ => none),
    clauses,
    parts: [Part { parent: none, reference: "" }],
  }

  builder.anchors[0] = Anchor { parent: 0, is_item: false }

  // A clause's anchor is set by the clause around it, which comes earlier.
  for index in 0..builder.clauses.size {
    if builder.anchors[index] is some(anchor) { builder.add_clause(words, index, anchor) }
  }

  builder.parts
}

fn Builder.add_part(edit self, parent: Size, reference: Str) -> Size {
  @parts.push(Part { parent, reference })
  @parts.size - 1
}

fn Builder.add_clause(edit self, words: [Word], index: Size, anchor: Anchor) {
  var parent = anchor.parent
  for at, provision in provisions_of(words, @clauses, index) {
    match provision {
      :title(span) => {
        parent = @add_part(anchor.parent, @clauses[index].reference)
        @parts[parent].passages.push(Passage { span, purpose: :title, part: parent })
      }
      :sentence(sentence) =>
        @add_sentence(words, sentence, parent, completes_parent: anchor.is_item and at == 0)
      :clause(inner) => @anchors[inner] = Anchor { parent, is_item: anchor.is_item and at == 0 }
    }
  }
}

fn Builder.add_sentence(
  edit self,
  words: [Word],
  sentence: Sentence,
  parent: Size,
  completes_parent: Bool,
) {
  part = @add_part(parent, sentence.reference)
  for at, run in sentence.runs {
    leads_in = not run.items.is_empty()
    @parts[part].passages.push(Passage {
      span: if leads_in { run.text } else { without_ending(words, run.text) },
      part,
      leads_in,
      closes_list: at > 0,
      starts_sentence: at == 0 and not completes_parent,
    })

    for item in run.items { @anchors[item] = Anchor { parent: part, is_item: true } }
  }

  @parts[part].is_leaf = not @parts[part].passages.any(passage => passage.leads_in)
}
