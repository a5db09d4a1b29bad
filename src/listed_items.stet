// Finds the items that follow a demand's lead-in, by their order alone. A page's header can cut
// an item off in the outline, and this lets it be reported all the same.
import ./blocks { is_mid_phrase }
import ./endings { exception_item }
import ./outline { Clause, points_forward }
import ./provisions { within }
import ./sentences { split_sentences }
import ./subheadings { max_subheading_words }
import ./tokens { Span }
import ./words { Word }

// A title, a subheading or a paragraph. `is_first` says that it begins its clause.
data Stretch { span: Span, clause: Size, is_first: Bool }

// How far a demand's list has got.
type Stage = outside | introduced | listing

// Returns the first text of each such item, in the tender's order.
pub fn find_listed_items(words: [Word], clauses: [Clause]) -> List<Span> {
  var items = List<Span>(), stage = Stage.outside, has_subheadings = false
  for stretch in stretches_in_order(clauses) {
    clause = clauses[stretch.clause]
    text = within(words, stretch.span)
    is_numbered = stretch.is_first and clause.has_number
    if clause.is_group() {
      has_subheadings = true
    } else if clause.is_item or (is_numbered and not text[0].token.is_capitalized) {
      if not stretch.is_first or stage is :outside { continue }

      // A quoted term begins a list of definitions.
      stage = if text[0].key() is "\"" | "'" | "*" { :outside } else { :listing }
      if stage is :listing and exception_item(words, clause) is none { items.push(stretch.span) }
    } else if introduces_demands(words, stretch.span) {
      stage = :introduced
      has_subheadings = false
    } else if text.any(word => word.is_obligation())
        or (is_numbered and not is_mid_phrase(words, clause.span.start)) {
      stage = :outside
    } else if stage is :introduced {
      if is_label(text) { has_subheadings = true }
    } else if not is_label(text) or (stretch.is_first and not is_numbered and not has_subheadings) {
      stage = :outside
    }
  }

  items
}

fn stretches_in_order(clauses: [Clause]) -> List<Stretch> {
  var stretches = List<Stretch>()
  for index, clause in clauses {
    for at, piece in clause.body {
      span = match piece {
        :title(span) => span
        :subheading(subheading) => subheading.span
        :text(paragraph) => paragraph.span
        :clause(_) => continue
      }

      if not span.is_empty() {
        stretches.push(Stretch { span, clause: index, is_first: at == 0 })
      }
    }
  }

  stretches.sort_by_int(stretch => stretch.span.start)
  stretches
}

fn introduces_demands(words: [Word], paragraph: Span) -> Bool {
  split_sentences(words, paragraph).any(sentence => {
    text = within(words, sentence)
    is_open = text[text.size - 1].key() != "."
    text.any(word => word.is_obligation()) and (is_open or points_forward(text))
  })
}

// As a subheading or a page's header is.
fn is_label(text: [Word]) -> Bool {
  text.count(word => word.token.is_word) <= max_subheading_words
    and text[text.size - 1].key() != "."
}
