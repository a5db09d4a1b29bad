// Finds lists that run on in a sentence, as in "shall (a) dig; and (b) fill", and gives their items
// clauses of their own, so that later stages treat them like any other list.
import ./blocks { inline_label }
import ./cues { ends_inline_item, has_obligation, within }
import ./markers { Marker, Position, read_inserted_marker }
import ./outline { Clause, Paragraph, Piece }
import ./sentences { split_sentences }
import ./tokens { Span }
import ./words { Word, key_at }

pub fn split_inline_lists(words: [Word], edit clauses: List<Clause>) {
  // New clauses go at the end, where the loop finds the lists inside them.
  var index = 0
  while index < clauses.size {
    var body = List<Piece>()
    for piece in replace(edit clauses[index].body, []) {
      match piece {
        :text(paragraph) => body.append(split_paragraph(words, paragraph, edit clauses))
        :title(_) | :subheading(_) | :clause(_) => body.push(piece)
      }
    }

    clauses[index].body = body
    index += 1
  }
}

fn split_paragraph(words: [Word], paragraph: Paragraph, edit clauses: List<Clause>) -> List<Piece> {
  var pieces = List<Piece>(), start = paragraph.span.start
  for sentence in split_sentences(words, paragraph.span) {
    items = find_items(words, sentence)
    first = items.first() else continue
    pieces.push(:text(Paragraph { ..paragraph, span: Span { start, end: first.start } }))
    for span in items {
      label = read_label(words, span.start) else panic("an item starts with its label")
      reference = "{paragraph.reference}({label.label})"
      text = Paragraph { span: Span { start: span.start + label.size, end: span.end }, reference }
      pieces.push(:clause(clauses.size))
      clauses.push(Clause { reference, span, tie: :item, body: [:text(text)] })
    }

    start = sentence.end
  }

  if start < paragraph.span.end {
    pieces.push(:text(Paragraph { ..paragraph, span: Span { start, end: paragraph.span.end } }))
  }

  pieces
}

// Returns the items of a sentence's list, each with its label, or nothing if it has no clear list.
fn find_items(words: [Word], sentence: Span) -> List<Span> {
  var items = List<Span>(), latest: Position? = none
  for at in sentence.start + 1..sentence.end {
    label = read_label(words, at) else continue
    if at + label.size >= sentence.end { break }
    if latest is some(position) {
      if not label.follows(position) or (label.is_inserted() and not ends_inline_item(words, at)) {
        continue
      }

      // In "(a) supply and (b) fit the doors", the first item isn't whole.
      is_introduced = key_at(words, items[0].start - 1) == ":" or items.size > 1
      if not ends_inline_item(words, at)
          and not (is_introduced and key_at(words, at - 1) is "and" | "or") {
        return []
      }

      items[items.size - 1].end = at
      if not label.is_inserted() { latest = position.next() }
    } else {
      if label.is_inserted() { continue }
      latest = label.positions().first_where(position => position.ordinal == 1) else continue
    }

    items.push(Span { start: at, end: sentence.end })
  }

  // The sentence may go on after its last item, to its verb or to a list below.
  if items.size < 2 or key_at(words, sentence.end - 1) == ":" { return [] }
  is_subject = not has_obligation(words[sentence.start..items[0].end])
    and has_obligation(within(words, items[items.size - 1]))
  if is_subject { [] } else { items }
}

fn read_label(words: [Word], at: Size) -> Marker? {
  if words[at].key() != "(" or words[at].is_quoted { return none }
  inline_label(words, at) else read_inserted_marker(words[at..])
}
