// Gathers the text and lists of a clause into whole sentences. One sentence may run through
// several lists, as in "shall: (a) …; (b) …, and shall not: (c) …, unless …".
import ./grammar { conjunctions }
import ./outline { Clause, Subheading, is_subclause, points_forward, sets_scene }
import ./riders { is_named_rider }
import ./sentences { split_sentences }
import ./tokens { Span }
import ./words { Word, key_at }

// Some text, and the clauses of the list that follows it, if any.
pub data Run { text: Span, items: List<Size> = [], subheading: Subheading? = none }

pub data Sentence { reference: Text, span: Span, runs: List<Run>, is_definition: Bool }

pub type Provision = title(Span) | sentence(Sentence) | clause(Size)

pub fn provisions_of(words: [Word], clauses: [Clause], index: Size) -> List<Provision> {
  // `latest` is the provision that the text so far ends in, and `grouped` has the latest group.
  var provisions = List<Provision>(), latest = -1, grouped = -1
  for piece in clauses[index].body {
    match piece {
      :title(span) => {
        latest = provisions.size
        provisions.push(:title(span))
      }
      :subheading(subheading) => {
        latest = provisions.size
        provisions.push(:sentence(Sentence {
          reference: subheading.reference,
          span: subheading.span,
          runs: [Run { text: subheading.span, subheading }],
          is_definition: false,
        }))
      }
      :text(paragraph) => for span in split_sentences(words, paragraph.span) {
        if edit provisions.get(latest) is some(:sentence(open))
            and not paragraph.is_definition
            and (paragraph.continues_sentence or open.is_closed_by(words, span)) {
          open.runs.push(Run { text: span })
          open.span.end = span.end
        } else {
          runs: List<Run> = [Run { text: span }]
          latest = provisions.size
          provisions.push(:sentence(Sentence {
            reference: paragraph.reference,
            span,
            runs,
            is_definition: paragraph.is_definition,
          }))
        }
      }
      :clause(inner) => {
        // A page's header or another sentence may come between two groups.
        if clauses[inner].subheading()?.previous is not none {
          latest = grouped
        } else if clauses[inner].is_item and latest + 1 == provisions.size {
          latest = find_pointer(words, provisions) else latest
        }

        if edit provisions.get(latest) is some(:sentence(open))
            and (clauses[inner].is_item
              or (is_subclause(clauses, index, inner) and sets_scene(words, open.last_run().text)))
            and open.takes_item(words, clauses[inner]) {
          open.runs[open.runs.size - 1].items.push(inner)
          open.span.end = clauses[inner].span.end
        } else {
          latest = provisions.size
          provisions.push(:clause(inner))
        }

        if clauses[inner].is_group() { grouped = latest }
      }
    }
  }

  provisions
}

// Returns the first sentence of "It shall do the following. See the plan.", whose list comes next.
fn find_pointer(words: [Word], provisions: [Provision]) -> Size? {
  for at, provision in reverse provisions {
    :sentence(sentence) = provision else break
    text = within(words, sentence.span)

    // A definition runs to the end of its list, so it would hide the sentences in between.
    if not sentence.runs[0].items.is_empty()
        or text[text.size - 1].key() != "."
        or sentence.is_definition
        or text[0].key() is "\"" | "'" | "*" {
      break
    }

    if points_forward(text) and text.any(word => word.is_obligation() or word.is_limiting()) {
      return at
    }
  }

  none
}

fn Sentence.last_run(self) -> read Run { @runs[@runs.size - 1] }

// A finished sentence governs the list below it only if it has something to pass down.
fn Sentence.takes_item(self, words: [Word], item: Clause) -> Bool {
  text = within(words, @last_run().text)
  ending = text[text.size - 1].key()
  if ending == ":" or points_forward(text) { return true }

  // The last line of a column of definitions often has no full stop.
  if @is_definition { return ending != "." and not item.has_number }
  if ending != "." { return true }
  text.any(word => word.role is :obligation(_) | :qualifier(_) | :negative)
    and not (is_named_rider(text) and has_obligation(words, item.span))
}

// Whether text that follows this sentence's list is the rest of the sentence.
fn Sentence.is_closed_by(self, words: [Word], text: Span) -> Bool {
  if @last_run().items.is_empty() { return false }
  first = words[text.start]
  closes_with_qualifier = first.is_qualifier() and not first.token.is_capitalized
  if not closes_with_qualifier and is_named_rider(within(words, text)) { return false }

  list_ending = key_at(words, text.start - 1)
  if list_ending == ","
      or (first.token.is_word and not first.token.is_capitalized and not first.token.is_number()) {
    return true
  }

  // Some drafters begin every line with a capital.
  if has_obligation(words, text) {
    is_finished = list_ending == "." and key_at(words, @span.start - 1) == ","
    words[@span.start].is_qualifier() and not has_obligation(words, @span) and not is_finished
  } else {
    list_ending != "."
      and words[text.start..text.end].first_items(2).any(word => word.is_qualifier())
  }
}

pub fn within(words: [Word], span: Span) -> [Word] { words[span.start..span.end] }

pub fn has_obligation(words: [Word], span: Span) -> Bool {
  within(words, span).any(word => word.is_obligation())
}

pub fn is_joiner(word: Word) -> Bool {
  not word.is_quoted and (word.key() is "," | ";" | "." or word.is_in(conjunctions))
}

// Leaves out the "; and" or the full stop that joins a span to what follows.
pub fn without_ending(words: [Word], span: Span) -> Span {
  var end = span.end
  while end > span.start and is_joiner(words[end - 1]) { end -= 1 }
  Span { start: span.start, end }
}

// Whether a run's items are joined by "or", or introduced by "either" or "one of".
pub fn is_choice(words: [Word], clauses: [Clause], run: Run) -> Bool {
  // After "do not:", an "or" rules out every item.
  if within(words, run.text).last_items(2).any(word => word.role is :negative) { return false }

  ending = within(words, run.text).last_items(8).map(word => word.token.key).join(" ")
  has_or = run.items.any(item => key_at(words, clauses[item].span.end - 1) is "or" | "and/or")
  has_or
    or ending.ends_with("either :")
    or ending.contains(" one of ")
    or ending.contains(" one or more of ")
}

pub fn lists_definitions(clauses: [Clause], run: Run) -> Bool {
  run.items.any(item => begins_with_definition(clauses, clauses[item]))
}

fn begins_with_definition(clauses: [Clause], item: Clause) -> Bool {
  match item.body {
    [:text(text), ..] => text.is_definition
    [:subheading(_), :clause(first), ..] => begins_with_definition(clauses, clauses[first])
    else => false
  }
}
