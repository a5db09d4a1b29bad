// Gathers the text and lists of a clause into whole sentences. One sentence may run through
// several lists, as in "shall: (a) …; (b) …, and shall not: (c) …, unless …".
import ./cues { has_obligation, points_forward, within }
import ./leads { sets_scene }
import ./outline { Clause, Subheading, is_subclause }
import ./riders { is_named_rider }
import ./sentences { split_sentences }
import ./tokens { Span }
import ./words { Word, key_at }

// Some text, and the clauses of the list that follows it, if any.
pub data Run {
  text: Span,
  items: List<Size> = [],
  subheading: Subheading? = none,
  sets_scene: Bool = false,
}

// Since the outline tied its clauses, paragraphs have been cut at run-on lists and second lead-ins.
// So it's the run above a subclause that has the last word on its scene, and not the clause's tie.
fn Run.of(words: [Word], text: Span) -> Run { Run { text, sets_scene: sets_scene(words, text) } }

pub data Sentence { reference: Text, span: Span, runs: List<Run>, is_definition: Bool }

// A clause here is in no sentence's list. It has a `scene` if a title or a page's header has cut it
// off from words such as "In an emergency:".
pub type Provision = title(Span) | sentence(Sentence) | clause(index: Size, scene: Span?)

pub fn provisions_of(words: [Word], clauses: [Clause], index: Size) -> List<Provision> {
  // `latest` is the provision that the text so far ends in, and `grouped` has the latest group.
  var provisions = List<Provision>(), latest = -1, grouped = -1
  var scene: Span? = none  // The start of the last sentence, if that sets one.
  for piece in clauses[index].body {
    match piece {
      :title(span) => {
        latest = provisions.size
        provisions.push(:title(span))
      }
      :subheading(subheading) => {
        latest = provisions.size
        provisions.push(:sentence(Sentence {
          reference: subheading.reference,
          span: subheading.span,
          runs: [Run { text: subheading.span, subheading }],
          is_definition: false,
        }))
      }
      :text(paragraph) => for span in split_sentences(words, paragraph.span) {
        if edit provisions.get(latest) is some(:sentence(open))
            and not paragraph.is_definition
            and (paragraph.continues_sentence or open.is_closed_by(words, span)) {
          open.runs.push(Run.of(words, span))
          open.span.end = span.end
        } else {
          runs: List<Run> = [Run.of(words, span)]
          scene = if runs[0].sets_scene { span } else { none }
          latest = provisions.size
          provisions.push(:sentence(Sentence {
            reference: paragraph.reference,
            span,
            runs,
            is_definition: paragraph.is_definition,
          }))
        }
      }
      :clause(inner) => {
        // A page's header or another sentence may come between two groups.
        if clauses[inner].subheading()?.previous is not none {
          latest = grouped
        } else if clauses[inner].is_item() and latest + 1 == provisions.size {
          latest = find_pointer(words, provisions) else latest
        }

        may_have_scene = is_subclause(clauses, index, inner)
        if edit provisions.get(latest) is some(:sentence(open))
            and (clauses[inner].is_item() or (may_have_scene and open.last_run().sets_scene))
            and open.takes_item(words, clauses[inner]) {
          open.runs[open.runs.size - 1].items.push(inner)
          open.span.end = clauses[inner].span.end
        } else {
          latest = provisions.size
          provisions.push(:clause(inner, if may_have_scene { scene } else { none }))
        }

        if clauses[inner].is_group() { grouped = latest }
      }
    }
  }

  provisions
}

// Returns the first sentence of "It shall do the following. See the plan.", whose list comes next.
fn find_pointer(words: [Word], provisions: [Provision]) -> Size? {
  for at, provision in reverse provisions {
    :sentence(sentence) = provision else break
    text = within(words, sentence.span)

    // A definition runs to the end of its list, so it would hide the sentences in between.
    if not sentence.runs[0].items.is_empty()
        or text[text.size - 1].key() != "."
        or sentence.is_definition
        or text[0].key() is "\"" | "'" | "*" {
      break
    }

    if points_forward(text) and text.any(word => word.is_obligation() or word.is_limiting()) {
      return at
    }
  }

  none
}

fn Sentence.last_run(self) -> read Run { @runs[@runs.size - 1] }

// A finished sentence governs the list below it only if it has something to pass down.
fn Sentence.takes_item(self, words: [Word], item: Clause) -> Bool {
  text = within(words, @last_run().text)
  ending = text[text.size - 1].key()
  if ending == ":" or points_forward(text) { return true }

  // The last line of a column of definitions often has no full stop.
  if @is_definition { return ending != "." and not item.has_number }
  if ending != "." { return true }
  text.any(word => word.role is :obligation(_) | :qualifier(_) | :negative)
    and not (is_named_rider(text) and has_obligation(within(words, item.span)))
}

// Whether text that follows this sentence's list is the rest of the sentence.
fn Sentence.is_closed_by(self, words: [Word], text: Span) -> Bool {
  if @last_run().items.is_empty() { return false }
  first = words[text.start]
  closes_with_qualifier = first.is_qualifier() and not first.token.is_capitalized
  if not closes_with_qualifier and is_named_rider(within(words, text)) { return false }

  list_ending = key_at(words, text.start - 1)
  if list_ending == ","
      or (first.token.is_word and not first.token.is_capitalized and not first.token.is_number()) {
    return true
  }

  // Some drafters begin every line with a capital.
  if has_obligation(within(words, text)) {
    is_finished = list_ending == "." and key_at(words, @span.start - 1) == ","
    words[@span.start].is_qualifier()
      and not has_obligation(within(words, @span))
      and not is_finished
  } else {
    list_ending != "."
      and words[text.start..text.end].first_items(2).any(word => word.is_qualifier())
  }
}

// Whether a run's items are joined by "or", or introduced by "either" or "one of".
pub fn is_choice(words: [Word], clauses: [Clause], run: Run) -> Bool {
  // After "do not:", an "or" rules out every item.
  if within(words, run.text).last_items(2).any(word => word.role is :negative) { return false }

  ending = within(words, run.text).last_items(8).map(word => word.token.key).join(" ")
  has_or = run.items.any(item => key_at(words, clauses[item].span.end - 1) is "or" | "and/or")
  has_or
    or ending.ends_with("either :")
    or ending.contains(" one of ")
    or ending.contains(" one or more of ")
}

pub fn lists_definitions(clauses: [Clause], run: Run) -> Bool {
  run.items.any(item => begins_with_definition(clauses, clauses[item]))
}

fn begins_with_definition(clauses: [Clause], item: Clause) -> Bool {
  match item.body {
    [:text(text), ..] => text.is_definition
    [:subheading(_), :clause(first), ..] => begins_with_definition(clauses, clauses[first])
    else => false
  }
}
