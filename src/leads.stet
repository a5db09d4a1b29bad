// Decides whether some words lead into the clauses below them. The outline keeps the answer for
// each open clause, and ties every new clause to the words above it.
import ./cues { is_open_ended, points_forward }
import ./grammar { all_rare_prepositions, prepositions, word_set }
import ./sentences { split_sentences }
import ./tokens { Span }
import ./words { Word }

// How a clause is tied to the words above it.
pub type Tie =
  | apart
  | item   // It's in a list, and may complete the sentence above it.
  | scene  // It's a clause of its own, but words such as "In an emergency:" govern it.

// What a paragraph's last sentence does for the clauses below it.
pub data Lead {
  has_items: Bool = false,   // It has something to pass down, so numbered clauses complete it.
  is_open: Bool = false,     // It ends with a colon or a comma.
  sets_scene: Bool = false,  // It's like "In an emergency:".
}

pub fn Lead.of(words: [Word], paragraph: Span) -> Lead {
  span = split_sentences(words, paragraph).last() else return Lead {}
  sentence = words[span.start..span.end]
  is_unfinished = sentence[sentence.size - 1].key() != "." or points_forward(sentence)
  Lead {
    has_items: is_unfinished
      and sentence.any(word => word.role is not :plain | :inside | :mention(_)),
    is_open: is_open_ended(words, span),
    sets_scene: sets_scene(words, span),
  }
}

// Returns the tie of a clause that comes next. A subclause is like 4.1.1 in 4.1.
pub fn Lead.tie(self, is_item: Bool, is_subclause: Bool) -> Tie {
  if is_item { :item } else if is_subclause and @sets_scene { :scene } else { :apart }
}

// Besides the commonest prepositions, and the words that are read as conditions.
const scene_openers = all_rare_prepositions.union(
  word_set("besides amid despite following pending regarding concerning")
)

// Whether a sentence is open-ended and begins with a preposition. It may have a title on the line
// above.
pub fn sets_scene(words: [Word], sentence: Span) -> Bool {
  is_open_ended(words, sentence)
    and words[sentence.start..sentence.end].any(
      word => (word.index == sentence.start
          or (word.token.starts_line() and word.token.is_capitalized))
        and (word.is_in(prepositions) or word.is_in(scene_openers))
    )
}
