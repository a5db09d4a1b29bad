// Runs the stages that turn a tender's text into words with roles, and a tree of parts.
import ./definitions { mark_definitions }
import ./glossary { split_glossaries }
import ./inline_lists { split_inline_lists }
import ./lead_ins { place_lead_ins }
import ./listed_items { find_listed_items }
import ./outline { Clause, outline }
import ./parts { Part }
import ./saving { unmark_saving_verbs }
import ./structure { find_parts }
import ./tokens { Span, tokenize }
import ./vocabulary { Vocabulary }
import ./words { Word, classify, is_whole_tender }

pub type Tender {
  pub readonly source: Text,
  pub readonly words: List<Word>,
  pub readonly parts: List<Part>,
  pub readonly listed_items: List<Span>,  // Those that follow a demand's lead-in.
  pub readonly item_numbers: Set<Text>,   // As 4.1.2 is, if it completes the lead-in of 4.1.
}
  claim is_whole_tender(@words)

  // A word in quotation marks is never an obligation word.
  claim every word in @words { not (word.is_quoted and word.is_obligation()) }

pub fn Tender.of(source: Str, vocabulary: Vocabulary) -> Tender {
  claim result.source == source

  // No later stage loses a word, or its role, except to set it aside in one of two ways.
  claim result.words.size == classify(tokenize(source), vocabulary).size
  claim every at, word in classify(tokenize(source), vocabulary) { is_kept(word, result.words[at]) }

  // No stage is skipped, and the parts are made from what the last of them left.
  claim any find_parts(words, _, _) returned parts {
    result.words == words and result.parts == parts
  }

  claim before find_parts(words, clauses, _) {
    any mark_definitions(marked, used) returned _ { marked == words and used == clauses }
  }

  claim before mark_definitions(words, clauses) {
    any split_glossaries(used, split) returned _ { used == words and split == clauses }
  }

  claim before split_glossaries(words, clauses) {
    (any unmark_saving_verbs(unmarked, _) returned _ { unmarked == words })
      and any find_clauses(used) returned found { used == words and found == clauses }
  }

  var words = classify(tokenize(source), vocabulary)
  var clauses = find_clauses(words)

  // The layout is read differently around an exception than around a verb.
  if unmark_saving_verbs(edit words, clauses) { clauses = find_clauses(words) }

  split_glossaries(words, edit clauses)
  mark_definitions(edit words, clauses)
  items = find_listed_items(words, clauses)
  listed_items = items.filter(item => item.is_demanded).map(item => item.text)
  item_numbers = Set.of(clauses.filter_map(clause => if clause.is_item() and clause.has_number {
    clause.reference.lower_ascii()
  } else {
    none
  }))

  parts = find_parts(words, clauses, items)
  Tender { source, words, parts, listed_items, item_numbers }
}

pub spec fn is_kept(word: Word, kept: Word) -> Bool {
  kept.token == word.token
    and (kept.role == word.role
      or (word.role is :obligation(_) and kept.role is :mention(:defined))
      or (word.role is :qualifier(:exception) and word.key() == "save" and kept.role is :plain))
}

fn find_clauses(words: [Word]) -> List<Clause> {
  var clauses = outline(words)
  place_lead_ins(words, edit clauses)
  split_inline_lists(words, edit clauses)
  clauses
}
