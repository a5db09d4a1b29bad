// Extracts a tender's checklist.
import ./definitions { mark_definitions }
import ./entries { Entry, Finding, Tender, findings_for }
import ./glossary { split_glossaries }
import ./inline_lists { split_inline_lists }
import ./omissions { Omission, find_omissions }
import ./outline { Clause, outline }
import ./saving { unmark_saving_verbs }
import ./structure { find_parts }
import ./tokens { tokenize }
import ./vocabulary { Vocabulary }
import ./words { Word, classify }

// Both lists are in the tender's order.
pub data Checklist { entries: List<Entry>, passed_over: List<Omission> }

pub fn extract(source: Str, vocabulary: Vocabulary) -> Checklist {
  var words = classify(tokenize(source), vocabulary)
  var clauses = find_clauses(words)

  // The layout is read differently around an exception than around a verb.
  if unmark_saving_verbs(edit words, clauses) { clauses = find_clauses(words) }

  split_glossaries(words, edit clauses)
  mark_definitions(edit words, clauses)
  parts = find_parts(words, clauses)
  tender = Tender { source, words, parts }

  // A demand that's complete before its sentence's list starts is in the reading of every item.
  var findings = List<Finding>(), seen = Set<List<Size>>()
  for index, part in tender.parts {
    if not part.is_leaf { continue }
    for finding in take findings_for(tender, index) {
      if seen.has(finding.used) { continue }
      seen.add(finding.used)
      findings.push(finding)
    }
  }

  findings.sort_by_int(finding => finding.anchor)
  var is_used = List.filled(tender.words.size, false)
  for finding in findings {
    for index in finding.used { is_used[index] = true }
  }

  passed_over = find_omissions(tender, is_used)
  Checklist { entries: findings.map(finding => finding.entry), passed_over }
}

fn find_clauses(words: [Word]) -> List<Clause> {
  var clauses = outline(words)
  split_inline_lists(words, edit clauses)
  clauses
}
