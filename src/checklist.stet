// Extracts a tender's checklist.
import ./definitions { mark_definitions }
import ./entries { Entry, Finding, Tender, findings_for }
import ./outline { outline }
import ./structure { find_parts }
import ./tokens { tokenize }
import ./vocabulary { Vocabulary }
import ./words { classify }

// The entries are in the tender's order.
pub data Checklist { entries: List<Entry> }

pub fn extract(source: Str, vocabulary: Vocabulary) -> Checklist {
  var words = classify(tokenize(source), vocabulary)
  clauses = outline(words)
  mark_definitions(edit words, clauses)
  parts = find_parts(words, clauses)
  tender = Tender { source, words, parts }

  // A demand that's complete before its sentence's list starts is in the reading of every item.
  var findings = List<Finding>(), seen = Set<List<Size>>()
  for index, part in tender.parts {
    if not part.is_leaf { continue }
    for finding in take findings_for(tender, index) {
      if seen.has(finding.used) { continue }
      seen.add(finding.used)
      findings.push(finding)
    }
  }

  findings.sort_by_int(finding => finding.anchor)
  Checklist { entries: findings.map(finding => finding.entry) }
}
