// Extracts a tender's checklist.
import ./entries { Entry, Finding, findings_for }
import ./omissions { Omission, find_omissions }
import ./tender { Tender }
import ./vocabulary { Vocabulary }

// Both lists are in the tender's order.
pub data Checklist { entries: List<Entry>, passed_over: List<Omission> }

pub fn extract(source: Str, vocabulary: Vocabulary) -> Checklist {
  tender = Tender.of(source, vocabulary)

  // A demand that's complete before its sentence's list starts is in the reading of every item.
  var findings = List<Finding>(), seen = Set<List<Size>>()
  for index, part in tender.parts {
    if not part.is_leaf { continue }
    for finding in take findings_for(tender, index) {
      if seen.has(finding.used) { continue }
      seen.add(finding.used)
      findings.push(finding)
    }
  }

  findings.sort_by_int(finding => finding.anchor)
  var is_used = List.filled(tender.words.size, false)
  for finding in findings {
    for index in finding.used { is_used[index] = true }
  }

  passed_over = find_omissions(tender, is_used)
  Checklist { entries: findings.map(finding => finding.entry), passed_over }
}
