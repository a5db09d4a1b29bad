// Extracts a tender's checklist.
import ./citations { Quotation, is_exact, is_quoted_in }
import ./entries { Entry, Finding, findings_for, is_sound, quotes_all_used }
import ./omissions { Omission, find_omissions, is_listed, quotes_start }
import ./parts { Passage }
import ./references { is_lettered_item }
import ./tender { Tender }
import ./tokens { tokenize }
import ./vocabulary { Vocabulary }
import ./words { Word, classify }

// Both lists are in the tender's order.
pub data Checklist { entries: List<Entry>, passed_over: List<Omission> }

pub fn extract(source: Str, vocabulary: Vocabulary) -> Checklist {
  spec whole = Tender.of(source, vocabulary)

  // Each entry names who must act or is flagged, and all quotations are the tender's own bytes.
  claim every entry in result.entries { is_sound(source, entry) }
  claim every omission in result.passed_over { is_exact(source, omission.context) }

  // No demand vanishes. These are the words as first classified, before any stage set one aside.
  claim every word in classify(tokenize(source), vocabulary) {
    if word.role is :obligation(_) | :mention(_) {
      is_cited(result.entries, word)
        or any omission in result.passed_over { omission.context.has(word) }
    }
  }

  // Every demand of every item has an entry with its words, and no entry comes from elsewhere.
  claim every leaf, part in whole.parts {
    if part.is_leaf {
      every finding in findings_for(whole, leaf) {
        any entry in result.entries { entry.source == finding.entry.source }
      }
    }
  }

  claim every entry in result.entries {
    any leaf in 0..whole.parts.size {
      whole.parts[leaf].is_leaf
        and any finding in findings_for(whole, leaf) { finding.entry == entry }
    }
  }

  // Nor does an item that follows a demand's lead-in, even if the outline has cut it off.
  claim every item in whole.listed_items {
    (any at in item.start..item.end {
      at < whole.words.size and is_cited(result.entries, whole.words[at])
    }) or quotes_start(result.passed_over, whole.words, item)
  }

  // No rider vanishes, and nor does an item's name. If the rider or the closing words that have the
  // name weren't added to that item by name, they're passed over, wherever else they are.
  claim every part in whole.parts {
    every passage in part.passages {
      is_listed(result.passed_over, whole.words, passage)
        or is_settled(result.entries, whole.words, passage)
    }
  }

  tender = Tender.of(source, vocabulary)
  findings = all_findings(tender)
  Checklist {
    entries: findings.map(finding => finding.entry),
    passed_over: find_omissions(tender, used_words(tender, findings)),
  }
}

spec fn is_cited(entries: [Entry], word: Word) -> Bool {
  any entry in entries { is_quoted_in(entry.source, word) }
}

// Whether a passage may be left out of what's passed over.
spec fn is_settled(entries: [Entry], words: [Word], passage: Passage) -> Bool {
  span = passage.span
  if not (span.start < span.end <= words.size) { return true }
  (passage.purpose is not :rider(some(_)) or is_cited(entries, words[span.start]))
    and (passage.is_placed or every at in span.start..span.end {
      if is_lettered_item(words, at) {
        passage.purpose is not :rider(_)
          and not passage.closes_list
          and is_cited(entries, words[at])
      }
    })
}

// The result is in the tender's order.
fn all_findings(tender: Tender) -> List<Finding> {
  claim every finding in result {
    is_sound(tender.source, finding.entry) and quotes_all_used(tender, finding)
  }

  claim every leaf, part in tender.parts {
    if part.is_leaf {
      every finding in findings_for(tender, leaf) { has_same_words(result, finding) }
    }
  }

  claim every finding in result {
    any leaf in 0..tender.parts.size {
      tender.parts[leaf].is_leaf and findings_for(tender, leaf).has(finding)
    }
  }

  // A demand that's complete before its sentence's list starts is in the reading of every item.
  var findings = List<Finding>(), seen = Set<List<Quotation>>()
  for index, part in tender.parts {
    invariant every source in seen {
      any kept in findings { kept.entry.source == source }
    }

    invariant every leaf in 0..index {
      if tender.parts[leaf].is_leaf {
        every finding in findings_for(tender, leaf) { seen.has(finding.entry.source) }
      }
    }

    invariant every finding in findings {
      any leaf in 0..index {
        tender.parts[leaf].is_leaf and findings_for(tender, leaf).has(finding)
      }
    }

    if part.is_leaf {
      add_unseen(edit findings, edit seen, findings_for(tender, index))
    }
  }

  findings.sort_by_int(finding => finding.anchor)
  findings
}

fn add_unseen(
  edit findings: List<Finding>,
  edit seen: Set<List<Quotation>>,
  take found: List<Finding>,
) {
  claim every finding in old found { seen.has(finding.entry.source) }
  claim every source in old seen { seen.has(source) }
  claim every source in seen {
    (old seen).has(source) or any kept in findings { kept.entry.source == source }
  }

  claim every kept in old findings { findings.has(kept) }
  claim every kept in findings { (old findings).has(kept) or (old found).has(kept) }

  for finding in take found {
    if seen.has(finding.entry.source) { continue }
    seen.add(finding.entry.source)
    findings.push(finding)
  }
}

spec fn has_same_words(findings: [Finding], finding: Finding) -> Bool {
  any kept in findings { kept.entry.source == finding.entry.source }
}

fn used_words(tender: Tender, findings: [Finding]) -> List<Bool> {
  claim result.size == tender.words.size
  claim every at in 0..result.size { result[at] == findings.any(finding => finding.used.has(at)) }

  var is_used = List.filled(tender.words.size, false)
  for finding in findings {
    for index in finding.used { is_used[index] = true }
  }

  is_used
}
