// Extracts a tender's checklist.
import ./citations { Quotation, quote }
import ./definitions { mark_definitions }
import ./entries { Entry, Finding, Tender, findings_for }
import ./inline_lists { split_inline_lists }
import ./outline { outline }
import ./provisions { within }
import ./structure { find_parts }
import ./tokens { tokenize }
import ./vocabulary { Vocabulary }
import ./words { Word, classify }

// Words that might have made or limited an entry, but are in none.
pub data Omission { reason: Text, context: Quotation }

// Both lists are in the tender's order.
pub data Checklist { entries: List<Entry>, passed_over: List<Omission> }

pub fn extract(source: Str, vocabulary: Vocabulary) -> Checklist {
  var words = classify(tokenize(source), vocabulary)
  var clauses = outline(words)
  split_inline_lists(words, edit clauses)
  mark_definitions(edit words, clauses)
  parts = find_parts(words, clauses)
  tender = Tender { source, words, parts }

  // A demand that's complete before its sentence's list starts is in the reading of every item.
  var findings = List<Finding>(), seen = Set<List<Size>>()
  for index, part in tender.parts {
    if not part.is_leaf { continue }
    for finding in take findings_for(tender, index) {
      if seen.has(finding.used) { continue }
      seen.add(finding.used)
      findings.push(finding)
    }
  }

  findings.sort_by_int(finding => finding.anchor)
  var is_used = List.filled(tender.words.size, false)
  for finding in findings {
    for index in finding.used { is_used[index] = true }
  }

  var passed_over = unused_obligations(tender.words, is_used)
      .map(index => omitted_word(tender, index))
    + unused_riders(tender, is_used)
  passed_over.sort_by_int(omission => omission.context.start)
  Checklist { entries: findings.map(finding => finding.entry), passed_over }
}

fn unused_obligations(words: [Word], is_used: [Bool]) -> List<Size> {
  require is_used.size == words.size

  claim every at in 0..words.size {
    if words[at].role is :obligation(_) | :mention(_) { is_used[at] or result.has(at) }
  }

  var found = List<Size>()
  for index, word in words {
    if word.role is :obligation(_) | :mention(_) and not is_used[index] { found.push(index) }
  }

  found
}

// How many words are quoted on each side of one that was passed over, if its line has them.
const context_words = 8

fn omitted_word(tender: Tender, index: Size) -> Omission {
  word = tender.words[index]
  nearby = tender.words[max(index - context_words, 0)..].first_items(
    min(index, context_words) + 1 + context_words
  )
  context = quote(tender.source, nearby.filter(other => other.token.line == word.token.line))[0]
  why = if word.role is :mention(mention) {
    mention.reason
  } else {
    "introduces a list with no demand in it"
  }

  Omission { reason: "\"{word.key()}\" {why}", context }
}

fn unused_riders(tender: Tender, is_used: [Bool]) -> List<Omission> {
  var riders = tender.parts.flat_map(
    part => part.passages.filter(passage => passage.purpose is :rider(some(_)))
  )
  riders.retain(rider => not is_used[rider.span.start])
  riders.sort_by_int(rider => rider.span.start)
  riders.dedup_by(rider => rider.span.start)
  riders.map(rider => Omission {
    reason: "this may limit a demand, but it's unclear which",
    context: quote(tender.source, within(tender.words, rider.span))[0],
  })
}
