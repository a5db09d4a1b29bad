// Extracts a tender's checklist.
import ./citations { Quotation, quote }
import ./definitions { mark_definitions }
import ./entries { Entry, Finding, Tender, findings_for }
import ./glossary { split_glossaries }
import ./inline_lists { split_inline_lists }
import ./outline { Clause, outline }
import ./parts { Passage }
import ./provisions { within }
import ./riders { find_not_required }
import ./saving { unmark_saving_verbs }
import ./structure { find_parts }
import ./tokens { Span, tokenize }
import ./vocabulary { Vocabulary }
import ./words { Word, classify }

// Words that might have made or limited an entry, but are in none.
pub data Omission { reason: Text, context: Quotation }

// Both lists are in the tender's order.
pub data Checklist { entries: List<Entry>, passed_over: List<Omission> }

pub fn extract(source: Str, vocabulary: Vocabulary) -> Checklist {
  var words = classify(tokenize(source), vocabulary)
  var clauses = find_clauses(words)

  // The layout is read differently around an exception than around a verb.
  if unmark_saving_verbs(edit words, clauses) { clauses = find_clauses(words) }

  split_glossaries(words, edit clauses)
  mark_definitions(edit words, clauses)
  parts = find_parts(words, clauses)
  tender = Tender { source, words, parts }

  // A demand that's complete before its sentence's list starts is in the reading of every item.
  var findings = List<Finding>(), seen = Set<List<Size>>()
  for index, part in tender.parts {
    if not part.is_leaf { continue }
    for finding in take findings_for(tender, index) {
      if seen.has(finding.used) { continue }
      seen.add(finding.used)
      findings.push(finding)
    }
  }

  findings.sort_by_int(finding => finding.anchor)
  var is_used = List.filled(tender.words.size, false)
  for finding in findings {
    for index in finding.used { is_used[index] = true }
  }

  // The "shall" of "Item (d) shall not apply" is listed with its sentence, and not again.
  var passed_over = unused_riders(tender, is_used)
  rider_count = passed_over.size
  for index in unused_obligations(tender.words, is_used) {
    word = tender.words[index]
    if not (word.is_obligation() and is_quoted_in(passed_over[..rider_count], word)) {
      passed_over.push(omitted_word(tender, index))
    }
  }

  passed_over.sort_by_int(omission => omission.context.start)
  Checklist { entries: findings.map(finding => finding.entry), passed_over }
}

fn find_clauses(words: [Word]) -> List<Clause> {
  var clauses = outline(words)
  split_inline_lists(words, edit clauses)
  clauses
}

fn unused_obligations(words: [Word], is_used: [Bool]) -> List<Size> {
  require is_used.size == words.size

  claim every at in 0..words.size {
    if words[at].role is :obligation(_) | :mention(_) { is_used[at] or result.has(at) }
  }

  var found = List<Size>()
  for index, word in words {
    if word.role is :obligation(_) | :mention(_) and not is_used[index] { found.push(index) }
  }

  found
}

// The omissions are in the tender's order.
fn is_quoted_in(omissions: [Omission], word: Word) -> Bool {
  earlier = omissions.partition_point(omission => omission.context.start <= word.token.start)
  omissions.get(earlier - 1) is some(omission) and word.token.end <= omission.context.end
}

// How many words are quoted on each side of one that was passed over, if its line has them.
const context_words = 8

fn omitted_word(tender: Tender, index: Size) -> Omission {
  word = tender.words[index]
  nearby = tender.words[max(index - context_words, 0)..].first_items(
    min(index, context_words) + 1 + context_words
  )
  context = quote(tender.source, nearby.filter(other => other.token.line == word.token.line))[0]
  why = if word.role is :mention(mention) {
    mention.reason
  } else {
    "introduces a list with no demand in it"
  }

  Omission { reason: "\"{word.key()}\" {why}", context }
}

fn unused_riders(tender: Tender, is_used: [Bool]) -> List<Omission> {
  var spans = tender.parts.flat_map(
    part => part.passages.filter_map(passage => unused_limit(tender.words, passage, is_used))
  )
  spans.sort_by_int(span => span.start)
  spans.dedup_by(span => span.start)
  spans.map(span => Omission {
    reason: "this may limit a demand, but it's unclear which",
    context: quote(tender.source, within(tender.words, span))[0],
  })
}

// Returns the words to quote, if a passage is in no entry, and is a rider or says that something is
// not required.
fn unused_limit(words: [Word], passage: Passage, is_used: [Bool]) -> Span? {
  span = passage.span
  if passage.purpose is :rider(some(_)) {
    return if is_used[span.start] { none } else { span }
  }

  if passage.purpose is :doubt { return none }

  text = within(words, span)
  at = try find_not_required(text)
  if is_used[span.start + at] { return none }
  if passage.purpose is not :kept_list { return span }

  // The first line of a list would say nothing of an item further down.
  Span {
    ..span,
    start: span.start + (text[..at].find_last_where(word => word.token.starts_line()) else 0),
  }
}
