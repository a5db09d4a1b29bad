// Lists what's passed over: the words that might have made or limited an entry, but are in none.
import ./citations { Quotation, quote_line }
import ./entries { Tender }
import ./parts { Passage }
import ./provisions { within }
import ./riders { find_not_required }
import ./tokens { Span }
import ./words { Word }

pub data Omission { reason: Text, context: Quotation }

// `is_used` says which of the tender's words are in an entry. The result is in the tender's order.
pub fn find_omissions(tender: Tender, is_used: [Bool]) -> List<Omission> {
  // The "shall" of "Item (d) shall not apply" is listed with its sentence, and not again.
  limits = stray_limits(tender, is_used)
  var omissions = copy limits
  for index in unused_obligations(tender.words, is_used) {
    word = tender.words[index]
    if not (word.is_obligation() and is_quoted_in(limits, word)) {
      omissions.push(omitted_word(tender, index))
    }
  }

  omissions.sort_by_int(omission => omission.context.start)
  omissions
}

fn unused_obligations(words: [Word], is_used: [Bool]) -> List<Size> {
  require is_used.size == words.size

  claim every at in 0..words.size {
    if words[at].role is :obligation(_) | :mention(_) { is_used[at] or result.has(at) }
  }

  var found = List<Size>()
  for index, word in words {
    if word.role is :obligation(_) | :mention(_) and not is_used[index] { found.push(index) }
  }

  found
}

// The omissions are in the tender's order.
fn is_quoted_in(omissions: [Omission], word: Word) -> Bool {
  earlier = omissions.partition_point(omission => omission.context.start <= word.token.start)
  omissions.get(earlier - 1) is some(omission) and word.token.end <= omission.context.end
}

// How many words are quoted on each side of one that was passed over, if its line has them.
const context_words = 8

fn omitted_word(tender: Tender, index: Size) -> Omission {
  word = tender.words[index]
  nearby = Span {
    start: max(index - context_words, 0),
    end: min(index + 1 + context_words, tender.words.size),
  }

  why = if word.role is :mention(mention) {
    mention.reason
  } else {
    "introduces a list with no demand in it"
  }

  Omission {
    reason: "\"{word.key()}\" {why}",
    context: quote_line(tender.source, tender.words, nearby, index),
  }
}

fn stray_limits(tender: Tender, is_used: [Bool]) -> List<Omission> {
  var omissions = List<Omission>()
  for part in tender.parts {
    for passage in part.passages {
      at = stray_limit(tender.words, passage, is_used) else continue
      omissions.push(Omission {
        reason: "this may limit a demand, but it's unclear which",
        context: quote_line(tender.source, tender.words, passage.span, at),
      })
    }
  }

  omissions.sort_by_int(omission => omission.context.start)
  omissions.dedup_by(omission => omission.context.start)
  omissions
}

// Returns a word on the line to quote, if a passage is in no entry, and is a rider or says that
// something is not required.
fn stray_limit(words: [Word], passage: Passage, is_used: [Bool]) -> Size? {
  span = passage.span
  if passage.purpose is :rider(some(_)) {
    return if is_used[span.start] { none } else { span.start }
  }

  if passage.purpose is :doubt { return none }

  at = span.start + try find_not_required(within(words, span))
  if is_used[at] { return none }

  // The first line of a list would say nothing of an item further down.
  if passage.purpose is :kept_list { at } else { span.start }
}
