// Lists what's passed over: the words that might have made or limited an entry, but are in none,
// and those that name an item and may be in the wrong ones.
import ./citations { Quotation, quote_line }
import ./parts { Passage }
import ./provisions { within }
import ./references { names_item, read_names }
import ./riders { find_not_required }
import ./tender { Tender }
import ./tokens { Span }
import ./words { Word, role_at }

pub data Omission { reason: Text, context: Quotation }

// `is_used` says which of the tender's words are in an entry. The result is in the tender's order.
pub fn find_omissions(tender: Tender, is_used: [Bool]) -> List<Omission> {
  // The "shall" of "Item (d) shall not apply" is listed with its sentence, and not again.
  limits = stray_limits(tender, is_used)
  var omissions = copy limits
  for index in unused_obligations(tender.words, is_used) {
    word = tender.words[index]
    if not (word.is_obligation() and is_quoted_in(limits, word)) {
      omissions.push(omitted_word(tender, index))
    }
  }

  omissions.sort_by_int(omission => omission.context.start)
  omissions
}

fn unused_obligations(words: [Word], is_used: [Bool]) -> List<Size> {
  require is_used.size == words.size

  claim every at in 0..words.size {
    if words[at].role is :obligation(_) | :mention(_) { is_used[at] or result.has(at) }
  }

  var found = List<Size>()
  for index, word in words {
    if word.role is :obligation(_) | :mention(_) and not is_used[index] { found.push(index) }
  }

  found
}

// The omissions are in the tender's order.
fn is_quoted_in(omissions: [Omission], word: Word) -> Bool {
  earlier = omissions.partition_point(omission => omission.context.start <= word.token.start)
  omissions.get(earlier - 1) is some(omission) and word.token.end <= omission.context.end
}

// How many words are quoted on each side of one that was passed over, if its line has them.
const context_words = 8

fn omitted_word(tender: Tender, index: Size) -> Omission {
  word = tender.words[index]
  nearby = Span {
    start: max(index - context_words, 0),
    end: min(index + 1 + context_words, tender.words.size),
  }

  why = if word.role is :mention(mention) {
    mention.reason
  } else {
    "introduces a list with no demand in it"
  }

  Omission {
    reason: "\"{word.key()}\" {why}",
    context: quote_line(tender.source, tender.words, nearby, index),
  }
}

fn stray_limits(tender: Tender, is_used: [Bool]) -> List<Omission> {
  var omissions = List<Omission>()
  for part in tender.parts {
    for passage in part.passages {
      at = stray_limit(tender.words, passage, is_used)
        else stray_name(tender.words, passage, is_used)
        else continue
      omissions.push(Omission {
        reason: if is_used[at] {
          "this names an item, and may be in the wrong entries"
        } else {
          "this may limit a demand, but it's unclear which"
        },
        context: quote_line(tender.source, tender.words, passage.span, at),
      })
    }
  }

  omissions.sort_by_int(omission => omission.context.start)
  omissions.dedup_by(omission => omission.context.start)
  omissions
}

// Returns a word on the line to quote, if a passage is in no entry, and is a rider or says that
// something is not required.
fn stray_limit(words: [Word], passage: Passage, is_used: [Bool]) -> Size? {
  span = passage.span
  if passage.purpose is :rider(some(_)) {
    return if is_used[span.start] { none } else { span.start }
  }

  if passage.purpose is :doubt { return none }

  at = span.start + try find_not_required(within(words, span))
  if is_used[at] { return none }

  // The first line of a list would say nothing of an item further down.
  if passage.purpose is :kept_list { at } else { span.start }
}

// Returns where a passage names an item, if it may be an exception to that item and hasn't been
// added to it by name. This needs no list of verbs, so "Item (b) lapses in June" is caught too.
fn stray_name(words: [Word], passage: Passage, is_used: [Bool]) -> Size? {
  if passage.is_placed { return none }

  is_limit = passage.closes_list or passage.purpose is :rider(_) | :doubt
  var is_in_exception = false
  for at in passage.span.start..passage.span.end {
    word = words[at]
    if word.role is :qualifier(:exception) { is_in_exception = true }
    if word.is_obligation() or word.key() is "," | ";" { is_in_exception = false }
    if names_item(words, at)
        and (is_limit or is_in_exception or not is_used[at] or is_made_optional(words, at)) {
      return at
    }
  }

  none
}

// As in "item (b) may be left out" and "item (b) need not be done".
fn is_made_optional(words: [Word], at: Size) -> Bool {
  read_names(words, at) is some(names)
    and role_at(words, names.end) is some(:obligation(:permission))
}
