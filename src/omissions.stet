// Lists what's passed over: the words that might have made or limited an entry, but are in none,
// and those that name an item and may be in the wrong ones.
import ./citations { Quotation, is_exact, quote_line }
import ./cues { within }
import ./parts { Passage }
import ./references { divisions, is_lettered_item, names_item, read_names }
import ./riders { find_release }
import ./tender { Tender }
import ./tokens { Span }
import ./words { Word, key_at, role_at }

pub data Omission { reason: Text, context: Quotation }

// `is_used` says which of the tender's words are in an entry. The result is in the tender's order.
pub fn find_omissions(tender: Tender, is_used: [Bool]) -> List<Omission> {
  claim every omission in result { is_exact(tender.source, omission.context) }
  claim every at, word in tender.words {
    if word.role is :obligation(_) | :mention(_) {
      is_used.get(at) == true or any omission in result { omission.context.has(word) }
    }
  }

  claim every part in tender.parts {
    every passage in part.passages {
      if is_stray(tender.words, passage, is_used) { is_listed(result, tender.words, passage) }
    }
  }

  claim every item in tender.listed_items {
    is_in_use(is_used, item) or quotes_start(result, tender.words, item)
  }

  // The "shall" of "Item (d) shall not apply" is listed with its sentence, and not again.
  passages = omitted_passages(tender, is_used)
  var omissions = copy passages
  unused = unused_obligations(tender.words, is_used)
  for at, index in unused {
    invariant every done in unused[..at] {
      done < tender.words.size
        and any omission in omissions { omission.context.has(tender.words[done]) }
    }

    word = tender.words[index]
    if not (word.is_obligation() and is_within_one(passages, word)) {
      omissions.push(omitted_word(tender, index))
    }
  }

  omissions.append(lost_items(tender, is_used, passages))
  omissions.sort_by_int(omission => omission.context.start)
  omissions
}

spec fn is_in_use(is_used: [Bool], span: Span) -> Bool {
  any at in span.start..span.end { is_used.get(at) == true }
}

pub spec fn quotes_start(omissions: [Omission], words: [Word], span: Span) -> Bool {
  span.start < words.size and any omission in omissions { omission.context.has(words[span.start]) }
}

// Returns the items that are in no entry, apart from those that `listed` has already.
fn lost_items(tender: Tender, is_used: [Bool], listed: [Omission]) -> List<Omission> {
  claim every omission in result { is_exact(tender.source, omission.context) }
  claim every item in tender.listed_items {
    is_in_use(is_used, item)
      or quotes_start(listed, tender.words, item)
      or quotes_start(result, tender.words, item)
  }

  var lost = List<Omission>()
  for item in tender.listed_items {
    if is_used[item.start..item.end].has(true) or is_within_one(listed, tender.words[item.start]) {
      continue
    }

    lost.push(Omission {
      reason: "this item may belong to the demand above it",
      context: quote_line(tender.source, tender.words, item, item.start),
    })
  }

  lost
}

// Whether a passage is a rider that's in no entry, or names an item that it wasn't added to by name
// and isn't a demand's own words.
pub spec fn is_stray(words: [Word], passage: Passage, is_used: [Bool]) -> Bool {
  span = passage.span
  span.start < span.end <= words.size
    and ((passage.purpose is :rider(some(_)) and is_used.get(span.start) == false)
      or (not passage.is_placed and any at in span.start..span.end {
        is_lettered_item(words, at)
          and (passage.purpose is :rider(_) or passage.closes_list or is_used.get(at) == false)
      }))
}

// Whether some omission's quotation starts in a passage.
pub spec fn is_listed(omissions: [Omission], words: [Word], passage: Passage) -> Bool {
  any omission in omissions { starts_in(omission.context.start, words, passage.span) }
}

spec fn starts_in(offset: Int, words: [Word], span: Span) -> Bool {
  any at in span.start..span.end { at < words.size and offset == words[at].token.start }
}

fn unused_obligations(words: [Word], is_used: [Bool]) -> List<Size> {
  require is_used.size == words.size

  claim every at in 0..words.size {
    if words[at].role is :obligation(_) | :mention(_) { is_used[at] or result.has(at) }
  }

  var found = List<Size>()
  for index, word in words {
    if word.role is :obligation(_) | :mention(_) and not is_used[index] { found.push(index) }
  }

  found
}

// The omissions are in the tender's order.
fn is_within_one(omissions: [Omission], word: Word) -> Bool {
  claim if result {
    any omission in omissions { omission.context.has(word) }
  }

  earlier = omissions.partition_point(omission => omission.context.start <= word.token.start)
  omissions.get(earlier - 1) is some(omission) and word.token.end <= omission.context.end
}

// How many words are quoted on each side of one that was passed over, if its line has them.
const context_words = 8

fn omitted_word(tender: Tender, index: Size) -> Omission {
  claim is_exact(tender.source, result.context) and result.context.has(tender.words[index])

  word = tender.words[index]
  nearby = Span {
    start: max(index - context_words, 0),
    end: min(index + 1 + context_words, tender.words.size),
  }

  why = if word.role is :mention(mention) {
    mention.reason
  } else {
    "introduces a list with no demand in it"
  }

  Omission {
    reason: "\"{word.key()}\" {why}",
    context: quote_line(tender.source, tender.words, nearby, index),
  }
}

// Returns the riders, the placeholders and the names of items that are passed over.
fn omitted_passages(tender: Tender, is_used: [Bool]) -> List<Omission> {
  claim every omission in result { is_exact(tender.source, omission.context) }
  claim every part in tender.parts {
    every passage in part.passages {
      if is_stray(tender.words, passage, is_used) { is_listed(result, tender.words, passage) }
    }
  }

  var omissions = List<Omission>()
  for part in tender.parts {
    for passage in part.passages {
      if omitted_passage(tender, passage, is_used) is some(omission) { omissions.push(omission) }
    }
  }

  omissions.sort_by_int(omission => omission.context.start)
  omissions.dedup_by(omission => omission.context.start)
  omissions
}

fn omitted_passage(tender: Tender, passage: Passage, is_used: [Bool]) -> Omission? {
  claim if result is some(omission) { is_exact(tender.source, omission.context) }
  claim if is_stray(tender.words, passage, is_used) {
    result is some(omission) and starts_in(omission.context.start, tender.words, passage.span)
  }

  at = try (unused_passage(tender.words, passage, is_used)
    else stray_name(tender.words, tender.item_numbers, passage, is_used))
  Omission {
    reason: if passage.purpose is :placeholder {
      "this item is only a placeholder"
    } else if is_used[at] {
      "this names an item, and may be in the wrong entries"
    } else {
      "this may limit a demand, but it's unclear which"
    },
    context: quote_line(tender.source, tender.words, passage.span, at),
  }
}

// Returns a word on the line to quote, if a passage is in no entry, and is a rider or a
// placeholder, or says that something is not required or doesn't apply.
fn unused_passage(words: [Word], passage: Passage, is_used: [Bool]) -> Size? {
  claim if result is some(at) { passage.span.is_empty() or passage.span.has(at) }

  span = passage.span
  if passage.purpose is :rider(some(_)) | :placeholder {
    return if is_used[span.start] { none } else { span.start }
  }

  if passage.purpose is :doubt { return none }

  at = span.start + try find_release(within(words, span))
  if is_used[at] { return none }

  // The first line of a list would say nothing of an item further down.
  if passage.purpose is :kept_list { at } else { span.start }
}

// Returns where a passage names an item, if it may be an exception to that item and hasn't been
// added to it by name. This needs no list of verbs, so "Item (b) lapses in June" is caught too.
fn stray_name(words: [Word], item_numbers: Set<Text>, passage: Passage, is_used: [Bool]) -> Size? {
  claim if result is some(at) { passage.span.has(at) }
  claim if result is none and not passage.is_placed {
    every at in passage.span.start..passage.span.end {
      if is_lettered_item(words, at) {
        passage.purpose is not :rider(_) and not passage.closes_list and is_used.get(at) != false
      }
    }
  }

  if passage.is_placed { return none }

  is_limit = passage.closes_list or passage.purpose is :rider(_) | :doubt

  // A permission may lift an item too, as in "the Engineer may waive item (b)".
  var is_in_exception = false, is_permitted = false, read_up_to = 0
  for at in passage.span.start..passage.span.end {
    word = words[at]
    if word.role is :qualifier(:exception) { is_in_exception = true }
    if word.is_obligation() or word.key() is "," | ";" { is_in_exception = false }
    if word.is_obligation() { is_permitted = word.role is :obligation(:permission) }

    has_item_number = word.is_in(divisions) and item_numbers.has(key_at(words, at + 1))
    if not names_item(words, at) and not has_item_number { continue }
    if is_limit or is_in_exception or is_permitted or not is_used[at] { return at }

    // As in "item (b) may be left out" and "item (b) need not be done".
    if at >= read_up_to and read_names(words, at) is some(names) {
      if role_at(words, names.end) is some(:obligation(:permission)) { return at }
      read_up_to = names.end
    }
  }

  none
}
