// Phrases such as "in no event", which mean no more than "not" does, and "in any event", which add
// nothing to it.
import ./grammar { prepositions, word_set }

// "At no time" forbids something, but "at no cost" doesn't.
pub const occasions = word_set(
  "time circumstances circumstance event account case way point stage means reason occasion manner "
    + "condition conditions instance situation day hour moment place purpose longer"
)

pub const comparatives = word_set("later earlier sooner less fewer more greater longer")

// `end` is past any comma that closes the phrase. "In no event later than" only sets a limit.
pub data Occasion { end: Size, is_negative: Bool, is_limit: Bool }

// Reads such a phrase at `start`, with or without its commas. `key` returns the word at a position.
pub fn read_occasion(start: Size, key: fn(Int) -> Str) -> Occasion? {
  at = if key(start) == "," { start + 1 } else { start }
  if not prepositions.has(key(at))
      or key(at + 1) is not "no" | "any"
      or not occasions.has(key(at + 2))
      or key(at + 3) == "than" {
    return none
  }

  var end = at + 3
  if key(end) is "whatsoever" | "whatever" { end += 1 }
  if key(end) == "," { end += 1 }
  Occasion {
    end,
    is_negative: key(at + 1) == "no",
    is_limit: comparatives.has(key(end)) and key(end + 1) == "than",
  }
}
