// What a person should check against the tender, where the program can't be sure.
import json { Json }
import ./demands { Demand, subordinator }
import ./force { is_emphatic }
import ./phrases { is_break, is_separator, starts_subheading }
import ./reading { Reading }
import ./scope { Scope }

pub table Concern | label: Str {
  unclear_subject | "Unclear subject"
  may_also_apply  | "May also apply"
  double_negative | "Double negative"
  further_demand  | "Holds another demand"
  alternative     | "May be an alternative"
  unmarked_list   | "List without bullets"
}

pub data Flag { concern: Concern, detail: Text }

pub Flag is Json

pub fn Flag.message(self) -> Text { "{@concern.label}: {@detail}" }

// Returns where each qualifier starts that isn't in the statement but might govern it. Such a
// qualifier belongs to another demand of the same sentence.
pub fn doubtful_qualifiers(
  reading: Reading,
  scope: Scope,
  last_head: Size,
  is_selected: [Bool],
) -> List<Size> {
  require is_selected.size == reading.size()

  // A condition or an exception anywhere in the lists above is in the statement, or is reported.
  claim every at in 0..reading.size() {
    if reading.words[at].is_qualifier() and reading.depth(at) < scope.depth {
      is_selected[at] or result.has(at)
    }
  }

  var found = List<Size>()
  for at, word in reading.words {
    if not word.is_qualifier() or is_selected[at] { continue }
    is_above = reading.depth(at) < scope.depth
    if is_above
        or (reading.depth(at) == scope.depth and reaches(reading, at, scope.demand, last_head)) {
      found.push(at)
    }
  }

  found
}

// A qualifier may reach past its own demand if it's set off, or is an exception at the very end.
fn reaches(reading: Reading, at: Size, demand: Demand, last_head: Size) -> Bool {
  is_set_off = at == 0 or is_break(reading, at) or is_separator(reading, at - 1)
  if at < demand.span.start { return is_set_off }
  at > last_head and (is_set_off or reading.words[at].role == :qualifier(:exception))
}

// Returns the obligation words in a demand that its entry doesn't account for, and the negative of
// "shall sweep and not smoke". "A plan, which must be signed" only describes the duty to send it.
pub fn further_demands(reading: Reading, demand: Demand) -> List<Size> {
  var found = List<Size>()
  for at in demand.span.start..demand.span.end {
    word = reading.words[at]
    is_joined = reading.key(at - 1) is "and" | "but"
      or (is_emphatic(reading, at) and reading.key(at - 2) is "and" | "but")
    if at > demand.head and word.role is :negative and is_joined { found.push(at) }

    if at == demand.head or not word.is_obligation() { continue }
    is_description = subordinator(reading, at) == at - 1
      and reading.key(at - 1) is "which" | "that"
      and word.role == reading.words[demand.head].role
      and reading.key(at + word.size) is not "not" | "never"
    if not is_description { found.push(at) }
  }

  found
}

// Whether a colon ends a line, with lines after it that weren't seen as items.
pub fn has_unmarked_list(reading: Reading, demand: Demand) -> Bool {
  for at in demand.span.start + 1..demand.span.end {
    follows_colon = reading.key(at - 1) == ":" and not reading.places[at - 1].is_aside
    is_marked = is_break(reading, at) or starts_subheading(reading, at)
    if follows_colon and reading.words[at].token.starts_line() and not is_marked { return true }
  }

  false
}
