// Decides whether a list holds separate demands. In "shall not dig unless: (a) …; and (b) …", it
// holds conditions, and sharing them out would leave each entry with only one of them. So in doubt,
// a list is kept whole.
import ./cues { points_forward }
import ./grammar { auxiliaries, determiners, prepositions, pronouns, relatives }
import ./parts { Passage }
import ./phrases { party_before, phrases, starts_subject }
import ./qualifiers { find_qualifications }
import ./reading { Reading }
import ./scope { find_scopes }
import ./tokens { Span }
import ./verbs { find_verb, is_elliptical }
import ./words { Word }

// `lead` is everything that governs the list, up to its first item.
pub fn holds_demands(lead: Reading, items_have_obligations: Bool) -> Bool {
  scopes = find_scopes(lead)
  scope = scopes.last() else {
    condition = last_qualifier(lead) else return true
    return items_have_obligations and not is_dangling(lead, condition)
  }

  qualifications = find_qualifications(lead, scope)
  open = (qualifications.last() else return true).span
  if open.start < scope.demand.head or open.end < lead.size() - 1 { return true }

  is_whole = is_complete_phrase(lead, open)
  verb = find_verb(lead, Span { start: scope.demand.after_head(lead).start, end: open.start })
  if verb is none { return is_whole or not is_dangling(lead, open) }
  not is_dangling(lead, open)
    and (is_whole or points_forward(lead.words[scope.demand.head..open.start]))
}

// Whether a list with subheadings does. They're a sign of demands, so it's only kept whole if it
// plainly finishes a condition or an exception.
pub fn groups_hold_demands(lead: Reading, items_have_obligations: Bool) -> Bool {
  holds_demands(lead, items_have_obligations)
    or not (last_qualifier(lead) is some(qualifier) and is_dangling(lead, qualifier))
}

// Whether a line is only the start of a condition or an exception, as "Except for:" is. "Before"
// and "After" may head the stages of a job.
pub fn awaits_its_list(words: [Word], line: Span) -> Bool {
  first = words[line.start]
  if not first.is_qualifier() or first.key() is "before" | "during" | "after" { return false }

  lead = Reading.of(words, [Passage { span: line, part: 0 }])
  is_dangling(lead, Span { start: 0, end: lead.size() })
}

fn last_qualifier(lead: Reading) -> Span? {
  phrase = try phrases(lead, Span { start: 0, end: lead.size() }).last()
  at = try lead.words[phrase.start..phrase.end].find_last_where(word => word.is_qualifier())
  Span { start: phrase.start + at, end: phrase.end }
}

// Whether the list plainly finishes this qualifier, as with "unless:", "if the Engineer:" and
// "except for the following:".
pub fn is_dangling(lead: Reading, qualifier: Span) -> Bool {
  end = if lead.key(qualifier.end - 1) is ":" | "-" | "," | "." {
    qualifier.end - 1
  } else {
    qualifier.end
  }

  rest = qualifier.start + lead.words[qualifier.start].size
  if rest >= end or lead.key(rest) == "," { return true }

  last = lead.words[end - 1]
  is_subject_alone = lead.key(rest - 1) is "if" | "unless" | "when" | "where" | "that"
    and starts_subject(lead, rest)
    and (end - rest <= (if pronouns.has(lead.key(rest)) { 1 } else { 2 })
      or party_before(lead, end) == rest)
  is_subject_alone
    or last.role is :qualifier(_) | :negative
    or last.is_in(determiners)
    or last.is_in(prepositions)
    or last.is_in(relatives)
    or last.is_in(auxiliaries)
    or points_forward(lead.words[qualifier.start..end])
}

// Whether a qualifier plainly needs nothing more, as with "if required", "unless otherwise agreed"
// and ", before the start".
fn is_complete_phrase(lead: Reading, qualifier: Span) -> Bool {
  words = lead.words[qualifier.start..qualifier.end]
  cue = words[0].key()
  next = lead.key(qualifier.start + words[0].size)
  is_about_time = cue is "before" | "after" | "during" | "prior" | "while"
    and (lead.key(qualifier.start - 1) == "," or next.ends_with("ing"))
    and not points_forward(words)
  is_about_time
    or words.any(word => word.key() == "otherwise")
    or (cue is "if" | "unless" | "when" | "whenever" | "where" and is_elliptical(next))
}
