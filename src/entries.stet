// Makes the entries for one reading.
import ./actors { Actor, actor_of }
import ./citations { Quotation, is_exact, is_quoted_in, quote }
import ./cues { points_forward, within }
import ./flags { Flag, doubtful_qualifiers, further_demands, has_unmarked_list }
import ./force { Force, force_of }
import ./parts { Passage, passages_for }
import ./phrases { is_qualifier_at, is_separator }
import ./qualifiers { Qualification, find_qualifications, has_own_label, is_labeled }
import ./reading { Reading, is_read }
import ./scope { Scope, find_governing, find_scopes, is_complete, select }
import ./tender { Tender }
import ./vocabulary { Kind, Qualifier }
import ./wording { as_sentence, find_runs, says_run, spell, write_statement }
import ./words { Word }

pub data Entry {
  kind: Kind,
  clause: Text,
  headings: List<Text>,
  parties: List<Text>,
  statement: Text,
  conditions: List<Text>,
  exceptions: List<Text>,
  flags: List<Flag>,
  source: List<Quotation>,
}

// An entry, and where it came from. The numbers are positions in the whole tender.
pub data Finding { entry: Entry, anchor: Size, used: List<Size> }

// An entry names who must act or is flagged, and its quotations are the tender's own bytes.
pub spec fn is_sound(source: Str, entry: Entry) -> Bool {
  (entry.parties.size > 0 or entry.flags.any(flag => flag.concern is :unclear_subject))
    and every quotation in entry.source { is_exact(source, quotation) }
}

pub spec fn quotes_all_used(tender: Tender, finding: Finding) -> Bool {
  every at in finding.used {
    at < tender.words.size and is_quoted_in(finding.entry.source, tender.words[at])
  }
}

// What all the demands of one reading have in common.
data Context {
  passages: List<Passage>,
  reading: Reading,
  scopes: List<Scope>,
  governs: List<Bool>,
  qualifications: List<Qualification>,
}

fn Context.of(tender: Tender, leaf: Size) -> Context {
  // It has every word of the leaf and of the lists above it, and nothing from outside the tender.
  claim result.passages == passages_for(tender.parts, leaf)
  claim every passage in result.passages { is_read(tender.words, passage, result.reading.words) }
  claim every word in result.reading.words { tender.words.has(word) }

  // If it makes a demand, each of its conditions and exceptions is in a labeled phrase.
  claim result.scopes == find_scopes(result.reading)
  claim result.governs == find_governing(result.reading, result.scopes)
  claim every found in result.qualifications { has_own_label(result.reading, found) }
  claim result.scopes.is_empty() or every at in 0..result.reading.size() {
    is_labeled(result.reading, result.qualifications, at)
  }

  passages = passages_for(tender.parts, leaf)
  reading = Reading.of(tender.words, passages)
  scopes = find_scopes(reading)
  governs = find_governing(reading, scopes)
  qualifications = scopes.flat_map(scope => find_qualifications(reading, scope))
  Context { passages, reading, scopes, governs, qualifications }
}

pub fn findings_for(tender: Tender, leaf: Size) -> List<Finding> {
  claim every finding in result {
    is_sound(tender.source, finding.entry) and quotes_all_used(tender, finding)
  }

  // Each demand that's complete in the leaf's reading has a finding, and nothing else has.
  claim if Context.of(tender, leaf) returns whole {
    result.size == whole.scopes.count(scope => is_complete(whole.reading, scope.demand))
      and every scope in whole.scopes {
        if is_complete(whole.reading, scope.demand) { result.has(whole.finding(tender, scope)) }
      }
  }

  context = Context.of(tender, leaf)
  context.scopes
    .filter(scope => is_complete(context.reading, scope.demand))
    .map(scope => context.finding(tender, scope))
}

// The demand's own words, and each negative, condition and exception that governs a list above it.
spec fn Context.must_keep(self, scope: Scope, at: Size) -> Bool {
  at < @reading.size()
    and at < @governs.size
    and ((scope.demand.span.has(at) and not is_separator(@reading, at))
      or (@governs[at] and @reading.depth(at) < scope.depth and @reading.words[at].is_limiting()))
}

// Whether a condition or an exception has its first word at `at`, in a list above a demand.
spec fn Context.is_above(self, scope: Scope, at: Size) -> Bool {
  is_qualifier_at(@reading, at)
    and @reading.depth(at) < scope.depth
    and is_labeled(@reading, @qualifications, at)
}

spec fn has_doubt(flags: [Flag]) -> Bool {
  any flag in flags { flag.concern is :may_also_apply }
}

spec fn labeled(entry: Entry, kind: Qualifier) -> [Text] {
  if kind is :condition { entry.conditions } else { entry.exceptions }
}

fn Context.finding(self, tender: Tender, scope: Scope) -> Finding {
  claim is_sound(tender.source, result.entry)
  claim if every word in @reading.words { tender.words.has(word) } {
    quotes_all_used(tender, result)
  }

  claim every at in 0..@reading.size() {
    if @must_keep(scope, at) { result.used.has(@reading.words[at].index) }
  }

  // If a condition or an exception of a list above is left out, the entry is flagged.
  claim every at in 0..@reading.size() {
    if @is_above(scope, at) {
      select(@reading, @scopes, scope, @governs)[at] or has_doubt(result.entry.flags)
    }
  }

  claim result.entry.kind == force_of(@reading, scope.demand, scope.subject).kind

  // The statement has each word that it must keep, with the run of chosen words around it.
  claim every at in 0..@reading.size() {
    if @must_keep(scope, at) {
      any run in find_runs(@reading, select(@reading, @scopes, scope, @governs)) {
        run.has(at) and says_run(result.entry.statement, tender.source, @reading, run)
      }
    }
  }

  // A phrase that begins with such a word is listed under its own label.
  claim every found in @qualifications {
    if @must_keep(scope, found.span.start) {
      labeled(result.entry, found.kind)
        .has(spell(tender.source, within(@reading.words, found.span)))
    }
  }

  // So is a rider, which is in the statement too.
  claim every rider in @riders(scope) {
    result.entry.statement.contains(spell_passage(tender, rider))
      and if rider.purpose is :rider(some(kind)) {
        labeled(result.entry, kind).has(spell_passage(tender, rider))
      } else {
        true
      }
  }

  is_selected = select(@reading, @scopes, scope, @governs)
  runs = find_runs(@reading, is_selected)
  riders = @riders(scope)
  used = runs.flat_map(run => copy @reading.words[run.start..run.end])
    + riders.flat_map(rider => copy within(tender.words, rider.span))
  statement = with_riders(write_statement(tender.source, @reading, scope, runs), tender, riders)
  force = force_of(@reading, scope.demand, scope.subject)
  actor = @actor(scope, force.kind, is_selected)

  entry = Entry {
    kind: force.kind,
    clause: tender.parts[scope.depth].reference,
    headings: @passages
      .filter(passage => passage.purpose is :title)
      .map(passage => spell_passage(tender, passage)),
    parties: if actor is :named(parties) { parties } else { [] },
    statement,
    conditions: @qualifiers(tender, :condition, is_selected, riders),
    exceptions: @qualifiers(tender, :exception, is_selected, riders),
    flags: @flags(tender, scope, force, actor, is_selected),
    source: quote(tender.source, used),
  }

  Finding { entry, anchor: @reading.words[scope.anchor].index, used: used.map(word => word.index) }
}

fn with_riders(take sentence: Text, tender: Tender, riders: [Passage]) -> Text {
  claim result.starts_with(sentence)
  claim every rider in riders { result.contains(spell_passage(tender, rider)) }

  var text = sentence
  for rider in riders { text.add(" {as_sentence(spell_passage(tender, rider))}") }
  text
}

fn spell_passage(tender: Tender, passage: Passage) -> Text {
  spell(tender.source, within(tender.words, passage.span))
}

// "Skips must be covered" falls to whoever has the duty in the lead-in above it.
fn Context.actor(self, scope: Scope, kind: Kind, is_selected: [Bool]) -> Actor {
  actor = actor_of(@reading, scope.demand, scope.subject, is_duty: kind is :duty)
  if actor is not :unclear(:passive | :missing) { return actor }

  lead = @scopes.last_where(
    other => other.demand.head < scope.demand.span.start and is_selected[other.demand.head]
  ) else return actor
  if is_complete(@reading, lead.demand) and not points_to_list(@reading, lead) { return actor }
  if force_of(@reading, lead.demand, lead.subject).kind is not :duty { return actor }
  actor_of(@reading, lead.demand, lead.subject, is_duty: true)
}

fn points_to_list(reading: Reading, lead: Scope) -> Bool {
  points_forward(reading.words[lead.demand.span.start..lead.demand.span.end])
}

fn Context.qualifiers(
  self,
  tender: Tender,
  kind: Qualifier,
  is_selected: [Bool],
  riders: [Passage],
) -> List<Text> {
  // Each chosen phrase and rider of this kind is listed, and nothing else is.
  claim every found in @qualifications {
    if found.kind == kind and is_selected[found.span.start] {
      result.has(spell(tender.source, within(@reading.words, found.span)))
    }
  }

  claim every rider in riders {
    if rider.purpose == :rider(kind) { result.has(spell_passage(tender, rider)) }
  }

  claim result.size
    == @qualifications.count(found => found.kind == kind and is_selected[found.span.start])
      + riders.count(rider => rider.purpose == :rider(kind))

  phrases = @qualifications
    .filter(found => found.kind == kind and is_selected[found.span.start])
    .map(found => spell(tender.source, within(@reading.words, found.span)))
  phrases + riders
    .filter(rider => rider.purpose == :rider(kind))
    .map(rider => spell_passage(tender, rider))
}

// A rider on an item isn't about a demand that was complete before the item's list began.
fn Context.riders(self, scope: Scope) -> List<Passage> {
  claim every rider in result { @passages.has(rider) and rider.purpose is :rider(_) }
  claim every passage in @passages {
    if passage.purpose is :rider(_) and passage.part <= scope.depth {
      result.any(rider => rider.span == passage.span)
    }
  }

  var riders =
    @passages.filter(passage => passage.purpose is :rider(_) and passage.part <= scope.depth)
  riders.dedup_by(rider => rider.span)
  riders
}

fn Context.flags(
  self,
  tender: Tender,
  scope: Scope,
  force: Force,
  actor: Actor,
  is_selected: [Bool],
) -> List<Flag> {
  claim if actor is :unclear(_) { result.size > 0 and result[0].concern is :unclear_subject }
  claim every at in 0..@reading.size() {
    if @is_above(scope, at) and is_selected.get(at) == false { has_doubt(result) }
  }

  var flags = List<Flag>()
  if actor is :unclear(obscurity) {
    flags.push(Flag { concern: :unclear_subject, detail: obscurity.reason })
  }

  last_head = @scopes[@scopes.size - 1].demand.head
  doubtful = doubtful_qualifiers(@reading, scope, last_head, is_selected)
  for found in @qualifications {
    if not doubtful.any(at => found.span.has(at)) { continue }
    flags.push(Flag {
      concern: :may_also_apply,
      detail: cite(tender, @reading.words[found.span.start..found.span.end]),
    })
  }

  for passage in @passages {
    if passage.purpose is not :doubt or passage.part > scope.depth { continue }
    if @passages.any(other => other.purpose is not :doubt and other.span.has(passage.span.start)) {
      continue
    }

    flags.push_unique(Flag {
      concern: :may_also_apply,
      detail: cite(tender, tender.words[passage.span.start..passage.span.end]),
    })
  }

  if force.negatives > 1 {
    flags.push(Flag {
      concern: :double_negative,
      detail: "it's listed as a prohibition, but may not be one",
    })
  }

  for at in further_demands(@reading, scope.demand) {
    flags.push(Flag {
      concern: :further_demand,
      detail: cite(tender, @reading.words[at..].first_items(@reading.words[at].size)),
    })
  }

  // Under "shall not" or "may", each item holds whichever way the list is joined.
  span = scope.demand.span
  if force.kind is :duty
      and @reading.places[span.start..span.end].any(place => place.passage.offers_choice) {
    flags.push(Flag {
      concern: :alternative,
      detail: "its list offers a choice, so one item may be enough",
    })
  }

  if has_unmarked_list(@reading, scope.demand) {
    flags.push(Flag {
      concern: :unmarked_list,
      detail: "check the lines after the colon for more demands",
    })
  }

  flags
}

fn cite(tender: Tender, words: [Word]) -> Text {
  "\"{spell(tender.source, words)}\" (line {words[0].token.line})"
}
