// Makes the entries for one reading.
import ./actors { Actor, actor_of }
import ./citations { Quotation, quote }
import ./flags { Flag, doubtful_qualifiers, further_demands, has_unmarked_list }
import ./force { Force, force_of }
import ./outline { points_forward }
import ./parts { Passage, passages_for }
import ./provisions { within }
import ./qualifiers { Qualification, find_qualifications }
import ./reading { Reading }
import ./scope { Scope, find_governing, find_scopes, is_complete, select }
import ./tender { Tender }
import ./vocabulary { Kind, Qualifier }
import ./wording { as_sentence, find_runs, spell, write_statement }
import ./words { Word }

pub data Entry {
  kind: Kind,
  clause: Text,
  headings: List<Text>,
  parties: List<Text>,
  statement: Text,
  conditions: List<Text>,
  exceptions: List<Text>,
  flags: List<Flag>,
  source: List<Quotation>,
}

// An entry, and where it came from. The numbers are positions in the whole tender.
pub data Finding { entry: Entry, anchor: Size, used: List<Size> }

// What all the demands of one reading have in common.
data Context {
  passages: List<Passage>,
  reading: Reading,
  scopes: List<Scope>,
  governs: List<Bool>,
  qualifications: List<Qualification>,
}

pub fn findings_for(tender: Tender, leaf: Size) -> List<Finding> {
  passages = passages_for(tender.parts, leaf)
  reading = Reading.of(tender.words, passages)
  scopes = find_scopes(reading)
  governs = find_governing(reading, scopes)
  qualifications = scopes.flat_map(scope => find_qualifications(reading, scope))
  context = Context { passages, reading, scopes, governs, qualifications }
  context.scopes
    .filter(scope => is_complete(context.reading, scope.demand))
    .map(scope => context.finding(tender, scope))
}

fn Context.finding(self, tender: Tender, scope: Scope) -> Finding {
  // An entry names who must act, or is flagged.
  claim result.entry.parties.size > 0
    or result.entry.flags.any(flag => flag.concern is :unclear_subject)

  is_selected = select(@reading, @scopes, scope, @governs)
  runs = find_runs(@reading, is_selected)
  riders = @riders(scope)
  used = runs.flat_map(run => copy @reading.words[run.start..run.end])
    + riders.flat_map(rider => copy within(tender.words, rider.span))
  sentences = [write_statement(tender.source, @reading, scope, runs)].list()
    + riders.map(rider => as_sentence(spell_passage(tender, rider)))
  force = force_of(@reading, scope.demand, scope.subject)
  actor = @actor(scope, force.kind, is_selected)

  entry = Entry {
    kind: force.kind,
    clause: tender.parts[scope.depth].reference,
    headings: @passages
      .filter(passage => passage.purpose is :title)
      .map(passage => spell_passage(tender, passage)),
    parties: if actor is :named(parties) { parties } else { [] },
    statement: sentences.join(" "),
    conditions: @qualifiers(tender, :condition, is_selected, riders),
    exceptions: @qualifiers(tender, :exception, is_selected, riders),
    flags: @flags(tender, scope, force, actor, is_selected),
    source: quote(tender.source, used),
  }

  Finding { entry, anchor: @reading.words[scope.anchor].index, used: used.map(word => word.index) }
}

fn spell_passage(tender: Tender, passage: Passage) -> Text {
  spell(tender.source, within(tender.words, passage.span))
}

// "Skips must be covered" falls to whoever has the duty in the lead-in above it.
fn Context.actor(self, scope: Scope, kind: Kind, is_selected: [Bool]) -> Actor {
  actor = actor_of(@reading, scope.demand, scope.subject, is_duty: kind is :duty)
  if actor is not :unclear(:passive | :missing) { return actor }

  lead = @scopes.last_where(
    other => other.demand.head < scope.demand.span.start and is_selected[other.demand.head]
  ) else return actor
  if is_complete(@reading, lead.demand) and not points_to_list(@reading, lead) { return actor }
  if force_of(@reading, lead.demand, lead.subject).kind is not :duty { return actor }
  actor_of(@reading, lead.demand, lead.subject, is_duty: true)
}

fn points_to_list(reading: Reading, lead: Scope) -> Bool {
  points_forward(reading.words[lead.demand.span.start..lead.demand.span.end])
}

fn Context.qualifiers(
  self,
  tender: Tender,
  kind: Qualifier,
  is_selected: [Bool],
  riders: [Passage],
) -> List<Text> {
  phrases = @qualifications
    .filter(found => found.kind == kind and is_selected[found.span.start])
    .map(found => spell(tender.source, within(@reading.words, found.span)))
  phrases + riders
    .filter(rider => rider.purpose == :rider(kind))
    .map(rider => spell_passage(tender, rider))
}

// A rider on an item isn't about a demand that was complete before the item's list began.
fn Context.riders(self, scope: Scope) -> List<Passage> {
  var riders =
    @passages.filter(passage => passage.purpose is :rider(_) and passage.part <= scope.depth)
  riders.dedup_by(rider => rider.span.start)
  riders
}

fn Context.flags(
  self,
  tender: Tender,
  scope: Scope,
  force: Force,
  actor: Actor,
  is_selected: [Bool],
) -> List<Flag> {
  claim if actor is :unclear(_) { result.size > 0 and result[0].concern is :unclear_subject }

  var flags = List<Flag>()
  if actor is :unclear(obscurity) {
    flags.push(Flag { concern: :unclear_subject, detail: obscurity.reason })
  }

  last_head = @scopes[@scopes.size - 1].demand.head
  doubtful = doubtful_qualifiers(@reading, scope, last_head, is_selected)
  for found in @qualifications {
    if not doubtful.any(at => found.span.has(at)) { continue }
    flags.push(Flag {
      concern: :may_also_apply,
      detail: cite(tender, @reading.words[found.span.start..found.span.end]),
    })
  }

  for passage in @passages {
    if passage.purpose is not :doubt or passage.part > scope.depth { continue }
    if @passages.any(other => other.purpose is not :doubt and other.span.has(passage.span.start)) {
      continue
    }

    flags.push_unique(Flag {
      concern: :may_also_apply,
      detail: cite(tender, tender.words[passage.span.start..passage.span.end]),
    })
  }

  if force.negatives > 1 {
    flags.push(Flag {
      concern: :double_negative,
      detail: "it's listed as a prohibition, but may not be one",
    })
  }

  for at in further_demands(@reading, scope.demand) {
    flags.push(Flag {
      concern: :further_demand,
      detail: cite(tender, @reading.words[at..].first_items(@reading.words[at].size)),
    })
  }

  // Under "shall not" or "may", each item holds whichever way the list is joined.
  span = scope.demand.span
  if force.kind is :duty
      and @reading.places[span.start..span.end].any(place => place.passage.offers_choice) {
    flags.push(Flag {
      concern: :alternative,
      detail: "its list offers a choice, so one item may be enough",
    })
  }

  if has_unmarked_list(@reading, scope.demand) {
    flags.push(Flag {
      concern: :unmarked_list,
      detail: "check the lines after the colon for more demands",
    })
  }

  flags
}

fn cite(tender: Tender, words: [Word]) -> Text {
  "\"{spell(tender.source, words)}\" (line {words[0].token.line})"
}
