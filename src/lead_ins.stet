// Finds a lead-in that ends an item with no list beneath it, as in "(b) lock up, but shall not:",
// and puts the items that follow under it. They're still cited by their own labels.
import ./cues {
  follows_colon, has_comma, has_obligation, is_mid_phrase, points_forward, starts_demand,
  starts_with_capital, within,
}
import ./demands { find_demands, is_subordinate, last_where }
import ./grammar { conjunctions }
import ./outline { Clause, Paragraph, Piece, cut_short, last_paragraph, move_end }
import ./parts { Passage, below_lead_ins }
import ./phrases { is_conjunction, party_before }
import ./reading { Reading }
import ./sentences { split_sentences }
import ./subheadings { subheading_before }
import ./tokens { Span }
import ./verbs { find_verb }
import ./words { Word, key_at }

// What an item passes down. It governs the items that follow, up to one that's at least as strong.
type Strength = limit | negative | demand

type LeadIn =
  | second(Paragraph)  // A new demand, which takes over from the one above the list.
  | whole(Strength)    // The item itself, which reads as if the others were beneath it.

// Rewrites the body of one clause.
type Placer {
  demand: Span?,  // The nearest text above that has an obligation word.
  body: List<Piece> = [],
  host: Host? = none,
}

// An item that's a lead-in, and the items that have followed it so far.
data Host { clause: Size, strength: Strength, items: List<Size> = [] }

pub fn place_lead_ins(words: [Word], edit clauses: List<Clause>) {
  var demands: List<Span?> = List.filled_by(clauses.size, _ => none)
  for index in 0..clauses.size {
    pieces = replace(edit clauses[index].body, [])
    items = pieces.map(piece => tied_clause(clauses, piece))
    var placer = Placer { demand: demands[index] }
    for at, piece in pieces {
      if items[at] is some(item) {
        demands[item] = placer.demand
        previous = if at > 0 { items[at - 1] } else { none }
        next = if at + 1 < items.size { items[at + 1] } else { none }
        placer.add_item(words, edit clauses, item, previous, next)
      } else {
        placer.add_other(words, edit clauses, piece)
      }
    }

    placer.close_host(edit clauses)
    clauses[index].body = take placer.body
  }
}

// Returns the item that a piece is, if any. A subclause below "In an emergency:" counts as one.
fn tied_clause(clauses: [Clause], piece: Piece) -> Size? {
  :clause(inner) = piece else return none
  if clauses[inner].tie is :apart or clauses[inner].is_group() { none } else { inner }
}

fn Placer.add_other(edit self, words: [Word], edit clauses: List<Clause>, piece: Piece) {
  @close_host(edit clauses)
  if piece is :text(paragraph) and has_obligation(within(words, paragraph.span)) {
    @demand = paragraph.span
  }

  @body.push(piece)
}

fn Placer.add_item(
  edit self,
  words: [Word],
  edit clauses: List<Clause>,
  item: Size,
  previous: Size?,
  next: Size?,
) {
  // A second lead-in below an item's own demand is placed when that item's body is rewritten.
  host_demand = if @host is some(host) and host.strength is :demand {
    last_paragraph(clauses, host.clause)
  } else {
    none
  }

  // An item that's a new sentence takes over from such a demand, and doesn't go on from it.
  is_afresh = host_demand is not none
    and clauses[item].body.first() is some(:text(first))
    and starts_with_capital(within(words, first.span))
  before = if is_afresh { none } else { previous }
  lead_in = if next is some(following) and may_lead_into(words, clauses, item, following) {
    find_lead_in(words, clauses, item, before, host_demand else @demand)
  } else {
    none
  }

  if lead_in is some(:whole(strength))
      and not (@host is some(host) and Int(host.strength) > Int(strength)) {
    @close_host(edit clauses)
    @body.push(:clause(item))
    @host = Host { clause: item, strength }
    return
  }

  if edit @host is some(host) { host.items.push(item) } else { @body.push(:clause(item)) }
  if lead_in is some(:second(paragraph)) and host_demand is none {
    cut_short(edit clauses, item, paragraph.span.start)
    @add_other(words, edit clauses, :text(paragraph))
  }
}

fn Placer.close_host(edit self, edit clauses: List<Clause>) {
  host = @host.take() else return
  end = clauses[host.items.last() else return].span.end
  last = move_end(edit clauses, host.clause, end)
  for item in host.items {
    clauses[item].tie = :item
    clauses[last].body.push(:clause(item))
  }
}

// "(a) The Tenderer shall state its price:" only wants an answer, if a party's own demand comes
// next.
fn may_lead_into(words: [Word], clauses: [Clause], item: Size, next: Size) -> Bool {
  text = last_paragraph(clauses, item) else return false
  if not ends_with_colon(words, text) { return false }

  some(:text(below)) = clauses[next].body.first() else return true
  last = within(words, text).last_where(word => word.token.is_word) else return false
  not starts_demand(words, below.span.start)
    or not has_obligation(within(words, text))
    or is_mid_phrase(words, last.index + 1)
    or points_forward(within(words, text))
}

// `demand` is the text that leads in to the item's own list.
fn find_lead_in(
  words: [Word],
  clauses: [Clause],
  item: Size,
  previous: Size?,
  demand: Span?,
) -> LeadIn? {
  paragraph = try last_paragraph(clauses, item)
  sentence = try split_sentences(words, paragraph).last()
  if not has_own_demand(words, sentence) {
    return :whole(try limit_strength(within(words, sentence)))
  }

  above = demand else return :whole(:demand)
  is_new_sentence =
    key_at(words, sentence.start - 1) == "." and not is_first_word_of(clauses, item, sentence.start)
  start = if is_new_sentence {
    sentence.start
  } else {
    last_demand_start(words, above, sentence) else return :whole(:demand)
  }

  // The demand above the list only gives way once some words have completed it.
  before = if is_first_word_of(clauses, item, start) {
    clauses[previous else return :whole(:demand)].span
  } else {
    Span { start: clauses[item].span.start, end: start }
  }

  if has_own_demand(words, before) { return :whole(:demand) }
  :second(Paragraph {
    span: Span { ..sentence, start },
    reference: clauses[item].reference,
    continues_sentence: not is_new_sentence,
  })
}

// A page's header or a subheading may come between the colon and the next item.
fn ends_with_colon(words: [Word], text: Span) -> Bool {
  follows_colon(words, text.end)
    or (subheading_before(words, text.end) is some(line)
      and line.start > text.start
      and follows_colon(words, line.start))
}

fn is_first_word_of(clauses: [Clause], item: Size, at: Size) -> Bool {
  clauses[item].body.first() is some(:text(paragraph)) and paragraph.span.start == at
}

// "Send a plan, which shall be signed" has none.
fn has_own_demand(words: [Word], span: Span) -> Bool {
  reading = Reading.of(words, [Passage { span, part: 0 }])
  find_demands(reading).any(demand => not is_subordinate(reading, demand.head))
}

// As in "not do the following:", "lock up, but not:" and "if it rains:". A form's "Company No:" and
// "if a company, its number:" lead into nothing.
fn limit_strength(text: [Word]) -> Strength? {
  last = try text.last_where(word => word.token.is_word)
  if text[0].key() is "not" | "never" or last.key() is "not" | "never" { return :negative }

  is_bare_limit = text[0].is_qualifier() and not has_comma(text)
  if is_bare_limit or last.role is :qualifier(:exception) { :limit } else { none }
}

// Returns where an item's last demand starts, with any "but" before it. It's none if the words
// before that may only say when or where, as "at night" does.
fn last_demand_start(words: [Word], lead_in: Span, sentence: Span) -> Size? {
  reading = Reading.of(words, below_lead_ins([lead_in], sentence))
  first = lead_in.end - lead_in.start
  demand = try find_demands(reading).last()
  var start = demand.span.start
  if start == first {
    start = last_where(first + 1, demand.head, at => is_plain_joint(reading, at, demand.head))
      else return sentence.start
  }

  while start > first and conjunctions.has(reading.key(start - 1)) { start -= 1 }
  is_apart = start == first
    or (start > first
      and reading.key(start - 1) != ":"
      and find_verb(reading, Span { start: first, end: start }) is not none)
  if is_apart { reading.words[start].index } else { none }
}

// As in "fill, but on Sundays shall not", "fill, and waste shall be", or a new line that begins
// "the Employer shall". Elsewhere these aren't taken to divide two demands.
fn is_plain_joint(reading: Reading, at: Size, head: Size) -> Bool {
  if is_conjunction(reading, at) {
    reading.key(at) == "but"
      or (reading.key(at - 1) == "," and party_before(reading, at - 1) is none)
  } else {
    reading.words[at].token.starts_line()
      and party_before(reading, head) == at
      and not is_mid_phrase(reading.words, at)
  }
}
