// Nests blocks into a tree of clauses, and gives each clause the reference by which it's cited.
part grouping

import ./blocks { Block, find_blocks, starts_afresh }
import ./cues {
  follows_colon, has_obligation, is_mid_phrase, is_open_ended, starts_with_capital, within,
}
import ./leads { Lead, Tie }
import ./markers { Marker, Position, read_marker }
import ./riders { is_named_rider, read_scope_rider }
import ./subheadings { subheading_before }
import ./tokens { Span }
import ./words { Word, key_at, role_at }

pub data Paragraph {
  span: Span,
  reference: Text,
  is_definition: Bool = false,       // It's one by its place in a list of them.
  continues_sentence: Bool = false,  // It's a second lead-in, whatever its first letter.
}

// `previous` is the one before it in the same list.
pub data Subheading { span: Span, reference: Text, previous: Span?, is_beside_page_number: Bool }

pub type Piece = title(Span) | subheading(Subheading) | text(Paragraph) | clause(Size)

pub data Clause {
  reference: Text,  // This is empty for the tender itself, and for a heading with no number.
  span: Span,       // From the marker to the end of the last clause inside.
  tie: Tie,
  has_number: Bool = false,  // Such as 4.2, and not a marker such as (a) or a bullet.
  body: List<Piece> = [],
}

pub fn Clause.is_item(self) -> Bool { @tie is :item }

// A subheading and its items make a group. That's an item of the list, with a list of its own, and
// shares the reference of the clause around it.
pub fn Clause.subheading(self) -> Subheading? {
  if @body.first() is some(:subheading(subheading)) { subheading } else { none }
}

pub fn Clause.is_group(self) -> Bool { @subheading() is not none }

// A clause that's still open, so that the next block may belong to it.
data Level {
  clause: Size,
  indent: Size,
  is_item: Bool,
  is_capitalized: Bool = true,
  heading_level: Size? = none,
  position: Position? = none,
  bullets: Size = 0,     // How many bullets its current list has.
  lead: Lead = Lead {},  // That of its latest paragraph.
  is_group: Bool = false,
  list: GroupedList? = none,  // The one that its latest lead-in introduces.
}

type Outliner { clauses: List<Clause>, open: List<Level>, paragraphs: Size = 0 }

// The first clause is the whole tender, and each clause comes before those inside it.
pub fn outline(words: [Word]) -> List<Clause> {
  var outliner = Outliner {
    clauses: [Clause { reference: "", span: Span { start: 0, end: 0 }, tie: :apart }],
    open: [Level { clause: 0, indent: 0, is_item: false, heading_level: 0 }],
  }

  blocks = find_blocks(words)
  lines = List.filled_by(blocks.size, at => read_line(words, blocks[at], try blocks.get(at + 1)))
  var next_marked = 0
  for at, block in blocks {
    while next_marked < blocks.size and (next_marked <= at or blocks[next_marked].marker is none) {
      next_marked += 1
    }

    if lines[at] is some(line)
        and line.start == block.start
        and outliner.find_opening(words, line, outliner.latest_text()) is some(opening) {
      outliner.open_group(line, opening)
      continue
    }

    if block.marker is some(marker) {
      outliner.open_clause(words, block, marker)
    } else {
      next_line =
        lines[if is_heading(blocks.get(next_marked)) { next_marked } else { next_marked - 1 }]
      outliner.close_lists(words, block, next_marked: blocks.get(next_marked), next_line)
      if next_marked == at + 1 and blocks.get(next_marked) is some(next) {
        outliner.close_for_title(words, block, next)
      }
    }

    outliner.add_block(words, block, last_line: lines[at])
  }

  outliner.clauses
}

fn is_heading(block: read Block?) -> Bool { block?.marker?.style is some(:heading(_)) }

fn is_inserted(block: Block) -> Bool { block.marker?.is_inserted() == true }

fn Outliner.top(self) -> edit Level { @open[@open.size - 1] }

fn is_inside(number: Str, reference: Str) -> Bool {
  number.starts_with("{reference.trim_suffix(".0")}.")
}

fn Outliner.open_clause(edit self, words: [Word], block: Block, marker: Marker) {
  var level = Level {
    clause: @clauses.size,
    indent: block.indent,
    is_item: false,
    is_capitalized: starts_with_capital(within(words, block.text)),
  }

  match marker.style {
    :heading(depth) => {
      if marker.label != "" { @end_grouped_lists(marker.label) }
      @close_until(open => open.has_room_for_heading(depth))
      level.heading_level = depth
    }
    :clause_number => {
      @close_for_number(marker.label)
      level.is_item = @top().lead.has_items
    }
    :item(positions) => {
      (position, is_item) = @place_item(words, block, positions, marker.label)
      level.position = position
      level.is_item = is_item
    }
  }

  reference = match level.position {
    some(position) if level.is_item => @item_reference(position, marker.label)
    else => marker.label
  }

  if @top().is_group and edit @owner().list is some(list) { list.position = level.position }

  @clauses[@top().clause].body.push(:clause(level.clause))
  span = Span { start: block.start, end: block.text.end }
  has_number = marker.label != "" and reference == marker.label
  tie = @top().lead
    .tie(level.is_item, is_subclause: has_number and @clauses[@top().clause].has_number)
  @clauses.push(Clause { reference, span, tie, has_number })
  @open.push(level)
}

fn Outliner.close_until(edit self, stays_open: fn(Level) -> Bool) {
  while @open.size > 1 and not stays_open(@top()) { @open.truncate(@open.size - 1) }
}

// Clause 4.2 goes inside clause 4, or else under the latest heading that has no other number.
fn Outliner.close_for_number(edit self, number: Str) {
  @end_grouped_lists(number)
  parent = @open.find_last_where(level => {
    reference = @clauses[level.clause].reference
    is_inside(number, reference) or reference.is_empty()
  }) else panic("the whole tender stays open")

  @open.truncate(parent + 1)
}

// Closes the clauses that an item isn't inside. Returns its position, and whether it's in a list.
fn Outliner.place_item(
  edit self,
  words: [Word],
  block: Block,
  positions: [Position],
  label: Str,
) -> (Position, Bool) {
  position = positions.min_by(each => each.ordinal) else panic("a label has a position")

  // Below a subheading, the labels may go on or start again.
  if @clauses[@top().clause].body.last() is some(:subheading(_)) {
    next = @owner().list?.position.map(last => last.next())
    return (positions.first_where(each => each == next) else position, true)
  }

  if @previous_item(words, block, positions) is some(depth) {
    previous = copy @open[depth]
    @open.truncate(depth)
    last = previous.position else panic("an item has a position")
    return (if is_inserted(block) { last } else { last.next() }, previous.is_item)
  }

  starts_list =
    position.ordinal == 1 and (@top().lead.has_items or @top().is_item or @is_numbered())
  if position.is_clause_number() and not starts_list {
    @close_for_number(label)
    return (position, false)
  }

  @close_until(open => not open.is_item or open.position is none or open.indent <= block.indent)

  // A list may skip a label, or repeat one, as Markdown's do with "1.".
  sibling = @open.find_last_where(
    open => open.position?.series == position.series and open.indent == block.indent
  )
  is_repeat =
    sibling == @open.size - 1 and @top().is_item and key_at(words, block.start - 1) is not ":" | "-"
  if sibling is some(depth) and (position.ordinal != 1 or is_repeat) { @open.truncate(depth) }
  (position, true)
}

fn Outliner.is_numbered(self) -> Bool { not @clauses[@top().clause].reference.is_empty() }

// Returns the depth of the open item that this one comes next after.
fn Outliner.previous_item(self, words: [Word], block: Block, positions: [Position]) -> Size? {
  is_capitalized = starts_with_capital(within(words, block.text))
  var best: (Int, Size)? = none
  for depth, level in @open {
    position = level.position else continue
    if not positions.has(if is_inserted(block) { position } else { position.next() }) { continue }

    // After (h), an (i) that's indented or introduced is a numeral and not a letter.
    if position.is_bullet() {
      if level.indent != block.indent { continue }
    } else if is_inserted(block) {
      if block.indent > level.indent and follows_colon(words, block.start) { continue }
    } else if positions.any(each => each.ordinal == 1) {
      if block.indent > level.indent or key_at(words, block.start - 1) == ":" { continue }
    }

    // Where two lists expect the same label, the layout decides, and then the inner list wins.
    misfit = (if level.indent == block.indent { 0 } else { 2 })
      + (if level.is_capitalized == is_capitalized { 0 } else { 1 })
    if not (best is some((least, _)) and least < misfit) { best = (misfit, depth) }
  }

  (try best).1
}

fn Outliner.item_reference(edit self, position: Position, label: Str) -> Text {
  parent = @text_reference()
  if not position.is_bullet() { return "{parent}({label})" }

  edit owner = @owner()
  owner.bullets += 1
  is_in_bullet = owner.position?.is_bullet() == true
  if is_in_bullet { "{parent}.{owner.bullets}" } else { "{parent} bullet {owner.bullets}".trim() }
}

// Text outside any numbered clause is cited by counting such paragraphs.
fn Outliner.text_reference(self) -> Text {
  if @is_numbered() or @paragraphs == 0 { return @clauses[@top().clause].reference }
  "paragraph {@paragraphs}"
}

// Closes the lists that a block with no marker stands outside. `next_line` may be the subheading
// of the next item.
fn Outliner.close_lists(
  edit self,
  words: [Word],
  block: Block,
  next_marked: read Block?,
  next_line: Line?,
) {
  if key_at(words, block.start - 1) == ":" or @clauses[@top().clause].body.is_empty() { return }

  if next_line is some(line)
      and line.start > block.start
      and @find_opening(words, line, above: none) is some(:later(owner)) {
    @close_between_groups(words, block, owner, end: min(block.text.end, line.start))
    return
  }

  introduces_groups = next_line is some(line) and follows_colon(words, line.start)
  resumed = if next_marked is some(next) and not introduces_groups {
    @resumed_item(words, block, next)
  } else {
    none
  }

  kept = (@open[resumed else 0]).clause
  @close_until(open => not open.is_item or open.indent < block.indent or open.clause == kept)
  if @top().is_group { @open.truncate(@open.size - 1) }
  if resumed is none { @close_subclause(words, block, next_marked?.marker) }
}

// A subclause below words such as "In an emergency:" keeps its own paragraphs. But like an item,
// it's closed by new words that lead into the next subclause, or by its list's closing words.
fn Outliner.close_subclause(edit self, words: [Word], block: Block, next: Marker?) {
  outer = @open.get(@open.size - 2) else return
  if not outer.lead.is_open
      or not is_subclause(@clauses, outer.clause, @top().clause)
      or @top().indent < block.indent {
    return
  }

  number = @clauses[outer.clause].reference
  is_closed = if next is some(marker) and is_inside(marker.label, number) {
    is_directly_in(marker.label, number) and follows_colon(words, block.text.end)
  } else {
    outer.lead.sets_scene
      and not starts_afresh(words, block.start)
      and not is_open_ended(words, block.text)
  }

  if is_closed { @open.truncate(@open.size - 1) }
}

// As 4.1.1 is of 4.1. `inner` is in the body of `outer`.
pub fn is_subclause(clauses: [Clause], outer: Size, inner: Size) -> Bool {
  clauses[outer].has_number and clauses[inner].has_number
}

// A title such as "Schedule 2" belongs with the numbered clause below it, and not the one above.
fn Outliner.close_for_title(edit self, words: [Word], block: Block, next: Block) {
  marker = next.marker else return
  is_clause = marker.style is :clause_number
    or marker.positions().any(position => position.is_clause_number())
  is_alone = starts_afresh(words, block.start) and not @clauses[@top().clause].body.is_empty()
  if is_clause and is_alone and not @top().is_item and is_title(words, block) {
    @close_for_number(marker.label)
  }
}

// Returns the depth of an item whose list goes on after this block, and so isn't closed by it.
fn Outliner.resumed_item(self, words: [Word], block: Block, next: Block) -> Size? {
  if not @top().is_item
      or is_mid_phrase(words, next.start)
        and key_at(words, next.start - 1) is not ";" | "," | "and" | "or" {
    return none
  }

  :item(positions) = (try next.marker).style else return none
  depth = try @previous_item(words, next, positions)

  // Bullets don't show by their labels where a new list starts.
  between = words[block.start..next.start]
  is_new_subject = between[0].token.is_capitalized
    and (key_at(words, next.start - 1) != "." or has_obligation(between))
  if positions[0].is_bullet() and is_new_subject { none } else { depth }
}

fn Outliner.add_text(edit self, words: [Word], block: Block) {
  span = block.text
  for level in @open { @clauses[level.clause].span.end = span.end }
  if span.is_empty() { return }

  clause = @top().clause
  if edit @clauses[clause].body.last() is some(:text(paragraph))
      and not starts_afresh(words, span.start) {
    paragraph.span.end = span.end
    @top().lead = Lead.of(words, paragraph.span)
  } else if not @top().is_item and is_title(words, block) and not @continues_scene(words, block) {
    @clauses[clause].body.push(:title(span))
    @top().lead.has_items = false  // A title ends a list, but not a scene.
  } else {
    closes_list =
      @clauses[clause].body.last() is some(:clause(_)) and not starts_afresh(words, span.start)
    if not @is_numbered() and (not closes_list or @paragraphs == 0) { @paragraphs += 1 }
    @clauses[clause].body.push(:text(Paragraph { span, reference: @text_reference() }))
    @top().lead = Lead.of(words, span)
    if closes_list or @top().lead.has_items or follows_colon(words, span.end) { @top().list = none }
  }
}

// As "4.1.1 close the road" does, below "4.1 In an emergency:".
fn Outliner.continues_scene(self, words: [Word], block: Block) -> Bool {
  not starts_with_capital(within(words, block.text))
    and @open.get(@open.size - 2)?.lead.sets_scene == true
}

const max_title_words = 12

fn is_title(words: [Word], block: Block) -> Bool {
  text = words[block.text.start..block.text.end]
  if text.any(word => word.role is :obligation(_) | :mention(_)) { return false }
  if block.marker?.style is some(:heading(_)) { return true }

  // "The Contractor" may be the subject of the bullets below it.
  next = block.text.end + (read_marker(words[block.text.end..])?.size else 0)
  next_is_obligation = role_at(words, next) is some(:obligation(_))
  text.size <= max_title_words
    and (text[0].token.is_capitalized and not text[0].is_qualifier() or block.marker is not none)
    and text[text.size - 1].key() != "."
    and not is_mid_phrase(words, block.text.end)
    and not next_is_obligation
    and not is_named_rider(text)
}

// Returns the text that a clause ends with, which may be in a clause inside it.
pub fn last_paragraph(clauses: [Clause], index: Size) -> Span? {
  var last = index
  while clauses[last].body.last() is some(:clause(inner)) { last = inner }
  :text(paragraph) = (try clauses[last].body.last()) else return none
  paragraph.span
}

// Moves the end of a clause, and of those that it ends with. Returns the innermost of them.
pub fn move_end(edit clauses: List<Clause>, index: Size, end: Size) -> Size {
  var last = index
  loop {
    clauses[last].span.end = end
    some(:clause(inner)) = clauses[last].body.last() else return last
    last = inner
  }
}

// Ends a clause at `end`, which is inside its last paragraph or at its start.
pub fn cut_short(edit clauses: List<Clause>, index: Size, end: Size) {
  last = move_end(edit clauses, index, end)
  if edit clauses[last].body.last() is some(:text(paragraph)) { paragraph.span.end = end }
  clauses[last].body.retain(piece => not (piece is :text(paragraph) and paragraph.span.is_empty()))
}
