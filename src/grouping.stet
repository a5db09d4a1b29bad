// Decides which lines are subheadings, and puts each into a group with the items below it.
part of outline

// Plain text has no marks of emphasis, and bold has two.
type Style = emphasis(marks: Size) | heading(level: Size)

// `start` is before any # marks, and `item` is the block below.
data Line { start: Size, text: Span, style: Style, item: Block, is_beside_page_number: Bool }

// Returns the last line of a block, if it could be a subheading of the block after it.
fn read_line(words: [Word], block: Block, next: Block) -> Line? {
  if (try next.marker).style is :heading(_) { return none }

  text = try subheading_before(words, block.text.end)
  (start, style): (Size, Style) = match block.marker?.style {
    some(:heading(level)) => (block.start, :heading(level))
    some(_) if text.start <= block.text.start => return none
    else => (text.start, :emphasis(words[text.start].token.emphasis))
  }

  is_beside_page_number =
    next.follows_page_number or (start == block.start and block.follows_page_number)
  Line { start, text, style, item: next, is_beside_page_number }
}

// A list with subheadings, which another group may still join.
data GroupedList {
  style: Style,
  subheading: Span,            // The latest.
  has_numbers: Bool,           // Its items are numbered like 4.2.1.
  position: Position? = none,  // That of its latest item.
}

// Where a subheading goes: into a new list, or the list of the clause that's open at `depth`.
type Opening = first | later(depth: Size)

// A lesser heading than a list's subheadings doesn't end the list.
fn Level.has_room_for_heading(self, level: Size) -> Bool {
  (@heading_level is some(outer) and outer < level)
    or (@list?.style is some(:heading(outer)) and outer < level)
}

// The clause that the next item is cited in, which is never a group.
fn Outliner.owner(self) -> edit Level { @open[@owner_at(@open.size - 1)] }

fn Outliner.owner_at(self, depth: Size) -> Size {
  if @open[depth].is_group { depth - 1 } else { depth }
}

// With no blank line above it, a subheading may be the last line of a block.
fn Outliner.add_block(edit self, words: [Word], block: Block, last_line: Line?) {
  if last_line is some(line) and line.start > block.start {
    rest = Block { ..block, text: Span { ..block.text, end: line.start } }
    if @find_opening(words, line, rest.text) is some(opening) {
      @add_text(words, rest)
      @open_group(line, opening)
      return
    }
  }

  @add_text(words, block)
}

// Returns none if the line isn't a subheading. `above` is the text that may be its lead-in.
fn Outliner.find_opening(self, words: [Word], line: Line, above: Span?) -> Opening? {
  marker = try line.item.marker
  follows_lead_in = above is some(text) and ends_with_lead_in(words, text)
  if marker.style is :clause_number {
    depth = try @open.find_last_where(
      open => not open.is_group and is_directly_in(marker.label, @clauses[open.clause].reference)
    )
    follows_scene = above is some(text) and Lead.of(words, text).sets_scene
    if (follows_lead_in or follows_scene) and depth + 1 == @open.size { return :first }
    return if @open[depth].list?.has_numbers == true { @later_in(depth, line) } else { none }
  }

  positions = marker.positions()
  may_restart = positions.any(each => each.ordinal == 1 and not each.is_bullet())
  may_be_clause = not may_restart and positions.any(each => each.is_clause_number())
  previous = @previous_item(words, line.item, positions)
  if follows_colon(words, line.start) {
    is_new_list = may_restart or (previous is none and not may_be_clause)
    return if is_new_list and above is not none { :first } else { none }
  }

  // A heading shows by its level which list it's in. Any other line shows it by the item below.
  owner = @open.find_last_where(open => open.list?.style == line.style)
  if line.style is :heading(_) and owner is some(depth) and not may_be_clause {
    return :later(depth)
  }

  sibling = previous else @open.find_last_where(
    open => open.is_item
      and not may_be_clause
      and open.indent == line.item.indent
      and positions.any(each => each.series == open.position?.series)
  )
  if sibling is some(depth) {
    return if @open[depth].is_item { @later_in(@owner_at(depth - 1), line) } else { none }
  }

  // An item with no full stop may only seem to lead in.
  is_plain_lead_in = not @top().is_item or key_at(words, line.start - 1) == "."
  if follows_lead_in and (owner is none or is_plain_lead_in) {
    return if may_be_clause { none } else { :first }
  }

  depth = try owner
  is_next = @open[depth].list?.position is some(last) and positions.has(last.next())
  if is_next or not may_be_clause { :later(depth) } else { none }
}

fn Outliner.latest_text(self) -> Span? {
  :text(paragraph) = (try @clauses[@top().clause].body.last()) else return none
  paragraph.span
}

// A line after a colon, which may be a page's header, has to be a lead-in by itself.
fn ends_with_lead_in(words: [Word], text: Span) -> Bool {
  last_line = words[..text.end].find_last_where(word => word.token.starts_line()) else return false
  is_apart = last_line > text.start and follows_colon(words, last_line)
  Lead.of(words, if is_apart { Span { ..text, start: last_line } } else { text }).has_items
}

fn Outliner.later_in(self, depth: Size, line: Line) -> Opening? {
  if @open[depth].list?.style == line.style { :later(depth) } else { none }
}

// As 4.2.1 is in 4.2.
fn is_directly_in(number: Str, reference: Str) -> Bool {
  number.cut_last('.') is (outer, some(_)) and outer == reference.trim_suffix(".0")
}

fn Outliner.open_group(edit self, line: Line, opening: Opening) {
  if opening is :later(depth) { @open.truncate(depth + 1) }
  so_far = if opening is :first { none } else { copy @top().list }
  has_numbers = line.item.marker?.style is some(:clause_number)
  @top().list = GroupedList {
    style: line.style,
    subheading: line.text,
    has_numbers,
    position: so_far?.position,
  }

  @top().lead.has_items = false

  group = @clauses.size
  @clauses[@top().clause].body.push(:clause(group))
  @clauses.push(Clause {
    reference: copy @clauses[@top().clause].reference,
    span: Span { start: line.start, end: line.text.end },
    tie: :item,
    body: [
      :subheading(Subheading {
        span: line.text,
        reference: @text_reference(),
        previous: so_far?.subheading,
        is_beside_page_number: line.is_beside_page_number,
      }),
    ],
  })

  @open.push(Level {
    clause: group,
    indent: line.item.indent,
    is_item: true,
    lead: Lead { has_items: has_numbers },
    is_group: true,
  })
}

// A numbered clause ends every list with subheadings, unless it's one of that list's items.
fn Outliner.end_grouped_lists(edit self, number: Str) {
  depth = @open.find_where(
    open => open.list is some(list)
      and not (list.has_numbers and is_inside(number, @clauses[open.clause].reference))
  ) else return
  @open.truncate(depth + 1)
  @top().list = none
}

// Words that close or limit a group stay in it, so that they don't reach the next. `owner` is the
// depth of the clause that has the list.
fn Outliner.close_between_groups(edit self, words: [Word], block: Block, owner: Size, end: Size) {
  text = words[block.start..end]
  is_limit = not starts_afresh(words, block.start)
    or read_scope_rider(text, text.size) is not none
    or (text.any(word => word.is_limiting()) and not has_obligation(text))

  kept = @open[owner].clause
  @close_until(open => open.clause == kept or open.is_group or open.indent < block.indent)
  if @top().is_group and (not is_limit or is_title(words, block)) { @open.truncate(@open.size - 1) }
}
