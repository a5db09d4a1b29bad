// Finds the items that follow a lead-in, by their order alone. A page's header can cut an item off
// in the outline, and this lets it be passed over or flagged all the same.
import ./cues {
  follows_colon, has_obligation, is_mid_phrase, points_forward, within, without_ending,
}
import ./endings { exception_item }
import ./markers { read_marker }
import ./outline { Clause }
import ./sentences { split_sentences }
import ./subheadings { max_subheading_words }
import ./tokens { Span }
import ./words { Word }

pub data ListedItem {
  clause: Size,
  text: Span,             // Its first.
  is_demanded: Bool,      // Its list follows an obligation word, and not just a condition.
  lead_ins: List<Span>,   // Those above it, if it may have been cut off from them.
  closing: Span? = none,  // The words that close its list, if that was interrupted.
}

// A title, a subheading or a paragraph. `is_first` says that it begins its clause.
data Segment { span: Span, clause: Size, is_first: Bool, is_title: Bool }

// How far a list has got.
type Stage = outside | introduced | listing

// A label is a line such as "At night:" in the middle of a list.
type Source = lead_in | label | item(Size)

// Words that the next item may come under.
data Lead { span: Span, source: Source }

// Follows one list at a time.
type Follower {
  items: List<ListedItem> = [],
  stage: Stage = :outside,
  is_demanded: Bool = false,
  has_subheadings: Bool = false,
  is_interrupted: Bool = false,
  leads: List<Lead> = [],  // The outermost comes first.
  unclosed: Size = 0,      // The first of `items` that closing words would govern.
  cut_item_end: Size = 0,  // What's inside an item that's cut off shares its flags.
}

// The result is in the tender's order.
pub fn find_listed_items(words: [Word], clauses: [Clause]) -> List<ListedItem> {
  var follower = Follower {}
  for segment in segments_in_order(clauses) {
    clause = clauses[segment.clause]
    is_numbered_item = segment.is_first
      and clause.has_number
      and (not words[segment.span.start].token.is_capitalized
        or (follower.stage is :listing
          and follower.find_sibling(words, clauses, clause) is not none))
    if not clause.is_item() and not is_numbered_item {
      follower.read_outside_items(words, clauses, segment)
    } else if segment.is_first {
      follower.begin_item(words, clauses, segment)
    } else {
      follower.read_inside_item(words, segment)
    }
  }

  follower.items
}

fn Follower.begin_item(edit self, words: [Word], clauses: [Clause], segment: Segment) {
  clause = clauses[segment.clause]
  earlier_group = @leads.find_last_where(lead => lead.span == clause.subheading()?.previous)
  if @stage is :outside and earlier_group is none { return }

  // A quoted term begins a list of definitions.
  @stage = if words[segment.span.start].key() is "\"" | "'" | "*" { :outside } else { :listing }
  if @stage is :outside { return }

  is_cut_off = @is_interrupted and clause.span.start >= @cut_item_end
  if is_cut_off {
    // An item that's marked like no other can only be under those that lead in to a list.
    if (earlier_group else @find_sibling(words, clauses, clause)) is some(at) {
      @leads.truncate(at)
    } else {
      @leads.retain(
        lead => lead.source is not :item(item)
          or clauses[item].is_group()
          or follows_colon(words, lead.span.end)
      )
    }

    @cut_item_end = clause.span.end
  } else {
    while @leads.last()?.source is some(:item(item))
        and not clauses[item].span.has(segment.span.start) {
      @leads.truncate(@leads.size - 1)
    }
  }

  if exception_item(words, clause) is none {
    @items.push(ListedItem {
      clause: segment.clause,
      text: segment.span,
      is_demanded: @is_demanded and not clause.is_group(),
      lead_ins: if is_cut_off { @leads.map(lead => lead.span) } else { [] },
    })
  }

  if clause.is_group() { @has_subheadings = true }
  span = if clause.is_group() { segment.span } else { last_sentence(words, segment.span) }
  @leads.push(Lead { span, source: :item(segment.clause) })
}

// Returns the position in `leads` of an item that's marked as this one is.
fn Follower.find_sibling(self, words: [Word], clauses: [Clause], clause: Clause) -> Size? {
  var found: Size? = none
  for at, lead in reverse @leads {
    :item(item) = lead.source else continue
    if not are_marked_alike(words, clauses[item], clause) { continue }
    if words[clauses[item].span.start].token.indent == words[clause.span.start].token.indent {
      return at
    }

    found = found else at
  }

  found
}

fn are_marked_alike(words: [Word], one: Clause, other: Clause) -> Bool {
  if one.has_number or other.has_number {
    return one.has_number
      and other.has_number
      and one.reference.cut_last('.').0 == other.reference.cut_last('.').0
  }

  first = read_marker(words[one.span.start..]) else return false
  second = read_marker(words[other.span.start..]) else return false
  first.positions().any(own => second.positions().any(position => position.series == own.series))
}

// Reads an item's later text, which may lead in to its own list, or be an indented header.
fn Follower.read_inside_item(edit self, words: [Word], segment: Segment) {
  text = within(words, segment.span)
  if follows_colon(words, segment.span.end) {
    at = @leads.find_last_where(lead => lead.source == :item(segment.clause)) else return
    @leads.truncate(at + 1)
    @leads[at].span = last_sentence(words, segment.span)
  } else if text[0].token.is_capitalized and is_label(text) {
    @interrupt()
  }
}

fn Follower.read_outside_items(edit self, words: [Word], clauses: [Clause], segment: Segment) {
  clause = clauses[segment.clause]
  text = within(words, segment.span)
  is_numbered = segment.is_first and clause.has_number
  if find_lead_in(words, segment.span, word => word.is_obligation()) is some(lead_in) {
    // A lead-in may be the rest of a sentence, or come under a condition.
    goes_on = not text[0].token.is_capitalized or (@stage is :introduced and not @is_demanded)
    @begin_list(lead_in, is_demanded: true, keeps_leads: goes_on and not is_numbered)
    return
  }

  if @stage is :listing and @is_interrupted and closes_list(text) {
    @close(clauses, without_ending(words, segment.span))
  }

  // A title is only a condition if it begins like one.
  condition = if segment.is_title and not text[0].is_qualifier() {
    none
  } else {
    find_lead_in(words, segment.span, word => word.is_qualifier())
  }

  is_new_lead_in = condition is not none or follows_colon(words, segment.span.end)
  if not @outlasts(words, clause, segment) or (is_new_lead_in and not @is_demanded) {
    @stage = :outside
    if condition is some(lead_in) { @begin_list(lead_in, is_demanded: false, keeps_leads: false) }
    return
  }

  @interrupt()
  if @stage is :introduced and is_label(text) { @has_subheadings = true }

  // A number with a line to itself may be a page's, but any other begins a clause.
  if is_numbered and not text[0].token.starts_line() { @leads.clear() }
  if is_new_lead_in {
    @leads.retain(lead => lead.source is :lead_in)
    @leads.push(Lead { span: segment.span, source: :label })
  }
}

// Whether the list may go on after some text that's in none of its items.
fn Follower.outlasts(self, words: [Word], clause: Clause, segment: Segment) -> Bool {
  is_numbered = segment.is_first and clause.has_number
  if @stage is :outside
      or has_obligation(within(words, segment.span))
      or (is_numbered and not is_mid_phrase(words, clause.span.start)) {
    return false
  }

  is_heading = segment.is_first and not is_numbered
  is_header = is_label(within(words, segment.span)) or (segment.is_title and not segment.is_first)
  (@stage is :introduced and @is_demanded) or (is_header and (@has_subheadings or not is_heading))
}

fn Follower.begin_list(edit self, lead_in: Span, is_demanded: Bool, keeps_leads: Bool) {
  if keeps_leads and @stage is not :outside {
    @leads.retain(lead => lead.source is :lead_in)
  } else {
    @leads.clear()
    @unclosed = @items.size
  }

  @leads.push(Lead { span: lead_in, source: :lead_in })
  @stage = :introduced
  @is_demanded = is_demanded
  @has_subheadings = false
  @is_interrupted = false
}

fn Follower.interrupt(edit self) {
  @is_interrupted = true
  @cut_item_end = 0
}

fn Follower.close(edit self, clauses: [Clause], closing: Span) {
  var end = 0
  for edit item in @items[@unclosed..] {
    if item.text.start < end { continue }
    item.closing = closing
    end = clauses[item.clause].span.end
  }

  @unclosed = @items.size
}

// As "unless told." does.
fn closes_list(text: [Word]) -> Bool {
  (not text[0].token.is_capitalized
      or (text[0].is_qualifier() and text[text.size - 1].key() == "."))
    and text.any(word => word.is_qualifier())
    and not has_obligation(text)
}

fn segments_in_order(clauses: [Clause]) -> List<Segment> {
  var segments = List<Segment>()
  for index, clause in clauses {
    for at, piece in clause.body {
      span = match piece {
        :title(span) => span
        :subheading(subheading) => subheading.span
        :text(paragraph) => paragraph.span
        :clause(_) => continue
      }

      if not span.is_empty() {
        segments.push(Segment {
          span,
          clause: index,
          is_first: at == 0,
          is_title: piece is :title(_),
        })
      }
    }
  }

  segments.sort_by_int(segment => segment.span.start)
  segments
}

// Returns a sentence that introduces a list, and has a word to pass down to it.
fn find_lead_in(words: [Word], paragraph: Span, is_passed_down: fn(Word) -> Bool) -> Span? {
  split_sentences(words, paragraph).last_where(sentence => {
    text = within(words, sentence)
    is_open = text[text.size - 1].key() != "."
    text.any(is_passed_down) and (is_open or points_forward(text))
  })
}

fn last_sentence(words: [Word], paragraph: Span) -> Span {
  split_sentences(words, paragraph).last() else panic("a segment has words")
}

// As a subheading or a page's header is.
fn is_label(text: [Word]) -> Bool {
  text.count(word => word.token.is_word) <= max_subheading_words
    and text[text.size - 1].key() != "."
}
