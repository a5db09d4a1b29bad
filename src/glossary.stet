// Under a title or a lead-in that speaks of definitions, an item or a line that begins with a
// quoted term defines it, with or without a verb such as "means".
import ./blocks { inline_label }
import ./cues { ends_inline_item, is_mid_phrase, starts_demand, within }
import ./grammar { conjunctions }
import ./outline { Clause, Paragraph, Piece }
import ./sentences { ends_sentence, ends_statement }
import ./terms { has_defining_verb }
import ./tokens { Span }
import ./words { Word, key_at, role_at }

// A clause's own title covers all of it. A lead-in, or a title with no number, only covers what
// comes next.
type Cover = outside | lead_in | loose_title | whole_clause

// An item or a line that begins with a term.
data TermLine {
  indent: Size,
  is_definition: Bool,       // It isn't if an obligation word follows the term.
  text_start: Size,          // The word after the term.
  ends_with_sentence: Bool,  // As one with "means" does anywhere.
}

// Reads the body of one clause.
type Scanner {
  cover: Cover,
  is_item: Bool,
  has_entries: Bool = false,  // Some items or lines have come under the cover.
  line: TermLine? = none,     // The one that's being read.
  body: List<Piece> = [],
}

// Gives each such definition a paragraph of its own, which is marked as one.
pub fn split_glossaries(words: [Word], edit clauses: List<Clause>) {
  var is_covered = List.filled(clauses.size, false)
  for index in 0..clauses.size {
    if not is_covered[index] and not within(words, clauses[index].span).any(speaks_of_meaning) {
      continue
    }

    var scanner = Scanner {
      cover: if is_covered[index] { :whole_clause } else { :outside },
      is_item: clauses[index].is_item() and not clauses[index].has_number,
    }

    for at, piece in clauses[index].body {
      title_cover: Cover = if at == 0 and index > 0 { :whole_clause } else { :loose_title }
      match piece {
        :title(span) => scanner.add_title(words, span, title_cover)
        :subheading(subheading) => {
          if within(words, subheading.span).any(speaks_of_meaning) {
            scanner.set_cover(:whole_clause)
          }

          scanner.body.push(piece)
        }
        :text(paragraph) => scanner.add_paragraph(words, paragraph, title_cover)
        :clause(inner) => {
          is_covered[inner] = scanner.covers(words, clauses[inner])
          scanner.body.push(piece)
        }
      }
    }

    clauses[index].body = take scanner.body
  }
}

fn speaks_of_meaning(word: Word) -> Bool {
  word.key() is "definition" | "definitions" | "meaning" | "meanings"
}

fn Scanner.set_cover(edit self, cover: Cover) {
  if @cover is not :whole_clause { @cover = cover }
  @has_entries = false
}

fn Scanner.add_title(edit self, words: [Word], span: Span, cover: Cover) {
  @body.push(:title(span))
  @line = if @cover is :outside { none } else { read_term_line(words, span) }
  if @line is none {
    @set_cover(if within(words, span).any(speaks_of_meaning) { cover } else { :outside })
  }
}

// A loose cover reaches numbered clauses only if they're its list.
fn Scanner.covers(edit self, words: [Word], inner: Clause) -> Bool {
  if inner.is_item() and not inner.has_number {
    @has_entries = true
  } else {
    is_listed = match inner.body.first() {
      some(:title(span)) => read_term_line(words, span) is not none
      some(:text(paragraph)) =>
        @cover is :loose_title or read_term_line(words, paragraph.span) is not none
      else => true
    }

    if @has_entries or not is_listed { @set_cover(:outside) }
    @line = none
  }

  @cover is not :outside
}

// What the sentence that's being read has had so far.
data Prose {
  start: Size,
  has_meaning: Bool = false,
  has_obligation: Bool = false,
  has_party: Bool = false,
}

fn Scanner.add_paragraph(edit self, words: [Word], paragraph: Paragraph, title_cover: Cover) {
  span = paragraph.span
  is_first = @body.is_empty()
  follows_list = @body.last() is some(:clause(_)) and @line is none
  if follows_list and @cover is :lead_in { @set_cover(:outside) }

  @body.push(:text(paragraph))
  if @cover is :outside and not within(words, span).any(speaks_of_meaning) { return }

  var prose = Prose { start: span.start }
  for at in span.start..span.end {
    word = words[at]
    is_new =
      at == span.start or ends_sentence(words, at - 1) or ends_statement(words, prose.start, at - 1)
    if is_new {
      prose = Prose { start: at }
      if @line is some(line) and not line.goes_on(words, at, @is_item) { @line = none }
      @start_piece(at, is_definition: @line is not none, is_forced: false)
    }

    is_line = if word.token.starts_line() {
      at == span.start or @is_fresh_line(words, at, prose)
    } else {
      at == span.start and is_first
    }

    rest = Span { start: at, end: span.end }
    if @cover is not :outside and read_line(words, rest, is_line) is some(line) {
      // A demand stays with the lead-in above it.
      if line.is_definition or @line is not none {
        @start_piece(at, line.is_definition, is_forced: true)
      }

      @line = line
      @has_entries = true
      prose = Prose { start: at }
    }

    if @line is not none { continue }
    if speaks_of_meaning(word) { prose.has_meaning = true }
    if word.is_obligation() { prose.has_obligation = true }
    if word.role is :party(_) { prose.has_party = true }
    is_last = at + 1 == span.end
    if is_last
        or words[at + 1].token.starts_line()
        or ends_sentence(words, at)
        or word.key() == ":" {
      title = if prose.start == span.start { title_cover } else { none }
      @end_prose(words, prose, at + 1, is_last, title)
    }
  }
}

// Ends the last paragraph at `at`, if what starts there is of the other kind or has to stand apart.
fn Scanner.start_piece(edit self, at: Size, is_definition: Bool, is_forced: Bool) {
  some(:text(last)) = @body.pop() else panic("a paragraph is being read")
  if last.is_definition == is_definition and not is_forced {
    @body.push(:text(last))
    return
  }

  if last.span.start < at {
    @body.push(:text(Paragraph { ..last, span: Span { ..last.span, end: at } }))
  }

  @body.push(:text(Paragraph { ..last, span: Span { ..last.span, start: at }, is_definition }))
}

// A title may have no blank line below it, or run in to its paragraph, so the outline can miss it.
const max_title_size = 5

// Looks at the words before `end` for a title or a lead-in. `title` is the cover that they would
// give as a title, if they stand where one could.
fn Scanner.end_prose(
  edit self,
  words: [Word],
  prose: Prose,
  end: Size,
  is_last: Bool,
  title: Cover?,
) {
  text = words[prose.start..end]
  last = text[text.size - 1].key()
  if not prose.has_meaning {
    if @cover is :lead_in and prose.has_obligation { @set_cover(:outside) }
    return
  }

  next = if words.get(end) is some(word) and word.token.starts_line() {
    read_term_line(words, Span { start: end, end: words.size })
  } else {
    none
  }

  is_whole = not is_mid_phrase(words, end)
  points_ahead = text.any(word => word.key() is "these" | "following" | "follows" | "below")
  is_lead_in = if last == "." {
    points_ahead
  } else {
    last is ":" | "-" or (is_whole and (is_last or next is not none))
  }

  is_title = (is_whole or last == ":")
    and not (prose.has_obligation or points_ahead)
    and (text.size <= max_title_size or (next is not none and last is not "." | ":"))
  if is_title and title is some(cover) {
    @set_cover(cover)
  } else if is_lead_in {
    if @cover is not :loose_title { @set_cover(:lead_in) }

    // "These words shall have the following meanings:" is no more a demand above lines than above
    // items.
    if next?.is_definition == true and not prose.has_party {
      @start_piece(prose.start, is_definition: true, is_forced: true)
    }
  }
}

// Whether a line starts something new, and wasn't just wrapped there.
fn Scanner.is_fresh_line(self, words: [Word], at: Size, prose: Prose) -> Bool {
  previous = key_at(words, at - 1)
  if previous is "." | ":" | ";" or (conjunctions.has(previous) and key_at(words, at - 2) == ";") {
    return true
  }

  if @line is not none { return previous == "," or not is_mid_phrase(words, at) }
  prose.start == at or not (is_mid_phrase(words, at) or prose.has_obligation)
}

// Reads a term at the start of a line, or after the label of an item that runs on in its sentence.
fn read_line(words: [Word], rest: Span, is_line: Bool) -> TermLine? {
  at = rest.start
  label = inline_label(words, at)
    else return if is_line { read_term_line(words, rest) } else { none }
  if key_at(words, at - 1) != ":" and not ends_inline_item(words, at) { return none }
  read_term_line(words, Span { ..rest, start: at + label.size })
}

fn read_term_line(words: [Word], span: Span) -> TermLine? {
  text = words[..span.end]
  var end = try term_end(text, span.start)
  while key_at(text, end) is "," | "or" | "and" and term_end(text, end + 1) is some(later) {
    end = later
  }

  is_definition = role_at(text, end) is not some(:obligation(_))
  line_size = text[end..].find_where(word => word.token.starts_line()) else text.size - end
  TermLine {
    indent: words[span.start].token.indent,
    is_definition,
    text_start: end,
    ends_with_sentence: not is_definition or has_defining_verb(text[end..end + line_size]),
  }
}

// Returns the position after a quoted term that starts at `start`, with any of Markdown's
// asterisks.
fn term_end(words: [Word], start: Size) -> Size? {
  var at = start
  while key_at(words, at) == "*" { at += 1 }
  if (try words.get(at)).is_quoted or not (try words.get(at + 1)).is_quoted { return none }

  at += 2 + try words[at + 1..].find_where(word => not word.is_quoted)
  while key_at(words, at) == "*" { at += 1 }
  at
}

// Whether a sentence or a paragraph that starts at `at` is more of this definition. A party's own
// demand never is.
fn TermLine.goes_on(self, words: [Word], at: Size, is_item: Bool) -> Bool {
  if @ends_with_sentence { return false }
  if at == @text_start { return true }

  token = words[at].token
  is_in_column = token.starts_line() and token.indent > @indent
  if is_in_column and key_at(words, at - 1) != "." { return true }
  (is_item or is_in_column or not token.starts_line()) and not starts_demand(words, at)
}
