// Generates a sentence with nested lists, lays it out in one of several ways, and compares the
// checklist with what the spec's words say that it should be. The model uses none of the parser.
import random
import ./checklist { extract }
import ./fixtures { example_vocabulary }
import ./vocabulary { Kind }

table Party  | subject: Str     | listed: Str {
  contractor | "the Contractor" | "Contractor"
  bidder     | "each Bidder"    | "Tenderer"
  stranger   | "the Architect"  | ""
}

table Verb      | text: Str             | kind: Kind {
  shall         | "shall"               | :duty
  shall_not     | "shall not"           | :prohibition
  required      | "is required to"      | :duty
  may           | "may"                 | :permission
  not_permitted | "is not permitted to" | :prohibition
}

table Condition | text: Str {
  rain          | "if it is not raining"
  open          | "while the road is open"
  asked         | "where the Engineer asks"
}

table Exception | text: Str {
  told          | "unless the Employer objects"
  winter        | "except in winter"
}

// An item with a list of its own. Its lead-in is a condition.
data Group<T> { condition: Condition, first: T, others: List<T>, exception: Exception? }
  where others.size <= 2

data Action { is_negated: Bool }
type Inner = action(Action) | group(Group<Action>)
type Outer = action(Action) | group(Group<Inner>)

data Sentence { party: Party, verb: Verb, list: Group<Outer> }

type Labels = letters | bullets | decimals
type Width = Int where 24 <= it <= 90

data Layout { labels: Labels, wrap: Width?, has_blank_lines: Bool, has_crlf: Bool }

// The three levels, made alike.
type Item = action(Action) | group(condition: Condition, items: List<Item>, exception: Exception?)

fn as_item<T: Copy>(group: Group<T>, convert: fn(T) -> Item) -> Item {
  :group(group.condition, ([group.first].list() + group.others).map(convert), group.exception)
}

fn tree(sentence: Sentence) -> Item {
  as_item(sentence.list, outer => match outer {
    :action(action) => :action(action)
    :group(group) => as_item(group, inner => match inner {
      :action(action) => :action(action)
      :group(last) => as_item(last, action => :action(action))
    })
  })
}

data Expected {
  clause: Text,
  words: List<Text>,
  negatives: Int,
  conditions: List<Text>,
  exceptions: List<Text>,
}

type Writer { layout: Layout, lines: List<Text> = [], expected: List<Expected> = [] }

fn Writer.add_line(edit self, depth: Int, label: Str, text: Str) {
  margin = " ".repeat(4 * depth)
  var line = "{margin}{label}", is_empty = true
  for word in text.words() {
    if not is_empty and @layout.wrap is some(width) and line.size + word.size > width {
      @lines.push(line)
      line = margin + " ".repeat(label.size)
    }

    line.add("{word} ")
    is_empty = false
  }

  @lines.push(line)
  if @layout.has_blank_lines { @lines.push("") }
}

// Returns an item's label, and its reference.
fn label(labels: Labels, parent: Str, depth: Int, position: Int) -> (Text, Text) {
  match labels {
    :letters => {
      name = [["a", "b", "c"], ["i", "ii", "iii"], ["A", "B", "C"]][depth - 1][position]
      ("({name}) ", "{parent}({name})")
    }
    :bullets => ("- ", "{parent}{if depth == 1 { " bullet " } else { "." }}{position + 1}")
    :decimals => ("{parent}.{position + 1} ", "{parent}.{position + 1}")
  }
}

// `above` has what the lists above pass down, and `subject` is the main clause, at the top level.
fn Writer.add_item(edit self, item: Item, depth: Int, marker: Str, above: Expected, subject: Str) {
  match item {
    :action(action) => {
      text = "{if action.is_negated { "not " } else { "" }}paint wall{@expected.size}"
      @add_line(depth, marker, "{text};")
      negatives = above.negatives + if action.is_negated { 1 } else { 0 }
      @expected.push(Expected { ..above, words: above.words + [text], negatives })
    }
    :group(condition, items, exception) => {
      lead_in = if depth == 0 { "{condition.text}, {subject}" } else { "{condition.text}" }
      @add_line(depth, marker, "{lead_in}:")
      var inner = Expected { ..above, words: above.words + [lead_in] }
      inner.conditions.push(condition.text)
      if exception is some(closing) { inner.exceptions.insert(0, closing.text) }
      for position, child in items {
        (child_marker, clause) = label(@layout.labels, above.clause, depth + 1, position)
        @add_item(child, depth + 1, child_marker, Expected { ..inner, clause }, subject)
      }

      if exception is some(closing) { @add_line(depth + 1, "", "{closing.text};") }
    }
  }
}

fn bare_words(text: Str) -> List<Text> {
  text.lower_ascii()
    .replace(",", " ")
    .replace(":", " ")
    .replace(".", " ")
    .words()
    .map(word => "{word}")
}

test "each item keeps exactly the words of the lists above it" (
  sentence: Sentence,
  layout: Layout,
) {
  var writer = Writer { layout }
  top = Expected { clause: "1.1", words: [], negatives: 0, conditions: [], exceptions: [] }
  writer.add_item(tree(sentence), 0, "1.1 ", top, "{sentence.party.subject} {sentence.verb.text}")
  tender = writer.lines.join(if layout.has_crlf { "\r\n" } else { "\n" })

  checklist = extract(tender, example_vocabulary())
  expect checklist.passed_over.is_empty()
  expect checklist.entries.size == writer.expected.size
  for at, expected in writer.expected {
    entry = checklist.entries[at]
    words = bare_words((expected.words + expected.exceptions).join(" "))
    expect entry.clause == expected.clause
    expect bare_words(entry.statement) == words
    expect bare_words(entry.source.map(quotation => quotation.text).join(" ")) == words
    expect entry.conditions.map(text => bare_words(text))
      == expected.conditions.map(text => bare_words(text))
    expect entry.exceptions == expected.exceptions
    expect entry.kind == if expected.negatives > 0 { :prohibition } else { sentence.verb.kind }
    expect entry.parties.join("") == sentence.party.listed
    expect entry.flags.any(flag => flag.concern is :unclear_subject)
      == (sentence.party is :stranger)
  }
}

table Noun  | text: Str {
  item      | "item"
  items     | "items"
  paragraph | "paragraph"
  clause    | "clause"
}

table Release     | text: Str                     | is_exception: Bool {
  does_not_apply  | "does not apply on Sundays"   | true
  is_not          | "is not required if it snows" | true
  are_not         | "are not required"            | true
  shall_not_be    | "shall not be required"       | true
  is_waived       | "is waived on Sundays"        | true
  applies_only_if | "applies only if it snows"    | false
}

table Front | text: Str {
  bare      | ""
  however   | "however, "
  condition | "if the site is empty, "
  reference | "subject to clause 1.2, "
}

// Item 1.1(b)(i) may be called "(i)", "(b)(i)", "1.1(b)(i)" or "(b)(i) of clause 1.1".
type Spelling = last_marker | all_markers | in_full | of_clause
type Names = one | two | range | with_missing
type Position = before_list | after_list | in_last_item

data Naming {
  front: Front,
  noun: Noun,
  spelling: Spelling,
  names: Names,
  picks: (u8, u8),
  release: Release,
  position: Position,
}

// Returns the references of all the items, at every level, in the tender's order.
fn item_references(leaves: [Expected]) -> List<Text> {
  var references = List<Text>()
  for leaf in leaves {
    for at, byte in leaf.clause.bytes {
      if byte == ')' { references.push_unique(leaf.clause[..at + 1]) }
    }
  }

  references
}

fn Spelling.of(self, reference: Str) -> Text {
  match self {
    :last_marker => "({reference.cut_last('(').1 else ""}"
    :all_markers | :of_clause => reference.trim_prefix("1.1")
    :in_full => reference
  }
}

// Returns how the items are written, and which they are. That's none of them if any is in doubt.
fn Naming.choose(self, references: [Text]) -> (Text, List<Text>) {
  first = references[Int(@picks.0) % references.size]
  siblings = references.filter(other => other.cut_last('(').0 == first.cut_last('(').0)
  later = siblings[siblings.find(first) else 0..]
  last = later[Int(@picks.1) % later.size]
  other = references[Int(@picks.1) % references.size]
  (ends, joiner): (List<Text>, Str) = match @names {
    :one => ([first], "")
    :two => ([first, other], " and ")
    :range => ([first, last], " to ")
    :with_missing => ([first], "")
  }

  spellings = ends.map(reference => @spelling.of(reference))
  text = spellings.join(joiner)
    + (if @names is :with_missing { " and (z)" } else { "" })
    + (if @spelling is :of_clause { " of clause 1.1" } else { "" })
  is_clear = @names is not :with_missing
    and spellings.all(spelling => references.count(each => each.ends_with(spelling)) == 1)
  if not is_clear { return (text, []) }
  (text, if @names is :range { copy later[..=later.find(last) else 0] } else { ends })
}

test "a sentence that names items is in their entries and no others, or else is passed over" (
  sentence: Sentence,
  layout: Layout,
  naming: Naming,
) {
  var list = Writer { layout: Layout { ..layout, labels: :letters } }
  top = Expected { clause: "1.1", words: [], negatives: 0, conditions: [], exceptions: [] }
  list.add_item(tree(sentence), 0, "", top, "{sentence.party.subject} {sentence.verb.text}")
  (names, named) = naming.choose(item_references(list.expected))
  lower = "{naming.front.text}{naming.noun.text} {names} {naming.release.text}"
  rider = lower[..1].upper_ascii() + lower[1..]

  var added = Writer { layout }
  added.add_line(if naming.position is :in_last_item { 2 } else { 1 }, "", "{rider}.")
  body = list.lines.join("\n").trim_end().trim_suffix(";") + "."
  neighbor = "1.2 The Engineer may:\n    (a) watch; and\n    (b) wait."
  tender = if naming.position is :before_list {
    "1.1 {added.lines.join("\n").trim()}\n\n{body}\n{neighbor}"
  } else {
    "1.1 {body}\n{added.lines.join("\n")}\n{neighbor}"
  }

  Log.line("{tender}")
  before = extract("1.1 {body}\n{neighbor}", example_vocabulary()).entries
  checklist = extract(tender, example_vocabulary())
  expect checklist.entries.map(entry => entry.clause) == before.map(entry => entry.clause)
  for at, entry in checklist.entries {
    is_named = named.any(reference => entry.clause.starts_with(reference))
    expect entry.statement == before[at].statement + if is_named { " {rider}." } else { "" }
    expect entry.exceptions.has(rider) == (is_named and naming.release.is_exception)
    expect entry.conditions.has(rider) == (is_named and not naming.release.is_exception)
    expect entry.flags.map(flag => flag.concern) == before[at].flags.map(flag => flag.concern)
  }

  unclear = checklist.passed_over.filter(omission => omission.reason.starts_with("this may limit"))
  expect unclear.size == if named.is_empty() { 1 } else { 0 }
  expect unclear.all(omission => rider.starts_with(omission.context.text))
}

test "whatever is said to be not required is in an entry, or else is passed over" {
  sentence = each("A guard is", "If it is empty, guards are", "The guard in item (a) is")
    + each(" not required.", " not required unless asked.", " not required")
  list = "The Contractor shall:\n(a) post a guard; and\n(b) dig."
  tender = each(
    "1.1 {list}\n{sentence}",
    "1.1 {list} {sentence}",
    "1.1 {list}\n\n1.2 {sentence}",
    "{sentence}\n\n1.1 {list}",
    "1.1 Note these points:\n- {sentence}\n- It is flat.",
    "1.1 If it is empty:\n- {sentence}\n- It is flat.",
  )
  checklist = extract(tender, example_vocabulary())
  says_it = checklist.entries.any(entry => entry.statement.contains("not required"))
  listed = checklist.passed_over.count(omission => omission.context.text.contains("not required"))
  expect listed == if says_it { 0 } else { 1 }
}

// The pieces that the parser reacts to, to be strung together in any order.
const pieces: List<Text> = [
  "the Contractor ",
  "The Engineer ",
  "Project Manager",
  "it ",
  "No ",
  "shall ",
  "shall be entitled to ",
  "is not required to ",
  "may ",
  "not ",
  "nor ",
  "at no time ",
  "dig ",
  "be paid by ",
  "If ",
  "unless ",
  "except ",
  "save ",
  "save on ",
  "provided that ",
  "in each case ",
  "which ",
  "and ",
  "or ",
  "the following",
  "This does not apply ",
  "Clause 1.1 applies ",
  "Items ",
  "(a) to (b) ",
  "of clause 1.1 ",
  "are not required ",
  "means ",
  "Definitions",
  "\n\"Site\"\t",
  "é",
  "can't ",
  ", ",
  "; ",
  ": ",
  ". ",
  ":\n",
  "\n",
  "\n\n",
  "\n  ",
  "\n- ",
  "\n  - ",
  "\n    - ",
  "\n(a) ",
  "\n(b) ",
  "\n  (i) ",
  "\n  (ii) ",
  "(a) ",
  ", (b) ",
  "\n1.1 ",
  "\n1.2 ",
  "\n1.1.1 ",
  "\n1. ",
  "\n2. ",
  "\n# ",
  "\n\nOn site\n",
  "\n\n### Off site\n",
  "\n\nPage 3\n\n",
  "in no event ",
  "be under no obligation ",
  "(",
  ") ",
  "\"",
  "\" ",
  "\"Works\" ",
  "*",
  "\n.1 ",
  ":\n  1 ",
  "\n  2 ",
  "\n(ba) ",
  "\n1.1A ",
  ", but shall not:\n",
  "In June:",
  "Drg. 101 ",
  "not used",
]

fn check_any_tender(tender: Str) {
  Log.line("{tender}")  // A failure then shows its input.
  checklist = extract(tender, example_vocabulary())
  lines = tender
    .replace("\r\n", "\n")
    .replace("\r", "\n")
    .replace("\u{feff}", "")
    .split('\n')
    .map(line => "{line}")
  for entry in checklist.entries {
    expect not entry.clause.is_empty() and not entry.source.is_empty()
    expect entry.parties.is_empty() == entry.flags.any(flag => flag.concern is :unclear_subject)
    for quotation in entry.source {
      expect tender[quotation.start..quotation.end] == quotation.text
      line = lines[quotation.line - 1]
      expect line[line.first_chars(quotation.column - 1).size..].starts_with(
        quotation.text.replace("\u{feff}", "")
      )
    }
  }

  // No "shall" vanishes.
  quotations = checklist.entries.flat_map(entry => entry.source)
    + checklist.passed_over.map(omission => omission.context)
  for at in 0..tender.size {
    if not tender.bytes[at..].starts_with(" shall ") { continue }
    expect quotations.any(quotation => quotation.start <= at + 1 < quotation.end)
  }
}

test "a jumble of a tender's pieces is cited exactly, and loses no obligation word" (
  choices: List<u8>,
) {
  jumble = choices.map(choice => pieces[Int(choice) % pieces.size]).join("")
  check_any_tender(jumble)
  check_any_tender("1.1 It shall {jumble}")
}

test "many longer jumbles are cited exactly, and lose no obligation word" {
  var generator = random.new(1)
  for _ in 0..3000 {
    size = generator.below(40)
    check_any_tender(List.filled_by(size, _ => pieces[generator.below(pieces.size)]).join(""))
  }
}

test "any text is cited exactly, and loses no obligation word" (text: Text) {
  check_any_tender(text)
}
