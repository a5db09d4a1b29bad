// Gives each token its role: an obligation word, a party, a negative, or the start of a condition
// or an exception.
import ./grammar {
  all_rare_prepositions, determiners, is_adverb, prepositions, pronouns, relatives, word_set,
}
import ./occasions { comparatives }
import ./quotes { find_quoted }
import ./tokens { Token }
import ./vocabulary { Kind, Match, Qualifier, Vocabulary }

// Why an obligation word doesn't make a demand.
pub table Mention | reason: Str {
  quoted          | "is inside quotation marks"
  defined         | "is inside a definition"
  descriptive     | "describes something, and demands nothing"
  interrupted     | "begins a listed phrase that other words interrupt"
}

// A phrase's role is on its first word. The others are `inside` it.
pub type Role =
  | plain
  | inside
  | negative
  | party(Text)
  | qualifier(Qualifier)
  | obligation(Kind)
  | mention(Mention)

pub data Word {
  token: Token,
  index: Size,  // The word's position in the whole tender.
  role: Role,
  size: Size,  // How many words the phrase that starts here has.
  is_quoted: Bool,
  has_inserted_negative: Bool = false,  // The phrase has a negative that its listed form lacks.
}

pub fn Word.key(self) -> Str { @token.key }

pub fn Word.is_in(self, set: Set<Text>) -> Bool { set.has(@token.key) }

pub fn Word.is_obligation(self) -> Bool { @role is :obligation(_) }

pub fn Word.is_qualifier(self) -> Bool { @role is :qualifier(_) }

pub fn Word.is_exception(self) -> Bool { @role is :qualifier(:exception) }

// Whether a demand would say more than the tender does without this word.
pub fn Word.is_limiting(self) -> Bool { @role is :negative | :qualifier(_) }

// Returns "" beyond either end, so that a rule can look at a word's neighbors freely.
pub fn key_at(words: [Word], at: Int) -> Str {
  word = words.get(at) else return ""
  word.key()
}

pub fn role_at(words: [Word], at: Int) -> Role? { (try words.get(at)).role }

// Whether words with higher indexes come later in the source, and none overlap.
pub spec fn are_in_order(words: [Word]) -> Bool {
  every first in words {
    first.token.start <= first.token.end and every second in words {
      if first.index < second.index { first.token.end <= second.token.start }
    }
  }
}

pub spec fn is_whole_tender(words: [Word]) -> Bool {
  are_in_order(words) and every at, word in words { word.index == at }
}

pub fn classify(tokens: [Token], vocabulary: Vocabulary) -> List<Word> {
  claim result.size == tokens.size
  claim every at, word in result { word.index == at and word.token == tokens[at] }

  // A word in quotation marks is never an obligation word.
  claim every word in result { not (word.is_quoted and word.role is :obligation(_)) }

  is_quoted = find_quoted(tokens)
  var words = List<Word>()
  for index, token in tokens {
    words.push(Word { token, index, role: :plain, size: 1, is_quoted: is_quoted[index] })
  }

  var at = 0
  while at < words.size {
    phrase = read_phrase(words, tokens, at, vocabulary)
    words[at].role = if words[at].is_quoted { phrase.role.when_quoted() } else { phrase.role }
    words[at].size = phrase.size
    words[at].has_inserted_negative = phrase.has_inserted_negative
    for edit word in words[at + 1..at + phrase.size] { word.role = :inside }
    at += phrase.size
  }

  words
}

fn Role.when_quoted(self) -> Role {
  match self {
    :obligation(_) | :mention(_) => :mention(:quoted)
    :party(_) => self
    :plain | :inside | :negative | :qualifier(_) => :plain
  }
}

data Phrase { role: Role, size: Size = 1, has_inserted_negative: Bool = false }

// The words before `at` already have their roles.
fn read_phrase(words: [Word], tokens: [Token], at: Size, vocabulary: Vocabulary) -> Phrase {
  if qualifier_by_context(words, at) is some(qualifier) {
    return Phrase { role: :qualifier(qualifier) }
  }

  found = listed_phrase(words, tokens, at, vocabulary)
    else built_in_qualifiers.longest_match(tokens[at..])
    else return Phrase { role: unlisted_role(words, tokens, at, vocabulary) }
  role: Role = match found.meaning {
    :party(name) => :party(name)
    :qualifier(_) if key_at(words, at + found.size) is "limited" | "restricted" => :plain
    :qualifier(qualifier) => :qualifier(qualifier)
    :obligation(_) if is_month(words, at) => :plain
    :obligation(kind) if is_descriptive(words, at, kind) => :mention(:descriptive)
    :obligation(kind) => :obligation(kind)
  }

  Phrase { role, size: found.size, has_inserted_negative: found.has_inserted_negative }
}

fn unlisted_role(words: [Word], tokens: [Token], at: Size, vocabulary: Vocabulary) -> Role {
  if words[at].key() == "save" and may_follow_except(tokens[at + 1..], vocabulary) {
    return :qualifier(:exception)
  }

  if vocabulary.is_interrupted(tokens[at..]) { return :mention(:interrupted) }
  if is_negative(words, at) { :negative } else { :plain }
}

// Besides the commonest prepositions, and the phrases that are listed as conditions.
const exception_openers =
  all_rare_prepositions.union(word_set(": should provided once insofar those"))

// Whether "save" would mean "except" before these words. It may still turn out to be a verb.
fn may_follow_except(tokens: [Token], vocabulary: Vocabulary) -> Bool {
  start =
    tokens.find_where(token => token.key != "," and not is_adverb(token.key)) else return false
  rest = tokens[start..]
  found = vocabulary.longest_match(rest) else built_in_qualifiers.longest_match(rest)
  prepositions.has(rest[0].key)
    or exception_openers.has(rest[0].key)
    or found?.meaning is some(:qualifier(:condition))
}

// A list may have "shall not", which "shall not later than Monday submit" doesn't use.
fn listed_phrase(words: [Word], tokens: [Token], at: Size, vocabulary: Vocabulary) -> Match? {
  found = try vocabulary.longest_match(tokens[at..])
  last = at + found.size - 1
  if key_at(words, last) == "not" and not is_negative(words, last) {
    return vocabulary.longest_match(tokens[at..last])
  }

  found
}

const built_in_qualifiers = Vocabulary.of_qualifiers(
  conditions: "if, when, whenever, where, wherever, until, while, whilst, during, before, after, "
    + "prior to, only if, only when, only where, only after, only with, provided that, "
    + "provided always that, providing that, on condition that, subject to, so long as, "
    + "as long as, in the event, in case, in the case of, to the extent, failing which, "
    + "notwithstanding, on the following condition, on the following conditions, "
    + "under the following conditions",
  exceptions: "unless, except, excepting, excluding, other than, apart from, but not, "
    + "with the exception of, save that, with the following exception, "
    + "with the following exceptions",
)

pub const approvals = word_set(
  "consent approval permission permit agreement authority authorisation authorization licence "
    + "license leave instruction"
)

// These words have other uses, so they only begin a qualifier in the right company.
fn qualifier_by_context(words: [Word], at: Size) -> Qualifier? {
  starts_phrase = at == 0
    or key_at(words, at - 1) is "," | ";" | ":" | "." | ")"
    or (words[at].token.is_capitalized and not words[at - 1].token.is_capitalized)
  next = key_at(words, at + 1)
  starts_clause = starts_phrase and (determiners.has(next) or pronouns.has(next))
  match words[at].key() {
    "should" | "provided" | "once" if starts_clause => :condition
    "upon" if starts_phrase => :condition
    "without" if next_words(words, at).any(word => word.is_in(approvals)) => :exception
    "exception" | "exceptions" if starts_phrase and next == ":" => :exception
    else => none
  }
}

// Enough for "the Project Manager's express prior written consent".
fn next_words(words: [Word], at: Size) -> [Word] {
  near = words[at + 1..].first_items(8)
  near[..near.find_where(word => not word.token.is_word) else near.size]
}

const negatives = word_set("not never no neither nor none nobody nothing nowhere no-one")

// "Not later than", "not only" and "whether or not" deny nothing, and "No. 4" is a number.
fn is_negative(words: [Word], at: Size) -> Bool {
  next = key_at(words, at + 1)
  is_limit = comparatives.has(next) and key_at(words, at + 2) == "than"
  is_numbering = words[at].key() == "no" and (next == "." or is_number(words, at + 1))
  is_either_way =
    key_at(words, at - 1) == "or" and (key_at(words, at - 2) == "whether" or next == ",")
  words[at].is_in(negatives) and next != "only" and not (is_limit or is_numbering or is_either_way)
}

fn is_number(words: [Word], at: Int) -> Bool {
  words.get(at) is some(word) and word.token.is_number()
}

const other_months =
  word_set("january february march april june july august september october november december")

// The month has a capital, unless its year or a full stop follows.
fn is_month(words: [Word], at: Size) -> Bool {
  next = key_at(words, at + 1)
  if words[at].key() != "may" or next is "be" | "not" | "have" { return false }

  if not words[at].token.is_capitalized {
    return next == "." or (next.size == 4 and next.starts_with("20"))
  }

  // A day comes before the month, but a list's number may come before the verb, as may "Lot 2".
  follows_day = is_number(words, at - 1) and not words[at - 1].token.starts_line()
  previous = key_at(words, at - 1)
  (is_number(words, at + 1) and not words[at + 1].token.starts_line())
    or follows_day
    or prepositions.has(previous)
    or previous is "until" | "during" | "before" | "after"
    or (previous is "and" | "or" | "," | "-" and other_months.has(key_at(words, at - 2)))
    or next is "and" | "or" | "to" | "." | "-"
}

// As in "damage that may occur", "as the Engineer may direct" and "as shall be agreed".
fn is_descriptive(words: [Word], at: Size, kind: Kind) -> Bool {
  if key_at(words, at - 1) == "as" { return true }
  if kind is not :permission { return false }

  var before = at - 1
  while role_at(words, before) is some(:party(_) | :inside)
      or key_at(words, before) is "the" | "case"
      or pronouns.has(key_at(words, before)) {
    before -= 1
  }

  // After "agrees that the Engineer", "in which case" or ", who" comes a real permission.
  is_statement = (key_at(words, before) == "that" and before < at - 1)
    or (key_at(words, before) == "which" and key_at(words, before + 1) == "case")
  relatives.has(key_at(words, before))
    and not is_statement
    and (key_at(words, before) == "as" or key_at(words, before - 1) is not "," | "failing")
}
