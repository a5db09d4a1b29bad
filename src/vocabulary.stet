// The user's lists of parties and obligation words, and finding their phrases among tokens.
import json { Json }
import ./tokens { Token, tokenize }

pub table Kind | plural: Str    | letter: Str {
  duty         | "Duties"       | "D"
  prohibition  | "Prohibitions" | "N"
  permission   | "Permissions"  | "P"
}

pub Kind is Json

pub type Qualifier = condition | exception

pub type Meaning = obligation(Kind) | party(Text) | qualifier(Qualifier)

type Phrase { keys: List<Text>, meaning: Meaning }

pub type Vocabulary { by_first_key: Map<Text, List<Phrase>> }

pub type Problem =
  | bad_line(line: Size)
  | no_words(line: Size)
  | two_meanings(line: Size, phrase: Text)
  | no_parties
  | no_obligation_words

pub fn Problem.message(self) -> Text {
  match self {
    :bad_line(line) => "line {line}: expected duty:, prohibition:, permission:, condition: or "
      + "exception:, and then words with commas between them"
    :no_words(line) => "line {line}: a name or a word is missing"
    :two_meanings(line, phrase) => "line {line}: \"{phrase}\" already has another meaning"
    :no_parties => "no parties are listed"
    :no_obligation_words => "no obligation words are listed"
  }
}

pub fn Vocabulary.new() -> Vocabulary { Vocabulary { by_first_key: Map() } }

pub fn Vocabulary.of_qualifiers(conditions: Str, exceptions: Str) -> Vocabulary {
  var vocabulary = Vocabulary.new()
  {
    vocabulary.add_each(conditions, :qualifier(:condition), line: 1)
    vocabulary.add_each(exceptions, :qualifier(:exception), line: 2)
  } catch _ {
    panic("the built-in lists are well formed")
  }

  vocabulary
}

// Reads a line for each party, such as "Engineer" or "Contractor: Tenderer, Bidder".
pub fn Vocabulary.add_parties(edit self, list: Str) {
  lines = content_lines(list)
  if lines.is_empty() { fail Problem.no_parties }

  for (number, line) in lines {
    (name, aliases) = line.cut(':')
    party = Meaning.party(name.trim())
    @add(name, party, number)
    if aliases is some(names) { @add_each(names, party, number) }
  }
}

// Reads lines such as "duty: shall, is required to".
pub fn Vocabulary.add_words(edit self, list: Str) {
  var has_obligation = false
  for (number, line) in content_lines(list) {
    (heading, some(phrases)) = line.cut(':') else fail Problem.bad_line(number)
    meaning = meaning_of_heading(heading.trim().lower_ascii()) else fail Problem.bad_line(number)
    @add_each(phrases, meaning, number)
    if meaning is :obligation(_) { has_obligation = true }
  }

  if not has_obligation { fail Problem.no_obligation_words }
}

fn meaning_of_heading(heading: Str) -> Meaning? {
  if Qualifier.from_name(heading) is some(qualifier) { return :qualifier(qualifier) }
  :obligation(try Kind.from_name(heading))
}

// Returns the lines that aren't blank or comments, with their numbers.
fn content_lines(list: Str) -> List<(Size, Str)> {
  var found = List<(Size, Str)>()
  for index, line in list.trim_prefix("\u{feff}").lines() {
    if not line.is_blank() and not line.trim().starts_with("#") { found.push((index + 1, line)) }
  }

  found
}

fn Vocabulary.add_each(edit self, phrases: Str, meaning: Meaning, line: Size) {
  for phrase in phrases.trim().trim_suffix(",").split(',') { @add(phrase, meaning, line) }
}

fn Vocabulary.add(edit self, phrase: Str, meaning: Meaning, line: Size) {
  tokens = tokenize(phrase)
  if not tokens.any(token => token.is_word) { fail Problem.no_words(line) }

  keys = tokens.map(token => token.key)
  edit phrases = @by_first_key.get_or_insert(keys[0], [])
  if phrases.any(other => other.keys == keys and other.meaning != meaning) {
    fail Problem.two_meanings(line, phrase.trim())
  }

  phrases.push(Phrase { keys, meaning })
}

pub data Match { size: Size, meaning: Meaning, has_inserted_negative: Bool }

// Returns the longest listed phrase that `tokens` begins with. A party may be in the plural, and an
// obligation may have a negative inside it, as "is not required to" and "is required not to" do.
pub fn Vocabulary.longest_match(self, tokens: [Token]) -> Match? {
  first = try tokens.first()
  var best: Match? = none
  for key in [first.key[..], first.key.trim_suffix("s")] {
    phrases = @by_first_key.get(key) else continue
    for phrase in phrases {
      found = phrase.match_at(tokens) else continue
      if not (best is some(other) and other.rank() >= found.rank()) { best = found }
    }
  }

  best
}

// Of two matches of one size, the one that's listed word for word is better.
fn Match.rank(self) -> (Size, Bool) { (@size, not @has_inserted_negative) }

fn Phrase.match_at(self, tokens: [Token]) -> Match? {
  size = @keys.size
  allows_plural = @meaning is :party(_)
  if spells(tokens, @keys, allows_plural) {
    return Match { size, meaning: @meaning, has_inserted_negative: false }
  }

  is_negated = @meaning is :obligation(_)
    and size > 1
    and tokens.size > size
    and (is_negated_at(tokens, @keys, 1)
      or (@keys[size - 1] == "to" and is_negated_at(tokens, @keys, size - 1)))
  if not is_negated { return none }
  Match { size: size + 1, meaning: @meaning, has_inserted_negative: true }
}

fn is_negated_at(tokens: [Token], keys: [Text], at: Size) -> Bool {
  tokens[at].key is "not" | "never"
    and spells(tokens, keys[..at], allows_plural: false)
    and spells(tokens[at + 1..], keys[at..], allows_plural: false)
}

fn spells(tokens: [Token], keys: [Text], allows_plural: Bool) -> Bool {
  if tokens.size < keys.size { return false }
  for at, key in keys {
    is_plural = allows_plural and at == keys.size - 1 and tokens[at].key.strip_suffix("s") == key
    if tokens[at].key != key and not is_plural { return false }
  }

  true
}
