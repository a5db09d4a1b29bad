// The user's lists of parties and obligation words, and finding their phrases among tokens.
import json { Json }
import ./grammar { determiners, is_adverb, pronouns }
import ./occasions { read_occasion }
import ./tokens { Token, tokenize }

pub table Kind | plural: Str    | letter: Str {
  duty         | "Duties"       | "D"
  prohibition  | "Prohibitions" | "N"
  permission   | "Permissions"  | "P"
}

pub Kind is Json

pub type Qualifier = condition | exception

pub type Meaning = obligation(Kind) | party(Text) | qualifier(Qualifier)

type Phrase { keys: List<Text>, meaning: Meaning }

pub type Vocabulary { by_first_key: Map<Text, List<Phrase>> }

pub type Problem =
  | bad_line(line: Size)
  | no_words(line: Size)
  | two_meanings(line: Size, phrase: Text)
  | no_parties
  | no_obligation_words

pub fn Problem.message(self) -> Text {
  match self {
    :bad_line(line) => "line {line}: expected duty:, prohibition:, permission:, condition: or "
      + "exception:, and then words with commas between them"
    :no_words(line) => "line {line}: a name or a word is missing"
    :two_meanings(line, phrase) => "line {line}: \"{phrase}\" already has another meaning"
    :no_parties => "no parties are listed"
    :no_obligation_words => "no obligation words are listed"
  }
}

pub fn Vocabulary.new() -> Vocabulary { Vocabulary { by_first_key: Map() } }

pub fn Vocabulary.of_qualifiers(conditions: Str, exceptions: Str) -> Vocabulary {
  var vocabulary = Vocabulary.new()
  {
    vocabulary.add_each(conditions, :qualifier(:condition), line: 1)
    vocabulary.add_each(exceptions, :qualifier(:exception), line: 2)
  } catch _ {
    panic("the built-in lists are well formed")
  }

  vocabulary
}

// Reads a line for each party, such as "Engineer" or "Contractor: Tenderer, Bidder".
pub fn Vocabulary.add_parties(edit self, list: Str) {
  lines = content_lines(list)
  if lines.is_empty() { fail Problem.no_parties }

  for (number, line) in lines {
    (name, aliases) = line.cut(':')
    party = Meaning.party(name.trim())
    @add(name, party, number)
    if aliases is some(names) { @add_each(names, party, number) }
  }
}

// Reads lines such as "duty: shall, is required to".
pub fn Vocabulary.add_words(edit self, list: Str) {
  var has_obligation = false
  for (number, line) in content_lines(list) {
    (heading, some(phrases)) = line.cut(':') else fail Problem.bad_line(number)
    meaning = meaning_of_heading(heading.trim().lower_ascii()) else fail Problem.bad_line(number)
    @add_each(phrases, meaning, number)
    if meaning is :obligation(_) { has_obligation = true }
  }

  if not has_obligation { fail Problem.no_obligation_words }
}

fn meaning_of_heading(heading: Str) -> Meaning? {
  if Qualifier.from_name(heading) is some(qualifier) { return :qualifier(qualifier) }
  :obligation(try Kind.from_name(heading))
}

// Returns the lines that aren't blank or comments, with their numbers.
fn content_lines(list: Str) -> List<(Size, Str)> {
  var found = List<(Size, Str)>()
  for index, line in list.trim_prefix("\u{feff}").lines() {
    if not line.is_blank() and not line.trim().starts_with("#") { found.push((index + 1, line)) }
  }

  found
}

fn Vocabulary.add_each(edit self, phrases: Str, meaning: Meaning, line: Size) {
  for phrase in phrases.trim().trim_suffix(",").split(',') { @add(phrase, meaning, line) }
}

fn Vocabulary.add(edit self, phrase: Str, meaning: Meaning, line: Size) {
  tokens = tokenize(phrase)
  if not tokens.any(token => token.is_word) { fail Problem.no_words(line) }

  keys = tokens.map(token => token.key)
  edit phrases = @by_first_key.get_or_insert(keys[0], [])
  if phrases.any(other => other.keys == keys and other.meaning != meaning) {
    fail Problem.two_meanings(line, phrase.trim())
  }

  phrases.push(Phrase { keys, meaning })
}

// Returns the party that has the whole of `name` among its names. A plural doesn't count here.
pub fn Vocabulary.party_named(self, name: Str) -> Text? {
  keys = tokenize(name).map(token => token.key)
  phrases = try @by_first_key.get(try keys.first())
  phrase = try phrases.first_where(each => each.keys == keys)
  if phrase.meaning is :party(party) { party } else { none }
}

pub data Match { size: Size, meaning: Meaning, has_inserted_negative: Bool }

// Returns the longest listed phrase that `tokens` begins with. A party may be in the plural, and an
// obligation may have adverbs and a negative inside it, as "is also required not to" does.
pub fn Vocabulary.longest_match(self, tokens: [Token]) -> Match? {
  first = try tokens.first()
  var best: Match? = none
  for key in [first.key[..], first.key.trim_suffix("s")] {
    phrases = @by_first_key.get(key) else continue
    for phrase in phrases {
      found = phrase.match_at(tokens) else continue
      if not (best is some(other) and other.rank() >= found.rank()) { best = found }
    }
  }

  best
}

// Of two matches of one size, the one that's listed word for word is better.
fn Match.rank(self) -> (Size, Bool) { (@size, not @has_inserted_negative) }

fn Phrase.match_at(self, tokens: [Token]) -> Match? {
  size = @keys.size
  allows_plural = @meaning is :party(_)
  if spells(tokens, @keys, allows_plural) {
    return Match { size, meaning: @meaning, has_inserted_negative: false }
  }

  if @meaning is not :obligation(_) or tokens[0].key != @keys[0] { return none }

  var at = 1, has_inserted_negative = false
  for position in 1..size {
    key = @keys[position]
    takes_negative = position == 1 or (position == size - 1 and key == "to")
    while (try tokens.get(at)).key != key {
      // "At no time" stands for "not", and "at any time" may follow it.
      if read_occasion(at, each => key_in(tokens, each)) is some(occasion)
          and not occasion.is_limit {
        if occasion.is_negative and key == "not" {
          at = occasion.end - 1
          break
        }

        if occasion.is_negative and takes_negative {
          has_inserted_negative = true
        } else if occasion.is_negative or tokens[at - 1].key is not "not" | "never" {
          return none
        }

        at = occasion.end
        continue
      }

      if takes_negative and is_negative(tokens[at..]) {
        has_inserted_negative = true
      } else if not is_filler(tokens, at, is_bare: size == 2 and key == "to") {
        return none
      }

      at += 1
    }

    at += 1
  }

  Match { size: at, meaning: @meaning, has_inserted_negative }
}

fn key_in(tokens: [Token], at: Int) -> Str { tokens.get(at)?.key[..] else "" }

fn is_negative(tokens: [Token]) -> Bool {
  match tokens[0].key[..] {
    "not" => key_in(tokens, 1) != "only"
    "no" => key_in(tokens, 1) == "longer"
    else => tokens[0].key == "never"
  }
}

// Whether a word inside a phrase leaves its meaning alone. A bare "is to" takes few adverbs, since
// "is likely to" and "is only to the north" demand nothing.
fn is_filler(tokens: [Token], at: Size, is_bare: Bool) -> Bool {
  key = key_in(tokens, at)
  next = key_in(tokens, at + 1)
  if is_bare {
    return key is "also" | "then" | "always" | "therefore" | "hereby"
  }

  is_adverb(key)
    or (key == "not" and next == "only")
    or (key == "and" and is_adverb(key_in(tokens, at - 1)) and is_adverb(next))
}

// Enough for ", if the Engineer so instructs in writing,".
const max_interruption = 16

// Whether `tokens` begins with an obligation's phrase that has other words in the middle.
pub fn Vocabulary.is_interrupted(self, tokens: [Token]) -> Bool {
  phrases = @by_first_key.get(tokens[0].key) else return false
  for phrase in phrases {
    if phrase.meaning is not :obligation(_) { continue }
    for cut in 1..phrase.keys.size {
      if not spells(tokens, phrase.keys[..cut], allows_plural: false) { break }
      for end in cut + 1..min(cut + max_interruption, tokens.size) {
        if tokens[end - 1].key is "." | ";" { break }
        if spells(tokens[end..], phrase.keys[cut..], allows_plural: false)
            and @is_interruption(tokens[cut..end], follows_verb: cut > 1) {
          return true
        }
      }
    }
  }

  false
}

// As a remark, a list's first marker and a subject are, and "by law" is after "is required".
fn Vocabulary.is_interruption(self, tokens: [Token], follows_verb: Bool) -> Bool {
  words = tokens.filter(token => token.key is not "not" | "never" and not is_adverb(token.key))
  first = words.first() else return false
  if first.key is "," | "(" | ":" { return not words[words.size - 1].is_word }
  if follows_verb { return first.key is "by" | "under" | "at" }

  name = words[if determiners.has(first.key) { 1 } else { 0 }..]
  (words.size == 1 and pronouns.has(first.key))
    or (@longest_match(name) is some(found)
      and found.meaning is :party(_)
      and found.size == name.size)
}

fn spells(tokens: [Token], keys: [Text], allows_plural: Bool) -> Bool {
  if tokens.size < keys.size { return false }
  for at, key in keys {
    is_plural = allows_plural and at == keys.size - 1 and tokens[at].key.strip_suffix("s") == key
    if tokens[at].key != key and not is_plural { return false }
  }

  true
}
