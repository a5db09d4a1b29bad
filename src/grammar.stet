// The small, fixed classes of English words that show a sentence's structure.

pub fn word_set(words: Str) -> Set<Text> { Set.of(words.words().map(word => "{word}")) }

pub const determiners =
  word_set("the a an each every any all both either neither no its their this these those such")

pub const prepositions = word_set(
  "of by to for from with without within in into on onto at under over through throughout between "
    + "against among across about as upon per via near along around beyond outside inside"
)

// These are left out of `prepositions`, since they're often other parts of speech. A rule that can
// be sure of them adds them to its own words. None of this first set is ever a verb.
pub const rare_prepositions = word_set("above below beneath behind beside since")

pub const all_rare_prepositions = rare_prepositions.union(
  word_set("underneath opposite off past till toward towards according pursuant")
)

pub const pronouns = word_set("it they he she we you")
pub const relatives = word_set("which that who whom whose as whatever whichever")
pub const conjunctions = word_set("and or and/or but nor")
pub const auxiliaries = word_set("be is are was were been has have had do does")

// What a tender calls its own clauses.
pub const clause_words = word_set(
  "clause clauses sub-clause sub-clauses subclause paragraph paragraphs sub-paragraph section "
    + "sections"
)

const adverbs = word_set(
  "also then further furthermore however thereafter therefore first always only either otherwise "
    + "forthwith nevertheless hereby still itself themselves longer moreover likewise thus hence "
    + "nonetheless meanwhile instead"
)

const verbs_in_ly =
  word_set("supply resupply apply reapply comply reply rely imply multiply fly tally")

pub fn is_adverb(key: Str) -> Bool {
  adverbs.has(key) or (key.ends_with("ly") and not verbs_in_ly.has(key) and key != "assembly")
}

// As "acting" is, and "bring" isn't.
pub fn is_present_participle(key: Str) -> Bool { key.ends_with("ing") and key.size > 5 }
