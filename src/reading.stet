// One path through a sentence: the words of an item, between the lead-ins and the closing words of
// all the lists above it. From here on, a position is an index into a reading and not the tender.
import ./occasions { Occasion, read_occasion }
import ./parts { Passage }
import ./words { Word, key_at }

pub data Place {
  passage: Passage,
  is_aside: Bool,  // In brackets, quotation marks or a kept list, where commas divide nothing.
}

pub data Reading { words: List<Word>, places: List<Place> } where words.size == places.size

pub fn Reading.of(tender: [Word], passages: [Passage]) -> Reading {
  // No word of the sentence is left out.
  claim every passage in passages { is_read(tender, passage, result.words) }
  claim every word in result.words { tender.has(word) }

  var words = List<Word>(), places = List<Place>()
  for passage in passages {
    if passage.purpose is not :sentence | :kept_list { continue }
    text = tender[passage.span.start..passage.span.end]
    words.extend(text)
    for is_bracketed in find_asides(text) {
      places.push(Place { passage, is_aside: is_bracketed or passage.purpose is :kept_list })
    }
  }

  Reading { words, places }
}

pub spec fn is_read(tender: [Word], passage: Passage, words: [Word]) -> Bool {
  passage.purpose is not :sentence | :kept_list
    or every at in passage.span.start..passage.span.end {
      at < tender.size and words.has(tender[at])
    }
}

// A bracket that's never closed makes no aside.
fn find_asides(text: [Word]) -> List<Bool> {
  var is_aside = text.map(word => word.is_quoted), openings = List<Size>()
  for at, word in text {
    if word.key() == "(" { openings.push(at) }
    if word.key() == ")" and openings.pop() is some(opening) {
      is_aside[opening..at + 1].fill(true)
    }
  }

  is_aside
}

pub fn Reading.size(self) -> Size { @words.size }

pub fn Reading.key(self, at: Int) -> Str { key_at(@words, at) }

pub fn Reading.occasion(self, start: Size) -> Occasion? { read_occasion(start, at => @key(at)) }

// The higher this is, the deeper in the lists the word is.
pub fn Reading.depth(self, at: Size) -> Size { @places[at].passage.part }

// Whether this is the last word of a lead-in.
pub fn Reading.opens_list(self, at: Size) -> Bool {
  passage = @places[at].passage
  passage.leads_in and @words[at].index + 1 == passage.span.end
}
