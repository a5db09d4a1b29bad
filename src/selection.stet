// Whose demands the user wants to see.
import ./entries { Entry }
import ./vocabulary { Vocabulary }

// A party has the name that Who gives it, which is its first in the parties list.
pub type Selection = everyone | only(parties: List<Text>)

pub data UnlistedParty { name: Text }

pub fn Selection.of(names: [Text], vocabulary: Vocabulary) -> Selection {
  claim fails == any name in names { vocabulary.party_named(name) is none }

  // With no names, nothing is left out. Otherwise just the parties that are named are chosen.
  claim if succeeds { (result is :everyone) == names.is_empty() }
  claim if succeeds and result is :only(chosen) {
    chosen.size == names.size
      and every at, name in names { vocabulary.party_named(name) == chosen[at] }
  }

  if names.is_empty() { return :everyone }

  var parties = List<Text>()
  for name in names {
    party = vocabulary.party_named(name) else fail UnlistedParty { name }
    parties.push(party)
  }

  :only(parties)
}

// Another party's entry may hold a demand on ours, as in "…, in which case the Contractor shall".
pub fn Selection.shows(self, entry: Entry) -> Bool {
  // No demand that may be ours is hidden.
  claim if self is :everyone { result }
  claim if self is :only(chosen) {
    every party in chosen {
      if entry.parties.has(party) { result }
    }
  }

  claim every flag in entry.flags {
    if flag.concern is :unclear_subject or flag.concern is :further_demand { result }
  }

  // Any other entry is left out, if it names anyone.
  claim if self is :only(chosen)
      and (every party in chosen { not entry.parties.has(party) })
      and (every flag in entry.flags { flag.concern is not :unclear_subject | :further_demand }) {
    result == entry.parties.is_empty()
  }

  :only(chosen) = self else return true
  entry.parties.is_empty()
    or entry.parties.any(party => chosen.has(party))
    or entry.flags.any(flag => flag.concern is :unclear_subject | :further_demand)
}
