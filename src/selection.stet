// Whose demands the user wants to see.
import ./entries { Entry }
import ./vocabulary { Vocabulary }

// A party has the name that Who gives it, which is its first in the parties list.
pub type Selection = everyone | only(parties: List<Text>)

pub data UnlistedParty { name: Text }

// With no names, nothing is left out.
pub fn Selection.of(names: [Text], vocabulary: Vocabulary) -> Selection {
  if names.is_empty() { return :everyone }

  var parties = List<Text>()
  for name in names {
    party = vocabulary.party_named(name) else fail UnlistedParty { name }
    parties.push(party)
  }

  :only(parties)
}

// Another party's entry may hold a demand on ours, as in "…, in which case the Contractor shall".
pub fn Selection.shows(self, entry: Entry) -> Bool {
  :only(chosen) = self else return true
  entry.parties.is_empty()
    or entry.parties.any(party => chosen.has(party))
    or entry.flags.any(flag => flag.concern is :unclear_subject | :further_demand)
}
