import ./fixtures { entries, example_vocabulary }

test "any of a party's names chooses it, in any case" {
  expect Selection.of([], example_vocabulary()) == :everyone
  name = each("Contractor", "CONTRACTOR", "main contractor", " Main  Contractor ")
  expect Selection.of(["bidder", name], example_vocabulary()) == :only(["Tenderer", "Contractor"])
}

test "a name that isn't in the parties list is refused" {
  name = each("Architect", "", "Main", "Contractors", "Contractor's", "Contractor, Bidder", "shall")
  expect Selection.of(["Bidder", name, "Mayor"], example_vocabulary()) fails UnlistedParty { name }
}

test "names that begin alike or have accents are told apart" {
  var vocabulary = Vocabulary.new()
  vocabulary.add_parties("Owner\nOwner’s Agent: Maître d’Œuvre\nOwner Group\nOwners")
  (name, party) = each(
    ("owner", "Owner"),
    ("owners", "Owners"),
    ("owner group", "Owner Group"),
    ("owner's agent", "Owner’s Agent"),
    ("MAÎTRE D'œUVRE", "Owner’s Agent"),
  )
  expect Selection.of([name], vocabulary) == :only([party])
}

fn shown_to_contractor(tender: Str) -> List<Bool> {
  entries(tender).map(entry => Selection.only(["Contractor"]).shows(entry))
}

test "an entry stays if it's ours, is shared, is unclear or holds another demand" {
  tender = each(
    "The Main Contractor may dig.",
    "The Employer and the Contractor shall meet.",
    "The pit shall be dug by the Contractor.",
    "The Employer or the Engineer shall dig.",
    "The Architect shall dig.",
    "It shall dig.",
    "The Employer shall give notice, in which case the Contractor shall start.",
    "The Employer shall dig and not fill.",
  )
  expect shown_to_contractor(tender) == [true]
}

test "another party's entry isn't kept for a flag about its wording, or for our name in it" {
  expect shown_to_contractor("The Employer shall:\n(a) dig; or\n(b) fill, unless told otherwise.")
    == [false, false]
  tender = each(
    "The Employer and the Engineer shall pay the Contractor.",
    "The Employer shall not refrain from digging.",
    "The Employer shall provide:\nA crane.\nA hoist.",
  )
  expect shown_to_contractor(tender) == [false]
}

test "what we must ensure that another party does needs that party to be chosen too" {
  gap = each(" ", "\n")
  found = entries("The Contractor shall ensure that:{gap}(a) the Subcontractor shall wear boots")
  boots = found.filter(entry => entry.statement.contains("boots"))
  expect boots.map(entry => Selection.only(["Contractor"]).shows(entry)) == [false]
  expect found.all(entry => Selection.only(["Contractor", "Subcontractor"]).shows(entry))
}
