// "Save" is compared with "except" where it begins an exception, and with an ordinary verb where
// it's a verb.
import ./fixtures { entries }

// Shows all that the entries say, with "save" in place of `word`.
fn checklist_with(word: Str, tender: Str) -> List<Text> {
  capital = word[..1].upper_ascii() + word[1..]
  entries(tender.replace("@@", capital).replace("@", word)).map(entry => {
    flags = entry.flags.map(flag => flag.message())
    "{entry.clause} {entry.kind.name} {entry.statement} {entry.conditions} {entry.exceptions} {flags}"
      .replace(word, "save")
      .replace(capital, "Save")
  })
}

const occasions: List<Text> = [
  "on Sundays",
  "in an emergency",
  "with the Engineer's consent",
  "for glass, steel and timber",
  "as agreed",
  "during school holidays",
  "only during school holidays",
  "if asked",
  "where the Engineer agrees",
  "before noon",
  "until told",
  "to the extent agreed",
  "subject to approval",
  "weather permitting",
]

const places: List<Text> = ["at the north gate", "below ground", "by hand", "within the yard"]

test "save begins an exception wherever except does" {
  tender = each(
    "The Contractor shall lock the gate @ #.",
    "The Contractor shall not dig, @ #.",
    "The Contractor shall dig (@ #) and fill.",
    "The Contractor shall, @ #, lock the gate.",
    "The Contractor shall not, @ #, dig.",
    "The Contractor shall, at its own cost, @ #, lock the gate.",
    "The Contractor shall at all times lock the gate @ #.",
    "The Contractor shall dig and, @ #, shall fill.",
    "The Contractor shall dig, unless told and @ #.",
    "The Contractor, @ #, may rest.",
    "@@ #, the Contractor shall dig.",
    "The Contractor shall dig. @@ #.",
    "Smoking is prohibited @ #.",
    "It shall work in May @ #.",
    "It shall, @ #:\n(a) dig; and\n(b) fill.",
    "It shall:\n(a) dig; and\n(b) fill; @ #.",
    "It shall:\n(a) dig; and\n(b) fill, @ #.",
    "It shall:\n  (a) dig; and\n  (b) fill,\n@ #.",
    "It shall (a) dig; and (b) fill; @ #.",
    "It shall:\n(a) @ #, dig; and\n(b) fill.",
    "It shall not dig:\n(a) in the road; or\n(b) at night, @ #.",
    "It shall paint:\n- walls\n- doors\n- @ #",
    "It shall:\n- paint doors\n  - @ #\n- dig",
    "It shall lock the gate @:\n(a) #; or\n(b) at night.",
  ).replace("#", each(occasions + places))
  Log.line("{tender}")
  expect checklist_with("save", tender) == checklist_with("except", tender)
}

test "save begins an exception even where a verb could have stood" {
  tender = each(
    "It shall:\n- dig\n- fill\n- @ #",
    "It shall @ # lock the gate.",
    "It shall @ #:\n(a) dig; and\n(b) fill.",
    "It shall @ # not dig.",
  ).replace("#", each("on Sundays", "during school holidays", "if asked", "as otherwise agreed"))
  Log.line("{tender}")
  expect checklist_with("save", tender) == checklist_with("except", tender)
}

test "save begins an exception before a verb that has no object" {
  tender = each("It shall @ on Sundays dig.", "It shall @ during school holidays work late.")
  expect checklist_with("save", tender) == checklist_with("except", tender)
}

test "as a demand's verb, save is like any other" {
  tender = each(
    "The Contractor shall @ #.",
    "The Contractor shall not @ #.",
    "The Contractor shall always @ #, unless told.",
    "The Contractor is required to @ #.",
    "The Contractor shall try to @ #.",
    "The Contractor shall, if asked, @ #.",
    "The Contractor shall reduce waste and @ #.",
    "The Contractor shall fit lamps that @ #.",
    "At no time shall the Contractor @ #.",
    "It shall:\n(a) @ #; and\n(b) dig.",
    "It shall:\n(a) dig; and\n(b) @ #.",
    "It shall:\n  (a) dig and\n@ #.",
    "It shall (a) dig; and (b) @ #.",
    "It shall:\n(a) at night:\n  (i) @ #.",
    "It shall:\n(a) dig; and\n(b) if asked, @ #.",
    "It shall ensure that its staff:\n(a) @ #; and\n(b) dig.",
  )
    .replace(
      "#",
      each(
        "on fuel",
        "on fuel, water and power",
        "on fuel by using the bus",
        "in the shared folder",
        "for repairs",
        "as PDF",
        "where possible",
        "during the works",
      ),
    )
  Log.line("{tender}")
  expect checklist_with("save", tender) == checklist_with("skimp", tender)
}

test "save is a verb in an item that's not joined to the others, and before an object" {
  tender = each(
    "It shall:\n- dig\n- @ on fuel",
    "It shall:\n(a) dig;\n(b) @ at least 10%;\n(c) fill.",
    "It shall at all times @ on fuel.",
    "It shall @ on:\n(a) fuel; and\n(b) water.",
    "It shall @:\n(a) fuel; and\n(b) water.",
    "It shall dig and @ fuel.",
    "4.1 @@ on fuel\nIt shall walk.",
    "It shall @, where possible, all topsoil.",
    "It shall @ in PDF format a copy of each drawing.",
  )
  expect checklist_with("save", tender) == checklist_with("skimp", tender)
}

test "an exception that begins with save that keeps its whole clause" {
  expect entries("Save that the Engineer may enter, it shall lock up.")[0].exceptions
    == ["Save that the Engineer may enter"]
}

test "an exception that begins with save is never a condition, even with no commas" {
  tender = each(
    "It shall @ # dig.",
    "It shall @ # work late.",
    "It shall rest and @ # dig.",
    "It shall:\n- rest; and\n- @ # dig",
    "It shall:\n- @ # dig\n- rest",
  )
    .replace(
      "#",
      each(
        "during frost",
        "during the frost",
        "during frost and snow",
        "during frost, sleet or snow",
        "only after noon",
        "if frozen",
        "when told",
        "where agreed",
        "in winter when frozen",
      ),
    )
  Log.line("{tender}")
  expect entries(tender.replace("@", "save")).all(entry => entry.conditions.is_empty())
  expect checklist_with("save", tender) == checklist_with("except", tender)
}

test "save may name the things that are excepted" {
  expect entries("It shall lift the pipes save those laid before 1990.")[0].exceptions
    == ["save those laid before 1990"]
}

test "a one-word condition leaves save as the verb, though another demand follows" {
  tender =
    "It shall @ where possible" + each(" and shall dig.", "; it shall dig.", ", and must dig.")
  expect checklist_with("save", tender) == checklist_with("skimp", tender)
}
