# obligations

Turns a tender into a checklist of duties, prohibitions and permissions. Each entry is a statement
that stands alone: it carries down who must act, and the negatives, conditions and exceptions of the
lists above it. It cites its clause, and quotes the words that it was made from by line and column.

    stet build
    tmp/main examples/tender.txt --parties examples/parties.txt --words examples/words.txt

Clause 3.1 of that sample is one sentence:

    3.1 While the road is open, the Contractor shall:
        (a) keep the footway clear;
        (b) at Night:
            (i)  light:
                 - each excavation; and
                 - the site entrance;
            (ii) not use a breaker; and
        (c) put up signs reading "Cyclists must dismount",
        except where the Engineer agrees otherwise in writing.

It gives four duties, none of them for cyclists, and this prohibition:

    [ ] N1  3.1(b)(ii) (Mill Lane Footbridge > Working on the site)
        While the road is open, the Contractor shall, at Night, not use a breaker, except where the Engineer agrees otherwise in writing.
        Who:       Contractor
        Condition: While the road is open
        Exception: except where the Engineer agrees otherwise in writing
        Source:    16:5 "While the road is open, the Contractor shall"
                   18:9 "at Night"
                   22:14 "not use a breaker"
                   24:5 "except where the Engineer agrees otherwise in writing"

Add `--format csv` for a spreadsheet with an empty Response column, or `--format json` for other
programs. It exits with 0 once the checklist is printed, even if entries are flagged, with 2 for bad
options or input, and with 3 if the output couldn't be written.

## Input
- **The tender** is English plain text or Markdown in UTF-8, or `-` for standard input. Clauses may
  be numbered like `4.2`, and items marked `(a)`, `i.`, `1)` or by bullets, to any depth.
- **The parties** are one to a line, with any other names after a colon: `Tenderer: Bidder`.
- **The words** are in lines such as `duty: shall, must`, `prohibition: is prohibited from` and
  `permission: may`. Negatives are seen without being listed. `condition:` and `exception:` lines
  add to the built-in words, such as "if" and "unless".

In both lists, case doesn't matter and `#` begins a comment line.

## What to check by hand
English is read by rules of thumb, so the checklist helps a reader and doesn't replace one. A demand
that has no listed word, such as "Provide a crane", isn't found, and tables aren't understood.

| A `CHECK:` line says | when |
|-|-|
| Unclear subject | the subject is missing, a pronoun, not listed or one of two, or the verb is passive |
| May also apply | a neighboring item's or demand's condition or exception might govern this one too |
| Double negative | two negatives meet, as in "shall not: (a) never …" |
| Holds another demand | the statement has a second obligation word, or "and not" |
| May be an alternative | a duty's list is joined by "or" |
| List without bullets | the lines after a colon have no markers |

`PASSED OVER`, at the end, lists each obligation word that's in no entry, with the reason. It also
lists each sentence that may limit a demand, where it's unclear which.

### Exceptions that name items
"Items (a) and (b) are not required if the site is empty" is added to those items, and to all that's
beneath them. It has to be a sentence whose subject is the items, with a verb such as "does not
apply", "applies only if" or "is not required".
- The subject may say "item", "clause" or "paragraph", and has numbers such as `3.1(b)`, markers in
  brackets such as `(b)`, or ranges such as `(a) to (c)`. A marker means an item of the numbered
  clause that the sentence is in, unless it says "(b) of clause 3.2".
- The sentence is passed over if a marker fits no item or more than one, or the subject has other
  words, as "item (b) of Schedule 2" does. So is any other "is not required" that's in no entry.
- Other verbs ("Item (b) is waived") and names ("the second item") aren't recognized. An item that's
  named in a list's closing words ("except that item (b) …") or as an object ("This does not apply
  to item (b)") isn't picked out, so those words go to the whole list.

### "Save"
Before a preposition, a word that begins a condition, "that" or a colon, "save" is read as "except"
is. Before anything else ("save Sundays") it isn't recognized.
- It's a verb where a demand's verb is due and no other follows: "shall save on fuel", "shall reduce
  waste and save on fuel", or an item under "shall:". A comma or a second noun phrase shows another
  verb, as in "shall save on Sundays lock the gate", but with neither, as in "shall save during
  frost dig", "save" is misread as the verb.
- A later item under "shall:" with no "and" or "or" before it could be either. It's an exception if
  it has a condition, a day, a season, an emergency or a consent, or begins "save as" or "save for".
- After a noun or a comma, as in "ensure that staff save on fuel", the verb is taken for an exception.

### Definitions
An obligation word makes no entry between quotation marks, or in a sentence such as `"Works" means …`.
Under a title or a lead-in that has the word "definition" or "meaning", or their plurals, an item or
a line that begins with a quoted term is a definition too, with no need for a verb.
- It runs to the end of its item or line, with any wrapped lines. But a party's own demand after a
  full stop or a semicolon ("The Contractor shall …") is kept.
- A term that's followed straight away by an obligation word (`"Secrets" shall not …`) is a demand's
  subject. Any other line there that begins with a quoted term is taken for a definition, even
  `"No smoking" signs shall …`.
- A term with no quotation marks, a table drawn with `|`, and a title such as "Glossary" or
  "Interpretation" aren't recognized.

## What's proved, and what's only tested
Each of these is proved of one stage of the program, for every input to that stage:
- An item is read with every word of the lead-ins and closing words above it, and with no passage
  from elsewhere. Working out the nesting from the layout is only tested.
- A word above an item that's recognized as starting a condition or an exception is chosen for the
  statement, or picked out for a flag. One that governs the item's list is always chosen, and so is
  a negative. Recognizing those words, "save" among them, what they govern and where their phrases
  end is only tested.
- A word found to be in quotation marks is never an obligation word, and only an obligation word
  starts a demand. Pairing the marks and recognizing definitions are only tested.
- A demand found to be negated is never a duty. Finding its negatives is only tested, and so is
  telling a ban from a release such as "is not required to".
- A quotation is exactly the tender's bytes at its offsets. Its line and column, and the clause's
  reference, are only tested.
- An entry names a party or is flagged as unclear. That it's the right party is only tested.
- An obligation word that no entry used is picked out for `PASSED OVER`, and each entry is in the
  section for its kind and no other. Leaving it out there, when a sentence that's passed over
  already quotes it, is only tested.

That an exception reaches just the items that it names, or else is passed over, is only tested.

How the stages fit together, the wording and the three formats are only tested: by examples, against
models of three-level lists and of lists of definitions in several layouts, on jumbled text, and on
a tender of 2,000 pages.
