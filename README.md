# obligations

This command is for a firm that has to answer every demand in a tender. It turns the tender into a
checklist of duties, prohibitions and permissions. Each entry is meant to stand alone, so it carries
down who must act, and the negatives, conditions and exceptions of the lists above it. It cites its
clause, and quotes the words that it was made from by line and column.

It reads English by rules of thumb, so the checklist helps a reader and doesn't replace one. **It
can list a ban as a duty, lose an exception, or hide a duty of yours with `--only`,** so read
[Where it can mislead you](#where-it-can-mislead-you) before you rely on it.

## Running it
Run these commands from the top of the project. The program takes a tender, a list of parties and a
list of obligation words, and examples/ has a sample of each.

    stet build
    tmp/main examples/tender.txt --parties examples/parties.txt --words examples/words.txt

Clause 3.1 of that sample is one sentence:

    3.1 While the road is open, the Contractor shall:
        (a) keep the footway clear;
        (b) at Night:
            (i)  light:
                 - each excavation; and
                 - the site entrance;
            (ii) not use a breaker; and
        (c) put up signs reading "Cyclists must dismount",
        except where the Engineer agrees otherwise in writing.

It gives four duties, none of them for cyclists, and this prohibition:

    [ ] N1  3.1(b)(ii) (Mill Lane Footbridge > Working on the site)
        While the road is open, the Contractor shall, at Night, not use a breaker, except where the Engineer agrees otherwise in writing.
        Who:       Contractor
        Condition: While the road is open
        Exception: except where the Engineer agrees otherwise in writing
        Source:    16:5 "While the road is open, the Contractor shall"
                   18:9 "at Night"
                   22:14 "not use a breaker"
                   24:5 "except where the Engineer agrees otherwise in writing"

To see only the demands that fall on you, give `--only` once for each of your parties:

    tmp/main examples/tender.txt -p examples/parties.txt -w examples/words.txt --only Tenderer --only Contractor

To answer in a spreadsheet, give `--format csv`, which has an empty Response column. For other
programs there is `--format json`.

    tmp/main examples/tender.txt -p examples/parties.txt -w examples/words.txt --format csv > tmp/checklist-1.csv

Fill in Response, and save the file as CSV in UTF-8, with commas. When the tender is revised,
`--previous` carries your responses over and marks what has changed:

    tmp/main examples/revised-tender.txt -p examples/parties.txt -w examples/words.txt --format csv --previous tmp/checklist-1.csv > tmp/checklist-2.csv

Answer the rows that are `new` or `changed`. Next time, checklist-2.csv is the earlier file. **Never
send the output over the earlier file.** The shell empties it before the command can read it, and
your responses are gone.

The command exits with 0 once the checklist is printed, even if entries are flagged. It prints no
checklist and exits with 2 if an option or a file is bad, and it exits with 3 if the output couldn't
be written.

## What's proved, and what's only tested
The proofs hold for every tender and every pair of lists, whenever the program finishes. But they
start from how it has read the English, and **that reading is only tested.** It has these steps:
- The program splits the text into words, pairs quotation marks, and gives each word its role, such
  as obligation word, negative or condition. "May" that's taken for the month is no obligation word,
  and the "not" of "not later than" is no negative.
- It finds the lists, with their labels, placeholders and lead-ins, and where each sentence and each
  demand ends. It takes a clause's opening words down to its subclauses.
- It finds subheadings and page headers, the items under them and the flags that they raise. A
  subheading is meant to leave an item's entries the same.
- It decides who must act.
- It decides when to flag "Holds another demand", "May be an alternative", "List without bullets" or
  an exception in a list's last item.

A slip in any of them can lose a demand or change its meaning, with no flag.

These things are proved of the whole checklist, before `--only` leaves anything out:
- Each obligation word that's recognized is quoted in an entry or under `PASSED OVER`. So is at
  least a word of each item that's found under a demand, and of each sentence that's read as a
  condition or an exception of another.
- Each demand that's found has an entry that quotes its words, and there are no other entries.
- An entry names a party or is flagged as unclear.
- A quotation is exactly the tender's bytes at its offsets. Its line and column, and the clause's
  reference, are only tested.
- The rules for "save" and definitions are always applied, and set aside no word but a "save" or an
  obligation word.
- Without `--only`, the text has every entry, in the section for its kind, with its clause,
  statement, parties and quotations, and a labelled line for each condition, exception and flag. The
  CSV and JSON, and that replacing control characters changes nothing else, are only tested.

These things are proved of each entry:
- Its statement keeps each negative, and the first word of each condition and exception, from the
  demands that lead into the lists above it, and from their closing words up to any new demand. That
  it keeps the rest of those words, and their order and punctuation, are only tested.
- If any other condition or exception above it is left out, the entry is flagged.
- It's read from its own item and all that's found to govern that item, and from nothing else.
- Each condition or exception that its statement has to keep is on a `Condition` or `Exception`
  line, as its first word decides. A condition inside an exception isn't listed again. Where each
  one ends is only tested.
- A sentence that's added to it, such as "This does not apply on Sundays", is in its statement, and
  on a `Condition` or `Exception` line if it's one of those.

An entry's kind goes by its main obligation word, and not by any second one. This is proved of it:
- A listed ban is a prohibition, unless a negative is put inside it.
- A demand is never a duty if "not" or "never" comes straight after that word, or its subject begins
  with a negative. It's then a permission only if it has words such as "be required", "be liable" or
  "have to".
- Two negatives that are found make a prohibition.

Finding the subject, finding negatives in other places, and telling "shall not be liable" from "must
not be liable" are only tested. So is that a duty or a permission isn't taken for a prohibition.

These things are proved of definitions, named items and "save":
- Only an obligation word makes a demand, and never one between paired quotation marks.
- Nor does one in the rest of a sentence after `"Works" means`, or in a line that's found to be in a
  list of definitions. The proof leaves out a definition that has a bracket before it, or a
  semicolon before any list of its own. Those, and other ways of defining a term, are only tested.
- A sentence such as "Items (a) and (b) are not required" is added to all the clauses that it's
  found to name and no others, or else to none. If a number fits several clauses, they may get it as
  a flag. Reading the names and looking them up are only tested.
- Outside a definition, a name such as "item (b)" or "clause 3.1(b)" is passed over, unless its
  sentence was added in that way or it's among a demand's own words. A list's closing words aren't a
  demand's own. Other names, such as "item (ii)", and an exception that names an item in the middle
  of a demand, are only tested.
- In a sentence that ends like "shall save on fuel.", "save" is the verb. Straight before a
  condition that begins with two plain words, as in "save during frost dig", a "save" that was
  taken for an exception stays one. Its other uses are only tested.

These things are proved of `--previous`, between reading the rows and writing them or applying
`--only`:
- Today's rows come first and in order, and their first ten cells are left alone.
- No response is lost or repeated. Each is there as many times as it was, as a Response or an
  Earlier response, except that an Earlier response may go from a row that has a Response.
- A Response in one of today's rows was the Response of an earlier row with the same Kind, Statement
  and "May also apply" words, and both or neither have "May be an alternative". A row that's paired
  with such a row keeps its Response. Picking those flags out of Check, and ignoring leading
  apostrophes and line endings when cells are compared, are only tested.
- A row that's read as a note or is marked `withdrawn` never pairs, and a passed-over row pairs only
  with another. That no row is paired twice is checked on every call.

Which rows pair, the Change column, the Earlier clause and statement, the added columns, and reading
and writing the CSV are only tested. So is that a change to a demand shows in its row. If it
doesn't, the old Response stays.

These things are proved of `--only`:
- An entry is selected if its Who has a chosen party or is unclear, or it's flagged "Holds another
  demand", and otherwise it isn't. But the party or that flag can be missed, so **it isn't proved
  that every demand on you is shown.** Looking a name up in the parties list is only tested.
- The text has each selected entry in the same words as without the option, Id and all, and all
  that's passed over. That it has no other entry, its counts, and the CSV and JSON are only tested.
- With `--previous`, leaving rows out loses no response, drops no row that has anything in a column
  of your own, and changes no row. A row with a selected entry's Id stays. That each row has its
  entry's Id and its own columns' cells, and that the other parties' rows do go, are only tested.

The tests are examples, models of three-level lists, lists with subheadings and lists of definitions
in several layouts, every combination of some bans, releases, exceptions, headers and layouts, lists
compared with and without subheadings, jumbled text, and a tender of 2,000 pages. Tenders are also
compared with other labels, with and without an abbreviation's full stop or a placeholder, and with
a second lead-in on its own line. The CSV's flags are compared with the text's, for every kind.
Pairing is compared with a slow model, and generated tenders are taken through several revisions,
with responses and sorting in between. Each format with `--only` is compared with the same one
without it, on generated checklists. `stet prove` checks the proofs, and `stet test --scripts` runs
the tests.

## Where it can mislead you
These are the worst of the known limits, and the later sections give the rest beside their rules.
Unless a line says otherwise, nothing is flagged or passed over.

**A ban can be listed as a duty.**
- Under "shall:", "(b) bury it" is a duty after "(a) neither burn waste; nor".
- So is a ban after a short label, as in `**Waste:** not burn`, "Waste - not burn" and "Waste. Not
  burn". A plain "Waste: not burn" is read rightly.
- Under "shall do the following:", "(b) not use the crane" is a duty. So is any demand whose
  negative comes after another verb, as in "shall take care not to …" and "shall ensure that staff
  do not …", and so is "shall avoid …". The statement does have those words.

**`--only` can hide a duty of yours,** because the entry's Who leaves you out.
- The entry names only the other party in "The Employer & the Contractor shall", "The Employer, and
  the Contractor, shall", "The Engineer, jointly with the Contractor, shall" and "The Project
  Manager of the Contractor shall".
- It does so too if a condition comes inside the subject, as in "The Contractor and, where
  applicable, its Subcontractors shall" and "The Contractor, after consulting the Engineer, the
  Employer and the Subcontractor, shall".
- Your duty stays inside the other party's entry in "…, which shall be made good by the Contractor",
  "…, as shall the Contractor" and "The Employer shall provide water, and the Contractor
  electricity".
- A passive duty can go to the wrong party, as [Passives](#passives) explains.

**A wrapped line can change a demand,** if the next line begins like a marker or a block quote.
- "The Tenderer shall sign Annex" above "A. The Employer may keep it" makes one entry, which is the
  Employer's.
- "Shall comply with Specification" above "7.3 Earthworks, except in the yard" loses that line, and
  7.3 is taken for a clause.
- A line that begins ">= 20 m/s", "> DN300" or "- 5 °C" loses its first sign.

**An exception or a condition below a list can be lost.**
- That happens to a paragraph in brackets, such as "(Unless the Engineer agrees.)", and to "Note:
  except in an emergency." or a Markdown footnote.
- It also happens to the sentences "Neither applies in an emergency." and "In each case, only if the
  Engineer agrees."

**A slip in the list of words silently loses demands.** Only commas divide the words, and a comment
needs a line of its own. So `duty: shall; must` and `duty: "shall", "must"` find nothing, and
`duty: shall, must # the usual ones` finds no "must". The command still exits with 0.

**A demand or an item can be missed.**
- A demand with no listed word isn't found, so "Provide a crane" and "The following are not
  permitted:" give nothing. Tables aren't understood.
- "MAY" after a number is taken for the month, as in "TENDERERS FOR LOT 2 MAY VISIT".
- Unmarked paragraphs below "shall provide the following." are lost. After a colon the entry is
  flagged "List without bullets", but it has only their first sentence. Markdown's `**1.**` and
  `1\.` aren't markers, so their items go the same way.

**A demand can be given the wrong words or the wrong clause.**
- Two demands that share a verb leave the first with none. "The Contractor shall, and the Employer
  may, insure the works" gives the duty "The Contractor shall."
- If lines have no full stop, and begin "Contractor shall" with no "The", a last phrase such as "and
  at night" passes to the next line's demand. Thousands of such lines are very slow to read.
- A demand can get an exception that isn't its own. "Clause 4.2 of the Highways Code does not apply"
  is added to this tender's 4.2. "These must not apply paint in rain" is added to the sentence
  before it, and makes no prohibition.
- Text below a line such as "Appendix B" or "Article 5 - Waste" is cited by the numbered clause
  above that line.

## Input
- **The tender** is English plain text or Markdown in UTF-8, or `-` for standard input. Clauses may
  be numbered like `4.2`, and items marked `(a)`, `i.`, `1)`, `.1` or by bullets, to any depth.
- **The parties** are one to a line, with any other names after a colon: `Tenderer: Bidder`.
- **The words** are in lines such as `duty: shall, must`, `prohibition: is prohibited from` and
  `permission: may`. `condition:` and `exception:` lines add to the built-in words, such as "if" and
  "unless".

In both lists, case doesn't matter, and a line that begins with `#` is a comment. A word that's
listed with two meanings is refused.

A negative inside or after a listed phrase is seen without being listed. These are the limits:
- A negative just before the phrase is missed, so list "is permitted to" and not "permitted to".
  Otherwise "is not permitted to dig" is a permission, and with `duty: have to`, "does not have to
  dig" is a duty. They're only flagged "Unclear subject".
- Don't list `prohibition: shall not`, since a release such as "shall not be required to paint" is
  then a prohibition.

## Only the demands that fall on you
`--only NAME` chooses a party by any of its names in the parties list, in any case. A name that
isn't listed is refused.

In every format, an entry is left out if its Who names only other parties, unless it's flagged
"Holds another demand". Entries with an unclear subject stay, and so does all that's passed over.
Entries keep their Ids, so there may be gaps. The text's headings and last line count what's shown,
as in "11 entries, 2 to check, 3 left out."

**Only Who and that flag decide.** So "The Contractor shall ensure that: (a) the Subcontractor shall
wear boots" needs the Subcontractor to be chosen too. And "The Employer may charge the Contractor
for delay" is left out unless the Employer is chosen.

## When the tender is revised
`--previous` takes an earlier CSV checklist, and needs `--format csv`.

You may sort the rows, reorder the columns and add your own, whose cells follow their row. A row
with no Source is a note, and is kept at the end. Don't edit Change or the first ten columns, which
are compared and then written afresh. The file is refused if it isn't CSV in UTF-8, or lacks or
repeats one of the eleven columns.

| Change | means | Response | Earlier clause, statement and response |
|-|-|-|-|
| `new` | no earlier row pairs with it | empty | empty |
| `changed` | its Kind, its Statement or the words of its "May also apply" flags differ, or it gains or loses "May be an alternative" | empty | all three, until it's answered again |
| `moved` | its Clause or its Heading differs | kept | only the clause |
| `unchanged` | none of those differs | kept | empty |
| `withdrawn` | an earlier row has no pair. It comes last, with no Id, and never pairs again | kept | as they were |

Rows are paired by each of these in turn, wherever just one unpaired row on each side has them:
Statement, Heading and Clause (here alone, twins pair in order); Statement and Heading; Statement
and Clause; Statement; Clause, Heading and Kind; and Clause. A passed-over row pairs only with one
that quotes the same words.

With `--only`, rows are paired against the whole checklist, and then the other parties' entries are
left out, so they aren't marked `withdrawn`.
- **A row stays if it has a Response, an Earlier response or anything in a column of your own,**
  whoever it names, so that none of that is lost. That also happens when your clause's number passes
  to another party's demand. Empty those cells, and the row goes next time.
- Any other such row goes. It's `new` if you later choose its party. Notes and `withdrawn` rows
  always stay.

Only what's in a row is compared, so these are the limits:
- **A change to a definition, or to a clause that's only referred to, doesn't mark the demands that
  rely on it.** Nor does a change to a table's figures, or to what a pronoun stands for.
- Other words count only if they reach the Statement or a "May also apply" flag. A separate sentence
  such as "All of this is due within 7 days" doesn't, and nor do any words that this page says are
  lost or missed. "(b) fill, within 7 days" marks (b) alone.
- A list's "or" that becomes "and", or the reverse, is seen only by the flag "May be an
  alternative", which only a duty has. So it marks no item under "shall not" or "may", nor one
  that's still flagged for the "or" of another list above or below.
- A new title, such as "Day work" for "Night work", is only `moved`, so read those rows' headings.
  If two sections have the same demand, and the second takes the first's number, it can get the
  first's response that way.
- A passed-over row quotes part of one line. A change beyond that isn't seen, and wrapping or
  renumbering the line can make the row `withdrawn` and `new`.
- A demand that's both reworded and renumbered is `withdrawn` and `new`, or else is paired with
  another that had its number. So read the Earlier statement before you reuse a response.

## What to check by hand
An entry is flagged where the program is unsure of it.

| A `CHECK:` line says | when |
|-|-|
| Unclear subject | the subject is missing, a pronoun, not listed or one of two, or the verb is passive |
| May also apply | a condition, an exception or a subheading from nearby might govern this one too |
| Double negative | two negatives meet, as in "shall not: (a) never …" |
| Holds another demand | the statement has a second obligation word, or a ban such as "and not" |
| May be an alternative | the items of a duty's list end with "or" |
| List without bullets | the lines after a colon have no markers |

"Which shall" and "that shall" count as a second obligation word only if they're negative, or differ
in kind from the first. A choice isn't seen in "; or,", "; or alternatively" or "(b) or a hoist".
Nor is it between whole demands with no lead-in, as in "shall give a bond or shall give a deposit".

`PASSED OVER`, at the end, lists each obligation word that's recognized but is in no entry, with the
reason. It also lists sentences such as "It does not apply to Lot 2", where it's unclear which
demand they limit, each exception that names an item but couldn't be added to just that item, and
items that a page's header has cut off from the demand above them. An item of a demand's list is
listed there too if it's only "not used" or "deleted", in any case, with or without square brackets.
Other placeholders, such as "reserved", are taken for demands.

A `Condition` or `Exception` line can stop short at a comma, as "unless the Employer" does in "shall
dig, unless the Employer, acting reasonably, objects". The statement has all of it.

## How a tender is read

### An exception in the last item
In "(a) sweep; and (b) post a guard, except on Saturdays, Sundays and bank holidays", the exception
stays with (b), and (a) is flagged "May also apply". The flag quotes it to the end of the sentence,
whatever commas or obligation words follow, and reaches outer lists too. The same goes for a
condition that's after a comma or a semicolon, or that begins a line. But an exception governs every
item if it comes after a semicolon or "in each case", or is set out below the list.

Such words are the item's alone, with no flag, in two cases:
- They begin the item, or come before their demand's verb: "unless told otherwise, post a guard", or
  "The Contractor shall, if asked, dig".
- They're a condition straight after the verb, and a comma closes it: "submit, if asked, a
  programme". But "dig, unless wet, a trench" and "dig a trench, if asked, by hand" are flagged.

These are the limits:
- Nothing is flagged for words in brackets, or for a condition that runs on, as in "dig if asked" or
  "dig, and if asked, fill". Nor is it for a limit that introduces the item's own list, as in "paint
  it all except:".
- An item that's only an exception closes the list. But it's taken for a demand, **and the others
  aren't flagged,** if the list is joined by "and" or "or", or if it has a comma, as "(c) except on
  Saturdays, Sundays and bank holidays" has. A comma does no harm in a series of things, such as
  "except glass, steel and oak".
- Only the item's first sentence is searched, and a last one such as "Unless told otherwise" or
  "This does not apply in June". The flag for that one may replace the first's.
- The last item isn't searched if closing words or another list follow it. A line with no indent,
  after a comma, is read as closing words. The limit above it is then still flagged, unless the line
  begins with a preposition, a condition, an exception or an obligation word, or goes on to another
  demand. So **check a last item that's wrapped at a comma.** If it's wrapped after "except on
  Saturdays,", every item's statement ends with "Sundays and bank holidays".
- Without a dictionary, the verb is taken to be the first word that could be one, outside any
  subheading. So "is responsible for: (b) guards, if asked, at the gate" raises no flag. Nor does
  "(b) on Sundays, except in June, July and August" under a subheading that's the verb. "Carry out,
  if asked, a survey" raises a needless one.
- A comma may divide a series, so "stop, if it rains, hails or snows" is flagged, and so is "submit,
  if the Engineer asks, the plans and the drawings". A series with no "and" or "or" isn't seen.

### Labels
Items numbered ".1" and ".2" are read and cited as "(1)" and "(2)" are. So are indented lines after
a colon that count up from a bare "1".
- A bare "1" needs a "2" that lines up below it. Otherwise it's taken for a quantity, and the entry
  is flagged "List without bullets". Quantities or dates that do count up, as "1 crane" and "2 vans"
  do, are taken for labels, so **their numbers are only in the citation.**
- Bare numbers have to be further in than their lead-in, or than the clause above. **At the margin
  they're taken for clauses, and a line such as "1 A priced bill" is lost with no flag.** So is one
  with no "2" below it, if it comes before the tender's first clause or heading.

An inserted label, such as 2.5A after 2.5 or (ba) or (b1) after (b), begins its own clause or item,
and is cited as it's written. It has to add one letter or digit to the number of an open clause or
the next one, or to the label of an earlier item in its clause. What's added has to be a, b, c, 1, 2
or 3, or come next after another insertion. Any other is read as more of the text above it.

### A second lead-in
A demand that ends an item with a colon, and has no list beneath it, leads into the items that
follow. After "(b) lock up, but shall not:", "(c) burn waste" is a prohibition, cited as (c). It
reads as it would on its own line after a comma. After a full stop it's a new sentence, which has
neither the first lead-in's conditions nor its negative.
- It governs the rest of the list, up to the next lead-in. So an item that only wants an answer, as
  "(a) The Tenderer shall state its price:" does, runs on into the next, unless that begins with a
  party's own demand.
- If the item has an obligation word of its own before that demand, or no demand leads into its
  list, the items that follow are read as if they were beneath it. An exception that names it then
  reaches them too.
- So they are if it has no obligation word, but begins or ends with "not" or "never", ends with
  "except" or the like, or is only a condition with no comma ("if it rains:").
- **Nothing else leads on,** and there's no flag. That leaves out a lead-in with no colon, "at
  night:", "provide the following:" and "a plan, which shall show:".

### Subheadings
A subheading carries the demand down. Each item is read with the lead-in, its own subheading and the
list's closing words: "The Tenderer shall submit the following: Commercial envelope: the priced
bill." An item is split into the same entries as it would be with no subheading, with the same
kinds, conditions and exceptions, apart from what the subheading's own words add.
- It's a line of six words at most, after a blank line or closing punctuation, with an item next. It
  begins with a capital, and has no marker, clause number or obligation word. It may end with a
  colon or a bracket, but no other punctuation. It may be plain, bold or a Markdown heading.
- A list has subheadings only if one comes straight after its lead-in. Later ones are those in the
  same style, and headings at the same level. The next numbered clause ends the list, and so does a
  new lead-in or a Markdown heading, unless that's below the subheadings' level.
- Any other line is taken for a page's header, or for more of the item above. So after a longer
  line, "Section 2", or a line in another style, **items whose labels go on stay under the
  subheading before, with no flag.** So do bullets, if the line has no blank line or punctuation
  before it.
- A page's header can pass for a subheading. If a later one is next to a skipped page number, its
  items are flagged with the subheading before it, and no earlier one. With no page number, or
  straight after the lead-in, it isn't flagged.
- A line such as "Except:" or "Provided that:" begins a list of exceptions or conditions, and is no
  subheading. But "Exceptions" with no colon is one. After a lead-in's own verb, "Prohibited work"
  or "Not required" is in the statement, and doesn't change the kind.

### Page headers
Where a header cuts an item off from its list, the item is passed over. If it makes an entry by
itself, that's flagged with each condition and exception of the lead-ins above it. The items before
the header are flagged with the closing words below the list.
- A header is a line of twelve words at most, with no obligation word or full stop at its end. A
  Markdown heading begins a new section, with no flag, unless the list has subheadings.
- The entry doesn't get the lead-in's negative or its party. Nor does an exception at the end of the
  last item reach back past the header.
- Between labels that go on, as (a) and (b) do, nothing is cut off, and the header's words are added
  to the item above. So with `--previous`, a new page number in that header makes the item
  `changed`.

### A clause's opening words
Above subclauses, a clause's opening words that end in a colon or a comma are in each statement if
they begin with a preposition ("4.1 In an emergency:"), or have a party, a negative, a condition or
an obligation word. Any others are the clause's title, as in "4.2.1 (Site security)".
- So "Emergencies only:" is just a title. A change to it makes a row `moved`, and not `changed`.
- Only the last sentence counts. A preposition's words are on no `Condition` line.
- A Markdown heading, or a short line in bold, is a title even if it begins with a preposition.
- **Words that are in no numbered clause are still dropped** above a clause such as "1." or "4.1".

### Abbreviations
After a word of five letters or fewer, a full stop ends no sentence if the next word on its line has
a digit, as in "Drg. 101", "Dwg. A-7" and "est. £40".
- **A demand can still be cut short, with no flag,** after a longer word ("Specif. 7"), before a
  name ("shall follow Drg. North"), or where the line is wrapped after the full stop.
- Two real sentences may be joined, as in "shall dig. 2 plans shall be sent". They make one entry,
  of the first's kind, which is flagged "Holds another demand". So do "shall dig and pipes of dia.
  300 shall be laid". If "and" comes after the number, the entries are divided there instead.
- If the first sentence demands nothing, its words may begin the second's entry. That happens to
  "Unless told. 2 plans shall be sent", whose exception then misses the demand before it. It happens
  to an item too, under "the following:" or "that:".
- The full stop does end a definition, a sentence such as "This does not apply in June" or a simple
  one such as "No fee is due", if a new demand plainly follows. After a definition, one that isn't
  plain ("2 or 3 cranes shall …") is passed over.

### Passives
A passive sentence's party is the one after "by", or else the one whose duty leads into its list. So
under "The Employer shall provide the following:", "This must be fenced at the Contractor's cost" is
the Employer's.
- If "for", "to" or "of" and further words come between the verb and "by", it's read as if it had no
  "by", unless those words are just a party's name. So "submitted for approval by the Engineer" is
  unclear, and so is "removed to a tip by the Contractor". "Paid for by" and "sent to the Engineer
  by" name the party that follows.
- If its subject is one party and another follows "by", as in "The Contractor shall be guided by the
  Engineer", it's flagged as falling on one party or another.
- **Otherwise the party after "by" gets it, and `--only` may hide it.** That includes "submitted and
  approved by the Engineer" and "built under supervision by the Engineer". It also includes a
  subject that isn't just listed parties, such as "It" or "The Contractor and its staff".

### Bans and releases
A negative before the verb makes a prohibition, unless it's found to be part of a condition or a
description ("in areas not fenced"). So do "shall carry out no …", "shall be forbidden" and phrases
such as "on no occasion".

A release is a permission: "is not required to", "shall not be liable", "shall not have to", "need
not", "shall be under no obligation", "shall not be under any liability" or "is not prohibited
from". But "must not be liable", "must be under no obligation" and "may not be responsible for" are
bans.

A phrase such as "in no event", "at no time" or "not in any circumstances" gives the kind that a
plain "not" would, with or without commas. So "shall in no way be responsible" is a permission, and
"shall in no event later than Monday submit" is a duty, as is "shall in no event later than 7pm
dig".

These are the limits:
- A duty is taken for a prohibition in "shall erect No Parking signs", "shall, at intervals not
  exceeding 7 days, inspect" and "shall, not more frequently than monthly, submit". So is the
  permission "may, but shall not be obliged to, accept", which is only flagged "Holds another
  demand".
- Without a dictionary, only a comma shows where some phrases end. So "shall whether or not it rains
  use no breaker" and "shall at night be under no obligation" are duties. "If he raises no objection
  work may start" and "shall not at night be liable" are prohibitions.
- A release needs a listed party or a pronoun as its subject, so "Workers shall be under no
  obligation" is a prohibition. "Shall not be under any obligation to a rival" is a permission.
- Other words before the burden can hide a release. "Shall have no further duty" is a prohibition,
  and "shall be under no legal or other obligation" is a duty. "Is under no obligation" has no
  listed word, so it isn't found.

### Exceptions that name items
"Items (a) and (b) are not required if the site is empty" is added to those items, and to all that's
beneath them. It has to be a sentence whose subject is the items, with a verb such as "does not
apply", "applies only if", "is not required" or "is waived".
- The subject may say "item", "clause" or "paragraph", and has numbers such as `3.1(b)`, markers in
  brackets such as `(b)`, or ranges such as `(a) to (c)`. A marker means an item of the numbered
  clause that the sentence is in, unless it says "(b) of clause 3.2".
- The sentence is passed over if a name fits nothing, a marker fits more than one item, or the
  subject has other words, as "item (b) of Schedule 2" does. So is any other "is not required"
  that's in no entry.
- With any other verb ("Item (b) lapses") or wording ("This does not apply to item (b)", "except
  that item (b) …", "the second item"), it's listed under `PASSED OVER`. It also stays in the
  entries that its place gives it to, so closing words still go to the whole list.
- A demand that refers to an item is an entry of its own. A permission that does, such as "The
  Engineer may waive item (b)", is passed over too.
- With an unknown verb, a name needs a word such as "item" or "clause" before a marker or an item's
  number, or is like "the second item". So "Clause 4.2 lapses" is missed unless 4.2 is an item of a
  list. A line that begins "(b) lapses" is taken for an item, and so is "(b) is waived" if no full
  stop comes before it.

### "Save"
Before a preposition, a word that begins a condition, "that", "those" or a colon, "save" is read as
"except" is. Before anything else ("save Sundays") it isn't recognized, so "shall dig save work
during frost" shows a condition.
- It's a verb where a demand's verb is due and no other follows: "shall save on fuel", "shall reduce
  waste and save on fuel", or an item under "shall:". A comma or a second noun phrase shows another
  verb, as in "shall save on Sundays lock the gate", but with neither, as in "shall save in frost
  dig", "save" is misread as the verb. So "shall save in frost when told dig" shows a condition.
- Before a condition it's the verb only if the condition is one word, as in "shall save where
  possible". So "shall save during frost dig" has an exception, and so, wrongly, has "shall save
  during term time".
- A later item under "shall:" with no "and" or "or" before it could be either. It's an exception if
  it has a condition, a day, a season, an emergency or a consent, or begins "save as" or "save for".
- After a noun or a comma, as in "ensure that staff save on fuel", the verb is taken for an
  exception.

### Definitions
An obligation word makes no entry between quotation marks, or in a sentence such as
`"Works" means …`. Under a title or a lead-in that has the word "definition" or "meaning", or their
plurals, an item or a line that begins with a quoted term is a definition too, with no need for a
verb.
- A definition with a verb ends with its sentence, so a second one such as "It includes anything
  that the Contractor shall hand over" makes a duty. A demand that looks like a definition, as
  `The "Plan" shall include a risk assessment` does, is only passed over.
- One with no verb runs to the end of its item or line, with any wrapped lines. But a party's own
  demand after a full stop or a semicolon ("The Contractor shall …") is kept.
- A term that's followed straight away by an obligation word (`"Secrets" shall not …`) is a demand's
  subject. Any other line there that begins with a quoted term is taken for a definition, even
  `"No smoking" signs shall …`.
- A term with no quotation marks, a table drawn with `|`, and a title such as "Glossary" or
  "Interpretation" aren't recognized. Nor is a term with a space after its opening quotation mark.

## Finding your way in the code
The modules in src/ come in these stages, and none imports a later stage. tender.stet runs the first
four over a whole tender, so it's the place to start.

| Stage | Its main modules |
|-|-|
| 1. The text is split into words, and each gets a role. | tokens, vocabulary, words, cues |
| 2. The rules for a label or a sentence are given, for later stages to use. | markers, riders, sentences, leads, parts, reading, demands, subjects, scope |
| 3. The layout becomes a tree of clauses. | blocks, outline, lead_ins, inline_lists, saving, glossary, definitions |
| 4. The clauses become a tree of parts, which says what governs what. | endings, listed_items, structure, tender |
| 5. Each path through that tree becomes entries. | force, actors, wording, entries, omissions, checklist, selection |
| 6. The checklist is written, or compared with an earlier one. | columns, report, sheet, pairing, revision, main |

A module's tests are beside it, and share the helpers in fixtures.tests. The tests in main.tests and
src/command/ run the whole command, and the scripts in test/ run the built program.
