# Notes

## Rules that must always hold
Rules 1 to 9 depend on how the English is read, and README.md gives the limits of that.

1. An item keeps the party and every negative, condition and exception of the words that lead into
   it, from every list above it.
2. A subheading changes none of that. An item is split into the same entries under one as without
   one, with the same kinds, conditions and exceptions, apart from what the subheading's own words
   add. It never has another group's subheading in its statement.
3. An exception that names an item is in that item's entries and no others, or else is listed as
   passed over. One that ends a list's last item is in the other items' entries or is flagged on
   them, whatever commas it has. A needless flag is better than a missing one.
4. A prohibition is never shown as a duty or a permission, and an exception is never shown as a
   condition because it begins with "save".
5. An obligation word inside a quoted definition creates no duty.
6. No demand vanishes, or loses its end to an abbreviation. An obligation word, or an item of a
   demand's list, is in an entry or is listed as passed over.
7. An entry names who must act, or is flagged as unclear.
8. Every entry cites its clause.
9. A response never stands against a demand that has changed, even if only its lead-in or its list's
   closing words did, or it gained or lost "May be an alternative".
10. An entry's quotations are the tender's exact words.
11. The CSV shows every flag that the text does.
12. Only `--only` may leave an entry out. It shows every entry whose Who names a chosen party, whose
    subject is unclear or that's flagged "Holds another demand", and all that's passed over.
13. An entry that's shown is the same with `--only` as without it, Id and all. Apart from Response,
    its eleven cells are the same with `--previous` as without it, and so are a passed-over row's.
14. With `--previous`, no response is lost, even with `--only`. Each is in the output exactly once,
    as a Response or an Earlier response, and an Earlier response goes only when its row has been
    answered again. Nor does `--only` lose anything in a column of your own.

## Other rules that a user would notice

### Lists
- A list of conditions or exceptions ("unless: (a) …; and (b) …") stays whole in one entry. So does
  a list that might be one, unless it has subheadings. An item of a "provided that:" list that has
  an obligation word gets an entry of its own too.
- A list belongs to a sentence such as "It shall do the following.", even if other sentences come
  between, unless its items are numbered like 4.2.1. Labels may repeat or skip.
- After "(h) …, but shall not:", an (i) is a letter and not a numeral if (j) lines up below it.
- Closing words govern each item, even of a list with no lead-in. Between two groups, they or a
  sentence such as "This does not apply …" govern only the group above. At the end of the last group
  they govern the whole list.
- If a last item has several limits, one flag runs from the first that isn't its own to the end of
  the sentence, even over closing words that are in every statement.
- Clauses such as 4.2.1 can be items under a subheading only if the lead-in is in 4.2. Italics are a
  style of their own, and an underlined heading counts as plain.
- Ruled lines and lines such as "Page 3 of 10" and "- 3 -" are skipped. So is a number with a
  paragraph to itself, between two items or out of step with the clauses.

### Titles and citations
- A title is shown beside an entry's clause, and opening words such as "Site security:" come after
  any title that their clause already has.
- A title that begins with a condition is in the statement. If it's a clause's own, it's flagged on
  whatever comes under a later title in that clause.
- Text outside any numbered clause is cited as "paragraph 3", and a bullet as "4.2 bullet 1.2".

### Sentences about other demands
- A sentence such as "This does not apply on Sundays" is added to the statements that it's about:
  those of the sentence before it, of "this clause" or "this section", or of the clauses that it
  names. If one can't be found, it's listed as passed over. Other cross-references aren't followed.
- A bare marker is looked for at every depth of its numbered clause, in the same case, so (A) isn't
  (a). After "3.1(a) and" it's an item of 3.1. Outside any numbered clause it fits nothing. "Item 2"
  is the item marked 2 in the sentence's clause, or else clause 2.
- If one marker of a sentence is in doubt, none of its items gets the sentence.
- A sentence that names an item and is in no entry is passed over, even if it limits nothing, as
  "Item (b) is paid monthly" doesn't. So is one that names an item of a list that stays whole. A
  table's row, such as "Item 2 Excavation", names nothing.

### Definitions
- A numbered clause's or a heading's title of definitions covers all that's inside it. A lead-in, or
  a title with no number, covers only the list that comes next.
- A lead-in such as "These words shall have the following meanings:" makes no entry above lines of
  definitions, unless it names a party.

### Demands
- "Shall dig and shall fill" makes two entries, and "shall dig and fill" makes one. A demand after
  "in which case" or "whereupon" stays in the entry before it, which is flagged.
- An unlisted abbreviation's full stop ends no sentence if the next word on its line is in lower
  case, or if the sentence began with a condition that's still open.
- A statement has only the tender's words. Punctuation and capitals may change where pieces meet,
  and "…" shows where an item with its own obligation word doesn't complete its lead-in. A one-word
  subheading after a bare "shall not:" runs on, as in "shall not: General burn waste".
- Two negatives don't cancel. The entry is a flagged prohibition, as "shall not refrain from" is.
- A phrase that's listed with its negative, such as "is not permitted to", has the kind that the
  list gives it, but is never a duty.
- A listed phrase may have adverbs inside it, as in "is strictly prohibited from", or a phrase such
  as "at no time". If a remark, a colon or the subject interrupts it ("is, if asked, required to"),
  it's passed over. If its first word is listed too, as in "shall, if asked, be entitled to", that
  word decides the kind.
- "May" makes no entry in "which may" and "as the Engineer may direct".
- A passive with two parties is flagged even if it's a ban or a permission. A pronoun is never
  resolved.
- A party is also found in the plural, but `--only` needs a name as it's listed, apart from case,
  spacing and the style of its punctuation. If several names aren't listed, the first is reported.

### Output and earlier checklists
- Text and CSV show control characters, apart from tabs, as U+FFFD. JSON keeps the exact text. Cells
  from an earlier checklist keep their line breaks and direction marks too.
- The CSV puts an apostrophe before anything that a spreadsheet could take for a formula. A cell
  from an earlier checklist gets one only if it has none, and keeps one of its own, as in "'Lot 2'
  only".
- The order in which twins pair comes from Source, so sorting the rows doesn't swap their responses.
- A row with an Earlier response and no Response stays `changed`, even if its Change was edited.
- A cell that has only spaces counts as empty. The order of a row's flags, the spacing of a
  passed-over quotation, and CR LF for LF in a cell aren't differences.
- A column's name must match exactly. Added columns may share a name or have none. If Change or an
  Earlier column is repeated, the first is the program's and the others count as added.
- An earlier row may stop short of the last columns. One with text beyond them is refused, as not
  being CSV.
