# Notes

## Readings that the owner has settled
- **"(b) not:" and "(b) if it rains:" lead into the items that follow,** though they have no
  obligation word.
- **Unindented lines that count up from a bare "1"** are clauses and not items, which README.md gives
  as a limit.
- **With `--only` and `--previous`, another party's row stays** if it has a Response, an Earlier
  response or anything in a column of your own. It goes once all of those are empty.
- **A list's "or" that becomes "and"** is a change, and so is the reverse. A row is `changed` if it
  gains or loses the flag "May be an alternative".
- **An exception in the last item,** as in "(c) remove waste, unless told otherwise", stays with (c)
  after a comma, and the other items are flagged with its words. After a semicolon or "in each
  case", or set out below the list, it governs every item. A later comma or obligation word doesn't
  stop the flag, and a needless flag is better than a missing one.
- **A last item that's only an exception and has a comma,** as "(c) except on Saturdays, Sundays and
  bank holidays" has, is taken for that item's own, as "(c) except in winter, dig and fill" is. It
  gets an entry of its own, and the others get no flag.
- **A line with no indent, after a comma inside an exception,** still closes the list. If the last
  item is wrapped after "except on Saturdays,", the other items are flagged with the whole
  exception, but their statements end with "Sundays and bank holidays".
- **A line that just misses being a subheading** raises no flag. If it has seven words or another
  style, and the letters go on below it, those items keep the subheading before.
- **The wording after a subheading** stays as it is. So a one-word subheading after a bare "shall
  not:" runs on, as in "shall not: General burn waste".
- **A "quoted definition"** has both senses. An obligation word creates no entry
  between quotation marks, nor in the definition of a quoted term (`"Works" means …`).
- **"Need not"** is a permission, as is any other release from a duty.
- **A definition with no "means"** has the whole of its item or line, but a party's own demand is
  kept. So after `(a) "Works" the works.`, "The Contractor shall insure them" is a duty, and "They
  shall be insured" is passed over.
- **"…, except that item (b) is not required",** where it closes a list, is in every item's entry,
  and is listed as passed over too.
- **"Shall take care not to …",** "shall ensure that … not …" and "shall avoid …" are duties, with
  no flag.
- **The wordings that need a dictionary** stay as they're read today, and those guesses aren't to be
  sharpened. README.md names each of them.

## Rules that must always hold
1. An item keeps every negative, condition and exception from the lists above it. Within README.md's
   limits, it keeps those and the party of any other words that lead into it.
2. An obligation word inside a quoted definition creates no duty.
3. Every entry cites its clause, and its quotations are the tender's exact words.
4. No demand vanishes: an obligation word, or an item of a demand's list, is in an entry or is
   listed as passed over. Only `--only` may then leave an entry out, and it hides nothing that's
   passed over. README.md gives the limits on finding items.
5. A prohibition is never shown as a duty or a permission, within README.md's limits.
6. An entry names who must act, or is flagged as unclear.
7. An exception that names an item is in that item's entries and no others, or else is listed as
   passed over, within README.md's limits.
8. An exception is never shown as a condition because it begins with "save", within README.md's
   limits.
9. An item under a subheading keeps every negative, condition and exception of its lead-in, and
   never has another group's subheading in its statement.
10. The CSV shows every flag that the text does.
11. An exception that ends a list's last item is in the other items' entries or is flagged on them,
    whatever commas it has, within README.md's limits.
12. An item with a list of its own is split into the same entries under a subheading as without one.
    Apart from what the subheading's own words add, each has the same kind, conditions and
    exceptions.
13. With `--previous`, no response is lost. Each is in the output exactly once, as a Response or an
    Earlier response, even with `--only`. An Earlier response goes only when its row has been
    answered again. Nor does `--only` lose anything in a column of your own.
14. A response never stands against a demand that has changed, even if only its lead-in or its
    list's closing words did, or it gained or lost "May be an alternative", within README.md's
    limits.
15. Apart from Response, a checklist's eleven cells are the same with `--previous` as without it, in
    every row of the new checklist.
16. With `--only`, every entry whose Who names a chosen party, or whose subject is unclear, is
    shown. So is every entry that's flagged "Holds another demand".
17. An entry that's shown is the same with `--only` as without it, Id and all.
18. No demand loses its end to an abbreviation, within README.md's limits.

## Other rules that a user would notice
- A list of conditions or exceptions ("unless: (a) …; and (b) …") stays whole in one entry. So does
  a list that might be one. An item of a "provided that:" list that has an obligation word gets an
  entry of its own too.
- After "(h) …, but shall not:", an (i) is a letter and not a numeral if (j) lines up below it.
- With subheadings, a list stays whole only if it plainly finishes a condition or an exception.
- Closing words or a sentence such as "This does not apply …" between two groups govern only the
  group above. At the end of the last group they govern the whole list.
- Clauses such as 4.2.1 can be items under a subheading only if the lead-in is in 4.2. Italics are a
  style of their own, and an underlined heading counts as plain.
- If a last item has several limits, one flag runs from the first that isn't its own to the end of
  the sentence, even over closing words that are in every statement.
- Closing words below a list with no lead-in govern each of its items.
- A clause's own title that's a condition is flagged on whatever comes under a later title in it.
- "Shall dig and shall fill" makes two entries, and "shall dig and fill" makes one.
- A sentence such as "This does not apply on Sundays" is added to the statements that it's about:
  those of the sentence before it, of "this clause" or "this section", or of the clauses that it
  names. If one can't be found, it's listed as passed over. Other cross-references aren't followed.
- A bare marker is looked for at every depth of its numbered clause, in the same case, so (A) isn't
  (a). After "3.1(a) and" it's an item of 3.1. Outside any numbered clause it fits nothing.
- If one marker of a sentence is in doubt, none of its items gets the sentence. An item of a list
  that stays whole has no entry of its own, so a sentence that names it is passed over.
- A sentence that names an item and is in no entry is passed over, even if it limits nothing, as
  "Item (b) is paid monthly" doesn't. A table's row, such as "Item 2 Excavation", names nothing.
- "Item 2" is the item marked 2 in the sentence's clause, or else clause 2.
- A numbered clause's or a heading's title of definitions covers all that's inside it. A lead-in, or
  a title with no number, covers only the list that comes next.
- A lead-in such as "These words shall have the following meanings:" makes no entry above lines of
  definitions, unless it names a party.
- A title is shown beside an entry's clause. One that begins with a condition is in the statement.
- Opening words such as "Site security:" come after any title that their clause already has.
- A statement has only the tender's words. Punctuation and capitals may change where pieces meet,
  and "…" shows where an item with its own obligation word doesn't complete its lead-in.
- A passive with two parties is flagged even if it's a ban or a permission. A pronoun is never
  resolved.
- Two negatives don't cancel. The entry is a flagged prohibition, as "shall not refrain from" is.
- A phrase that's listed with its negative, such as "is not permitted to", has the kind that the list
  gives it, but is never a duty.
- A listed phrase may have adverbs inside it, as in "is strictly prohibited from", or a phrase such
  as "at no time". If a remark, a colon or the subject interrupts it ("is, if asked, required to"),
  it's passed over. If its first word is listed too, as in "shall, if asked, be entitled to", that
  word decides the kind.
- "May" makes no entry as a month, or in "which may" and "as the Engineer may direct".
- Text outside any numbered clause is cited as "paragraph 3", and a bullet as "4.2 bullet 1.2".
- Ruled lines and lines such as "Page 3 of 10" and "- 3 -" are skipped. So is a number with a
  paragraph to itself, between two items or out of step with the clauses.
- A list belongs to a sentence such as "It shall do the following.", even if other sentences come
  between, unless its items are numbered like 4.2.1. Labels may repeat or skip.
- An unlisted abbreviation's full stop ends no sentence if the next word on its line is in lower
  case, or if the sentence began with a condition that's still open.
- A demand after "in which case" or "whereupon" stays in the entry before it, which is flagged.
- A party is also found in the plural, but `--only` needs a name as it's listed, apart from case,
  spacing and the style of its punctuation. If several names aren't listed, the first is reported.
- Text and CSV show control characters, apart from tabs, as U+FFFD. JSON keeps the exact text.
  Cells from an earlier checklist keep their line breaks and direction marks too.
- The CSV puts an apostrophe before anything that a spreadsheet could take for a formula. A cell from
  an earlier checklist gets one only if it has none, and keeps one of its own, as in "'Lot 2' only".
- Twins pair in the order of their tenders, which Source gives, so sorting the rows doesn't swap
  their responses.
- A row with an Earlier response and no Response stays `changed`, even if its Change was edited.
- A cell that has only spaces counts as empty. The order of a row's flags, the spacing of a
  passed-over quotation, and CR LF for LF in a cell aren't differences.
- A column's name must match exactly. Added columns may share a name or have none. If Change or an
  Earlier column is repeated, the first is the program's and the others count as added.
- An earlier row may stop short of the last columns. One with text beyond them is refused, as not
  being CSV.
