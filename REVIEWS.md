# Reviews
Since these were written, bugs 3, 4, 12, 14 and 15 have been fixed, within README.md's limits. So
have the inserted label in bug 10, the "not:" in bug 13, and the loss of your own columns with
`--only`. The rest are open.

## 2027-01-09, at "Describe --only, with its limits and what's proved"
I ran the built program with the lists in examples/, on about 250 short tenders: joint and passive
subjects, negatives, nested lists, definitions, abbreviations and Markdown. The bugs below came from
those. Unless one says otherwise, the program exits with 0, raises no flag and passes nothing over.

These showed nothing wrong:
- 300 random tenders, each taken through four revisions, with responses, shuffled rows and sometimes
  `--only`. No response was lost or repeated.
- An earlier checklist that's empty, cut inside a row, behind a link or piped in; responses that look
  like formulas; odd names for `--only`; a full disk; and the program's output as its tender.
- 6,000 jumbled tenders, with no panic, and nine layouts of up to 4,000 lines. The slowest was one
  sentence of 4,000 conditional demands, which took 14 s and printed 430 MB. No real tender has that.

### Bugs, worst first
1. **`--only` hides the Contractor's own duty, because Who leaves the Contractor out.** Run each of
   these as a tender, with `--only Contractor`:

       1.1 The Contractor and, where applicable, its Subcontractors shall hold a licence.
       1.1 The Contractor, after consulting the Engineer, the Employer and the Subcontractor, shall start work.
       1.1 The Employer, and the Contractor, shall sign the deed.
       1.1 The Employer & the Contractor shall insure the works.
       1.1 The Engineer, jointly with the Contractor, shall measure the works.

   The Contractor must act in each, so Who should name it or be unclear (NOTES.md, rule 6), and the
   entry should be shown. Each prints "0 entries, 0 to check, 1 left out." Without the option, Who is
   "Subcontractor", "Employer, Subcontractor", "Employer", "Employer" and "Engineer".

2. **`--only` hides the Contractor's duty in a "which shall" clause.** With `--only Contractor`:

       1.1 The Engineer shall notify any defects, which shall be made good by the Contractor at its own cost.

   Making good is a second demand, on the Contractor. It should have an entry, or the Engineer's
   should be flagged "Holds another demand", which README.md gives for "a second obligation word".
   The only entry is the Engineer's, with no flag, so it prints "0 entries, 0 to check, 1 left out."
   "The Employer shall supply the pipes, which shall be stored by the Contractor" has no flag either,
   though it has one with "may supply".

3. **A passive duty is given to a party that doesn't perform it, and `--only` hides it.**

       1.1 Method statements shall be submitted for approval by the Engineer.
       1.1 The Contractor shall be guided by the Engineer.

   The Engineer approves, and doesn't submit, so the first is unclear. The second is the
   Contractor's. Who is "Engineer" for both, and `--only Contractor` leaves them out. "All formwork
   shall be made available for inspection by the Engineer" gets the same Who. NOTES.md does say "the
   one after 'by'", but rule 6 asks for who must act.

4. **A demand is cut off at an abbreviation before a number, and the rest vanishes.**

   | Tender | Statement |
   |-|-|
   | `1.1 The Contractor shall, unless Drg. 101 shows otherwise, not fell trees.` | The Contractor shall, unless Drg. |
   | `1.1 The Contractor shall pay damages of Rs. 5,000 per day.` | The Contractor shall pay damages of Rs. |
   | `1.1 The Contractor shall finish by Sept. 30.` | The Contractor shall finish by Sept. |

   Each is one sentence, and should be whole or flagged. The first is a prohibition, and is listed as
   a duty (rule 5). Answer the others, change the tender to "Rs. 50,000" or "Sept. 1", and use
   `--previous`: the row is `unchanged` and keeps its Response (rule 14). Also, "1.1 The Tenderer
   shall submit by 1 Oct. 2027:" above lines (a) and (b) gives one entry, where it should give two.

5. **Two demands that share a verb leave the first with none.**

       1.1 The Contractor shall, and the Employer may, insure the works for £1m.

   The duty should say what's to be done. It's "The Contractor shall.", and with `--only Contractor`
   nothing that's printed mentions insurance. If "£1m" becomes "£10m", `--previous` calls that duty
   `unchanged` and keeps its Response (rule 14). "The Contractor shall not, and the Employer may, use
   the east gate" gives the prohibition "The Contractor shall not."

6. **A ban after an item's short label is listed as a duty.**

       1.1 The Contractor shall:
       - **Waste:** not burn any waste.
       - **Fuel:** store fuel in tanks.

   The first item is a prohibition (rule 5), but it's D1. So are "(a) Waste - not burn any waste."
   and "(a) Waste. Not burn any waste." With a plain "(a) Waste: not burn any waste" it's right.

7. **A list's closing condition is dropped.**

       1.1 The Contractor shall:
       (a) dig; and
       (b) fill.
       In each case, only if the Engineer agrees.

   Both items should have the condition (rule 1), or it should be passed over. They're "The
   Contractor shall dig." and "The Contractor shall fill.", and the last line is nowhere. "Only if
   the Engineer agrees." and "In each case, unless the Engineer agrees." are both kept.

8. **"Or" between whole demands is lost, so its change to "and" isn't seen.**

       1.1 Security
       (a) The Contractor shall give a bond; or
       (b) the Contractor shall give a deposit.

   Both duties should be flagged "May be an alternative", as they are below "1.1 On award:". Neither
   is. If "or" becomes "and", both rows are `unchanged` and keep their Responses, though the owner
   has settled that it's a change. "Shall give a bond or shall give a deposit" goes the same way.

9. **The wrong kind is given.**
   - "1.1 The Employer may, but shall not be obliged to, accept a late tender." is a permission. It's
     listed as a prohibition, flagged only "Holds another demand".
   - "1.1 The Contractor shall obtain No Objection Certificates from the authority." and "… shall
     erect No Parking signs." are duties. They're listed as prohibitions.

10. **The wrong clause is cited.** Put "4.1 The Contractor shall sweep.", then "Appendix B" or
    "Article 5 - Waste", then "The Contractor shall not dig.", with blank lines between. The ban is
    outside 4.1, but is cited as 4.1 (rule 3), with the title beside it. A clause "4.1A The Contractor
    shall not dig." is cited as 4.1 too, and its subject is called unclear.

11. **"MAY" after a number vanishes.** "4.1 TENDERERS FOR LOT 2 MAY VISIT THE SITE." is a permission.
    It gives no entry, and isn't passed over (rule 4).

### For the owner to decide
README.md or NOTES.md names each of these gaps. I tried them, and each could hurt a user.
- **`--only` hides a passive duty inside another party's list.** Under "The Employer shall provide
  the following:", "(a) A compound. This must be fenced at the Contractor's cost." is all the
  Employer's, with no flag.
- **A response stays against a demand whose meaning has changed.** The row is `unchanged` if "Night"
  is redefined, if "All of this is due within 7 days" becomes 2 days, or if "and" becomes "or" under
  "may". It's only `moved` if "Day work" becomes "Night work".
- **`--only` with `--previous` drops what's in your own columns,** on another party's row that has no
  response, and says nothing.
- **An exception can miss its items, with no flag.** "(c) except on Saturdays, Sundays and bank
  holidays" leaves (a) and (b) unlimited. "Shall dig save work during frost" shows the condition
  "during frost", which is the opposite.
- **Some bans are duties with no flag,** such as "shall whether or not it rains use no breaker" and
  "shall ensure that staff do not smoke".
- **A long subheading leaves its items under the one before,** with no flag. Below "Work to be done
  only in the south yard at night", "(b) fill" is still "North yard: fill".
- **A demand with no listed word isn't found.** With the sample's words, "The following are not
  permitted on site:" and its items give nothing at all.
- **Bold labels aren't markers.** Under "shall submit:", "`**1.** A priced bill.`" is in the entry,
  which is flagged "List without bullets". But "`**2.** A bond of 5%.`" is nowhere, and changing it
  leaves the row `unchanged`. Items after Markdown's escaped `1\.` are lost too.

## 2027-01-09, a second review of the same code
I looked where the first review didn't: a second lead-in inside a list, other styles of label, wrapped
lines, sentences that limit another clause, and other lists of words and parties. I ran the built
program on about 400 short tenders, with the lists in examples/ unless I say otherwise. The bugs are
numbered on from the first review's. Unless one says otherwise, the program exits with 0, raises no
flag and passes nothing over.

These showed nothing wrong:
- No-break spaces, a form feed at the start of a line, contractions, bold or curly-quoted terms in
  definitions, right-aligned numerals, tabs among spaces, and Markdown lists that repeat "1.".
- With `--previous`: a change that's later undone, an emptied tender, and "or" on a line of its own.
- Large input, each in under a second: 20,000 demands on one line, a bill of 20,000 rows, tables of
  2,000 rows, a 4 MB embedded image, 2,000 parties, and 2,000 exceptions that name a range of clauses.

### Bugs, worst first
12. **A ban becomes its opposite, where a second lead-in follows an item.**

        1.1 The Contractor shall:
        (a) sweep; and
        (b) lock up
        but shall not:
        (c) burn waste.

    Item (c) is a prohibition (rules 1 and 5). It's the duty **"The Contractor shall burn waste."**, and
    the only prohibition is "The Contractor shall not." It's the same with bullets, with the items
    indented, and with "(b) lock up, but shall not:" on one line. It's right if a comma ends (b)'s line.

    A condition or a party is lost in the same way. After "(b) lock up. If it rains, the Contractor
    shall:", "(c) pump" has no condition. And this gives "The Employer shall pay for it", which
    `--only Contractor` hides:

        1.1 The Employer shall:
        - supply water
        and the Contractor shall:
        - pay for it

13. **A ban becomes its opposite in two more kinds of list.**

        1.1 The Contractor shall:
            (a) sweep the road; and
            (b) not:
        - burn waste.

        1.1 The Contractor shall:
        (a) neither burn waste; nor
        (b) bury it.

    Both last items are prohibitions (rule 5). They're the duties "The Contractor shall burn waste."
    and "The Contractor shall bury it." The first also goes wrong if all the items are bullets at one
    margin, as in pasted text: "- not do any of the following:" and then "- burn waste".

14. **Every item of a list vanishes, if they're numbered ".1" or with a bare "1".**

        1.1 The Tenderer shall submit:
            .1 a priced bill; and
            .2 a bond of 5%.

        1.1 The Tenderer shall submit:
            1 A priced bill
            2 A bond of 5%

    Each item should be in an entry or passed over (rule 4), or else the entry should be flagged "List
    without bullets". All that either gives is "The Tenderer shall submit." If 5% becomes 20%, the row
    is `unchanged` and keeps its Response (rule 14).

    An inserted label such as "(ba)" can vanish too. Under "shall not:", "(a) dig.", "(b) fill." and
    "(ba) blast." on three lines give nothing about blasting. Under "shall:", "(b1) not burn waste; and"
    becomes part of the duty "(b) lock up;" above it.

15. **A lead-in is dropped if its items are numbered clauses.**

        4.1 In an emergency:
            4.1.1 the Contractor may close the road.

    The permission is only for an emergency (rule 1), as it is with "(a)" in place of "4.1.1". It's
    "The Contractor may close the road.", and the emergency is nowhere, not even as a heading. So it
    goes with "On Sundays:", "For Lot 2 only:" and "On completion of the works:". If "On Sundays:"
    becomes "On Saturdays and Sundays:", the row is `unchanged` and keeps its Response (rule 14).

16. **Where a line is wrapped changes the demand, or loses it.** In this table, ⏎ is a line break.

    | Tender | Statement |
    |-|-|
    | `4.1 The Tenderer shall fill in and sign Annex⏎A. The Employer may keep it.` | The Tenderer shall fill in and sign Annex: The Employer may keep it. |
    | `4.1 The Contractor shall comply with Specification⏎7.3 Earthworks, except in the north yard.` | The Contractor shall comply with Specification. |
    | `4.1 The Contractor shall not use a crane if the wind is⏎>= 20 m/s.` | The Contractor shall not use a crane if the wind is = 20 m/s. |
    | `4.1 The Contractor shall not use pipes of⏎> DN300.` | The Contractor shall not use pipes of DN300. |
    | `4.1 The Contractor shall keep the store above⏎- 5 °C.` | The Contractor shall keep the store above: 5 °C. |

    Each should read as it does on one line. The first is one entry, the Employer's permission, so the
    Tenderer has no duty, and `--only Tenderer` prints "0 entries, 0 to check, 1 left out." In the
    second, taking the exception out leaves the row `unchanged`, and a demand on the next line is
    cited as 7.3.

17. **A negative just before a listed phrase is missed, so a ban is a permission.** With the words
    `duty: shall` and `permission: may, permitted to`:

        1.1 The Contractor is not permitted to dig.

    It's a prohibition (rule 5), and README.md says that negatives are seen without being listed. It's
    a permission, flagged only "Unclear subject". So is "does not have the right to assign the
    contract" with `permission: have the right to`. With `duty: have to`, "does not have to dig" is a
    duty.

18. **A list's exception is dropped, if it's a paragraph in brackets or a note.**

        1.1 The Contractor shall not:
        (a) dig; or
        (b) fill.

        (Unless the Engineer agrees.)

    Both items should have it (rule 1), or it should be passed over. It's nowhere. Nor is "Note: except
    in an emergency.", nor "Neither applies in an emergency." straight below (b), nor the Markdown
    footnote in "shall not dig.[^1]" and "[^1]: Except in an emergency." A paragraph that's just
    "Except in an emergency." is kept.

19. **A demand is given an exception that it doesn't have.**
    - "4.1 Clause 4.2 of the Highways Code does not apply." is about another document, so it should be
      passed over. It becomes the Exception of this tender's "4.2 The Contractor shall fence the site."
    - "1.1 The Contractor shall employ painters. These must not apply paint in rain." has a ban, with
      an unclear subject, as it does with "They". There's no prohibition, and that sentence is the
      Exception of the duty to employ painters.

20. **Lines with no full stop and no "The" trade their words.**

        Contractor shall keep the haul road free of mud during the day and at night
        Contractor may use a breaker

    These are two demands, as they are with "The Contractor". The duty loses "and at night", and the
    permission is "At night Contractor may use a breaker." Such words pile up from line to line: 2,000
    lines of "Contractor shall dig trench number 1 to the depth shown on the drawings and in the bill"
    took 40 s and printed 99 MB.

21. **"; or," isn't seen as a choice.** Under "1.1 The Contractor shall provide:", "(a) a crane; or,"
    and "(b) a hoist." should both be flagged "May be an alternative". Neither is, and if "or," becomes
    "and,", both rows are `unchanged` and keep their Responses (rule 14). "; or alternatively" and
    "(b) or a hoist" raise no flag either.

22. **`--only Contractor` hides three more of the Contractor's duties** (see bugs 1 to 3). Who should
    have the Contractor or be unclear (rule 6), or the entry should be flagged "Holds another demand".
    Who is "Employer", "Employer" and "Engineer":

        1.1 The Employer shall sign the deed, as shall the Contractor.
        1.1 The Employer shall provide water, and the Contractor electricity.
        1.1 The Project Manager of the Contractor shall attend each meeting.

23. **"Not exceeding" turns a duty into a prohibition.** "1.1 The Contractor shall, at intervals not
    exceeding 7 days, inspect the scaffold." is a duty, since README.md says that a negative in a
    description bans nothing. It's listed as a prohibition. So are "shall, within a period not
    exceeding 7 days, repair the road" and "shall, not more frequently than monthly, submit an invoice".

24. **A definition's second sentence makes a duty.** `4.1 "Completion" means the day when the works are
    whole. It includes anything that the Contractor shall hand over.` demands nothing (rule 2). It gives
    a duty on the Contractor, even under the title "Definitions".

### For the owner to decide
README.md or NOTES.md names or allows each of these. I tried them, and each could hurt a user.
- **A slip in the list of words silently loses demands.** `duty: shall, must # the usual ones` finds no
  "must". `duty: shall; must` and `duty: "shall", "must"` find nothing at all. Each exits with 0.
- **Listing `prohibition: shall not` turns releases into bans.** "Shall not be required to paint" and
  "shall not be liable for delay" are then prohibitions, with no flag.
- **A subheading doesn't change the kind.** Under "shall do the following:", "(b) burn waste" below
  "Prohibited work" is a duty, with no flag.
- **A table's figures aren't compared.** Below "shall pay the damages below.", a table's 5% can become
  15%, and the row is `unchanged`.
- **Unmarked lines with no colon above them are lost.** "Shall provide the following." and then the
  paragraphs "A crane." and "A hoist." give an entry with neither, and no flag.
- **A demand that looks like a definition gets no entry.** `The "Plan" shall include a risk assessment.`
  is only passed over, as "inside a definition".
- **A page's header joins the item above it.** If "Tender, page 4 of 9" becomes "page 5 of 9" between
  (a) and (b), (a) is `changed` and has to be answered again.
- **A response can land on its twin.** Sections "1 Bridge" and "2 Tunnel" both say "shall name a
  foreman". If the first goes and the second becomes "1 Tunnel works", the bridge's Response stands
  against the tunnel's demand, as `moved`.
