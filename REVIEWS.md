# Reviews

## 2027-01-09, at "Describe --only, with its limits and what's proved"
I ran the built program with the lists in examples/, on about 250 short tenders: joint and passive
subjects, negatives, nested lists, definitions, abbreviations and Markdown. The bugs below came from
those. Unless one says otherwise, the program exits with 0, raises no flag and passes nothing over.

These showed nothing wrong:
- 300 random tenders, each taken through four revisions, with responses, shuffled rows and sometimes
  `--only`. No response was lost or repeated.
- An earlier checklist that's empty, cut inside a row, behind a link or piped in; responses that look
  like formulas; odd names for `--only`; a full disk; and the program's output as its tender.
- 6,000 jumbled tenders, with no panic, and nine layouts of up to 4,000 lines. The slowest was one
  sentence of 4,000 conditional demands, which took 14 s and printed 430 MB. No real tender has that.

### Bugs, worst first
1. **`--only` hides the Contractor's own duty, because Who leaves the Contractor out.** Run each of
   these as a tender, with `--only Contractor`:

       1.1 The Contractor and, where applicable, its Subcontractors shall hold a licence.
       1.1 The Contractor, after consulting the Engineer, the Employer and the Subcontractor, shall start work.
       1.1 The Employer, and the Contractor, shall sign the deed.
       1.1 The Employer & the Contractor shall insure the works.
       1.1 The Engineer, jointly with the Contractor, shall measure the works.

   The Contractor must act in each, so Who should name it or be unclear (NOTES.md, rule 6), and the
   entry should be shown. Each prints "0 entries, 0 to check, 1 left out." Without the option, Who is
   "Subcontractor", "Employer, Subcontractor", "Employer", "Employer" and "Engineer".

2. **`--only` hides the Contractor's duty in a "which shall" clause.** With `--only Contractor`:

       1.1 The Engineer shall notify any defects, which shall be made good by the Contractor at its own cost.

   Making good is a second demand, on the Contractor. It should have an entry, or the Engineer's
   should be flagged "Holds another demand", which README.md gives for "a second obligation word".
   The only entry is the Engineer's, with no flag, so it prints "0 entries, 0 to check, 1 left out."
   "The Employer shall supply the pipes, which shall be stored by the Contractor" has no flag either,
   though it has one with "may supply".

3. **A passive duty is given to a party that doesn't perform it, and `--only` hides it.**

       1.1 Method statements shall be submitted for approval by the Engineer.
       1.1 The Contractor shall be guided by the Engineer.

   The Engineer approves, and doesn't submit, so the first is unclear. The second is the
   Contractor's. Who is "Engineer" for both, and `--only Contractor` leaves them out. "All formwork
   shall be made available for inspection by the Engineer" gets the same Who. NOTES.md does say "the
   one after 'by'", but rule 6 asks for who must act.

4. **A demand is cut off at an abbreviation before a number, and the rest vanishes.**

   | Tender | Statement |
   |-|-|
   | `1.1 The Contractor shall, unless Drg. 101 shows otherwise, not fell trees.` | The Contractor shall, unless Drg. |
   | `1.1 The Contractor shall pay damages of Rs. 5,000 per day.` | The Contractor shall pay damages of Rs. |
   | `1.1 The Contractor shall finish by Sept. 30.` | The Contractor shall finish by Sept. |

   Each is one sentence, and should be whole or flagged. The first is a prohibition, and is listed as
   a duty (rule 5). Answer the others, change the tender to "Rs. 50,000" or "Sept. 1", and use
   `--previous`: the row is `unchanged` and keeps its Response (rule 14). Also, "1.1 The Tenderer
   shall submit by 1 Oct. 2027:" above lines (a) and (b) gives one entry, where it should give two.

5. **Two demands that share a verb leave the first with none.**

       1.1 The Contractor shall, and the Employer may, insure the works for £1m.

   The duty should say what's to be done. It's "The Contractor shall.", and with `--only Contractor`
   nothing that's printed mentions insurance. If "£1m" becomes "£10m", `--previous` calls that duty
   `unchanged` and keeps its Response (rule 14). "The Contractor shall not, and the Employer may, use
   the east gate" gives the prohibition "The Contractor shall not."

6. **A ban after an item's short label is listed as a duty.**

       1.1 The Contractor shall:
       - **Waste:** not burn any waste.
       - **Fuel:** store fuel in tanks.

   The first item is a prohibition (rule 5), but it's D1. So are "(a) Waste - not burn any waste."
   and "(a) Waste. Not burn any waste." With a plain "(a) Waste: not burn any waste" it's right.

7. **A list's closing condition is dropped.**

       1.1 The Contractor shall:
       (a) dig; and
       (b) fill.
       In each case, only if the Engineer agrees.

   Both items should have the condition (rule 1), or it should be passed over. They're "The
   Contractor shall dig." and "The Contractor shall fill.", and the last line is nowhere. "Only if
   the Engineer agrees." and "In each case, unless the Engineer agrees." are both kept.

8. **"Or" between whole demands is lost, so its change to "and" isn't seen.**

       1.1 Security
       (a) The Contractor shall give a bond; or
       (b) the Contractor shall give a deposit.

   Both duties should be flagged "May be an alternative", as they are below "1.1 On award:". Neither
   is. If "or" becomes "and", both rows are `unchanged` and keep their Responses, though the owner
   has settled that it's a change. "Shall give a bond or shall give a deposit" goes the same way.

9. **The wrong kind is given.**
   - "1.1 The Employer may, but shall not be obliged to, accept a late tender." is a permission. It's
     listed as a prohibition, flagged only "Holds another demand".
   - "1.1 The Contractor shall obtain No Objection Certificates from the authority." and "… shall
     erect No Parking signs." are duties. They're listed as prohibitions.

10. **The wrong clause is cited.** Put "4.1 The Contractor shall sweep.", then "Appendix B" or
    "Article 5 - Waste", then "The Contractor shall not dig.", with blank lines between. The ban is
    outside 4.1, but is cited as 4.1 (rule 3), with the title beside it. A clause "4.1A The Contractor
    shall not dig." is cited as 4.1 too, and its subject is called unclear.

11. **"MAY" after a number vanishes.** "4.1 TENDERERS FOR LOT 2 MAY VISIT THE SITE." is a permission.
    It gives no entry, and isn't passed over (rule 4).

### For the owner to decide
README.md or NOTES.md names each of these gaps. I tried them, and each could hurt a user.
- **`--only` hides a passive duty inside another party's list.** Under "The Employer shall provide
  the following:", "(a) A compound. This must be fenced at the Contractor's cost." is all the
  Employer's, with no flag.
- **A response stays against a demand whose meaning has changed.** The row is `unchanged` if "Night"
  is redefined, if "All of this is due within 7 days" becomes 2 days, or if "and" becomes "or" under
  "may". It's only `moved` if "Day work" becomes "Night work".
- **`--only` with `--previous` drops what's in your own columns,** on another party's row that has no
  response, and says nothing.
- **An exception can miss its items, with no flag.** "(c) except on Saturdays, Sundays and bank
  holidays" leaves (a) and (b) unlimited. "Shall dig save work during frost" shows the condition
  "during frost", which is the opposite.
- **Some bans are duties with no flag,** such as "shall whether or not it rains use no breaker" and
  "shall ensure that staff do not smoke".
- **A long subheading leaves its items under the one before,** with no flag. Below "Work to be done
  only in the south yard at night", "(b) fill" is still "North yard: fill".
- **A demand with no listed word isn't found.** With the sample's words, "The following are not
  permitted on site:" and its items give nothing at all.
- **Bold labels aren't markers.** Under "shall submit:", "`**1.** A priced bill.`" is in the entry,
  which is flagged "List without bullets". But "`**2.** A bond of 5%.`" is nowhere, and changing it
  leaves the row `unchanged`. Items after Markdown's escaped `1\.` are lost too.
