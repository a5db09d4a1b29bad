#!/bin/sh
# Runs the built program on tenders far larger than real ones: long, wide and deep.
set -eu

printf 'Contractor\n' > parties
printf 'duty: shall\npermission: may\n' > words

expect_summary() {
  summary=$("$PROGRAM" "$1" -p parties -w words | tail -n 1)
  test "$summary" = "$2" || { echo "$1: expected '$2', but got '$summary'"; exit 1; }
}

# About 4 MB, or 2,000 pages.
awk 'BEGIN {
  for (section = 1; section <= 200; section++) for (clause = 1; clause <= 100; clause++) {
    print section "." clause " If the road is open, the Contractor shall:"
    print "    (a) keep the footway clear; and"
    print "    (b) not use:\n        - a breaker; or\n        - a saw,"
    print "    except where the Engineer agrees otherwise."
  }
}' > long
expect_summary long '60,000 entries, 0 to check.'

awk 'BEGIN {
  print "The Contractor shall:"
  for (item = 0; item < 50000; item++) print "- dig hole " item ";"
  print "unless told otherwise."
}' > wide
expect_summary wide '50,000 entries, 0 to check.'

awk 'BEGIN {
  print "The Contractor shall not:"
  for (level = 0; level < 1000; level++) { print margin "- if asked:"; margin = margin " " }
  print margin "- dig"
}' > deep
expect_summary deep '1 entry, 0 to check.'
test "$("$PROGRAM" deep -p parties -w words | grep -c 'Condition: if asked')" = 1000

# One sentence with very many quoted terms once took quadratic time.
awk 'BEGIN { for (term = 0; term < 50000; term++) printf "\"a\" b " }' > quoted
expect_summary quoted '0 entries, 0 to check.'

awk 'BEGIN {
  for (section = 1; section <= 200; section++) for (clause = 1; clause <= 100; clause++) {
    print section "." clause " The Contractor shall:"
    print "    (a) save on fuel; and\n    (b) dig; save on Sundays."
    print "    Items (a) to (b) are not required if it snows."
  }
}' > named
"$PROGRAM" named -p parties -w words > checklist
test "$(grep -c 'Exception: save on Sundays' checklist)" = 40000
test "$(grep -c 'Exception: Items (a) to (b)' checklist)" = 40000

awk 'BEGIN {
  print "1 Definitions\n"
  for (term = 0; term < 50000; term++) print "\"Term " term "\"\twhat the Contractor shall build"
}' > glossary
expect_summary glossary '0 entries, 0 to check.'

awk 'BEGIN {
  printf "The Contractor shall obey "
  for (name = 0; name < 50000; name++) printf "clause 1, "
}' > names
expect_summary names '1 entry, 0 to check.'

sed 's/clause 1,/clause 1(a),/g' names > items
expect_summary items '1 entry, 0 to check.'

awk 'BEGIN {
  print "The Contractor shall:"
  for (item = 0; item < 50000; item++) print "1. dig hole " item ";"
}' > ones
expect_summary ones '50,000 entries, 0 to check.'

# One list with very many subheadings, and one with as many headers.
awk 'BEGIN {
  print "1.1 If asked, the Contractor shall not:"
  for (group = 0; group < 25000; group++) print "\nZone " group "\n(a) dig; or\n(b) fill;"
  print "unless told otherwise."
}' > groups
expect_summary groups '50,000 entries, 0 to check.'

awk 'BEGIN {
  print "1.1 If asked, the Contractor shall do the following:"
  for (page = 0; page < 25000; page++) print "- The Contractor shall dig.\n\nMill Lane Tender\n"
}' > headers
expect_summary headers '25,000 entries, 24,999 to check.'

# Lists inside groups, whose last items end with a series, and one very long series.
awk 'BEGIN {
  for (section = 1; section <= 200; section++) for (clause = 1; clause <= 100; clause++) {
    print section "." clause " The Contractor shall:\n\nNorth yard\n(a) sweep; and\n\nSouth yard"
    print "(b) if the ground is wet:\n    (i) not dig; and"
    print "    (ii) post a guard, except on Saturdays, Sundays and bank holidays."
  }
}' > commas
expect_summary commas '60,000 entries, 40,000 to check.'

awk 'BEGIN {
  printf "The Contractor shall:\n(a) sweep; and\n(b) dig, except on"
  for (day = 0; day < 50000; day++) printf " Sundays,"
  print " and bank holidays."
}' > series
expect_summary series '2 entries, 1 to check.'

# Inserted labels, second lead-ins, placeholders and abbreviations, below opening words.
awk 'BEGIN {
  for (section = 1; section <= 200; section++) for (clause = 1; clause <= 100; clause++) {
    number = section "." clause
    print number " In an emergency:\n" number ".1 the Contractor shall:\n  .1 follow Drg. 101;"
    print "  .2 not used;\n  .2A lock up, but shall not:\n  .3 burn waste."
    print number "A The Contractor shall submit:\n  1 A bill\n  2 A bond"
  }
}' > amended
expect_summary amended '100,000 entries, 0 to check.'

# Pasted bullets, whose lead-ins are at the same margin as their items.
awk 'BEGIN { for (list = 0; list < 25000; list++) print "- The Contractor shall:\n- dig" }' > flat
expect_summary flat '25,000 entries, 0 to check.'

awk 'BEGIN {
  printf "The Contractor shall follow "
  for (name = 0; name < 50000; name++) printf "Drg. 101, "
}' > drawings
expect_summary drawings '1 entry, 0 to check.'

# Answers every row of the first tender's checklist, and counts the changes in the second's.
expect_changes() {
  "$PROGRAM" "$1" -p parties -w words -f csv | sed -E 's/,("")?\r$/,Yes\r/' > earlier
  "$PROGRAM" "$2" -p parties -w words -f csv --previous earlier | tr -d '"' > revised
  count=$(grep -c "$3" revised)
  test "$count" = "$4" || { echo "$2: expected $4 rows with '$3', but got $count"; exit 1; }
}

expect_changes long long ',Yes,unchanged,' 60000

# Each demand gets as far as the fifth step of pairing.
sed 's/road is open/road is shut/' long > reworded
expect_changes long reworded ',,changed,clause .*open.*,Yes' 60000

# All of these are twins.
sed 's/hole [0-9]*/holes/' ones > twins
expect_changes twins twins ',Yes,unchanged,' 50000

# Every other clause is the Employer's.
printf 'Contractor\nEmployer\n' > parties
sed '/^[0-9.]*[02468] /s/Contractor/Employer/' long > mixed
summary=$("$PROGRAM" mixed -p parties -w words --only contractor | tail -n 1)
test "$summary" = '30,000 entries, 0 to check, 30,000 left out.'

# Each duty is answered, so the Employer's stay. Its 20,000 prohibitions aren't, so they go.
"$PROGRAM" mixed -p parties -w words -f csv | sed -E '/^"?D/,/\r$/s/,("")?\r$/,Yes\r/' > earlier
"$PROGRAM" mixed -p parties -w words -f csv --previous earlier --only contractor |
  tr -d '"' > revised
test "$(grep -c ',Yes,unchanged,' revised)" = 20000
test "$(grep -c ',unchanged,' revised)" = 40000
test "$(grep -c ',withdrawn,' revised)" = 0
