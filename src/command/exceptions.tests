// The whole command, on exceptions that name items, begin with "save" or end a list.
import server/scenarios
import ../main { expect_output }

test "an exception is added to the items that it names" with scenarios {
  input = """
    3.1 The Contractor shall:
        (a) fence the site;
        (b) post a guard; and
        (c) light the site.
        Items (a) and (b) are not required if the site is empty.
    """
  expected = """
    DUTIES (3)

    [ ] D1  3.1(a)
        The Contractor shall fence the site. Items (a) and (b) are not required if the site is empty.
        Who:       Contractor
        Exception: Items (a) and (b) are not required if the site is empty
        Source:    1:5 "The Contractor shall"
                   2:9 "fence the site"
                   5:5 "Items (a) and (b) are not required if the site is empty"

    [ ] D2  3.1(b)
        The Contractor shall post a guard. Items (a) and (b) are not required if the site is empty.
        Who:       Contractor
        Exception: Items (a) and (b) are not required if the site is empty
        Source:    1:5 "The Contractor shall"
                   3:9 "post a guard"
                   5:5 "Items (a) and (b) are not required if the site is empty"

    [ ] D3  3.1(c)
        The Contractor shall light the site.
        Who:       Contractor
        Source:    1:5 "The Contractor shall"
                   4:9 "light the site"

    PROHIBITIONS (0)

    PERMISSIONS (0)

    3 entries, 0 to check.

    """
  expect_output(input, expected)
}

test "an exception reaches everything beneath the item that it names" with scenarios {
  input = """
    3.1 The Contractor shall not:
        (a) burn waste; or
        (b) at night:
            (i) dig; or
            (ii) pour concrete.
        Paragraph (b) does not apply in an emergency.
    3.2 The Contractor shall:
        (a) sweep the road; and
        (b) lock the gate.
    """
  expected = """
    DUTIES (2)

    [ ] D1  3.2(a)
        The Contractor shall sweep the road.
        Who:       Contractor
        Source:    7:5 "The Contractor shall"
                   8:9 "sweep the road"

    [ ] D2  3.2(b)
        The Contractor shall lock the gate.
        Who:       Contractor
        Source:    7:5 "The Contractor shall"
                   9:9 "lock the gate"

    PROHIBITIONS (3)

    [ ] N1  3.1(a)
        The Contractor shall not burn waste.
        Who:       Contractor
        Source:    1:5 "The Contractor shall not"
                   2:9 "burn waste"

    [ ] N2  3.1(b)(i)
        The Contractor shall not, at night, dig. Paragraph (b) does not apply in an emergency.
        Who:       Contractor
        Exception: Paragraph (b) does not apply in an emergency
        Source:    1:5 "The Contractor shall not"
                   3:9 "at night"
                   4:13 "dig"
                   6:5 "Paragraph (b) does not apply in an emergency"

    [ ] N3  3.1(b)(ii)
        The Contractor shall not, at night, pour concrete. Paragraph (b) does not apply in an emergency.
        Who:       Contractor
        Exception: Paragraph (b) does not apply in an emergency
        Source:    1:5 "The Contractor shall not"
                   3:9 "at night"
                   5:14 "pour concrete"
                   6:5 "Paragraph (b) does not apply in an emergency"

    PERMISSIONS (0)

    5 entries, 0 to check.

    """
  expect_output(input, expected)
}

test "an exception that names a missing item is passed over" with scenarios {
  input = """
    3.1 The Contractor shall:
        (a) fence the site; and
        (b) post a guard.
        Item (d) is not required if the site is empty.
    """
  expected = """
    DUTIES (2)

    [ ] D1  3.1(a)
        The Contractor shall fence the site.
        Who:       Contractor
        Source:    1:5 "The Contractor shall"
                   2:9 "fence the site"

    [ ] D2  3.1(b)
        The Contractor shall post a guard.
        Who:       Contractor
        Source:    1:5 "The Contractor shall"
                   3:9 "post a guard"

    PROHIBITIONS (0)

    PERMISSIONS (0)

    PASSED OVER (1)

        4:5 "Item (d) is not required if the site is empty"
        Why: this may limit a demand, but it's unclear which

    2 entries, 0 to check.

    """
  expect_output(input, expected)
}

test "an exception that begins with save closes a list" with scenarios {
  input = """
    4.1 The Contractor shall:
        (a) keep the road clean; and
        (b) lock the gate; save on Sundays.
    """
  expected = """
    DUTIES (2)

    [ ] D1  4.1(a)
        The Contractor shall keep the road clean, save on Sundays.
        Who:       Contractor
        Exception: save on Sundays
        Source:    1:5 "The Contractor shall"
                   2:9 "keep the road clean"
                   3:24 "save on Sundays"

    [ ] D2  4.1(b)
        The Contractor shall lock the gate, save on Sundays.
        Who:       Contractor
        Exception: save on Sundays
        Source:    1:5 "The Contractor shall"
                   3:9 "lock the gate"
                   3:24 "save on Sundays"

    PROHIBITIONS (0)

    PERMISSIONS (0)

    2 entries, 0 to check.

    """
  expect_output(input, expected)
}

test "save begins an exception, unless it is the verb" with scenarios {
  input = """
    4.1 The Contractor shall lock the gate save during school holidays.
    4.2 The Contractor shall not dig, save if the Engineer agrees.
    4.3 The Contractor shall save on fuel.
    """
  expected = """
    DUTIES (2)

    [ ] D1  4.1
        The Contractor shall lock the gate save during school holidays.
        Who:       Contractor
        Exception: save during school holidays
        Source:    1:5 "The Contractor shall lock the gate save during school holidays"

    [ ] D2  4.3
        The Contractor shall save on fuel.
        Who:       Contractor
        Source:    3:5 "The Contractor shall save on fuel"

    PROHIBITIONS (1)

    [ ] N1  4.2
        The Contractor shall not dig, save if the Engineer agrees.
        Who:       Contractor
        Exception: save if the Engineer agrees
        Source:    2:5 "The Contractor shall not dig, save if the Engineer agrees"

    PERMISSIONS (0)

    3 entries, 0 to check.

    """
  expect_output(input, expected)
}

test "a closing exception is flagged though it has a comma" with scenarios {
  input = """
    1.2 The Contractor shall:
    (a) sweep the road; and
    (b) post a guard, except on Saturdays, Sundays and bank holidays.
    """
  expected = """
    DUTIES (2)

    [ ] D1  1.2(a)
        The Contractor shall sweep the road.
        Who:       Contractor
        CHECK:     May also apply: "except on Saturdays, Sundays and bank holidays" (line 3)
        Source:    1:5 "The Contractor shall"
                   2:5 "sweep the road"

    [ ] D2  1.2(b)
        The Contractor shall post a guard, except on Saturdays, Sundays and bank holidays.
        Who:       Contractor
        Exception: except on Saturdays, Sundays and bank holidays
        Source:    1:5 "The Contractor shall"
                   3:5 "post a guard, except on Saturdays, Sundays and bank holidays"

    PROHIBITIONS (0)

    PERMISSIONS (0)

    2 entries, 1 to check.

    """
  expect_output(input, expected)
}

test "a closing exception is flagged though it goes on to an obligation word" with scenarios {
  input = """
    2.1 The Contractor shall not:
    (a) assign the Contract; or
    (b) sub-let the Works, without the prior written consent of the Employer, which shall not be unreasonably withheld.
    """
  expected = """
    DUTIES (0)

    PROHIBITIONS (2)

    [ ] N1  2.1(a)
        The Contractor shall not assign the Contract.
        Who:       Contractor
        CHECK:     May also apply: "without the prior written consent of the Employer, which shall not be unreasonably withheld" (line 3)
        Source:    1:5 "The Contractor shall not"
                   2:5 "assign the Contract"

    [ ] N2  2.1(b)
        The Contractor shall not sub-let the Works, without the prior written consent of the Employer, which shall not be unreasonably withheld.
        Who:       Contractor
        Exception: without the prior written consent of the Employer
        CHECK:     Holds another demand: "shall" (line 3)
        Source:    1:5 "The Contractor shall not"
                   3:5 "sub-let the Works, without the prior written consent of the Employer, which shall not be unreasonably withheld"

    PERMISSIONS (0)

    2 entries, 2 to check.

    """
  expect_output(input, expected)
}

test "a closing exception's flag reaches the lists around its own" with scenarios {
  input = """
    3.1 The Contractor shall:
    (a) sweep the road; and
    (b) provide:
        (i) a guard; and
        (ii) a dog, except on Saturdays, Sundays and bank holidays.
    """
  expected = """
    DUTIES (3)

    [ ] D1  3.1(a)
        The Contractor shall sweep the road.
        Who:       Contractor
        CHECK:     May also apply: "except on Saturdays, Sundays and bank holidays" (line 5)
        Source:    1:5 "The Contractor shall"
                   2:5 "sweep the road"

    [ ] D2  3.1(b)(i)
        The Contractor shall provide a guard.
        Who:       Contractor
        CHECK:     May also apply: "except on Saturdays, Sundays and bank holidays" (line 5)
        Source:    1:5 "The Contractor shall"
                   3:5 "provide"
                   4:9 "a guard"

    [ ] D3  3.1(b)(ii)
        The Contractor shall provide a dog, except on Saturdays, Sundays and bank holidays.
        Who:       Contractor
        Exception: except on Saturdays, Sundays and bank holidays
        Source:    1:5 "The Contractor shall"
                   3:5 "provide"
                   5:10 "a dog, except on Saturdays, Sundays and bank holidays"

    PROHIBITIONS (0)

    PERMISSIONS (0)

    3 entries, 2 to check.

    """
  expect_output(input, expected)
}

test "a closing condition is flagged though it has a comma" with scenarios {
  input = """
    4.1 The Contractor shall:
    (a) sweep the road; and
    (b) post a guard, if the school, nursery or hall is open.
    """
  expected = """
    DUTIES (2)

    [ ] D1  4.1(a)
        The Contractor shall sweep the road.
        Who:       Contractor
        CHECK:     May also apply: "if the school, nursery or hall is open" (line 3)
        Source:    1:5 "The Contractor shall"
                   2:5 "sweep the road"

    [ ] D2  4.1(b)
        The Contractor shall post a guard, if the school, nursery or hall is open.
        Who:       Contractor
        Condition: if the school, nursery or hall is open
        Source:    1:5 "The Contractor shall"
                   3:5 "post a guard, if the school, nursery or hall is open"

    PROHIBITIONS (0)

    PERMISSIONS (0)

    2 entries, 1 to check.

    """
  expect_output(input, expected)
}

test "a limit that is plainly the last item's own raises no flag" with scenarios {
  input = """
    5.1 The Contractor shall:
    (a) sweep the road; and
    (b) submit, if asked, a programme.
    5.2 The Contractor shall:
    (a) lock the gate; and
    (b) unless told otherwise, post a guard.
    5.3 The Contractor shall:
    (a) fence the site; and
    (b) dig, unless wet, a trench.
    """
  expected = """
    DUTIES (6)

    [ ] D1  5.1(a)
        The Contractor shall sweep the road.
        Who:       Contractor
        Source:    1:5 "The Contractor shall"
                   2:5 "sweep the road"

    [ ] D2  5.1(b)
        The Contractor shall submit, if asked, a programme.
        Who:       Contractor
        Condition: if asked
        Source:    1:5 "The Contractor shall"
                   3:5 "submit, if asked, a programme"

    [ ] D3  5.2(a)
        The Contractor shall lock the gate.
        Who:       Contractor
        Source:    4:5 "The Contractor shall"
                   5:5 "lock the gate"

    [ ] D4  5.2(b)
        The Contractor shall, unless told otherwise, post a guard.
        Who:       Contractor
        Exception: unless told otherwise
        Source:    4:5 "The Contractor shall"
                   6:5 "unless told otherwise, post a guard"

    [ ] D5  5.3(a)
        The Contractor shall fence the site.
        Who:       Contractor
        CHECK:     May also apply: "unless wet, a trench" (line 9)
        Source:    7:5 "The Contractor shall"
                   8:5 "fence the site"

    [ ] D6  5.3(b)
        The Contractor shall dig, unless wet, a trench.
        Who:       Contractor
        Exception: unless wet
        Source:    7:5 "The Contractor shall"
                   9:5 "dig, unless wet, a trench"

    PROHIBITIONS (0)

    PERMISSIONS (0)

    6 entries, 1 to check.

    """
  expect_output(input, expected)
}
