// The whole command, on lead-ins, labels and placeholders.
import server/scenarios
import ../main { expect_output }

test "a lead-in that ends an item carries its ban down to the items that follow" with scenarios {
  input = """
    1.1 If the road is open, the Contractor shall:
        (a) sweep; and
        (b) lock up, but shall not:
        (c) burn waste; or
        (d) bury it.
    """
  expected = """
    DUTIES (2)

    [ ] D1  1.1(a)
        If the road is open, the Contractor shall sweep.
        Who:       Contractor
        Condition: If the road is open
        Source:    1:5 "If the road is open, the Contractor shall"
                   2:9 "sweep"

    [ ] D2  1.1(b)
        If the road is open, the Contractor shall lock up.
        Who:       Contractor
        Condition: If the road is open
        Source:    1:5 "If the road is open, the Contractor shall"
                   3:9 "lock up"

    PROHIBITIONS (2)

    [ ] N1  1.1(c)
        If the road is open, the Contractor shall not burn waste.
        Who:       Contractor
        Condition: If the road is open
        Source:    1:5 "If the road is open, the Contractor"
                   3:22 "shall not"
                   4:9 "burn waste"

    [ ] N2  1.1(d)
        If the road is open, the Contractor shall not bury it.
        Who:       Contractor
        Condition: If the road is open
        Source:    1:5 "If the road is open, the Contractor"
                   3:22 "shall not"
                   5:9 "bury it"

    PERMISSIONS (0)

    4 entries, 0 to check.

    """
  expect_output(input, expected)
}

test "a lead-in that ends an item carries its party and its condition down" with scenarios {
  input = """
    1.2 The Employer shall:
    - supply water
    and the Contractor shall:
    - pay for it

    1.3 The Contractor shall:
    (a) sweep; and
    (b) lock up. If it rains, the Contractor shall:
    (c) pump.
    """
  expected = """
    DUTIES (5)

    [ ] D1  1.2 bullet 1
        The Employer shall supply water.
        Who:       Employer
        Source:    1:5 "The Employer shall"
                   2:3 "supply water"

    [ ] D2  1.2 bullet 2
        The Contractor shall pay for it.
        Who:       Contractor
        Source:    3:5 "the Contractor shall"
                   4:3 "pay for it"

    [ ] D3  1.3(a)
        The Contractor shall sweep.
        Who:       Contractor
        Source:    6:5 "The Contractor shall"
                   7:5 "sweep"

    [ ] D4  1.3(b)
        The Contractor shall lock up.
        Who:       Contractor
        Source:    6:5 "The Contractor shall"
                   8:5 "lock up"

    [ ] D5  1.3(c)
        If it rains, the Contractor shall pump.
        Who:       Contractor
        Condition: If it rains
        Source:    8:14 "If it rains, the Contractor shall"
                   9:5 "pump"

    PROHIBITIONS (0)

    PERMISSIONS (0)

    5 entries, 0 to check.

    """
  expect_output(input, expected)
}

test "an item that's only a negative or a condition leads on, and one that wants an answer doesn't"
    with scenarios {
  input = """
    2.1 The Contractor shall:
    (a) sweep; and
    (b) not:
    (c) burn waste.
    2.2 The Contractor shall:
    (a) dig; and
    (b) if it rains:
    (c) pump.
    2.3 Bids
    (a) The Tenderer shall state its price:
    (b) The Employer shall pay.
    """
  expected = """
    DUTIES (5)

    [ ] D1  2.1(a)
        The Contractor shall sweep.
        Who:       Contractor
        Source:    1:5 "The Contractor shall"
                   2:5 "sweep"

    [ ] D2  2.2(a)
        The Contractor shall dig.
        Who:       Contractor
        Source:    5:5 "The Contractor shall"
                   6:5 "dig"

    [ ] D3  2.2(c)
        The Contractor shall, if it rains, pump.
        Who:       Contractor
        Condition: if it rains
        Source:    5:5 "The Contractor shall"
                   7:5 "if it rains"
                   8:5 "pump"

    [ ] D4  2.3(a) (Bids)
        The Tenderer shall state its price.
        Who:       Tenderer
        Source:    10:5 "The Tenderer shall state its price"

    [ ] D5  2.3(b) (Bids)
        The Employer shall pay.
        Who:       Employer
        Source:    11:5 "The Employer shall pay"

    PROHIBITIONS (1)

    [ ] N1  2.1(c)
        The Contractor shall not burn waste.
        Who:       Contractor
        Source:    1:5 "The Contractor shall"
                   3:5 "not"
                   4:5 "burn waste"

    PERMISSIONS (0)

    6 entries, 0 to check.

    """
  expect_output(input, expected)
}

test "a clause's opening words are in its subclauses' statements, or are its title" with scenarios {
  input = """
    4.1 In an emergency:
        4.1.1 the Contractor may close the road; and
        4.1.2 the Contractor shall not dig.
    4.2 Site security:
        4.2.1 The Contractor shall lock up.
    """
  expected = """
    DUTIES (1)

    [ ] D1  4.2.1 (Site security)
        The Contractor shall lock up.
        Who:       Contractor
        Source:    5:11 "The Contractor shall lock up"

    PROHIBITIONS (1)

    [ ] N1  4.1.2
        In an emergency, the Contractor shall not dig.
        Who:       Contractor
        Source:    1:5 "In an emergency"
                   3:11 "the Contractor shall not dig"

    PERMISSIONS (1)

    [ ] P1  4.1.1
        In an emergency, the Contractor may close the road.
        Who:       Contractor
        Source:    1:5 "In an emergency"
                   2:11 "the Contractor may close the road"

    3 entries, 0 to check.

    """
  expect_output(input, expected)
}

test "a run-on list is shared out, a list of exceptions stays whole, and a mention is passed over"
    with scenarios {
  input = """
    5.1 The Contractor shall (a) dig; and (b) fill. This does not apply on Sundays.
    5.2 The Contractor shall not enter the river unless:
    (a) it holds a permit; and
    (b) the water is low.
    5.3 Signs read "Cyclists must dismount".
    5.4 Rain that may fall is a risk.
    """
  expected = """
    DUTIES (2)

    [ ] D1  5.1(a)
        The Contractor shall dig. This does not apply on Sundays.
        Who:       Contractor
        Exception: This does not apply on Sundays
        Source:    1:5 "The Contractor shall"
                   1:30 "dig"
                   1:49 "This does not apply on Sundays"

    [ ] D2  5.1(b)
        The Contractor shall fill. This does not apply on Sundays.
        Who:       Contractor
        Exception: This does not apply on Sundays
        Source:    1:5 "The Contractor shall"
                   1:43 "fill"
                   1:49 "This does not apply on Sundays"

    PROHIBITIONS (1)

    [ ] N1  5.2
        The Contractor shall not enter the river unless: (a) it holds a permit; and (b) the water is low.
        Who:       Contractor
        Exception: unless: (a) it holds a permit; and (b) the water is low
        Source:    2:5 "The Contractor shall not enter the river unless:"
                   3:1 "(a) it holds a permit; and"
                   4:1 "(b) the water is low"

    PERMISSIONS (0)

    PASSED OVER (2)

        5:1 "5.3 Signs read "Cyclists must dismount"."
        Why: "must" is inside quotation marks

        6:1 "5.4 Rain that may fall is a risk."
        Why: "may" describes something, and demands nothing

    3 entries, 0 to check.

    """
  expect_output(input, expected)
}

test "items may be numbered .1, or with a bare 1" with scenarios {
  input = """
    1.1 The Tenderer shall submit:
        .1 a priced bill; and
        .2 a bond of 5%.

    1.2 The Contractor shall not use:
        1 A crane
        2 A hoist

    2 Waste

    2.1 The Contractor shall sweep.
    """
  expected = """
    DUTIES (3)

    [ ] D1  1.1(1)
        The Tenderer shall submit a priced bill.
        Who:       Tenderer
        Source:    1:5 "The Tenderer shall submit"
                   2:8 "a priced bill"

    [ ] D2  1.1(2)
        The Tenderer shall submit a bond of 5%.
        Who:       Tenderer
        Source:    1:5 "The Tenderer shall submit"
                   3:8 "a bond of 5%"

    [ ] D3  2.1 (Waste)
        The Contractor shall sweep.
        Who:       Contractor
        Source:    11:5 "The Contractor shall sweep"

    PROHIBITIONS (2)

    [ ] N1  1.2(1)
        The Contractor shall not use a crane.
        Who:       Contractor
        Source:    5:5 "The Contractor shall not use"
                   6:7 "A crane"

    [ ] N2  1.2(2)
        The Contractor shall not use a hoist.
        Who:       Contractor
        Source:    5:5 "The Contractor shall not use"
                   7:7 "A hoist"

    PERMISSIONS (0)

    5 entries, 0 to check.

    """
  expect_output(input, expected)
}

test "an inserted label begins its own clause or item" with scenarios {
  input = """
    2.5 The Tenderer shall sign.
    2.5A No Tenderer shall contact the Engineer.
    2.6 The Contractor shall:
    (a) sweep;
    (b) lock up;
    (ba) not burn waste; and
    (c) pump.
    """
  expected = """
    DUTIES (4)

    [ ] D1  2.5
        The Tenderer shall sign.
        Who:       Tenderer
        Source:    1:5 "The Tenderer shall sign"

    [ ] D2  2.6(a)
        The Contractor shall sweep.
        Who:       Contractor
        Source:    3:5 "The Contractor shall"
                   4:5 "sweep"

    [ ] D3  2.6(b)
        The Contractor shall lock up.
        Who:       Contractor
        Source:    3:5 "The Contractor shall"
                   5:5 "lock up"

    [ ] D4  2.6(c)
        The Contractor shall pump.
        Who:       Contractor
        Source:    3:5 "The Contractor shall"
                   7:5 "pump"

    PROHIBITIONS (2)

    [ ] N1  2.5A
        No Tenderer shall contact the Engineer.
        Who:       Tenderer
        Source:    2:6 "No Tenderer shall contact the Engineer"

    [ ] N2  2.6(ba)
        The Contractor shall not burn waste.
        Who:       Contractor
        Source:    3:5 "The Contractor shall"
                   6:6 "not burn waste"

    PERMISSIONS (0)

    6 entries, 0 to check.

    """
  expect_output(input, expected)
}

test "an item that's only a placeholder is listed as passed over" with scenarios {
  input = """
    1.1 The Contractor shall:
    (a) sweep;
    (b) not used;
    (c) [Deleted]; and
    (d) lock up.
    """
  expected = """
    DUTIES (2)

    [ ] D1  1.1(a)
        The Contractor shall sweep.
        Who:       Contractor
        Source:    1:5 "The Contractor shall"
                   2:5 "sweep"

    [ ] D2  1.1(d)
        The Contractor shall lock up.
        Who:       Contractor
        Source:    1:5 "The Contractor shall"
                   5:5 "lock up"

    PROHIBITIONS (0)

    PERMISSIONS (0)

    PASSED OVER (2)

        3:5 "not used"
        Why: this item is only a placeholder

        4:5 "[Deleted]"
        Why: this item is only a placeholder

    2 entries, 0 to check.

    """
  expect_output(input, expected)
}
