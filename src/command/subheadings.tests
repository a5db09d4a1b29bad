// The whole command, on lists that have subheadings or a page's header.
import server/scenarios
import ../main { expect_output }

test "each item is read with its own subheading" with scenarios {
  input = """
    3.1 The Tenderer shall submit the following:

    Technical envelope
    (a) a method statement;
    (b) a programme;

    Commercial envelope
    (c) the priced bill; and
    (d) the form of tender.
    """
  expected = """
    DUTIES (4)

    [ ] D1  3.1(a)
        The Tenderer shall submit the following: Technical envelope: a method statement.
        Who:       Tenderer
        Source:    1:5 "The Tenderer shall submit the following:"
                   3:1 "Technical envelope"
                   4:5 "a method statement"

    [ ] D2  3.1(b)
        The Tenderer shall submit the following: Technical envelope: a programme.
        Who:       Tenderer
        Source:    1:5 "The Tenderer shall submit the following:"
                   3:1 "Technical envelope"
                   5:5 "a programme"

    [ ] D3  3.1(c)
        The Tenderer shall submit the following: Commercial envelope: the priced bill.
        Who:       Tenderer
        Source:    1:5 "The Tenderer shall submit the following:"
                   7:1 "Commercial envelope"
                   8:5 "the priced bill"

    [ ] D4  3.1(d)
        The Tenderer shall submit the following: Commercial envelope: the form of tender.
        Who:       Tenderer
        Source:    1:5 "The Tenderer shall submit the following:"
                   7:1 "Commercial envelope"
                   9:5 "the form of tender"

    PROHIBITIONS (0)

    PERMISSIONS (0)

    4 entries, 0 to check.

    """
  expect_output(input, expected)
}

test "a subheading carries a ban down to its bullets" with scenarios {
  input = """
    3.1 While the school is open, the Contractor shall not:

    On site:
    - burn waste
    - use a breaker

    On the highway:
    - park on the verge

    3.2 The Contractor shall insure the Works.
    """
  expected = """
    DUTIES (1)

    [ ] D1  3.2
        The Contractor shall insure the Works.
        Who:       Contractor
        Source:    10:5 "The Contractor shall insure the Works"

    PROHIBITIONS (3)

    [ ] N1  3.1 bullet 1
        While the school is open, the Contractor shall not: On site, burn waste.
        Who:       Contractor
        Condition: While the school is open
        Source:    1:5 "While the school is open, the Contractor shall not:"
                   3:1 "On site"
                   4:3 "burn waste"

    [ ] N2  3.1 bullet 2
        While the school is open, the Contractor shall not: On site, use a breaker.
        Who:       Contractor
        Condition: While the school is open
        Source:    1:5 "While the school is open, the Contractor shall not:"
                   3:1 "On site"
                   5:3 "use a breaker"

    [ ] N3  3.1 bullet 3
        While the school is open, the Contractor shall not: On the highway, park on the verge.
        Who:       Contractor
        Condition: While the school is open
        Source:    1:5 "While the school is open, the Contractor shall not:"
                   7:1 "On the highway"
                   8:3 "park on the verge"

    PERMISSIONS (0)

    4 entries, 0 to check.

    """
  expect_output(input, expected)
}

test "letters may start again under a subheading, and closing words reach every group"
    with scenarios {
  input = """
    3.1 The Contractor shall not:

    During term time
    (a) burn waste; or
    (b) use a breaker;

    During holidays
    (a) park on the verge; or
    (b) block the road,
    except in an emergency.
    """
  expected = """
    DUTIES (0)

    PROHIBITIONS (4)

    [ ] N1  3.1(a)
        The Contractor shall not: During term time, burn waste, except in an emergency.
        Who:       Contractor
        Condition: During term time
        Exception: except in an emergency
        Source:    1:5 "The Contractor shall not:"
                   3:1 "During term time"
                   4:5 "burn waste"
                   10:1 "except in an emergency"

    [ ] N2  3.1(b)
        The Contractor shall not: During term time, use a breaker, except in an emergency.
        Who:       Contractor
        Condition: During term time
        Exception: except in an emergency
        Source:    1:5 "The Contractor shall not:"
                   3:1 "During term time"
                   5:5 "use a breaker"
                   10:1 "except in an emergency"

    [ ] N3  3.1(a)
        The Contractor shall not: During holidays, park on the verge, except in an emergency.
        Who:       Contractor
        Condition: During holidays
        Exception: except in an emergency
        Source:    1:5 "The Contractor shall not:"
                   7:1 "During holidays"
                   8:5 "park on the verge"
                   10:1 "except in an emergency"

    [ ] N4  3.1(b)
        The Contractor shall not: During holidays, block the road, except in an emergency.
        Who:       Contractor
        Condition: During holidays
        Exception: except in an emergency
        Source:    1:5 "The Contractor shall not:"
                   7:1 "During holidays"
                   9:5 "block the road"
                   10:1 "except in an emergency"

    PERMISSIONS (0)

    4 entries, 0 to check.

    """
  expect_output(input, expected)
}

test "an item with its own shall keeps its lead-in under any subheading" with scenarios {
  input = """
    3.1 While the school is open, the Contractor shall comply with the following:

    On site

    - The Contractor shall lock the gate.

    Off site

    - The Contractor shall sweep the road.
    """
  expected = """
    DUTIES (2)

    [ ] D1  3.1 bullet 1
        While the school is open, the Contractor shall comply with the following: On site: The Contractor shall lock the gate.
        Who:       Contractor
        Condition: While the school is open
        Source:    1:5 "While the school is open, the Contractor shall comply with the following:"
                   3:1 "On site"
                   5:3 "The Contractor shall lock the gate"

    [ ] D2  3.1 bullet 2
        While the school is open, the Contractor shall comply with the following: Off site: The Contractor shall sweep the road.
        Who:       Contractor
        Condition: While the school is open
        Source:    1:5 "While the school is open, the Contractor shall comply with the following:"
                   7:1 "Off site"
                   9:3 "The Contractor shall sweep the road"

    PROHIBITIONS (0)

    PERMISSIONS (0)

    2 entries, 0 to check.

    """
  expect_output(input, expected)
}

test "an item's own list is shared out under a subheading" with scenarios {
  input = """
    1.1 The Contractor shall:

    North yard
    (a) paint the fence; and

    South yard
    (b) if the ground is wet:
        (i) not use the crane; and
        (ii) lay mats.
    """
  expected = """
    DUTIES (2)

    [ ] D1  1.1(a)
        The Contractor shall: North yard: paint the fence.
        Who:       Contractor
        Source:    1:5 "The Contractor shall:"
                   3:1 "North yard"
                   4:5 "paint the fence"

    [ ] D2  1.1(b)(ii)
        The Contractor shall: South yard: if the ground is wet, lay mats.
        Who:       Contractor
        Condition: if the ground is wet
        Source:    1:5 "The Contractor shall:"
                   6:1 "South yard"
                   7:5 "if the ground is wet"
                   9:10 "lay mats"

    PROHIBITIONS (1)

    [ ] N1  1.1(b)(i)
        The Contractor shall: South yard: if the ground is wet, not use the crane.
        Who:       Contractor
        Condition: if the ground is wet
        Source:    1:5 "The Contractor shall:"
                   6:1 "South yard"
                   7:5 "if the ground is wet"
                   8:9 "not use the crane"

    PERMISSIONS (0)

    3 entries, 0 to check.

    """
  expect_output(input, expected)
}

test "a condition ends at its comma under a subheading, and a list that finishes one stays whole"
    with scenarios {
  input = """
    1.1 The Contractor shall:

    North yard
    (a) if the ground is wet, not use the crane; and

    South yard
    (b) stop work if:
        (i) the wind is high; or
        (ii) the river floods.
    """
  expected = """
    DUTIES (1)

    [ ] D1  1.1(b)
        The Contractor shall: South yard: stop work if: (i) the wind is high; or (ii) the river floods.
        Who:       Contractor
        Condition: if: (i) the wind is high; or (ii) the river floods
        Source:    1:5 "The Contractor shall:"
                   6:1 "South yard"
                   7:5 "stop work if:"
                   8:5 "(i) the wind is high; or"
                   9:5 "(ii) the river floods"

    PROHIBITIONS (1)

    [ ] N1  1.1(a)
        The Contractor shall: North yard: if the ground is wet, not use the crane.
        Who:       Contractor
        Condition: if the ground is wet
        Source:    1:5 "The Contractor shall:"
                   3:1 "North yard"
                   4:5 "if the ground is wet, not use the crane"

    PERMISSIONS (0)

    2 entries, 0 to check.

    """
  expect_output(input, expected)
}

test "a subheading beside a page number may only be a header" with scenarios {
  input = """
    3.1 The Contractor shall not:

    During term time
    - burn waste

    Page 3 of 10

    On the highway
    - park on the verge
    """
  expected = """
    DUTIES (0)

    PROHIBITIONS (2)

    [ ] N1  3.1 bullet 1
        The Contractor shall not: During term time, burn waste.
        Who:       Contractor
        Condition: During term time
        Source:    1:5 "The Contractor shall not:"
                   3:1 "During term time"
                   4:3 "burn waste"

    [ ] N2  3.1 bullet 2
        The Contractor shall not: On the highway, park on the verge.
        Who:       Contractor
        CHECK:     May also apply: "During term time" (line 3)
        Source:    1:5 "The Contractor shall not:"
                   8:1 "On the highway"
                   9:3 "park on the verge"

    PERMISSIONS (0)

    2 entries, 1 to check.

    """
  expect_output(input, expected)
}

test "an item that a header cuts off is flagged with its lead-in's condition" with scenarios {
  input = """
    3.1 While the school is open, the Contractor shall comply with the following:

    - The Contractor shall lock the gate.

    Riverside School Tender

    - The Contractor shall sweep the road.
    """
  expected = """
    DUTIES (2)

    [ ] D1  3.1 bullet 1
        While the school is open, the Contractor shall comply with the following: The Contractor shall lock the gate.
        Who:       Contractor
        Condition: While the school is open
        Source:    1:5 "While the school is open, the Contractor shall comply with the following"
                   3:3 "The Contractor shall lock the gate"

    [ ] D2  3.1 bullet 2 (Riverside School Tender)
        The Contractor shall sweep the road.
        Who:       Contractor
        CHECK:     May also apply: "While the school is open" (line 1)
        Source:    7:3 "The Contractor shall sweep the road"

    PROHIBITIONS (0)

    PERMISSIONS (0)

    2 entries, 1 to check.

    """
  expect_output(input, expected)
}
