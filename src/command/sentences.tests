// The whole command, on definitions, releases, abbreviations and flags.
import server/scenarios
import ../main { expect_output }

test "an item that begins with a term is a definition, under a lead-in that says so"
    with scenarios {
  input = """
    1.1 The following definitions apply:
        (a) "Works" the works which the Contractor shall build;
        (b) "End Date" the day the Contractor must finish.
    1.2 "No smoking" signs shall be put up by the Contractor.
    """
  expected = """
    DUTIES (1)

    [ ] D1  1.2
        "No smoking" signs shall be put up by the Contractor.
        Who:       Contractor
        Source:    4:5 ""No smoking" signs shall be put up by the Contractor"

    PROHIBITIONS (0)

    PERMISSIONS (0)

    PASSED OVER (2)

        2:9 ""Works" the works which the Contractor shall build;"
        Why: "shall" is inside a definition

        3:9 ""End Date" the day the Contractor must finish."
        Why: "must" is inside a definition

    1 entry, 0 to check.

    """
  expect_output(input, expected)
}

test "a line of two columns is a definition, under a title that says so" with scenarios {
  input = """
    1 Definitions

    "Works"\tthe works which the Contractor shall build
    "Site"\tthe land which the Employer must provide

    2 Insurance

    2.1 The Contractor shall insure the Works.
    """
  expected = """
    DUTIES (1)

    [ ] D1  2.1 (Insurance)
        The Contractor shall insure the Works.
        Who:       Contractor
        Source:    8:5 "The Contractor shall insure the Works"

    PROHIBITIONS (0)

    PERMISSIONS (0)

    PASSED OVER (2)

        3:1 ""Works"\tthe works which the Contractor shall build"
        Why: "shall" is inside a definition

        4:1 ""Site"\tthe land which the Employer must provide"
        Why: "must" is inside a definition

    1 entry, 0 to check.

    """
  expect_output(input, expected)
}

test "a release is a permission, however its negative is put" with scenarios {
  input = """
    5.1 The Employer shall be under no obligation to accept the lowest tender.
    5.2 The Employer shall under no circumstances be liable for the costs of a tender.
    5.3 The Employer shall in no way be responsible for delay.
    5.4 The Employer shall not in any circumstances be liable for loss.
    5.5 The Employer shall not be under any obligation to give reasons.
    5.6 The Contractor shall under no circumstances burn waste.
    5.7 The Contractor must at no time be responsible for testing.
    5.8 The Contractor shall be under an obligation to insure the Works.
    """
  expected = """
    DUTIES (1)

    [ ] D1  5.8
        The Contractor shall be under an obligation to insure the Works.
        Who:       Contractor
        Source:    8:5 "The Contractor shall be under an obligation to insure the Works"

    PROHIBITIONS (2)

    [ ] N1  5.6
        The Contractor shall under no circumstances burn waste.
        Who:       Contractor
        Source:    6:5 "The Contractor shall under no circumstances burn waste"

    [ ] N2  5.7
        The Contractor must at no time be responsible for testing.
        Who:       Contractor
        Source:    7:5 "The Contractor must at no time be responsible for testing"

    PERMISSIONS (5)

    [ ] P1  5.1
        The Employer shall be under no obligation to accept the lowest tender.
        Who:       Employer
        Source:    1:5 "The Employer shall be under no obligation to accept the lowest tender"

    [ ] P2  5.2
        The Employer shall under no circumstances be liable for the costs of a tender.
        Who:       Employer
        Source:    2:5 "The Employer shall under no circumstances be liable for the costs of a tender"

    [ ] P3  5.3
        The Employer shall in no way be responsible for delay.
        Who:       Employer
        Source:    3:5 "The Employer shall in no way be responsible for delay"

    [ ] P4  5.4
        The Employer shall not in any circumstances be liable for loss.
        Who:       Employer
        Source:    4:5 "The Employer shall not in any circumstances be liable for loss"

    [ ] P5  5.5
        The Employer shall not be under any obligation to give reasons.
        Who:       Employer
        Source:    5:5 "The Employer shall not be under any obligation to give reasons"

    8 entries, 0 to check.

    """
  expect_output(input, expected)
}

test "an abbreviation before a number doesn't cut a demand off" with scenarios {
  input = """
    4.1 The Contractor shall, unless Drg. 101 shows otherwise, not fell trees.
    4.2 The Contractor shall lay pipes of dia. 300 mm, except in the yard.
    4.3 The Contractor shall follow Dwg. A-7 at all times.
    4.4 The Tenderer shall submit by 1 Oct. 2027:
    (a) a bill; and
    (b) a bond.
    """
  expected = """
    DUTIES (4)

    [ ] D1  4.2
        The Contractor shall lay pipes of dia. 300 mm, except in the yard.
        Who:       Contractor
        Exception: except in the yard
        Source:    2:5 "The Contractor shall lay pipes of dia. 300 mm, except in the yard"

    [ ] D2  4.3
        The Contractor shall follow Dwg. A-7 at all times.
        Who:       Contractor
        Source:    3:5 "The Contractor shall follow Dwg. A-7 at all times"

    [ ] D3  4.4(a)
        The Tenderer shall submit by 1 Oct. 2027: a bill.
        Who:       Tenderer
        Source:    4:5 "The Tenderer shall submit by 1 Oct. 2027"
                   5:5 "a bill"

    [ ] D4  4.4(b)
        The Tenderer shall submit by 1 Oct. 2027: a bond.
        Who:       Tenderer
        Source:    4:5 "The Tenderer shall submit by 1 Oct. 2027"
                   6:5 "a bond"

    PROHIBITIONS (1)

    [ ] N1  4.1
        The Contractor shall, unless Drg. 101 shows otherwise, not fell trees.
        Who:       Contractor
        Exception: unless Drg. 101 shows otherwise
        Source:    1:5 "The Contractor shall, unless Drg. 101 shows otherwise, not fell trees"

    PERMISSIONS (0)

    5 entries, 0 to check.

    """
  expect_output(input, expected)
}

test "a full stop before a number joins two demands in a flagged entry, but ends a definition"
    with scenarios {
  input = """
    3.1 The Employer shall pay. 14 days later, the Contractor shall start.
    3.2 "Site" means the land. 2 cranes shall be provided by the Contractor.
    """
  expected = """
    DUTIES (2)

    [ ] D1  3.1
        The Employer shall pay. 14 days later, the Contractor shall start.
        Who:       Employer
        CHECK:     Holds another demand: "shall" (line 1)
        Source:    1:5 "The Employer shall pay. 14 days later, the Contractor shall start"

    [ ] D2  3.2
        2 cranes shall be provided by the Contractor.
        Who:       Contractor
        Source:    2:28 "2 cranes shall be provided by the Contractor"

    PROHIBITIONS (0)

    PERMISSIONS (0)

    2 entries, 1 to check.

    """
  expect_output(input, expected)
}

test "a pronoun, a double negative and a list without bullets are each flagged" with scenarios {
  input = """
    It shall be dry.

    4.1 No Tenderer shall:
    (a) not sign the form.
    4.2 The Contractor shall provide:
    A crane.
    A hoist.
    """
  expected = """
    DUTIES (2)

    [ ] D1  paragraph 1
        It shall be dry.
        Who:       UNCLEAR
        CHECK:     Unclear subject: the subject is a pronoun
        Source:    1:1 "It shall be dry"

    [ ] D2  4.2
        The Contractor shall provide: A crane.
        Who:       Contractor
        CHECK:     List without bullets: check the lines after the colon for more demands
        Source:    5:5 "The Contractor shall provide:"
                   6:1 "A crane"

    PROHIBITIONS (1)

    [ ] N1  4.1(a)
        No Tenderer shall not sign the form.
        Who:       Tenderer
        CHECK:     Double negative: it's listed as a prohibition, but may not be one
        Source:    3:5 "No Tenderer shall"
                   4:5 "not sign the form"

    PERMISSIONS (0)

    3 entries, 3 to check.

    """
  expect_output(input, expected)
}
