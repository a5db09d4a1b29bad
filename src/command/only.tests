// The whole command, with --only.
import server/scenarios { run_command }
import ../main { expect_output, lists, refusal, with_tool }
import ./previous { csv_file, expect_revision }

test "--only leaves out other parties' entries, and keeps the Ids" with scenarios {
  input = """
    1.1 The Employer shall give access.

    1.2 If the road is open, the Contractor shall:
        (a) sweep the footway; and
        (b) not use a breaker.

    1.3 The Engineer may inspect the works.
    """
  expected = """
    DUTIES (1)

    [ ] D2  1.2(a)
        If the road is open, the Contractor shall sweep the footway.
        Who:       Contractor
        Condition: If the road is open
        Source:    3:5 "If the road is open, the Contractor shall"
                   4:9 "sweep the footway"

    PROHIBITIONS (1)

    [ ] N1  1.2(b)
        If the road is open, the Contractor shall not use a breaker.
        Who:       Contractor
        Condition: If the road is open
        Source:    3:5 "If the road is open, the Contractor shall"
                   5:9 "not use a breaker"

    PERMISSIONS (0)

    2 entries, 0 to check, 2 left out.

    """
  expect_output(input, expected, "--only Contractor")
}

test "--only may be repeated, with any name in any case" with scenarios {
  input = """
    2.1 The Tenderer shall submit a programme.
    2.2 The Client shall pay the Contractor.
    2.3 The Employer and the Contractor shall meet weekly.
    2.4 The Main Contractor may use the yard.
    """
  expected = """
    DUTIES (2)

    [ ] D1  2.1
        The Tenderer shall submit a programme.
        Who:       Tenderer
        Source:    1:5 "The Tenderer shall submit a programme"

    [ ] D3  2.3
        The Employer and the Contractor shall meet weekly.
        Who:       Employer, Contractor
        Source:    3:5 "The Employer and the Contractor shall meet weekly"

    PROHIBITIONS (0)

    PERMISSIONS (1)

    [ ] P1  2.4
        The Main Contractor may use the yard.
        Who:       Contractor
        Source:    4:5 "The Main Contractor may use the yard"

    3 entries, 0 to check, 1 left out.

    """
  expect_output(input, expected, "--only bidder --only CONTRACTOR")
}

test "--only keeps unclear subjects, further demands and all that's passed over" with scenarios {
  input = """
    3.1 "Site" means the land that the Employer shall provide.
    3.2 The Engineer shall set out the works.
    3.3 Gates must be locked.
    3.4 The Employer shall give notice, in which case the Contractor shall start.
    """
  expected = """
    DUTIES (2)

    [ ] D2  3.3
        Gates must be locked.
        Who:       UNCLEAR
        CHECK:     Unclear subject: the sentence is passive, and doesn't say by whom
        Source:    3:5 "Gates must be locked"

    [ ] D3  3.4
        The Employer shall give notice, in which case the Contractor shall start.
        Who:       Employer
        CHECK:     Holds another demand: "shall" (line 4)
        Source:    4:5 "The Employer shall give notice, in which case the Contractor shall start"

    PROHIBITIONS (0)

    PERMISSIONS (0)

    PASSED OVER (1)

        1:6 "Site" means the land that the Employer shall provide."
        Why: "shall" is inside a definition

    2 entries, 2 to check, 1 left out.

    """
  expect_output(input, expected, "--only Contractor")
}

test "--only keeps a passive duty that another party only approves or guides" with scenarios {
  input = """
    3.1 Method statements shall be submitted for approval by the Engineer.
    3.2 The Contractor shall be guided by the Engineer.
    3.3 Samples shall be sent to the Engineer by the Contractor.
    3.4 Records shall be kept open to inspection by the Engineer.
    3.5 Tests shall be paid for by the Contractor.
    3.6 Water shall be supplied by the Employer.
    """
  expected = """
    DUTIES (5)

    [ ] D1  3.1
        Method statements shall be submitted for approval by the Engineer.
        Who:       UNCLEAR
        CHECK:     Unclear subject: the sentence is passive, and doesn't say by whom
        Source:    1:5 "Method statements shall be submitted for approval by the Engineer"

    [ ] D2  3.2
        The Contractor shall be guided by the Engineer.
        Who:       UNCLEAR
        CHECK:     Unclear subject: the duty falls on one party or another
        Source:    2:5 "The Contractor shall be guided by the Engineer"

    [ ] D3  3.3
        Samples shall be sent to the Engineer by the Contractor.
        Who:       Contractor
        Source:    3:5 "Samples shall be sent to the Engineer by the Contractor"

    [ ] D4  3.4
        Records shall be kept open to inspection by the Engineer.
        Who:       UNCLEAR
        CHECK:     Unclear subject: the sentence is passive, and doesn't say by whom
        Source:    4:5 "Records shall be kept open to inspection by the Engineer"

    [ ] D5  3.5
        Tests shall be paid for by the Contractor.
        Who:       Contractor
        Source:    5:5 "Tests shall be paid for by the Contractor"

    PROHIBITIONS (0)

    PERMISSIONS (0)

    5 entries, 3 to check, 1 left out.

    """
  expect_output(input, expected, "--only Contractor")
}

test "--only counts what's left out, even if nothing is" with scenarios {
  input = """
    4.1 The Contractor shall dig.
    """
  expected = """
    DUTIES (1)

    [ ] D1  4.1
        The Contractor shall dig.
        Who:       Contractor
        Source:    1:5 "The Contractor shall dig"

    PROHIBITIONS (0)

    PERMISSIONS (0)

    1 entry, 0 to check, 0 left out.

    """
  expect_output(input, expected, `--only "Main Contractor"`)
}

test "--only groups the digits of the number that's left out" with scenarios {
  input = "7.1 The Contractor shall dig.\n7.2 The Employer shall:" + "\n- pay".repeat(1000)
  expected = """
    DUTIES (1)

    [ ] D1  7.1
        The Contractor shall dig.
        Who:       Contractor
        Source:    1:5 "The Contractor shall dig"

    PROHIBITIONS (0)

    PERMISSIONS (0)

    1 entry, 0 to check, 1,000 left out.

    """
  expect_output(input, expected, "--only Contractor")
}

test "--only refuses a name that isn't listed, and prints nothing" with scenarios {
  with_tool(() => {
    expect run_command(
      "- {lists} --only Contractor --only Architect",
      "4.1 The Contractor shall dig.\n",
    ) == refusal(`--only: "Architect" isn't listed in parties`)
  })
}

test "--only adds no column to the CSV" with scenarios {
  input = """
    5.1 The Employer shall give access.
    5.2 The Contractor shall fence the site.
    5.3 The Engineer may inspect the works.
    5.4 The Contractor may use the yard.
    """
  expected = """
    Id,Kind,Clause,Heading,Who,Statement,Conditions,Exceptions,Check,Source,Response
    D2,duty,clause 5.2,,Contractor,The Contractor shall fence the site.,,,,"2:5 ""The Contractor shall fence the site""",
    P2,permission,clause 5.4,,Contractor,The Contractor may use the yard.,,,,"4:5 ""The Contractor may use the yard""",
    """
  expect_output(input, "\u{feff}{csv_file(expected)}", "--format csv --only Contractor")
}

test "rows that --only leaves out aren't marked withdrawn" with scenarios {
  earlier = """
    Id,Kind,Clause,Heading,Who,Statement,Conditions,Exceptions,Check,Source,Response
    D1,duty,clause 5.1,,Employer,The Employer shall give access.,,,,"1:5 ""The Employer shall give access""",
    D2,duty,clause 5.2,,Contractor,The Contractor shall fence the site.,,,,"2:5 ""The Contractor shall fence the site""",Heras panels
    P1,permission,clause 5.3,,Engineer,The Engineer may inspect the works.,,,,"3:5 ""The Engineer may inspect the works""",
    P2,permission,clause 5.4,,Contractor,The Contractor may use the yard.,,,,"4:5 ""The Contractor may use the yard""",Noted
    """
  input = """
    5.1 The Employer shall give access.
    5.2 The Employer shall supply water.
    5.3 The Contractor shall fence the site.
    5.4 The Engineer may inspect the works.
    5.5 The Contractor may use the yard.
    """
  expected = """
    Id,Kind,Clause,Heading,Who,Statement,Conditions,Exceptions,Check,Source,Response,Change,Earlier clause,Earlier statement,Earlier response
    D3,duty,clause 5.3,,Contractor,The Contractor shall fence the site.,,,,"3:5 ""The Contractor shall fence the site""",Heras panels,moved,clause 5.2,,
    P2,permission,clause 5.5,,Contractor,The Contractor may use the yard.,,,,"5:5 ""The Contractor may use the yard""",Noted,moved,clause 5.4,,
    """
  expect_revision(earlier, input, expected, "--only Contractor")
}

test "--only loses no response when our clause's number passes to another party" with scenarios {
  earlier = """
    Id,Kind,Clause,Heading,Who,Statement,Conditions,Exceptions,Check,Source,Response
    D2,duty,clause 5.2,,Contractor,The Contractor shall fence the site.,,,,"2:5 ""The Contractor shall fence the site""",Heras panels
    """
  input = """
    5.1 The Employer shall give access.
    5.2 The Employer shall fence the site.
    """
  expected = """
    Id,Kind,Clause,Heading,Who,Statement,Conditions,Exceptions,Check,Source,Response,Change,Earlier clause,Earlier statement,Earlier response
    D2,duty,clause 5.2,,Employer,The Employer shall fence the site.,,,,"2:5 ""The Employer shall fence the site""",,changed,clause 5.2,The Contractor shall fence the site.,Heras panels
    """
  expect_revision(earlier, input, expected, "--only Contractor")
}

test "--only keeps another party's row if it has anything in a column of our own" with scenarios {
  earlier = """
    Id,Kind,Clause,Heading,Who,Statement,Conditions,Exceptions,Check,Source,Response,Owner
    D1,duty,clause 1.1,,Employer,The Employer shall give access.,,,,"1:5 ""The Employer shall give access""",,Chase in June
    D2,duty,clause 1.3,,Contractor,The Contractor shall dig.,,,,"3:5 ""The Contractor shall dig""",,
    P1,permission,clause 1.2,,Engineer,The Engineer may inspect.,,,,"2:5 ""The Engineer may inspect""",,
    """
  input = """
    1.1 The Employer shall give access.
    1.2 The Engineer may inspect.
    1.3 The Contractor shall dig.
    """
  expected = """
    Id,Kind,Clause,Heading,Who,Statement,Conditions,Exceptions,Check,Source,Response,Change,Earlier clause,Earlier statement,Earlier response,Owner
    D1,duty,clause 1.1,,Employer,The Employer shall give access.,,,,"1:5 ""The Employer shall give access""",,unchanged,,,,Chase in June
    D2,duty,clause 1.3,,Contractor,The Contractor shall dig.,,,,"3:5 ""The Contractor shall dig""",,unchanged,,,,
    """
  expect_revision(earlier, input, expected, "--only Contractor")
}
