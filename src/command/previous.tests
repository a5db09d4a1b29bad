// The whole command, with --previous.
import server/scenarios { CommandResult, run_command, write_file }
import ../main { lists, refusal, tender, with_tool }

// Ends each row with CR LF, but not the lines inside a quoted cell.
pub fn csv_file(rows: Str) -> Text {
  var pieces = "{rows}\n".split('"').map(piece => "{piece}")
  for at in 0..pieces.size by 2 { pieces[at] = pieces[at].replace("\n", "\r\n") }
  pieces.join("\"")
}

const revise = "- {lists} --format csv --previous earlier.csv"

pub fn expect_revision(earlier: Str, input: Str, expected: Str, options: Str = "") {
  mark = each("", "\u{feff}")
  with_tool(() => {
    write_file("earlier.csv", "{mark}{csv_file(earlier)}")
    expect run_command("{revise} {options}", "{input}\n")
      == CommandResult { stdout: "\u{feff}{csv_file(expected)}" }
  })
}

test "responses follow their demands when clauses are renumbered" with scenarios {
  earlier = """
    Id,Kind,Clause,Heading,Who,Statement,Conditions,Exceptions,Check,Source,Response
    D1,duty,clause 1.1,,Contractor,The Contractor shall fence the site.,,,,"1:5 ""The Contractor shall fence the site""",Mesh panels
    D2,duty,clause 1.2,,Contractor,The Contractor shall sweep the road.,,,,"2:5 ""The Contractor shall sweep the road""",Daily
    D3,duty,clause 1.3,,Contractor,The Contractor shall post a guard.,,,,"3:5 ""The Contractor shall post a guard""",Nights only
    N1,prohibition,clause 1.4,,Contractor,The Contractor shall not burn waste.,,,,"4:5 ""The Contractor shall not burn waste""",Agreed
    P1,permission,clause 1.5,,Contractor,The Contractor may use the yard.,,,,"5:5 ""The Contractor may use the yard""",Not needed
    """
  input = """
    1.1 The Contractor shall fence the site.
    1.2 The Contractor shall wash all wheels.
    1.3 The Contractor shall sweep the road.
    1.4 The Contractor shall post a guard.
    1.5 The Contractor shall not burn waste.
    """
  expected = """
    Id,Kind,Clause,Heading,Who,Statement,Conditions,Exceptions,Check,Source,Response,Change,Earlier clause,Earlier statement,Earlier response
    D1,duty,clause 1.1,,Contractor,The Contractor shall fence the site.,,,,"1:5 ""The Contractor shall fence the site""",Mesh panels,unchanged,,,
    D2,duty,clause 1.2,,Contractor,The Contractor shall wash all wheels.,,,,"2:5 ""The Contractor shall wash all wheels""",,new,,,
    D3,duty,clause 1.3,,Contractor,The Contractor shall sweep the road.,,,,"3:5 ""The Contractor shall sweep the road""",Daily,moved,clause 1.2,,
    D4,duty,clause 1.4,,Contractor,The Contractor shall post a guard.,,,,"4:5 ""The Contractor shall post a guard""",Nights only,moved,clause 1.3,,
    N1,prohibition,clause 1.5,,Contractor,The Contractor shall not burn waste.,,,,"5:5 ""The Contractor shall not burn waste""",Agreed,moved,clause 1.4,,
    ,permission,clause 1.5,,Contractor,The Contractor may use the yard.,,,,"5:5 ""The Contractor may use the yard""",Not needed,withdrawn,,,
    """
  expect_revision(earlier, input, expected)
}

test "a change to a lead-in, to closing words or to the kind sets the response aside"
    with scenarios {
  earlier = """
    Id,Kind,Clause,Heading,Who,Statement,Conditions,Exceptions,Check,Source,Response
    "D1","duty","clause 1.1(a)","","Contractor","The Contractor shall, within 14 days, fence the site.","","","","1:5 ""The Contractor shall, within 14 days""
    2:5 ""fence the site""","Week 2"
    "D2","duty","clause 1.1(b)","","Contractor","The Contractor shall, within 14 days, submit a programme.","","","","1:5 ""The Contractor shall, within 14 days""
    3:5 ""submit a programme""",""
    "D3","duty","clause 1.2(a)","","Contractor","The Contractor shall sweep the road, except on Sundays.","","except on Sundays","","4:5 ""The Contractor shall""
    5:5 ""sweep the road""
    7:1 ""except on Sundays""","Six days"
    "D4","duty","clause 1.2(b)","","Contractor","The Contractor shall post a guard, except on Sundays.","","except on Sundays","","4:5 ""The Contractor shall""
    6:5 ""post a guard""
    7:1 ""except on Sundays""","Priced"
    P1,permission,clause 1.3,,Contractor,The Contractor may use the yard.,,,,"8:5 ""The Contractor may use the yard""",For storage
    """
  input = """
    1.1 The Contractor shall, within 7 days:
    (a) fence the site; and
    (b) submit a programme.
    1.2 The Contractor shall:
    (a) sweep the road; and
    (b) post a guard.
    1.3 The Contractor may not use the yard.
    """
  expected = """
    Id,Kind,Clause,Heading,Who,Statement,Conditions,Exceptions,Check,Source,Response,Change,Earlier clause,Earlier statement,Earlier response
    "D1","duty","clause 1.1(a)","","Contractor","The Contractor shall, within 7 days, fence the site.","","","","1:5 ""The Contractor shall, within 7 days""
    2:5 ""fence the site""","","changed","clause 1.1(a)","The Contractor shall, within 14 days, fence the site.","Week 2"
    "D2","duty","clause 1.1(b)","","Contractor","The Contractor shall, within 7 days, submit a programme.","","","","1:5 ""The Contractor shall, within 7 days""
    3:5 ""submit a programme""","","changed","clause 1.1(b)","The Contractor shall, within 14 days, submit a programme.",""
    "D3","duty","clause 1.2(a)","","Contractor","The Contractor shall sweep the road.","","","","4:5 ""The Contractor shall""
    5:5 ""sweep the road""","","changed","clause 1.2(a)","The Contractor shall sweep the road, except on Sundays.","Six days"
    "D4","duty","clause 1.2(b)","","Contractor","The Contractor shall post a guard.","","","","4:5 ""The Contractor shall""
    6:5 ""post a guard""","","changed","clause 1.2(b)","The Contractor shall post a guard, except on Sundays.","Priced"
    N1,prohibition,clause 1.3,,Contractor,The Contractor may not use the yard.,,,,"7:5 ""The Contractor may not use the yard""",,changed,clause 1.3,The Contractor may use the yard.,For storage
    """
  expect_revision(earlier, input, expected)
}

test "a change to a flag's words sets the response aside, but a change of line doesn't"
    with scenarios {
  earlier = """
    Id,Kind,Clause,Heading,Who,Statement,Conditions,Exceptions,Check,Source,Response
    "D1","duty","clause 1.1(a)","","Contractor","The Contractor shall sweep the road.","","","May also apply: ""except on Sundays"" (line 3)","1:5 ""The Contractor shall""
    2:5 ""sweep the road""","Six days"
    "D2","duty","clause 1.1(b)","","Contractor","The Contractor shall post a guard, except on Sundays.","","except on Sundays","","1:5 ""The Contractor shall""
    3:5 ""post a guard, except on Sundays""","Priced"
    "D3","duty","clause 1.2(a)","","Contractor","The Contractor shall dig the trench.","","","May also apply: ""unless it rains"" (line 6)","4:5 ""The Contractor shall""
    5:5 ""dig the trench""","By hand"
    "D4","duty","clause 1.2(b)","","Contractor","The Contractor shall lay the pipe, unless it rains.","","unless it rains","","4:5 ""The Contractor shall""
    6:5 ""lay the pipe, unless it rains""","Agreed"
    "","passed over","","","","","","","""must"" is inside a definition","7:1 ""1.3 ""Site"" means where the Contractor must work.""","No action"
    """
  input = """


    1.1 The Contractor shall:
    (a) sweep the road; and
    (b) post a guard, except in August.
    1.2 The Contractor shall:
    (a) dig the
        trench; and
    (b) lay the pipe, unless it rains.
    1.3 "Site" means where the Contractor must work.
    """
  expected = """
    Id,Kind,Clause,Heading,Who,Statement,Conditions,Exceptions,Check,Source,Response,Change,Earlier clause,Earlier statement,Earlier response
    "D1","duty","clause 1.1(a)","","Contractor","The Contractor shall sweep the road.","","","May also apply: ""except in August"" (line 5)","3:5 ""The Contractor shall""
    4:5 ""sweep the road""","","changed","clause 1.1(a)","The Contractor shall sweep the road.","Six days"
    "D2","duty","clause 1.1(b)","","Contractor","The Contractor shall post a guard, except in August.","","except in August","","3:5 ""The Contractor shall""
    5:5 ""post a guard, except in August""","","changed","clause 1.1(b)","The Contractor shall post a guard, except on Sundays.","Priced"
    "D3","duty","clause 1.2(a)","","Contractor","The Contractor shall dig the trench.","","","May also apply: ""unless it rains"" (line 9)","6:5 ""The Contractor shall""
    7:5 ""dig the""
    8:5 ""trench""","By hand","unchanged","","",""
    "D4","duty","clause 1.2(b)","","Contractor","The Contractor shall lay the pipe, unless it rains.","","unless it rains","","6:5 ""The Contractor shall""
    9:5 ""lay the pipe, unless it rains""","Agreed","unchanged","","",""
    "","passed over","","","","","","","""must"" is inside a definition","10:1 ""1.3 ""Site"" means where the Contractor must work.""","No action","unchanged","","",""
    """
  expect_revision(earlier, input, expected)
}

test "a list's or that becomes and sets the response aside, and so does the reverse"
    with scenarios {
  earlier = """
    Id,Kind,Clause,Heading,Who,Statement,Conditions,Exceptions,Check,Source,Response
    "D1","duty","clause 6.1(a)","","Tenderer","The Tenderer shall submit a bond.","","","May be an alternative: its list offers a choice, so one item may be enough","1:5 ""The Tenderer shall submit""
    2:9 ""a bond""","Enclosed"
    "D2","duty","clause 6.1(b)","","Tenderer","The Tenderer shall submit a guarantee.","","","May be an alternative: its list offers a choice, so one item may be enough","1:5 ""The Tenderer shall submit""
    3:9 ""a guarantee""","Not needed"
    "D3","duty","clause 6.2(a)","","Tenderer","The Tenderer shall name a bank.","","","","4:5 ""The Tenderer shall name""
    5:9 ""a bank""","Named"
    "D4","duty","clause 6.2(b)","","Tenderer","The Tenderer shall name an auditor.","","","","4:5 ""The Tenderer shall name""
    6:9 ""an auditor""","Also named"
    """
  input = """
    6.1 The Tenderer shall submit:
        (a) a bond; and
        (b) a guarantee.
    6.2 The Tenderer shall name:
        (a) a bank; or
        (b) an auditor.
    """
  expected = """
    Id,Kind,Clause,Heading,Who,Statement,Conditions,Exceptions,Check,Source,Response,Change,Earlier clause,Earlier statement,Earlier response
    "D1","duty","clause 6.1(a)","","Tenderer","The Tenderer shall submit a bond.","","","","1:5 ""The Tenderer shall submit""
    2:9 ""a bond""","","changed","clause 6.1(a)","The Tenderer shall submit a bond.","Enclosed"
    "D2","duty","clause 6.1(b)","","Tenderer","The Tenderer shall submit a guarantee.","","","","1:5 ""The Tenderer shall submit""
    3:9 ""a guarantee""","","changed","clause 6.1(b)","The Tenderer shall submit a guarantee.","Not needed"
    "D3","duty","clause 6.2(a)","","Tenderer","The Tenderer shall name a bank.","","","May be an alternative: its list offers a choice, so one item may be enough","4:5 ""The Tenderer shall name""
    5:9 ""a bank""","","changed","clause 6.2(a)","The Tenderer shall name a bank.","Named"
    "D4","duty","clause 6.2(b)","","Tenderer","The Tenderer shall name an auditor.","","","May be an alternative: its list offers a choice, so one item may be enough","4:5 ""The Tenderer shall name""
    6:9 ""an auditor""","","changed","clause 6.2(b)","The Tenderer shall name an auditor.","Also named"
    """
  expect_revision(earlier, input, expected)
}

test "a heading tells twins apart, and twins that nothing tells apart are withdrawn"
    with scenarios {
  earlier = """
    Id,Kind,Clause,Heading,Who,Statement,Conditions,Exceptions,Check,Source,Response
    D1,duty,clause 1.1,North yard,Contractor,The Contractor shall provide a crane.,,,,"3:5 ""The Contractor shall provide a crane""",50 tonnes
    D2,duty,clause 2.1,South yard,Contractor,The Contractor shall provide a crane.,,,,"7:5 ""The Contractor shall provide a crane""",20 tonnes
    D3,duty,clause 3.1,Office,Contractor,The Contractor shall lock the gate.,,,,"11:5 ""The Contractor shall lock the gate""",Padlock
    D4,duty,clause 3.2,Office,Contractor,The Contractor shall lock the gate.,,,,"12:5 ""The Contractor shall lock the gate""",Keypad
    """
  input = """
    # South yard

    1.1 The Contractor shall provide a crane.

    # North yard

    2.1 The Contractor shall provide a crane.

    # Office

    4.1 The Contractor shall lock the gate.
    """
  expected = """
    Id,Kind,Clause,Heading,Who,Statement,Conditions,Exceptions,Check,Source,Response,Change,Earlier clause,Earlier statement,Earlier response
    D1,duty,clause 1.1,South yard,Contractor,The Contractor shall provide a crane.,,,,"3:5 ""The Contractor shall provide a crane""",20 tonnes,moved,clause 2.1,,
    D2,duty,clause 2.1,North yard,Contractor,The Contractor shall provide a crane.,,,,"7:5 ""The Contractor shall provide a crane""",50 tonnes,moved,clause 1.1,,
    D3,duty,clause 4.1,Office,Contractor,The Contractor shall lock the gate.,,,,"11:5 ""The Contractor shall lock the gate""",,new,,,
    ,duty,clause 3.1,Office,Contractor,The Contractor shall lock the gate.,,,,"11:5 ""The Contractor shall lock the gate""",Padlock,withdrawn,,,
    ,duty,clause 3.2,Office,Contractor,The Contractor shall lock the gate.,,,,"12:5 ""The Contractor shall lock the gate""",Keypad,withdrawn,,,
    """
  expect_revision(earlier, input, expected)
}

test "the output serves as the next revision's earlier file" with scenarios {
  earlier = """
    Id,Kind,Clause,Heading,Who,Statement,Conditions,Exceptions,Check,Source,Response,Change,Earlier clause,Earlier statement,Earlier response
    D1,duty,clause 1.1,,Contractor,The Contractor shall dig 2 pits.,,,,"1:5 ""The Contractor shall dig 2 pits""",,changed,clause 1.1,The Contractor shall dig 1 pit.,One day
    D2,duty,clause 1.2,,Contractor,The Contractor shall lay 20 pipes.,,,,"2:5 ""The Contractor shall lay 20 pipes""",,changed,clause 1.2,The Contractor shall lay 10 pipes.,Two days
    D3,duty,clause 1.3,,Contractor,The Contractor shall plant 5 trees.,,,,"3:5 ""The Contractor shall plant 5 trees""",Five oaks,changed,clause 1.3,The Contractor shall plant 3 trees.,Three oaks
    D4,duty,clause 1.4,,Contractor,The Contractor shall sweep the road.,,,,"4:5 ""The Contractor shall sweep the road""",Daily,moved,clause 1.6,,
    ,duty,clause 1.5,,Contractor,The Contractor shall post a guard.,,,,"5:5 ""The Contractor shall post a guard""",Nights only,withdrawn,,,
    """
  input = """
    1.1 The Contractor shall dig 2 pits.
    1.2 The Contractor shall lay 30 pipes.
    1.3 The Contractor shall plant 5 trees.
    1.4 The Contractor shall sweep the road.
    1.5 The Contractor shall post a guard.
    """
  expected = """
    Id,Kind,Clause,Heading,Who,Statement,Conditions,Exceptions,Check,Source,Response,Change,Earlier clause,Earlier statement,Earlier response
    D1,duty,clause 1.1,,Contractor,The Contractor shall dig 2 pits.,,,,"1:5 ""The Contractor shall dig 2 pits""",,changed,clause 1.1,The Contractor shall dig 1 pit.,One day
    D2,duty,clause 1.2,,Contractor,The Contractor shall lay 30 pipes.,,,,"2:5 ""The Contractor shall lay 30 pipes""",,changed,clause 1.2,The Contractor shall lay 10 pipes.,Two days
    D3,duty,clause 1.3,,Contractor,The Contractor shall plant 5 trees.,,,,"3:5 ""The Contractor shall plant 5 trees""",Five oaks,unchanged,,,
    D4,duty,clause 1.4,,Contractor,The Contractor shall sweep the road.,,,,"4:5 ""The Contractor shall sweep the road""",Daily,unchanged,,,
    D5,duty,clause 1.5,,Contractor,The Contractor shall post a guard.,,,,"5:5 ""The Contractor shall post a guard""",,new,,,
    ,duty,clause 1.5,,Contractor,The Contractor shall post a guard.,,,,"5:5 ""The Contractor shall post a guard""",Nights only,withdrawn,,,
    """
  expect_revision(earlier, input, expected)
}

test "our own columns, notes and line breaks survive sorting" with scenarios {
  earlier = """
    Owner,Response,Id,Kind,Clause,Heading,Who,Statement,Conditions,Exceptions,Check,Source
    Safety,'- see our waste plan,N1,prohibition,clause 1.3,,Contractor,The Contractor shall not burn waste.,,,,"3:5 ""The Contractor shall not burn waste"""
    ,,,,,,,,,,,
    Bid team,Asked on 4 March,,,,,,Ask about parking,,,,
    Plant,=B2,D2,duty,clause 1.2,,Contractor,The Contractor shall provide 1 crane.,,,,"2:5 ""The Contractor shall provide 1 crane"""
    Site,"Yes, ""Type A"" mesh.
    Gates cost £900.",D1,duty,clause 1.1,,us,The Contractor shall fence the site.,,,,"1:5 ""The Contractor shall fence the site"""
    """
  input = """
    1.1 The Contractor shall fence the site.
    1.2 The Contractor shall provide 2 cranes.
    1.3 The Contractor shall not burn waste.
    """
  expected = """
    Id,Kind,Clause,Heading,Who,Statement,Conditions,Exceptions,Check,Source,Response,Change,Earlier clause,Earlier statement,Earlier response,Owner
    "D1","duty","clause 1.1","","Contractor","The Contractor shall fence the site.","","","","1:5 ""The Contractor shall fence the site""","Yes, ""Type A"" mesh.
    Gates cost £900.","unchanged","","","","Site"
    "D2","duty","clause 1.2","","Contractor","The Contractor shall provide 2 cranes.","","","","2:5 ""The Contractor shall provide 2 cranes""","","changed","clause 1.2","The Contractor shall provide 1 crane.","'=B2","Plant"
    "N1","prohibition","clause 1.3","","Contractor","The Contractor shall not burn waste.","","","","3:5 ""The Contractor shall not burn waste""","'- see our waste plan","unchanged","","","","Safety"
    ,,,,,Ask about parking,,,,,Asked on 4 March,,,,,Bid team
    """
  expect_revision(earlier, input, expected)
}

test "a bad earlier file is refused, and nothing is printed" with scenarios {
  earlier = """
    Id,Kind,Clause,Heading,Who,Statement,Conditions,Exceptions,Check,Source,Answer
    D1,duty,clause 1.1,,Contractor,The Contractor shall fence the site.,,,,"1:5 ""The Contractor shall fence the site""",Mesh panels
    """
  input = "1.1 The Contractor shall fence the site.\n"
  with_tool(() => {
    expect run_command(revise, input) == refusal(`"earlier.csv": no such file or folder`)

    write_file("earlier.csv", csv_file(earlier))
    expect run_command(revise, input)
      == refusal("earlier.csv: the first row has no column named Response")

    write_file("earlier.csv", earlier.replace("Answer", "Response,Kind"))
    expect run_command(revise, input) == refusal("earlier.csv: more than one column is named Kind")

    write_file("earlier.csv", "")
    expect run_command(revise, input)
      == refusal("earlier.csv: this is empty, so it isn't a CSV checklist")

    write_file("earlier.csv", concat([earlier, [u8(0xa3)]]))
    expect run_command(revise, input)
      == refusal("earlier.csv: this isn't CSV in UTF-8, so save it as that first")
  })
}

test "--previous needs --format csv" with scenarios {
  format = each("", " --format text", " --format json")
  with_tool(() => {
    write_file("earlier.csv", run_command("- {lists} --format csv", input: tender).stdout)
    result = run_command("- {lists} --previous earlier.csv{format}", input: tender)
    expect result.exit_code == 2 and result.stdout == ""
    expect result.stderr.contains("--previous needs --format csv")
  })
}
