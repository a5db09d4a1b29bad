// These tests run the real main on a simulated machine, to try its formats and its bad input. Those
// in command/ use the same helpers, and have a file for each other subject.
import csv
import json
import server/scenarios { CommandResult, run_command, write_file }
import ./fixtures { obligation_words, parties }

pub fn with_tool(scene: fn()) {
  scenarios.run(
    main,
    autostart: false,
    files: [("parties", parties), ("words", obligation_words)],
    scene,
  )
}

pub const lists = "--parties parties --words words"

// The answer is the same whether or not the tender's last line ends.
pub fn expect_output(input: Str, expected: Str, options: Str = "") {
  ending = each("", "\n")
  with_tool(() => {
    expect run_command("- {lists} {options}", "{input}{ending}")
      == CommandResult { stdout: expected }
  })
}

pub fn refusal(message: Str) -> CommandResult {
  CommandResult { exit_code: 2, stderr: "obligations: {message}\n" }
}

pub const tender = """
  4 Site
  4.1 If asked, the Contractor shall not:
      (a) burn waste,
      unless it is timber.
  4.2 Skips must be covered.
  4.3 "Skip" means what may hold waste.
  """

test "the checklist has a section for each kind" with scenarios {
  expected = """
    DUTIES (1)

    [ ] D1  4.2 (Site)
        Skips must be covered.
        Who:       UNCLEAR
        CHECK:     Unclear subject: the sentence is passive, and doesn't say by whom
        Source:    5:5 "Skips must be covered"

    PROHIBITIONS (1)

    [ ] N1  4.1(a) (Site)
        If asked, the Contractor shall not burn waste, unless it is timber.
        Who:       Contractor
        Condition: If asked
        Exception: unless it is timber
        Source:    2:5 "If asked, the Contractor shall not"
                   3:9 "burn waste"
                   4:5 "unless it is timber"

    PERMISSIONS (0)

    PASSED OVER (1)

        6:1 "4.3 "Skip" means what may hold waste."
        Why: "may" is inside a definition

    2 entries, 1 to check.

    """
  with_tool(() => {
    write_file("tender", tender)
    expect run_command("tender {lists}") == CommandResult { stdout: expected }
    expect run_command("- {lists}", input: tender) == CommandResult { stdout: expected }
  })
}

test "CSV has a row for each entry, and no cell runs as a formula" with scenarios {
  with_tool(() => {
    output = run_command("- {lists} --format csv", input: "{tender}\n4.10 =1+1 shall run.").stdout
    rows = csv.rows(output, ',')
    expect rows.map(row => row[..3].join(" ")) == [
      "Id Kind Clause",
      "D1 duty clause 4.2",
      "D2 duty clause 4.10",
      "N1 prohibition clause 4.1(a)",
      " passed over ",
    ]
    expect rows[2][5] == "'=1+1 shall run."
    expect rows[3][3..] == [
      "Site",
      "Contractor",
      "If asked, the Contractor shall not burn waste, unless it is timber.",
      "If asked",
      "unless it is timber",
      "",
      "2:5 \"If asked, the Contractor shall not\"\n3:9 \"burn waste\"\n4:5 \"unless it is timber\"",
      "",
    ]
  })
}

test "CSV has a flag that an exception may also apply" with scenarios {
  input = "3.1 The Contractor shall:\n(a) dig; and\n(b) fill, unless told otherwise.\n"
  expected =
    "\u{feff}Id,Kind,Clause,Heading,Who,Statement,Conditions,Exceptions,Check,Source,Response\r\n"
      + `"D1","duty","clause 3.1(a)","","Contractor","The Contractor shall dig.","","",`
      + `"May also apply: ""unless told otherwise"" (line 3)","1:5 ""The Contractor shall""`
      + "\n"
      + `2:5 ""dig""",""`
      + "\r\n"
      + `"D2","duty","clause 3.1(b)","","Contractor","The Contractor shall fill, unless told otherwise.",`
      + `"","unless told otherwise","","1:5 ""The Contractor shall""`
      + "\n"
      + `3:5 ""fill, unless told otherwise""",""`
      + "\r\n"
  with_tool(() => {
    expect run_command("- {lists} --format csv", input) == CommandResult { stdout: expected }
  })
}

test "JSON has a list for each kind, and gives byte offsets" with scenarios {
  with_tool(() => {
    document = json.parse(run_command("- {lists} -f json", input: tender).stdout)
    entry = document.at("prohibitions").item(0)
    expect entry.at("id").text() == "N1" and entry.at("clause").text() == "4.1(a)"
    quotation = entry.at("source").item(1)
    expect tender[quotation.at("start").int()..quotation.at("end").int()] == "burn waste"
    expect document.at("duties").item(0).at("flags").item(0).at("concern").text()
      == "unclear_subject"
    expect document.at("passed_over").item(0).at("context").at("line").int() == 6
  })
}

test "JSON has every field, and counts columns in characters and offsets in bytes" with scenarios {
  input = """
    6 Café
    6.1 If asked, the Contractor shall not:
    (a) charge £5,
    except in June.
    6.2 "Day" means when it must open.
    """
  expected = """
    \{
      "duties": [],
      "prohibitions": [
        \{
          "id": "N1",
          "kind": "prohibition",
          "clause": "6.1(a)",
          "headings": [
            "Café"
          ],
          "parties": [
            "Contractor"
          ],
          "statement": "If asked, the Contractor shall not charge £5, except in June.",
          "conditions": [
            "If asked"
          ],
          "exceptions": [
            "except in June"
          ],
          "flags": [],
          "source": [
            \{
              "line": 2,
              "column": 5,
              "start": 12,
              "end": 46,
              "text": "If asked, the Contractor shall not"
            },
            \{
              "line": 3,
              "column": 5,
              "start": 52,
              "end": 62,
              "text": "charge £5"
            },
            \{
              "line": 4,
              "column": 1,
              "start": 64,
              "end": 78,
              "text": "except in June"
            }
          ]
        }
      ],
      "permissions": [],
      "passed_over": [
        \{
          "reason": "\\"must\\" is inside a definition",
          "context": \{
            "line": 5,
            "column": 1,
            "start": 80,
            "end": 114,
            "text": "6.2 \\"Day\\" means when it must open."
          }
        }
      ]
    }

    """
  expect_output(input, expected, "--format json")
}

test "an empty tender has an empty checklist" with scenarios {
  with_tool(() => {
    expect run_command("- {lists}", input: "").stdout.ends_with("0 entries, 0 to check.\n")
  })
}

test "a tender can't send escape codes to the terminal" with scenarios {
  with_tool(() => {
    output = run_command("- {lists}", input: "It shall \u{1b}[2J dig.").stdout
    expect output.contains("It shall \u{fffd}[2J dig.") and not output.contains("\u{1b}")
  })
}

test "bad input is refused, with the file's name" with scenarios {
  with_tool(() => {
    expect run_command("missing {lists}") == refusal(`"missing": no such file or folder`)
    expect run_command("-").exit_code == 2

    write_file("empty", "")
    expect run_command("- -p empty -w words") == refusal("empty: no parties are listed")
    expect run_command("- -p parties -w empty") == refusal("empty: no obligation words are listed")

    for contents in [concat(["caf", [u8(0xe9)]]), concat(["%PDF-1.4"]), concat(["I\u{0}t\u{0}"])] {
      write_file("other", contents)
      expect run_command("other {lists}")
        == refusal("other: this isn't plain text in UTF-8, so save it as that first")
    }
  })
}

test "a word that's listed with two meanings is refused" with scenarios {
  with_tool(() => {
    write_file("words", "duty: shall\npermission: may, Shall\n")
    expect run_command("- {lists}", "8.1 The Contractor shall dig.\n")
      == refusal(`words: line 2: "Shall" already has another meaning`)
  })
}
