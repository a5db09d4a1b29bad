// These tests run the real main on a simulated machine.
import server/scenarios { CommandResult, run_command, write_file }
import ./fixtures { obligation_words, parties }

fn with_tool(scene: fn()) {
  scenarios.run(
    main,
    autostart: false,
    files: [("parties", parties), ("words", obligation_words)],
    scene,
  )
}

const lists = "--parties parties --words words"

const tender = """
  4 Site
  4.1 If asked, the Contractor shall not:
      (a) burn waste,
      unless it is timber.
  4.2 Skips must be covered.
  4.3 "Skip" means what may hold waste.
  """

test "the checklist has a section for each kind" with scenarios {
  expected = """
    DUTIES (1)

    [ ] D1  4.2 (Site)
        Skips must be covered.
        Who:       UNCLEAR
        CHECK:     Unclear subject: the sentence is passive, and doesn't say by whom
        Source:    5:5 "Skips must be covered"

    PROHIBITIONS (1)

    [ ] N1  4.1(a) (Site)
        If asked, the Contractor shall not burn waste, unless it is timber.
        Who:       Contractor
        Condition: If asked
        Exception: unless it is timber
        Source:    2:5 "If asked, the Contractor shall not"
                   3:9 "burn waste"
                   4:5 "unless it is timber"

    PERMISSIONS (0)

    PASSED OVER (1)

        6:1 "4.3 "Skip" means what may hold waste."
        Why: "may" is inside a definition

    2 entries, 1 to check.

    """
  with_tool(() => {
    write_file("tender", tender)
    expect run_command("tender {lists}") == CommandResult { stdout: expected }
    expect run_command("- {lists}", input: tender) == CommandResult { stdout: expected }
  })
}

test "an empty tender has an empty checklist" with scenarios {
  with_tool(() => {
    expect run_command("- {lists}", input: "").stdout.ends_with("0 entries, 0 to check.\n")
  })
}

test "a tender can't send escape codes to the terminal" with scenarios {
  with_tool(() => {
    output = run_command("- {lists}", input: "It shall \u{1b}[2J dig.").stdout
    expect output.contains("It shall \u{fffd}[2J dig.") and not output.contains("\u{1b}")
  })
}

fn refusal(message: Str) -> CommandResult {
  CommandResult { exit_code: 2, stderr: "obligations: {message}\n" }
}

test "bad input is refused, with the file's name" with scenarios {
  with_tool(() => {
    expect run_command("missing {lists}") == refusal(`"missing": no such file or folder`)
    expect run_command("-").exit_code == 2

    write_file("empty", "")
    expect run_command("- -p empty -w words") == refusal("empty: no parties are listed")
    expect run_command("- -p parties -w empty") == refusal("empty: no obligation words are listed")

    for contents in [concat(["caf", [u8(0xe9)]]), concat(["%PDF-1.4"]), concat(["I\u{0}t\u{0}"])] {
      write_file("other", contents)
      expect run_command("other {lists}")
        == refusal("other: this isn't plain text in UTF-8, so save it as that first")
    }
  })
}
