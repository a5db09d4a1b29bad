// The command: reads a tender and two lists, and prints the tender's checklist.
import cli
import io
import system
import ./checklist { Checklist, extract }
import ./report
import ./revision { carry_over, leave_out }
import ./selection { Selection }
import ./sheet { Sheet }
import ./vocabulary { Vocabulary }

// Lists a tender's duties, prohibitions and permissions, each as a statement that stands alone.
data Options {
  tender: cli.FileOrDash,         // plain text or Markdown, or - for standard input
  parties: cli.File,              // a line for each party, as in "Tenderer: Bidder"
  words: cli.File,                // the obligation words, in lines such as "duty: shall, must"
  format: report.Format = :text,  // text to read, csv for a spreadsheet, or json
  previous: cli.File?,            // an earlier CSV checklist, whose responses are carried over
  only: List<Text>,               // a party whose demands are shown, leaving out the others'
} where previous is none or format is :csv, "--previous needs --format csv"

Options is cli.Cli {
  tender as "TENDER",
  parties as "-p --parties FILE",
  words as "-w --words FILE",
  format as "-f --format",
  previous as "--previous FILE",
  only as "--only NAME"
}

// Each holds the message for the user.
type Failure = bad_input(Text) | write_failed(Text)

fn read_text(path: Path?, name: Str, expected: Str = "plain text") -> Text {
  bytes = io.reader_or_stdin(path).read_all() catch e { fail Failure.bad_input("{e}") }

  // These can happen to be valid UTF-8, and would then seem to demand nothing.
  is_document = bytes.has(0) or bytes.starts_with("%PDF-") or bytes.starts_with(`{\rtf`)
  if not is_document and bytes.into_text() is some(text) { return text }
  fail Failure.bad_input("{name}: this isn't {expected} in UTF-8, so save it as that first")
}

fn read_vocabulary(options: Options) -> Vocabulary {
  parties = read_text(options.parties.path(), options.parties.text())
  words = read_text(options.words.path(), options.words.text())
  var vocabulary = Vocabulary.new()
  vocabulary.add_parties(parties) catch e {
    fail Failure.bad_input("{options.parties.text()}: {e.message()}")
  }

  vocabulary.add_words(words) catch e {
    fail Failure.bad_input("{options.words.text()}: {e.message()}")
  }

  vocabulary
}

fn read_selection(options: Options, vocabulary: Vocabulary) -> Selection {
  Selection.of(options.only, vocabulary) catch e {
    fail Failure.bad_input("--only: \"{e.name}\" isn't listed in {options.parties.text()}")
  }
}

fn read_earlier(file: cli.File) -> Sheet {
  text = read_text(file.path(), file.text(), expected: "CSV")
  sheet.read(text) catch e { fail Failure.bad_input("{file.text()}: {e.message()}") }
}

// Today's rows are read from the plain CSV, so they're in the same form as the earlier ones. All of
// them are paired, or one that's left out would seem to have been withdrawn.
fn revised_csv(checklist: Checklist, earlier: Sheet, selection: Selection) -> Text {
  today = sheet.read(report.write(checklist, :csv)) catch e { panic("our own CSV: {e.message()}") }
  sheet.write(leave_out(carry_over(earlier, today.rows), report.left_out_ids(checklist, selection)))
}

fn run(options: Options) {
  // What's printed is the checklist that `extract` made, for the parties named, and nothing else.
  claim if succeeds and options.previous is none {
    any extract(_, vocabulary) returned checklist {
      io.printed()
        == report.write(checklist, options.format, Selection.of(options.only, vocabulary)).bytes
    }
  }

  // With an earlier checklist, it's that one with the responses carried over.
  claim if succeeds and options.previous is not none {
    any extract(_, vocabulary) returned checklist {
      any read_earlier(_) returned earlier {
        io.printed()
          == revised_csv(checklist, earlier, Selection.of(options.only, vocabulary)).bytes
      }
    }
  }

  vocabulary = read_vocabulary(options)
  selection = read_selection(options, vocabulary)
  checklist = extract(read_text(options.tender.path(), options.tender.text()), vocabulary)
  output = match options.previous {
    some(file) => revised_csv(checklist, read_earlier(file), selection)
    none => report.write(checklist, options.format, selection)
  }

  io.with_stdout(add => add(output)) catch e {
    fail Failure.write_failed("the output is incomplete: {e.text()}")
  }
}

fn report_error(exit_code: u8, message: Str) -> u8 {
  io.report(exit_code, "obligations: {system.unquoted_line(message)}")
}

fn main() -> u8 {
  options = cli.read<Options>("obligations") catch e { return cli.report(e) }
  run(options) catch failure {
    return match failure {
      :bad_input(message) => report_error(2, message)
      :write_failed(message) => report_error(3, message)
    }
  }

  0
}
