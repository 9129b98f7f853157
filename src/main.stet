// The command. It prints the repaired listing on standard output, and a report on standard error.
import cli
import io
import system
import ./findings { Rules }
import ./listing
import ./lookalikes
import ./mend { Workbench }
import ./recipe
import ./report { Printer, Reporter }
import ./words { Mistake }

const exit_lines_to_check = 1
const exit_bad_input = 2
const exit_output_lost = 3

type Budget = Int where it >= 0

// Repairs misread characters in a scanned listing, by its line checksums and page totals.
data Options {
  recipe: cli.File,         // how the magazine worked out its checksums
  lookalikes: cli.File,     // the confusions that a repair may undo
  max_cost: Budget?,        // leave a line alone if its repair would cost more than N
  listing: cli.FileOrDash,  // the recognized text, or - for standard input
}

Options is cli.Cli {
  recipe as "-r --recipe", lookalikes as "-l --lookalikes", listing as "LISTING"
}

type ReportLost {}

fn main() -> u8 {
  options = cli.read<Options>("mend") catch e { return cli.report(e) }
  rules = read_rules(options) catch e { return complain(exit_bad_input, e.message) }
  input = io.reader_or_stdin(options.listing.path()).read_all() catch e {
    return complain(exit_bad_input, "{e}")
  }

  flagged = mend_listing(rules, input) catch e {
    return match e {
      io.Error(error) => complain(exit_output_lost, "the listing is incomplete: {error}")
      ReportLost(_) => exit_output_lost  // There's nowhere left to say so.
    }
  }

  if flagged > 0 { exit_lines_to_check } else { 0 }
}

fn read_rules(options: Options) -> Rules {
  Rules {
    recipe: read_with(options.recipe, text => recipe.parse(text)),
    lookalikes: read_with(options.lookalikes, text => lookalikes.parse(text)),
    max_cost: options.max_cost,
  }
}

fn read_with<T: Owned>(file: cli.File, parse: fn(Str) -> T fails Mistake) -> T {
  text = io.read_text(file.path()) catch e { fail Mistake { message: "{e}" } }
  parse(text) catch mistake { fail Mistake { message: "{file.text()}: {mistake.message}" } }
}

// Returns how many lines need a human eye.
fn mend_listing(rules: Rules, input: [u8]) -> Int {
  var bench = Workbench(rules), reporter = Reporter(rules), printer = Printer(rules)
  listing.each_page(input, (lines, first_number) => {
    page = mend.mend_page(rules, edit bench, lines)
    io.write_stdout(page.output)
    reporter.add_page(lines, first_number, page.verdicts, page.total, bench.repairs)
    printer.print(reporter.finish(), write_report)
  })

  write_report(printer.tally.summary())
  printer.tally.flagged
}

fn write_report(text: [u8]) {
  if Stderr.write(text) is not :done { fail ReportLost {} }
}

fn complain(exit_code: u8, message: Str) -> u8 {
  io.report(exit_code, "mend: {system.unquoted_line(message)}")
}
