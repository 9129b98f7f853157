// The command. It prints the repaired listing on standard output, and a report on standard error.
import cli
import cores
import io
import system
import ./batch { Batch, Batches, MendedBatch, Mender }
import ./findings { Rules }
import ./lookalikes
import ./recipe
import ./report { Printer }
import ./words { Mistake }

const exit_lines_to_check = 1
const exit_bad_input = 2
const exit_output_lost = 3

type NonNegative = Int where it >= 0

// Repairs misread characters in a scanned listing, by its line checksums and page totals.
data Options {
  recipe: cli.File,      // how the magazine worked out its checksums
  lookalikes: cli.File,  // the confusions that a repair may undo
  // leave a line alone if its repair would cost more than N, which by default is ten times the
  // table's cheapest cost, or its dearest cost if that's more
  max_cost: NonNegative?,
  // if a page misses its total or the total can't be read, let the total choose readings that cost
  // up to N more than the cheapest, over the whole page
  slack: NonNegative = 0,
  // leave out each line that contains TEXT, such as a running head, unless it's a total, agrees
  // with its checksum, or has [ok] or a lone carriage return in it
  headings: List<cli.AnyText>,
  listing: cli.FileOrDash,  // the recognized text, or - for standard input
}

Options is cli.Cli {
  recipe as "-r --recipe",
  lookalikes as "-l --lookalikes",
  headings as "--heading TEXT",
  listing as "LISTING"
}

type ReportLost {}
type ListingLost { error: io.Error }

// Keeps each core's tables between its batches.
locked port Menders = Spares { borrow, give_back }

type Spares { menders: List<Box<Mender>> = [] }

fn Spares.borrow(edit self) -> Box<Mender>? { @menders.pop() }

fn Spares.give_back(edit self, take mender: Box<Mender>) { @menders.push(mender) }

fn main() -> u8 {
  // Apart from --help, it exits with 0 only if the mending finished with no line to check.
  claim if result == 0 {
    after read_rules(_) returned _ { mend_listing returned 0 }
  }

  // A read that fails gives exit code 2.
  claim result == 2 or mend_listing never failed io.Error

  options = cli.read<Options>("mend") catch e { return cli.report(e) }
  rules = read_rules(options) catch e { return complain(exit_bad_input, e.message) }
  flagged = mend_listing(rules, io.reader_or_stdin(options.listing.path())) catch e {
    return match e {
      io.Error(error) => complain(exit_bad_input, "{error}")
      ListingLost(lost) => complain(exit_output_lost, "the listing is incomplete: {lost.error}")
      ReportLost(_) => exit_output_lost  // There's nowhere left to say so.
    }
  }

  if flagged == 0 { 0 } else { exit_lines_to_check }
}

fn read_rules(options: Options) -> Rules {
  if options.headings.any(heading => heading.text().is_blank()) {
    fail Mistake { message: "--heading can't be empty or only white space" }
  }

  headings = options.headings.map(heading => system.raw_name_bytes(heading.text()))
  magazine = read_with(options.recipe, text => recipe.parse(text))
  confusions = read_with(options.lookalikes, text => lookalikes.parse(text))
  if options.slack > 0 and magazine.page is none {
    fail Mistake {
      message: "{options.recipe.text()}: there's no page checksum, which --slack needs",
    }
  }

  if options.slack > 0 and magazine.has_weak_total() {
    why = "wrong repairs often meet a total that's a plain sum, or that's worked out like the line "
      + "checksum"
    fail Mistake {
      message: "{options.recipe.text()}: --slack can't use a weak page checksum, since {why}",
    }
  }

  max_cost = options.max_cost else confusions.default_limit()
  Rules { recipe: magazine, lookalikes: confusions, max_cost, slack: options.slack, headings }
}

fn read_with<T: Owned>(file: cli.File, parse: fn(Str) -> T fails Mistake) -> T {
  text = io.read_text(file.path()) catch e { fail Mistake { message: "{e}" } }
  parse(text) catch mistake { fail Mistake { message: "{file.text()}: {mistake.message}" } }
}

// Returns how many lines need a human eye.
fn mend_listing(rules: Rules, take reader: io.Reader) -> Int {
  claim never uses Stdout except [print_batch]

  var batches = Batches(reader)
  if not batches.has_several() { cores.at_most(1) }
  with Menders = Spares {} {
    (printer, _) = cores.fold_stream(
      batches,
      Batches.next,
      :in_order,
      Printer(),
      pages => mend_batch(rules, pages),
      (edit printer, take mended) => print_batch(edit printer, mended),
    )

    write_report(printer.tally.summary())
    printer.tally.flagged
  }
}

fn mend_batch(rules: Rules, pages: Batch) -> MendedBatch {
  claim result.is_mended_from(rules, pages)

  var mender = Menders.borrow() else Box.of(Mender(rules))
  mended = mender.mend(rules, pages)
  Menders.give_back(mender)
  mended
}

fn print_batch(edit printer: Printer, take mended: MendedBatch) {
  claim if succeeds { io.printed() == (old mended).output }
  claim if succeeds {
    printer.tally.flagged == old printer.tally.flagged + (old mended).report.flagged.size
  }

  io.write_stdout(mended.output) catch error { fail ListingLost { error } }
  printer.print(mended.report, write_report)
}

fn write_report(text: [u8]) {
  if Stderr.write(text) is not :done { fail ReportLost {} }
}

fn complain(exit_code: u8, message: Str) -> u8 {
  io.report(exit_code, "mend: {system.unquoted_line(message)}")
}
