// The tests in this folder run the real main on a simulated machine, with a file for each subject.
// A test picks its recipe and table by `with_tool`, and runs the command by `run_on`. A helper that
// only one subject needs is in that subject's file, above its first use.
import server/scenarios { CommandResult, run_command }
import /src/main as program
import /src/samples { sample_recipe }

// What's in the files named "recipe" and "table". A test can change them midway by `write_file`.
pub data Files { recipe: Text = sample_recipe, lookalikes: Text = "O 0\nB 8\nrn m 2\n- _" }

// Checksums that are easy to work out by hand.
pub const sample = Files {}

pub const monthly_line = `line sum modulus 251 multiplier 3 ignore " "`
pub const monthly_page = `page crc bits 16 polynomial 0x1021 ignore " "`

// The example's recipe. Most of these rows go both ways, so wrong repairs are cheap.
pub const monthly = Files {
  recipe: "{monthly_line}\n{monthly_page}",
  lookalikes: "O 0\n0 O\nl 1\nB 8\n8 B\nS 5\n5 S\n",
}

// The same recipe, with rows that change a line's length.
pub const resizing = Files { ..monthly, lookalikes: "O 0\nB 8\nl 1\nrn m\n\"\" . 4" }

pub fn monthly_with(page: Str) -> Files { Files { ..monthly, recipe: "{monthly_line}\n{page}" } }

pub fn with_tool(files: Files, scene: fn()) {
  scenarios.run(
    program.main,
    autostart: false,
    files: [("recipe", files.recipe), ("table", files.lookalikes)],
    scene,
  )
}

// The scan is standard input, which is the listing unless a file is named.
pub fn run_on(scan: Str = "", options: Str = "", listing: Str = "-") -> CommandResult {
  run_command("-r recipe -l table {options} {listing}", input: scan)
}

pub fn refusal(message: Str) -> CommandResult {
  CommandResult { exit_code: 2, stderr: "mend: {message}\n" }
}

// The report's entry for a listing of this many lines that ends without a total.
pub fn no_total(line_count: Int) -> Text {
  "line {line_count + 1}: CHECK: the last page has no total\n"
}

// A listing of this many pages, each of 1,000 bytes with one misreading, and what's printed for it
// under `sample`, up to the report's last line.
pub fn long_pages(count: Int) -> (Text, CommandResult) {
  gap = " ".repeat(983)
  repairs = List.filled_by(count, page => "line {3 * page + 2}: repaired: \"O\" to \"0\" at 5\n")
  (
    "{gap}\n7F OO\nTOTAL 838\n".repeat(count),
    CommandResult { stdout: "{gap}\n7F O0\nTOTAL 838\n".repeat(count), stderr: repairs.join("") },
  )
}
