// Tests of what main itself does: printing, reading the listing in batches, and refusing bad input.
// The tests of each rule are in command/, with the helpers that they all use.
import system { FakeStdout }
import server/scenarios { CommandResult, run_command, write_file }
import ./command/helpers {
  Files, long_pages, monthly, no_total, refusal, run_on, sample, with_tool,
}
import ./samples { sample_recipe }

test "prints the repaired listing, and says what it changed" with scenarios {
  with_tool(sample, () => {
    write_file("scan", "7F OO\nTOTAL 838\n\n02 £rnO\nTOTAL 438\n")
    expect run_on(listing: "scan") == CommandResult {
      stdout: "7F O0\nTOTAL 838\n\n02 £m0\nTOTAL 438\n",
      stderr: """
        line 1: repaired: "O" to "0" at 5
        line 4: repaired: "rn" to "m" at 5, "O" to "0" at 7
        2 lines repaired, 0 lines to check

        """,
    }

    expect run_on("") == CommandResult { stderr: "0 lines repaired, 0 lines to check\n" }
  })
}

test "shows each kind of line that needs a human eye" with scenarios {
  scan = "7F OO\n5B X\n[ok] 30 O\n00 \u{1B}c\nPage 7\nTOTAL 1\n30 O\nTOTAL 49\nTOTAL x\n"
  report = """
    line 1: CHECK: 2 readings are equally cheap
      scanned 7F OO
      perhaps 7F 0O   ("O" to "0" at 4)
      perhaps 7F O0   ("O" to "0" at 5)
    line 2: CHECK: the checksum looks misread
      scanned 5B X
      perhaps only the checksum is wrong, as the text gives 58
    line 3: CHECK: it's confirmed, but the text gives 4F
      scanned [ok] 30 O
    line 4: CHECK: no repair was found within a cost of 10, and the text gives 7E
      scanned 00 \u{FFFD}c
    line 5: CHECK: the checksum can't be read, and the text gives 37
      scanned Page 7
    line 6: CHECK: this total can't be checked until lines 4, 5 are put right
      scanned TOTAL 1
    line 7: CHECK: it disagrees with its checksum, on a page that doesn't add up
      scanned 30 O
      perhaps 30 0   ("O" to "0" at 4)
    line 8: CHECK: the page doesn't add up to this total, so none of its repairs was accepted
      scanned TOTAL 49
    line 9: CHECK: this total can't be read
      scanned TOTAL x
    0 lines repaired, 9 lines to check

    """
  with_tool(sample, () => {
    expect run_on(scan) == CommandResult { exit_code: 1, stdout: scan, stderr: report }
  })
}

test "the help gives the default limit, and explains slack and headings" with scenarios {
  with_tool(sample, () => {
    help = run_command("--help").stdout.words().list().join(" ")
    expect help.contains("ten times the table's cheapest cost, or its dearest cost if that's more")
    expect help.contains("let the total choose readings that cost up to N more than the cheapest")
    expect help.contains("--heading TEXT leave out each line that contains TEXT")
  })
}

// The padding moves where a batch ends to before, inside and after a total.
test "a listing of several batches comes out in order, with its pages whole" with scenarios {
  padding = " ".repeat(each(0, 5, 12, 1023, 40_000))
  var scan = "{padding}\n", mended = copy scan, report = ""
  for page in 0..40 {
    gap = " ".repeat(1006)
    scan += "{gap}\n7F OO\r\nTOTAL 838\n"
    mended += "{gap}\n7F O0\r\nTOTAL 838\n"
    report += "line {3 * page + 3}: repaired: \"O\" to \"0\" at 5\n"
  }

  with_tool(sample, () => {
    expect run_on(scan + "30 0") == CommandResult {
      exit_code: 1,
      stdout: mended + "30 0",
      stderr: report + no_total(122) + "40 lines repaired, 1 line to check\n",
    }
  })
}

test "a disk that fails partway gives exit code 2, after the earlier pages" with scenarios {
  with_tool(sample, () => {
    write_file("scan", long_pages(100).0)
    var pages_printed = Set<Int>()
    for calls in 0..100 {
      scenarios.main_host().edit_disk((edit disk) => disk.failing_calls = [calls])
      outcome = run_on(listing: "scan")
      pages = outcome.stdout.size / 1000
      expected = long_pages(pages).1
      expect outcome.stdout == expected.stdout and outcome.stderr.starts_with(expected.stderr)
      last_words = outcome.stderr[expected.stderr.size..]
      pages_printed.add(pages)
      if scenarios.main_host().edit_disk((edit disk) => disk.failing_calls.size > 0) {
        expect outcome.exit_code == 0 and last_words == "100 lines repaired, 0 lines to check\n"
        break
      }

      expect outcome.exit_code == 2
        and last_words.starts_with("mend: ")
        and last_words.lines().size == 1
    }

    expect pages_printed.has(100) and pages_printed.any(pages => 33 < pages < 100)
  })
}

// Gives its bytes a few at a time, and then ends or fails.
shared type Trickle { rest: List<u8>, piece: Size, is_broken: Bool }

Trickle is Stdin {
  fn read(edit self, max_bytes: Int) -> Stdin.read {
    if @rest.is_empty() {
      return if @is_broken { :failed(:denied) } else { :closed }
    }

    later = @rest.split_off(min(min(max_bytes, @piece), @rest.size))
    :ok(replace(edit @rest, later))
  }

  fn read_into(edit self, edit into: [u8]) -> Stdin.read_into {
    match @read(into.size) {
      :ok(bytes) => {
        into[..bytes.size].copy_from(bytes)
        :ok(bytes.size)
      }
      :failed(reason) => :failed(reason)
      else => :closed
    }
  }

  fn open_file(self) -> Stdin.open_file { :stream }

  fn stat_file(self) -> Stdin.stat_file { :stream }
}

shared type Transcript { said: List<u8> = [] }

Transcript is Stderr {
  fn write(edit self, bytes: [u8]) -> Stderr.write {
    @said.extend(bytes)
    :done
  }
}

// The read fails in the first batch, around a batch's end, around a later total, or not at all.
test "every page that was read in full is printed, however the input arrives or fails"
    with Stdout = FakeStdout.new(),
      Stderr = Transcript {},
      Fs, Disk, FileInfo, FileControl = system.FakeDisk.new() {
  size = each(0, 2500, 32_768, 32_900, 32_999, 33_000, 40_995, 40_999, 41_000, 70_000)
  is_broken = size < 70_000
  rules = Rules {
    recipe: recipe.parse(sample_recipe),
    lookalikes: lookalikes.parse("O 0"),
    max_cost: 10,
  }

  with Stdin = Trickle {
    rest: long_pages(70).0.bytes[..size],
    piece: each(333, 65_536),
    is_broken,
  } {
    flagged: Int? = mend_listing(rules, io.stdin()) catch io.Error { reason: :denied, .. } { none }
    expect flagged == if is_broken { none } else { 0 }
  }

  expected = long_pages(size / 1000).1
  summary = if is_broken { "" } else { "70 lines repaired, 0 lines to check\n" }
  expect Stdout.out == expected.stdout.bytes and Stderr.said == concat([expected.stderr, summary])
}

test "refuses input that it can't use" with scenarios {
  with_tool(sample, () => {
    for arguments in ["-r x -l table -", "-r recipe -l x -", "-r recipe -l table x"] {
      expect run_command(arguments) == refusal("\"x\": no such file or folder")
    }

    expect run_on(options: "--max-cost -1").exit_code == 2
    write_file("table", "O 0\nO O")
    expect run_on("") == refusal("table: line 2: both sides are the same")
  })
}

test "refuses a table that lists a confusion twice, even at another cost" with scenarios {
  with_tool(Files { ..monthly, lookalikes: "O 0\nB 8\nO 0 2\n" }, () => {
    expect run_on("E7 20 N=B19O\nTOTAL 8531\n")
      == refusal("table: line 3: this confusion is already listed")
  })
}
