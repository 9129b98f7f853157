// These tests run the real main on a simulated machine.
import system { FakeStdout }
import server/scenarios { CommandResult, run_command, write_file }
import ./command/helpers {
  Files, long_pages, monthly, monthly_line, monthly_page, no_total, refusal, resizing, run_on,
  sample, with_tool,
}
import ./samples { example_table, line_recipe, sample_recipe }

test "prints the repaired listing, and says what it changed" with scenarios {
  with_tool(sample, () => {
    write_file("scan", "7F OO\nTOTAL 838\n\n02 £rnO\nTOTAL 438\n")
    expect run_on(listing: "scan") == CommandResult {
      stdout: "7F O0\nTOTAL 838\n\n02 £m0\nTOTAL 438\n",
      stderr: """
        line 1: repaired: "O" to "0" at 5
        line 4: repaired: "rn" to "m" at 5, "O" to "0" at 7
        2 lines repaired, 0 lines to check

        """,
    }

    expect run_on("") == CommandResult { stderr: "0 lines repaired, 0 lines to check\n" }
  })
}

test "a byte order mark takes no column, and a Latin-1 pound sign takes one" with scenarios {
  with_tool(Files { recipe: line_recipe }, () => {
    write_file("scan", concat(["\u{FEFF}30 O\n76 ", [0xA3, 0xA3], "O\n"]))
    expect run_on(listing: "scan").stderr == """
      line 1: repaired, unchecked by a page total: "O" to "0" at 4
      line 2: repaired, unchecked by a page total: "O" to "0" at 6
      2 lines repaired, 0 lines to check

      """
  })
}

test "shows each kind of line that needs a human eye" with scenarios {
  scan = "7F OO\n5B X\n[ok] 30 O\n00 \u{1B}c\nPage 7\nTOTAL 1\n30 O\nTOTAL 49\nTOTAL x\n"
  report = """
    line 1: CHECK: 2 readings are equally cheap
      scanned 7F OO
      perhaps 7F 0O   ("O" to "0" at 4)
      perhaps 7F O0   ("O" to "0" at 5)
    line 2: CHECK: the checksum looks misread
      scanned 5B X
      perhaps only the checksum is wrong, as the text gives 58
    line 3: CHECK: it's confirmed, but the text gives 4F
      scanned [ok] 30 O
    line 4: CHECK: no repair was found within a cost of 10, and the text gives 7E
      scanned 00 \u{FFFD}c
    line 5: CHECK: the checksum can't be read, and the text gives 37
      scanned Page 7
    line 6: CHECK: this total can't be checked until lines 4, 5 are put right
      scanned TOTAL 1
    line 7: CHECK: it disagrees with its checksum, on a page that doesn't add up
      scanned 30 O
      perhaps 30 0   ("O" to "0" at 4)
    line 8: CHECK: the page doesn't add up to this total, so none of its repairs was accepted
      scanned TOTAL 49
    line 9: CHECK: this total can't be read
      scanned TOTAL x
    0 lines repaired, 9 lines to check

    """
  with_tool(sample, () => {
    expect run_on(scan) == CommandResult { exit_code: 1, stdout: scan, stderr: report }
  })
}

const sieve_scan = "47 10 REM Prirne sieve benchmark\nE7 20 N=B19O\n"
const sieve_mended = "47 10 REM Prime sieve benchmark\nE7 20 N=8190\n"

// The report on those two lines while they wait, if the first has this number.
fn sieve_waiting(first: Int) -> Text {
  """
    line {first}: CHECK: its repair waits for the page's total
      scanned 47 10 REM Prirne sieve benchmark
      perhaps 47 10 REM Prime sieve benchmark   ("rn" to "m" at 14)
    line {first + 1}: CHECK: its repair waits for the page's total
      scanned E7 20 N=B19O
      perhaps E7 20 N=8190   ("B" to "8" at 9, "O" to "0" at 12)

    """
}

test "a running head after the last total comes back unchanged, as a line to check" with scenarios {
  ending = "TOTAL B9DF\n12 Benchmark Monthly, March 1983\n"
  with_tool(resizing, () => {
    expect run_on(sieve_scan + ending) == CommandResult {
      exit_code: 1,
      stdout: sieve_mended + ending,
      stderr: """
        line 1: repaired: "rn" to "m" at 14
        line 2: repaired: "B" to "8" at 9, "O" to "0" at 12
        line 4: CHECK: its repair waits for the page's total
          scanned 12 Benchmark Monthly, March 1983
          perhaps 12 .Benchmark Monthly, March 1983   ("" to "." at 4)
        line 5: CHECK: the last page has no total
        2 lines repaired, 2 lines to check

        """,
    }
  })
}

test "a heading holds back the repairs on its own page, and the total names it" with scenarios {
  page = "Listing\n{sieve_scan}TOTAL B9DF\n"
  with_tool(resizing, () => {
    expect run_on("{page}1E 100 C=C+l\nTOTAL 2548\n") == CommandResult {
      exit_code: 1,
      stdout: "{page}1E 100 C=C+1\nTOTAL 2548\n",
      stderr: """
        line 1: CHECK: the checksum can't be read, and the text gives 00
          scanned Listing
        {sieve_waiting(2)}line 4: CHECK: this total can't be checked until line 1 is put right
          scanned TOTAL B9DF
        line 5: repaired: "l" to "1" at 12
        1 line repaired, 4 lines to check

        """,
    }
  })
}

test "a total names the lines that block it by their numbers, in a later batch too" with scenarios {
  earlier = each(0, 40)
  with_tool(sample, () => {
    outcome = run_on(long_pages(earlier).0 + "30 O\n00 X\n\n7F OO\nPage 7\nTOTAL 1\n")
    first = 3 * earlier + 1
    expect outcome.stderr.lines().has(
      "line {first + 5}: CHECK: this total can't be checked until "
        + "lines {first + 1}, {first + 4} are put right"
    )
  })
}

test "repairs wait for a total that can't be read" with scenarios {
  scan = "{sieve_scan}TOTAL ????\n"
  with_tool(resizing, () => {
    expect run_on(scan) == CommandResult {
      exit_code: 1,
      stdout: scan,
      stderr: """
        {sieve_waiting(1)}line 3: CHECK: this total can't be read
          scanned TOTAL ????
        0 lines repaired, 3 lines to check

        """,
    }
  })
}

test "with no page checksum in the recipe, lone repairs are accepted as unchecked" with scenarios {
  with_tool(Files { ..resizing, recipe: monthly_line }, () => {
    expect run_on(sieve_scan) == CommandResult {
      stdout: sieve_mended,
      stderr: """
        line 1: repaired, unchecked by a page total: "rn" to "m" at 14
        line 2: repaired, unchecked by a page total: "B" to "8" at 9, "O" to "0" at 12
        2 lines repaired, 0 lines to check

        """,
    }
  })
}

test "form feeds between pages are passed over and kept, and each is one column" with scenarios {
  scan = """
    47 10 REM Prirne sieve benchmark
    TOTAL 34AE
    ^E7 20 N=B19O
    TOTAL 8531
    ^[ok] 6A 30 DIM F(N)
     ^
    1E 100 C=C+l
    ^TOTAL 9202
    ^
    """.replace("^", "\u{C}")
  with_tool(resizing, () => {
    expect run_on(scan) == CommandResult {
      stdout: scan.replace("Prirne", "Prime").replace("B19O", "8190").replace("C+l", "C+1"),
      stderr: """
        line 1: repaired: "rn" to "m" at 14
        line 3: repaired: "B" to "8" at 10, "O" to "0" at 13
        line 7: repaired: "l" to "1" at 12
        3 lines repaired, 0 lines to check

        """,
    }
  })
}

test "a confirmed line is left alone after form feeds, though its total would take a repair"
    with scenarios {
  indent = each("\u{C}", "\u{C}\u{C}", " \u{C}\t", "\u{FEFF}\u{C}")
  scan = "{indent}[ok] 30 O\nTOTAL 48\n"
  with_tool(sample, () => {
    outcome = run_on(scan)
    expect outcome.exit_code == 1 and outcome.stdout == scan
    expect outcome.stderr.starts_with("line 1: CHECK: it's confirmed, but the text gives 4F\n")
  })
}

// In each scan, changing the O after the mark to 0 happens to give the first checksum.
test "a confirmed line is left alone, even if its mark doesn't follow a newline" with scenarios {
  (scan, problem) = each(
    ("D7 A\r[ok] 4F O\r", "it has a carriage return inside, so it may be several lines"),
    ("BD A[ok] 4F O", "it has [ok] after its checksum, so it may be confirmed"),
    ("E2 O [ok]", "it has [ok] after its checksum, so it may be confirmed"),
  )
  with_tool(sample, () => {
    expect run_on(scan) == CommandResult {
      exit_code: 1,
      stdout: scan,
      stderr: """
        line 1: CHECK: {problem}
          scanned {scan.replace("\r", "\u{FFFD}")}
        line 2: CHECK: the last page has no total
        0 lines repaired, 2 lines to check

        """,
    }
  })
}

test "no text is made up for a page number that has spaces after it" with scenarios {
  files = Files { recipe: "line sum modulus 251 multiplier 3", lookalikes: example_table }
  with_tool(files, () => {
    expect run_on("9E 10 C=C+l\n36  \n") == CommandResult {
      exit_code: 1,
      stdout: "9E 10 C=C+1\n36  \n",
      stderr: """
        line 1: repaired, unchecked by a page total: "l" to "1" at 11
        line 2: CHECK: no repair was found within a cost of 10, and the text gives 20
          scanned {"36  "}
        1 line repaired, 1 line to check

        """,
    }
  })
}

test "the help gives the default limit, and explains slack and headings" with scenarios {
  with_tool(sample, () => {
    help = run_command("--help").stdout.words().list().join(" ")
    expect help.contains("ten times the table's cheapest cost, or its dearest cost if that's more")
    expect help.contains("let the total choose readings that cost up to N more than the cheapest")
    expect help.contains("--heading TEXT leave out each line that contains TEXT")
  })
}

test "a total isn't passed over when the recipe has no page checksum" with scenarios {
  with_tool(Files { recipe: line_recipe }, () => {
    outcome = run_on("30 0\nTOTAL 48")
    expect outcome.exit_code == 1 and outcome.stderr.contains("the recipe has no page checksum")
  })
}

test "a last page with no total is one more line to check, just past the scan's end"
    with scenarios {
  (ending, line_count) = each(("", 1), ("\n", 1), ("\r\n\n", 2), ("\n\n\u{C}", 3))
  scan = "{each("", "[ok] ")}A1 50 FOR I=0 TO N{ending}"
  with_tool(resizing, () => {
    expect run_on(scan) == CommandResult {
      exit_code: 1,
      stdout: scan,
      stderr: "{no_total(line_count)}0 lines repaired, 1 line to check\n",
    }
  })
}

test "a scan that's cut at any byte passes just if no program line is left without its total"
    with scenarios {
  set_time_limit(120s)
  pages = ["E7 20 N=B19O\n\nTOTAL 8531", "[ok] 6A 30 DIM F(N)\n1E 100 C=C+1\nTOTAL 9202"]
  scan = pages.map(page => "\u{C} #1\n{page}\n\n").join("")
  with_tool(resizing, () => {
    for size in 0..=scan.size {
      left = scan[..size].replace("#1", "").replace("#", "").trim_chars(ascii_set(" \n\u{C}"))
      is_whole = left.is_empty() or pages.any(page => left.ends_with(page))
      expect run_on(scan[..size], "--heading '#'").exit_code == if is_whole { 0 } else { 1 }
    }
  })
}

// The padding moves where a batch ends to before, inside and after a total.
test "a listing of several batches comes out in order, with its pages whole" with scenarios {
  padding = " ".repeat(each(0, 5, 12, 1023, 40_000))
  var scan = "{padding}\n", mended = copy scan, report = ""
  for page in 0..40 {
    gap = " ".repeat(1006)
    scan += "{gap}\n7F OO\r\nTOTAL 838\n"
    mended += "{gap}\n7F O0\r\nTOTAL 838\n"
    report += "line {3 * page + 3}: repaired: \"O\" to \"0\" at 5\n"
  }

  with_tool(sample, () => {
    expect run_on(scan + "30 0") == CommandResult {
      exit_code: 1,
      stdout: mended + "30 0",
      stderr: report + no_total(122) + "40 lines repaired, 1 line to check\n",
    }
  })
}

test "a disk that fails partway gives exit code 2, after the earlier pages" with scenarios {
  with_tool(sample, () => {
    write_file("scan", long_pages(100).0)
    var pages_printed = Set<Int>()
    for calls in 0..100 {
      scenarios.main_host().edit_disk((edit disk) => disk.failing_calls = [calls])
      outcome = run_on(listing: "scan")
      pages = outcome.stdout.size / 1000
      expected = long_pages(pages).1
      expect outcome.stdout == expected.stdout and outcome.stderr.starts_with(expected.stderr)
      last_words = outcome.stderr[expected.stderr.size..]
      pages_printed.add(pages)
      if scenarios.main_host().edit_disk((edit disk) => disk.failing_calls.size > 0) {
        expect outcome.exit_code == 0 and last_words == "100 lines repaired, 0 lines to check\n"
        break
      }

      expect outcome.exit_code == 2
        and last_words.starts_with("mend: ")
        and last_words.lines().size == 1
    }

    expect pages_printed.has(100) and pages_printed.any(pages => 33 < pages < 100)
  })
}

// Gives its bytes a few at a time, and then ends or fails.
shared type Trickle { rest: List<u8>, piece: Size, is_broken: Bool }

Trickle is Stdin {
  fn read(edit self, max_bytes: Int) -> Stdin.read {
    if @rest.is_empty() {
      return if @is_broken { :failed(:denied) } else { :closed }
    }

    later = @rest.split_off(min(min(max_bytes, @piece), @rest.size))
    :ok(replace(edit @rest, later))
  }

  fn read_into(edit self, edit into: [u8]) -> Stdin.read_into {
    match @read(into.size) {
      :ok(bytes) => {
        into[..bytes.size].copy_from(bytes)
        :ok(bytes.size)
      }
      :failed(reason) => :failed(reason)
      else => :closed
    }
  }

  fn open_file(self) -> Stdin.open_file { :stream }

  fn stat_file(self) -> Stdin.stat_file { :stream }
}

shared type Transcript { said: List<u8> = [] }

Transcript is Stderr {
  fn write(edit self, bytes: [u8]) -> Stderr.write {
    @said.extend(bytes)
    :done
  }
}

// The read fails in the first batch, around a batch's end, around a later total, or not at all.
test "every page that was read in full is printed, however the input arrives or fails"
    with Stdout = FakeStdout.new(),
      Stderr = Transcript {},
      Fs, Disk, FileInfo, FileControl = system.FakeDisk.new() {
  size = each(0, 2500, 32_768, 32_900, 32_999, 33_000, 40_995, 40_999, 41_000, 70_000)
  is_broken = size < 70_000
  rules = Rules {
    recipe: recipe.parse(sample_recipe),
    lookalikes: lookalikes.parse("O 0"),
    max_cost: 10,
  }

  with Stdin = Trickle {
    rest: long_pages(70).0.bytes[..size],
    piece: each(333, 65_536),
    is_broken,
  } {
    flagged: Int? = mend_listing(rules, io.stdin()) catch io.Error { reason: :denied, .. } { none }
    expect flagged == if is_broken { none } else { 0 }
  }

  expected = long_pages(size / 1000).1
  summary = if is_broken { "" } else { "70 lines repaired, 0 lines to check\n" }
  expect Stdout.out == expected.stdout.bytes and Stderr.said == concat([expected.stderr, summary])
}

test "refuses input that it can't use" with scenarios {
  with_tool(sample, () => {
    for arguments in ["-r x -l table -", "-r recipe -l x -", "-r recipe -l table x"] {
      expect run_command(arguments) == refusal("\"x\": no such file or folder")
    }

    expect run_on(options: "--max-cost -1").exit_code == 2
    write_file("table", "O 0\nO O")
    expect run_on("") == refusal("table: line 2: both sides are the same")
  })
}

const letter_digits = "digits ABCDEFGHIJKLMNOPQRSTUVWXYZ"

test "a tab may follow the checksum, which may be Fletcher's" with scenarios {
  with_tool(Files { ..monthly, recipe: "line fletcher modulus 255\n{monthly_page}" }, () => {
    outcome = run_on("EABA\tlO FOR I=l TO SOO\nF0BD\t20 G05U8 1B0\nTOTAL D3E3\n")
    expect outcome.stdout == "EABA\t10 FOR I=1 TO 500\nF0BD\t20 GOSUB 180\nTOTAL D3E3\n"
    expect outcome.exit_code == 0
      and outcome.stderr.ends_with("2 lines repaired, 0 lines to check\n")
  })
}

test "a checksum may be in letters, and leave out its leading zero" with scenarios {
  files = Files {
    ..monthly,
    recipe: "line sum modulus 676 multiplier 3 {letter_digits}\n{monthly_page}",
  }

  with_tool(files, () => {
    outcome = run_on("YI 10 N=B190\nB 20 GOT0 9890\nTOTAL 2702\n")
    expect outcome.stdout == "YI 10 N=8190\nB 20 GOTO 9890\nTOTAL 2702\n"
    expect outcome.exit_code == 0
      and outcome.stderr.ends_with("2 lines repaired, 0 lines to check\n")
  })
}

test "a byte order mark is kept, and a repair may put in a character that isn't ASCII"
    with scenarios {
  with_tool(Files { ..monthly, lookalikes: "E £\nO 0\n" }, () => {
    outcome = run_on("\u{FEFF}DE 10 PRINT \"E\";C\nC3 20 PRINT \"←\";1O\nTOTAL BE58\n")
    expect outcome.stdout == "\u{FEFF}DE 10 PRINT \"£\";C\nC3 20 PRINT \"←\";10\nTOTAL BE58\n"
    expect outcome.exit_code == 0
      and outcome.stderr.ends_with("2 lines repaired, 0 lines to check\n")
  })
}

test "a checksum that looks misread isn't rewritten, and holds nothing back" with scenarios {
  with_tool(monthly, () => {
    outcome = run_on("lE 100 C=C+1\nE7 20 N=B19O\nTOTAL AA79\n")
    expect outcome.exit_code == 1 and outcome.stdout == "lE 100 C=C+1\nE7 20 N=8190\nTOTAL AA79\n"
    expect outcome.stderr.starts_with("line 1: CHECK: the checksum looks misread\n")
  })
}

test "a confirmed line that disagrees is a line to check, and holds nothing back" with scenarios {
  with_tool(monthly, () => {
    outcome = run_on("[ok] 14 10 C=C+l\nE7 20 N=B19O\nTOTAL 9CAF\n")
    expect outcome.stdout == "[ok] 14 10 C=C+l\nE7 20 N=8190\nTOTAL 9CAF\n"
    expect outcome.exit_code == 1 and outcome.stderr.starts_with("line 1: CHECK: it's confirmed,")
  })
}

test "ties that the total can't separate are shown, and the rest is repaired" with scenarios {
  with_tool(Files { lookalikes: "O 0\n" }, () => {
    outcome = run_on("7E 10 A=OO\n80 20 B=OO\n33 30 C=O\nTOTAL 955\n")
    expect outcome.stdout == "7E 10 A=OO\n80 20 B=OO\n33 30 C=0\nTOTAL 955\n"
    expect outcome.exit_code == 1 and outcome.stderr.count("2 readings are equally cheap") == 2
  })
}

test "refuses a table that lists a confusion twice, even at another cost" with scenarios {
  with_tool(Files { ..monthly, lookalikes: "O 0\nB 8\nO 0 2\n" }, () => {
    expect run_on("E7 20 N=B19O\nTOTAL 8531\n")
      == refusal("table: line 3: this confusion is already listed")
  })
}

// Each line has the heading's text. The table can take a mark out of a checksum.
test "a line's reason goes by where it has a carriage return or a stray mark" with scenarios {
  (scan, problem) = each(
    ("00 MAG\rO", "it has a carriage return inside, so it may be several lines"),
    ("00 MAG [ok]\rO", "it has a carriage return inside, so it may be several lines"),
    ("0[ok] MAG\rO", "it has a carriage return inside, so it may be several lines"),
    ("00 MAG [ok]", "it has [ok] after its checksum, so it may be confirmed"),
    ("0\r0 MAG [ok]", "it has [ok] after its checksum, so it may be confirmed"),
    ("D\r5 MAG", "the checksum can't be read, and the text gives D5"),
    ("D\r5[ok] MAG", "the checksum can't be read, and the text gives D5"),
    ("00[ok] MAG", "the checksum can't be read, and the text gives D5"),
    ("D5[ok] MAG", "the checksum looks misread"),
  )
  with_tool(Files { lookalikes: `[ok] ""` }, () => {
    outcome = run_on(scan, "--heading MAG")
    expect outcome.exit_code == 1 and outcome.stdout == scan
    expect outcome.stderr.lines()[0] == "line 1: CHECK: {problem}"
  })
}
