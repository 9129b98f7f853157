// What a page's total settles, and the repairs that wait when it's blocked, unreadable or missing.
import server/scenarios { CommandResult }
import ./helpers { Files, long_pages, monthly_line, no_total, resizing, run_on, sample, with_tool }
import /src/samples { line_recipe }

test "ties that the total can't separate are shown, and the rest is repaired" with scenarios {
  with_tool(Files { lookalikes: "O 0\n" }, () => {
    outcome = run_on("7E 10 A=OO\n80 20 B=OO\n33 30 C=O\nTOTAL 955\n")
    expect outcome.stdout == "7E 10 A=OO\n80 20 B=OO\n33 30 C=0\nTOTAL 955\n"
    expect outcome.exit_code == 1 and outcome.stderr.count("2 readings are equally cheap") == 2
  })
}

const sieve_scan = "47 10 REM Prirne sieve benchmark\nE7 20 N=B19O\n"
const sieve_mended = "47 10 REM Prime sieve benchmark\nE7 20 N=8190\n"

// The report on those two lines while they wait, if the first has this number.
fn sieve_waiting(first: Int) -> Text {
  """
    line {first}: CHECK: its repair waits for the page's total
      scanned 47 10 REM Prirne sieve benchmark
      perhaps 47 10 REM Prime sieve benchmark   ("rn" to "m" at 14)
    line {first + 1}: CHECK: its repair waits for the page's total
      scanned E7 20 N=B19O
      perhaps E7 20 N=8190   ("B" to "8" at 9, "O" to "0" at 12)

    """
}

test "a running head after the last total comes back unchanged, as a line to check" with scenarios {
  ending = "TOTAL B9DF\n12 Benchmark Monthly, March 1983\n"
  with_tool(resizing, () => {
    expect run_on(sieve_scan + ending) == CommandResult {
      exit_code: 1,
      stdout: sieve_mended + ending,
      stderr: """
        line 1: repaired: "rn" to "m" at 14
        line 2: repaired: "B" to "8" at 9, "O" to "0" at 12
        line 4: CHECK: its repair waits for the page's total
          scanned 12 Benchmark Monthly, March 1983
          perhaps 12 .Benchmark Monthly, March 1983   ("" to "." at 4)
        line 5: CHECK: the last page has no total
        2 lines repaired, 2 lines to check

        """,
    }
  })
}

test "a heading holds back the repairs on its own page, and the total names it" with scenarios {
  page = "Listing\n{sieve_scan}TOTAL B9DF\n"
  with_tool(resizing, () => {
    expect run_on("{page}1E 100 C=C+l\nTOTAL 2548\n") == CommandResult {
      exit_code: 1,
      stdout: "{page}1E 100 C=C+1\nTOTAL 2548\n",
      stderr: """
        line 1: CHECK: the checksum can't be read, and the text gives 00
          scanned Listing
        {sieve_waiting(2)}line 4: CHECK: this total can't be checked until line 1 is put right
          scanned TOTAL B9DF
        line 5: repaired: "l" to "1" at 12
        1 line repaired, 4 lines to check

        """,
    }
  })
}

test "a total names the lines that block it by their numbers, in a later batch too" with scenarios {
  earlier = each(0, 40)
  with_tool(sample, () => {
    outcome = run_on(long_pages(earlier).0 + "30 O\n00 X\n\n7F OO\nPage 7\nTOTAL 1\n")
    first = 3 * earlier + 1
    expect outcome.stderr.lines().has(
      "line {first + 5}: CHECK: this total can't be checked until "
        + "lines {first + 1}, {first + 4} are put right"
    )
  })
}

test "repairs wait for a total that can't be read" with scenarios {
  scan = "{sieve_scan}TOTAL ????\n"
  with_tool(resizing, () => {
    expect run_on(scan) == CommandResult {
      exit_code: 1,
      stdout: scan,
      stderr: """
        {sieve_waiting(1)}line 3: CHECK: this total can't be read
          scanned TOTAL ????
        0 lines repaired, 3 lines to check

        """,
    }
  })
}

test "with no page checksum in the recipe, lone repairs are accepted as unchecked" with scenarios {
  with_tool(Files { ..resizing, recipe: monthly_line }, () => {
    expect run_on(sieve_scan) == CommandResult {
      stdout: sieve_mended,
      stderr: """
        line 1: repaired, unchecked by a page total: "rn" to "m" at 14
        line 2: repaired, unchecked by a page total: "B" to "8" at 9, "O" to "0" at 12
        2 lines repaired, 0 lines to check

        """,
    }
  })
}

test "a total isn't passed over when the recipe has no page checksum" with scenarios {
  with_tool(Files { recipe: line_recipe }, () => {
    outcome = run_on("30 0\nTOTAL 48")
    expect outcome.exit_code == 1 and outcome.stderr.contains("the recipe has no page checksum")
  })
}

test "a last page with no total is one more line to check, just past the scan's end"
    with scenarios {
  (ending, line_count) = each(("", 1), ("\n", 1), ("\r\n\n", 2), ("\n\n\u{C}", 3))
  scan = "{each("", "[ok] ")}A1 50 FOR I=0 TO N{ending}"
  with_tool(resizing, () => {
    expect run_on(scan) == CommandResult {
      exit_code: 1,
      stdout: scan,
      stderr: "{no_total(line_count)}0 lines repaired, 1 line to check\n",
    }
  })
}

test "a scan that's cut at any byte passes just if no program line is left without its total"
    with scenarios {
  set_time_limit(120s)
  pages = ["E7 20 N=B19O\n\nTOTAL 8531", "[ok] 6A 30 DIM F(N)\n1E 100 C=C+1\nTOTAL 9202"]
  scan = pages.map(page => "\u{C} #1\n{page}\n\n").join("")
  with_tool(resizing, () => {
    for size in 0..=scan.size {
      left = scan[..size].replace("#1", "").replace("#", "").trim_chars(ascii_set(" \n\u{C}"))
      is_whole = left.is_empty() or pages.any(page => left.ends_with(page))
      expect run_on(scan[..size], "--heading '#'").exit_code == if is_whole { 0 } else { 1 }
    }
  })
}
