// What --slack lets a total choose, when it's cut, and totals that may be misread.
import server/scenarios { CommandResult, write_file }
import ./helpers {
  Files, monthly, monthly_line, monthly_page, monthly_with, refusal, run_on, with_tool,
}

// The first page needs a slack of 1, and the second a slack of 2.
const near_page = "14 10 C=C+l\n60 20 GOSU8 6B3\n[ok] 6A 30 DIM F(N)\nTOTAL 2012\n"
const near_mended = "14 10 C=C+1\n60 20 GOSUB 683\n[ok] 6A 30 DIM F(N)\nTOTAL 2012\n"
const far_page = "CC 60 GO5U8 1751\n5D 70 GO5UB 3B4\nTOTAL 3EAE\n"
const far_mended = "CC 60 GOSUB 1751\n5D 70 GOSUB 384\nTOTAL 3EAE\n"

test "a total chooses dearer repairs, as far as the slack goes" with scenarios {
  with_tool(monthly, () => {
    unmended = run_on(near_page + far_page)
    expect unmended.stdout == near_page + far_page
    expect run_on(near_page + far_page, "--slack 0") == unmended

    partly = run_on(near_page + far_page, "--slack 1")
    expect partly.exit_code == 1 and partly.stdout == near_mended + far_page
    expect partly.stderr.lines().filter(line => line.contains("CHECK"))
      == unmended.stderr.lines().filter(line => line.contains("CHECK"))[3..]

    slack = each(2, Int.max_value())
    expect run_on(near_page + far_page, "--slack {slack}") == CommandResult {
      stdout: near_mended + far_mended,
      stderr: """
        line 1: repaired: "l" to "1" at 11
        line 2: repaired, though not the cheapest: "8" to "B" at 11, "B" to "8" at 14
        line 5: repaired, though not the cheapest: "5" to "S" at 9, "8" to "B" at 11
        line 6: repaired, though not the cheapest: "5" to "S" at 9, "B" to "8" at 14
        4 lines repaired, 0 lines to check

        """,
    }
  })
}

test "slack doesn't reach past the limit on a line's cost, or on the total's" with scenarios {
  with_tool(monthly, () => {
    outcome = run_on(near_page, "--slack 2 --max-cost 1")
    expect outcome == run_on(near_page, "--max-cost 1") and outcome.stdout == near_page
    expect outcome.exit_code == 1 and outcome.stderr.contains("doesn't add up")

    scan = "E7 20 N=8190\nTOTAL BS31\n"
    expect run_on(scan, "--slack 2 --max-cost 1") == run_on(scan)
    expect run_on(scan, "--slack 2 --max-cost 2").stderr.contains("perhaps TOTAL 8531")
  })
}

// With a slack of 1, these lines have three page readings.
const three_ways = "60 20 GOSU8 6B3\nEA 40 GOSUB l00\nCC 60 GO5U8 1751\n"

test "a page may have as many readings as a hundredth of its total's range" with scenarios {
  with_tool(monthly_with("page sum modulus 300 multiplier 7 digits 0123456789"), () => {
    outcome = run_on(three_ways + "TOTAL 118\n", "--slack 1")
    expect outcome.stdout == "60 20 GOSUB 683\nEA 40 GOSUB 100\nCC 60 GO5U8 17S1\nTOTAL 118\n"
    expect outcome.exit_code == 0 and outcome.stderr.contains("though not the cheapest")
  })
}

test "with one more, its slack is cut, and the total says so" with scenarios {
  with_tool(monthly_with("page sum modulus 299 multiplier 7 digits 0123456789"), () => {
    scan = three_ways + "TOTAL 060\n"
    note = "  scanned TOTAL 060\n  more slack would leave this total to chance\n"
    expect run_on(scan, "--slack 1") == CommandResult {
      exit_code: 1,
      stdout: scan,
      stderr: run_on(scan).stderr.replace("  scanned TOTAL 060\n", note),
    }
  })
}

test "a total that can't be read says so when its slack is cut" with scenarios {
  with_tool(monthly_with("page sum modulus 299 multiplier 7 digits 0123456789"), () => {
    scan = three_ways + "TOTAL O60\n"
    note = "  scanned TOTAL O60\n  more slack would leave this total to chance\n"
    outcome = run_on(scan, "--slack 2")
    expect outcome.stderr.contains("line 4: CHECK: this total can't be read\n{note}")
    expect outcome.exit_code == 1 and outcome.stdout == scan
  })
}

test "a total that may be misread changes nothing, whether or not it can be read" with scenarios {
  total = each("B531", "8S31")
  scan = "E7 20 N=B19O\nTOTAL {total}\n"
  with_tool(monthly, () => {
    expect run_on(scan, "--slack 1") == CommandResult {
      exit_code: 1,
      stdout: scan,
      stderr: """
        line 1: CHECK: its repair waits for the page's total
          scanned E7 20 N=B19O
          perhaps E7 20 N=8190   ("B" to "8" at 9, "O" to "0" at 12)
        line 2: CHECK: the total may be misread
          scanned TOTAL {total}
          perhaps TOTAL 8531
        0 lines repaired, 2 lines to check

        """,
    }
  })
}

test "slack reads a confirmed total only as printed, whether or not it can be read" with scenarios {
  mark = each("[ok] ", "[ok]", "\u{C} [ok]\t")
  (total, problem) = each(("B531", "doesn't add up"), ("8S31", "this total can't be read"))
  scan = "E7 20 N=B19O\n{mark}TOTAL {total}\n"
  with_tool(monthly, () => {
    outcome = run_on(scan, "--slack 1")
    expect outcome.exit_code == 1 and outcome.stdout == scan and outcome.stderr.contains(problem)
    expect outcome == run_on(scan)
  })
}

// Unless it's confirmed, this total's other readings are enough to cut the slack.
test "a confirmed total still chooses dearer repairs, and counts as one reading" with scenarios {
  files = Files {
    ..monthly_with("page sum modulus 300 multiplier 7 digits 0123456789"),
    lookalikes: monthly.lookalikes + "18 19",
  }

  with_tool(files, () => {
    expect run_on(three_ways + "TOTAL 118\n", "--slack 1").stderr.contains("to chance")
    outcome = run_on(three_ways + "[ok] TOTAL 118\n", "--slack 1")
    expect outcome.exit_code == 0
    expect outcome.stdout == "60 20 GOSUB 683\nEA 40 GOSUB 100\nCC 60 GO5U8 17S1\n[ok] TOTAL 118\n"
  })
}

test "lines on which the winners differ stay as scanned, and the rest are repaired" with scenarios {
  scan = "14 10 C=C+l\n34 70 GO5UB 10S\n9B 160 GO5UB 87S\nTOTAL 00B6\n"
  with_tool(monthly_with(`page sum modulus 65536 multiplier 65535 ignore " "`), () => {
    expect run_on(scan, "--slack 1") == CommandResult {
      exit_code: 1,
      stdout: scan.replace("C+l", "C+1"),
      stderr: """
        line 1: repaired: "l" to "1" at 11
        line 2: CHECK: 2 readings fit the total
          scanned 34 70 GO5UB 10S
          perhaps 34 70 GO5U8 10S   ("B" to "8" at 11)
          perhaps 34 70 GOSUB 105   ("5" to "S" at 9, "S" to "5" at 15)
        line 3: CHECK: 2 readings fit the total
          scanned 9B 160 GO5UB 87S
          perhaps 9B 160 GO5U8 87S   ("B" to "8" at 12)
          perhaps 9B 160 GOSUB 875   ("5" to "S" at 10, "S" to "5" at 16)
        1 line repaired, 2 lines to check

        """,
    }
  })
}

// This page has one try, and three readings. Its two winners can be mixed in four ways.
test "slack's winners don't count as tries, however many ways they can be mixed" with scenarios {
  scan = "14 10 C=C+l\n34 70 GO5UB 10S\n9B 160 GO5UB 87S\n[ok] TOTAL 182\n"
  with_tool(
    monthly_with(`page sum modulus 300 multiplier 299 ignore " " digits 0123456789`),
    () => {
      outcome = run_on(scan, "--slack 1")
      expect outcome.exit_code == 1 and outcome.stdout == scan.replace("C+l", "C+1")
      expect outcome.stderr.count("2 readings fit the total") == 2
      expect outcome.stderr.ends_with("1 line repaired, 2 lines to check\n")
    },
  )
}

// Each of the three winners has an extra of 1, and just one reads the total as it's printed.
test "if any winner reads the total otherwise, the other values are listed, lowest first"
    with scenarios {
  scan = "1 X\nTOTAL 0067\n"
  files = Files {
    recipe: "line sum modulus 2\npage sum modulus 10000 multiplier 3 digits 0123456789",
    lookalikes: "X c\nX A\nX C 2\n67 99\n7 5",
  }

  with_tool(files, () => {
    expect run_on(scan, "--slack 1") == CommandResult {
      exit_code: 1,
      stdout: scan,
      stderr: """
        line 1: CHECK: 3 readings fit the total
          scanned 1 X
          perhaps 1 A   ("X" to "A" at 3)
          perhaps 1 C   ("X" to "C" at 3)
          perhaps 1 c   ("X" to "c" at 3)
        line 2: CHECK: the total may be misread
          scanned TOTAL 0067
          perhaps TOTAL 0065
          perhaps TOTAL 0099
        0 lines repaired, 2 lines to check

        """,
    }
  })
}

test "a total can choose a misread checksum over a cheaper repair" with scenarios {
  with_tool(Files { lookalikes: "X [\nB 8 2\nO 0" }, () => {
    expect run_on("5B X\n30 O\nTOTAL 136\n", "--slack 1") == CommandResult {
      exit_code: 1,
      stdout: "5B X\n30 0\nTOTAL 136\n",
      stderr: """
        line 1: CHECK: the checksum looks misread
          scanned 5B X
          perhaps only the checksum is wrong, as the text gives 58
        line 2: repaired: "O" to "0" at 4
        1 line repaired, 1 line to check

        """,
    }
  })
}

test "a misread checksum that fits the total is shown after the repairs that do" with scenarios {
  scan = "5B X\n5B X\nTOTAL 179\n"
  with_tool(Files { lookalikes: "X [ 2\nB 8" }, () => {
    outcome = run_on(scan, "--slack 1")
    expect outcome.exit_code == 1 and outcome.stdout == scan
    expect outcome.stderr.starts_with("""
      line 1: CHECK: 2 readings fit the total
        scanned 5B X
        perhaps 5B [   ("X" to "[" at 4)
        perhaps only the checksum is wrong, as the text gives 58
      line 2: CHECK: 2 readings fit the total
      """)
  })
}

test "slack passes over a page with no total, or with a line that would block it" with scenarios {
  ending = each("", "Listing\nTOTAL 8531\n", "Listing\nTOTAL 8S31\n", "TOTAL ????\n")
  with_tool(monthly, () => {
    expect run_on("E7 20 N=B19O\n{ending}", "--slack 3") == run_on("E7 20 N=B19O\n{ending}")
  })
}

test "slack is refused if the recipe has no page checksum, or if it's not a whole number from 0"
    with scenarios {
  with_tool(monthly_with(""), () => {
    scan = "E7 20 N=B19O\n"
    expect run_on(scan, "--slack 1")
      == refusal("recipe: there's no page checksum, which --slack needs")
    expect run_on(scan, "--slack 0") == run_on(scan)

    write_file("recipe", "{monthly_line}\n{monthly_page}")
    expect run_on(scan, "--slack {each("-1", "1.5", "x")}").exit_code == 2
  })
}
