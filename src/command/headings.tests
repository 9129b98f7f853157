// Which lines --heading leaves out, and how they are reported.
import server/scenarios { CommandResult }
import ./helpers { monthly, refusal, run_on, sample, with_tool }

const monthly_heading = `--heading "BENCHMARK MONTHLY"`

test "a running head is left out and reported, and holds nothing back" with scenarios {
  scan = "42 BENCHMARK MONTHLY March 1984\n14 10 C=C+l\nE7 20 N=B19O\nTOTAL 2157\n"
  with_tool(monthly, () => {
    expect run_on(scan, monthly_heading) == CommandResult {
      stdout: "14 10 C=C+1\nE7 20 N=8190\nTOTAL 2157\n",
      stderr: """
        line 1: heading left out: 42 BENCHMARK MONTHLY March 1984
        line 2: repaired: "l" to "1" at 11
        line 3: repaired: "B" to "8" at 9, "O" to "0" at 12
        2 lines repaired, 0 lines to check

        """,
    }
  })
}

test "any of several texts makes a heading, wherever it is, and it's reported once" with scenarios {
  scan = "42 BENCHMARK MONTHLY\r\n14 10 C=C+l\r\nTOTAL 9C26\r\n\r\n\u{C}  Listings 43\r\n"
    + "E7 20 N=B19O\r\nListings from BENCHMARK MONTHLY\r\nTOTAL 8531\r\nListings 44"
  with_tool(monthly, () => {
    expect run_on(scan, "{monthly_heading} --heading Listings") == CommandResult {
      stdout: "14 10 C=C+1\r\nTOTAL 9C26\r\n\r\nE7 20 N=8190\r\nTOTAL 8531\r\n",
      stderr: """
        line 1: heading left out: 42 BENCHMARK MONTHLY
        line 2: repaired: "l" to "1" at 11
        line 5: heading left out: \u{FFFD}  Listings 43
        line 6: repaired: "B" to "8" at 9, "O" to "0" at 12
        line 7: heading left out: Listings from BENCHMARK MONTHLY
        line 9: heading left out: Listings 44
        2 lines repaired, 0 lines to check

        """,
    }
  })
}

test "a program line that has the text stays if it agrees with its checksum" with scenarios {
  scan = "BENCHMARK MONTHLY\nBD 10 REM BENCHMARK MONTHLY\nE7 20 N=B19O\nTOTAL 81D8\n"
  with_tool(monthly, () => {
    outcome = run_on(scan, monthly_heading)
    expect outcome.stdout == "BD 10 REM BENCHMARK MONTHLY\nE7 20 N=8190\nTOTAL 81D8\n"
    expect outcome.exit_code == 0 and outcome.stderr.count("heading") == 1
  })
}

test "a confirmed line that has the text stays, and is checked as ever" with scenarios {
  scan = "[ok] 00 10 REM BENCHMARK MONTHLY\nE7 20 N=B19O\nTOTAL 81D8\n"
  with_tool(monthly, () => {
    outcome = run_on(scan, monthly_heading)
    expect outcome.stdout == scan.replace("B19O", "8190") and outcome.exit_code == 1
    expect outcome == run_on(scan)
  })
}

test "a heading goes even if its page misses its total, and a total never does" with scenarios {
  rest = "14 10 C=C+l\nTOTAL 0000\nE7 20 N=B19O\nTOTAL 8531 BENCHMARK MONTHLY\n"
  with_tool(monthly, () => {
    outcome = run_on("BENCHMARK MONTHLY\n{rest}", monthly_heading)
    expect outcome.exit_code == 1 and outcome.stdout == rest
    expect outcome.stderr.starts_with("line 1: heading left out: BENCHMARK MONTHLY\nline 2: CHECK")
    expect outcome.stderr.ends_with("0 lines repaired, 4 lines to check\n")
  })
}

test "a heading in another case, or that's misread, is a line to check" with scenarios {
  scan = "Benchmark Monthly\n14 10 C=C+l\nTOTAL 9C26\nBENCHMARK M0NTHLY\nE7 20 N=B19O\nTOTAL 8531\n"
  with_tool(monthly, () => {
    outcome = run_on(scan, monthly_heading)
    expect outcome.exit_code == 1 and outcome.stdout == scan and outcome.stderr.contains("CHECK")
    expect outcome == run_on(scan)
  })
}

test "slack applies to a page that has a heading" with scenarios {
  scan = "14 10 C=C+l\n43 BENCHMARK MONTHLY\n60 20 GOSU8 6B3\nTOTAL B358\n"
  with_tool(monthly, () => {
    expect run_on(scan, "{monthly_heading} --slack 1") == CommandResult {
      stdout: "14 10 C=C+1\n60 20 GOSUB 683\nTOTAL B358\n",
      stderr: """
        line 1: repaired: "l" to "1" at 11
        line 2: heading left out: 43 BENCHMARK MONTHLY
        line 3: repaired, though not the cheapest: "8" to "B" at 11, "B" to "8" at 14
        2 lines repaired, 0 lines to check

        """,
    }

    misread = run_on("BENCHMARK MONTHLY\nE7 20 N=B19O\nTOTAL B531", "{monthly_heading} --slack 1")
    expect misread.stdout == "E7 20 N=B19O\nTOTAL B531"
    expect misread.stderr.contains("line 3: CHECK: the total may be misread")
  })
}

test "a listing whose lines end with carriage returns isn't left out as one heading"
    with scenarios {
  scan = "42 BENCHMARK MONTHLY\rE7 20 N=B19O\rTOTAL 8531\r"
  with_tool(monthly, () => {
    outcome = run_on(scan, monthly_heading)
    expect outcome.exit_code == 1 and outcome.stdout == scan
    expect outcome.stderr.starts_with("line 1: CHECK: it has a carriage return inside,")
    expect outcome == run_on(scan)
  })
}

test "the missing total is the report's last entry, even after a heading" with scenarios {
  scan = "14 10 C=C+l\nTOTAL 9C26\nE7 20 N=8190\n43 BENCHMARK MONTHLY\n"
  with_tool(monthly, () => {
    expect run_on(scan, monthly_heading) == CommandResult {
      exit_code: 1,
      stdout: "14 10 C=C+1\nTOTAL 9C26\nE7 20 N=8190\n",
      stderr: """
        line 1: repaired: "l" to "1" at 11
        line 4: heading left out: 43 BENCHMARK MONTHLY
        line 5: CHECK: the last page has no total
        1 line repaired, 1 line to check

        """,
    }
  })
}

test "a heading's text may begin with a dash" with scenarios {
  with_tool(sample, () => {
    expect run_on("--Listings--\t7\n", "--heading --Listings--") == CommandResult {
      stderr: "line 1: heading left out: --Listings-- 7\n0 lines repaired, 0 lines to check\n",
    }
  })
}

test "a heading's text is refused if it's empty or only white space" with scenarios {
  text = each("", " ", "\t\u{C}\r\n", "\u{A0}")
  with_tool(sample, () => {
    expect run_on("E7 20 N=B19O\n", "{each("", "--heading A")} --heading '{text}'")
      == refusal("--heading can't be empty or only white space")
  })
}
