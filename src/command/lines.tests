// How a line is read: its checksum, its indent, its mark, and what keeps it from being repaired.
import server/scenarios { CommandResult, write_file }
import ./helpers { Files, monthly, monthly_page, resizing, run_on, sample, with_tool }
import /src/samples { example_table, line_recipe }

test "a tab may follow the checksum, which may be Fletcher's" with scenarios {
  with_tool(Files { ..monthly, recipe: "line fletcher modulus 255\n{monthly_page}" }, () => {
    outcome = run_on("EABA\tlO FOR I=l TO SOO\nF0BD\t20 G05U8 1B0\nTOTAL D3E3\n")
    expect outcome.stdout == "EABA\t10 FOR I=1 TO 500\nF0BD\t20 GOSUB 180\nTOTAL D3E3\n"
    expect outcome.exit_code == 0
      and outcome.stderr.ends_with("2 lines repaired, 0 lines to check\n")
  })
}

const letter_digits = "digits ABCDEFGHIJKLMNOPQRSTUVWXYZ"

test "a checksum may be in letters, and leave out its leading zero" with scenarios {
  files = Files {
    ..monthly,
    recipe: "line sum modulus 676 multiplier 3 {letter_digits}\n{monthly_page}",
  }

  with_tool(files, () => {
    outcome = run_on("YI 10 N=B190\nB 20 GOT0 9890\nTOTAL 2702\n")
    expect outcome.stdout == "YI 10 N=8190\nB 20 GOTO 9890\nTOTAL 2702\n"
    expect outcome.exit_code == 0
      and outcome.stderr.ends_with("2 lines repaired, 0 lines to check\n")
  })
}

test "a checksum that looks misread isn't rewritten, and holds nothing back" with scenarios {
  with_tool(monthly, () => {
    outcome = run_on("lE 100 C=C+1\nE7 20 N=B19O\nTOTAL AA79\n")
    expect outcome.exit_code == 1 and outcome.stdout == "lE 100 C=C+1\nE7 20 N=8190\nTOTAL AA79\n"
    expect outcome.stderr.starts_with("line 1: CHECK: the checksum looks misread\n")
  })
}

test "a byte order mark is kept, and a repair may put in a character that isn't ASCII"
    with scenarios {
  with_tool(Files { ..monthly, lookalikes: "E £\nO 0\n" }, () => {
    outcome = run_on("\u{FEFF}DE 10 PRINT \"E\";C\nC3 20 PRINT \"←\";1O\nTOTAL BE58\n")
    expect outcome.stdout == "\u{FEFF}DE 10 PRINT \"£\";C\nC3 20 PRINT \"←\";10\nTOTAL BE58\n"
    expect outcome.exit_code == 0
      and outcome.stderr.ends_with("2 lines repaired, 0 lines to check\n")
  })
}

test "a byte order mark takes no column, and a Latin-1 pound sign takes one" with scenarios {
  with_tool(Files { recipe: line_recipe }, () => {
    write_file("scan", concat(["\u{FEFF}30 O\n76 ", [0xA3, 0xA3], "O\n"]))
    expect run_on(listing: "scan").stderr == """
      line 1: repaired, unchecked by a page total: "O" to "0" at 4
      line 2: repaired, unchecked by a page total: "O" to "0" at 6
      2 lines repaired, 0 lines to check

      """
  })
}

test "form feeds between pages are passed over and kept, and each is one column" with scenarios {
  scan = """
    47 10 REM Prirne sieve benchmark
    TOTAL 34AE
    ^E7 20 N=B19O
    TOTAL 8531
    ^[ok] 6A 30 DIM F(N)
     ^
    1E 100 C=C+l
    ^TOTAL 9202
    ^
    """.replace("^", "\u{C}")
  with_tool(resizing, () => {
    expect run_on(scan) == CommandResult {
      stdout: scan.replace("Prirne", "Prime").replace("B19O", "8190").replace("C+l", "C+1"),
      stderr: """
        line 1: repaired: "rn" to "m" at 14
        line 3: repaired: "B" to "8" at 10, "O" to "0" at 13
        line 7: repaired: "l" to "1" at 12
        3 lines repaired, 0 lines to check

        """,
    }
  })
}

test "a confirmed line that disagrees is a line to check, and holds nothing back" with scenarios {
  with_tool(monthly, () => {
    outcome = run_on("[ok] 14 10 C=C+l\nE7 20 N=B19O\nTOTAL 9CAF\n")
    expect outcome.stdout == "[ok] 14 10 C=C+l\nE7 20 N=8190\nTOTAL 9CAF\n"
    expect outcome.exit_code == 1 and outcome.stderr.starts_with("line 1: CHECK: it's confirmed,")
  })
}

test "a confirmed line is left alone after form feeds, though its total would take a repair"
    with scenarios {
  indent = each("\u{C}", "\u{C}\u{C}", " \u{C}\t", "\u{FEFF}\u{C}")
  scan = "{indent}[ok] 30 O\nTOTAL 48\n"
  with_tool(sample, () => {
    outcome = run_on(scan)
    expect outcome.exit_code == 1 and outcome.stdout == scan
    expect outcome.stderr.starts_with("line 1: CHECK: it's confirmed, but the text gives 4F\n")
  })
}

// In each scan, changing the O after the mark to 0 happens to give the first checksum.
test "a confirmed line is left alone, even if its mark doesn't follow a newline" with scenarios {
  (scan, problem) = each(
    ("D7 A\r[ok] 4F O\r", "it has a carriage return inside, so it may be several lines"),
    ("BD A[ok] 4F O", "it has [ok] after its checksum, so it may be confirmed"),
    ("E2 O [ok]", "it has [ok] after its checksum, so it may be confirmed"),
  )
  with_tool(sample, () => {
    expect run_on(scan) == CommandResult {
      exit_code: 1,
      stdout: scan,
      stderr: """
        line 1: CHECK: {problem}
          scanned {scan.replace("\r", "\u{FFFD}")}
        line 2: CHECK: the last page has no total
        0 lines repaired, 2 lines to check

        """,
    }
  })
}

// Each line has the heading's text. The table can take a mark out of a checksum.
test "a line's reason goes by where it has a carriage return or a stray mark" with scenarios {
  (scan, problem) = each(
    ("00 MAG\rO", "it has a carriage return inside, so it may be several lines"),
    ("00 MAG [ok]\rO", "it has a carriage return inside, so it may be several lines"),
    ("0[ok] MAG\rO", "it has a carriage return inside, so it may be several lines"),
    ("00 MAG [ok]", "it has [ok] after its checksum, so it may be confirmed"),
    ("0\r0 MAG [ok]", "it has [ok] after its checksum, so it may be confirmed"),
    ("D\r5 MAG", "the checksum can't be read, and the text gives D5"),
    ("D\r5[ok] MAG", "the checksum can't be read, and the text gives D5"),
    ("00[ok] MAG", "the checksum can't be read, and the text gives D5"),
    ("D5[ok] MAG", "the checksum looks misread"),
  )
  with_tool(Files { lookalikes: `[ok] ""` }, () => {
    outcome = run_on(scan, "--heading MAG")
    expect outcome.exit_code == 1 and outcome.stdout == scan
    expect outcome.stderr.lines()[0] == "line 1: CHECK: {problem}"
  })
}

test "no text is made up for a page number that has spaces after it" with scenarios {
  files = Files { recipe: "line sum modulus 251 multiplier 3", lookalikes: example_table }
  with_tool(files, () => {
    expect run_on("9E 10 C=C+l\n36  \n") == CommandResult {
      exit_code: 1,
      stdout: "9E 10 C=C+1\n36  \n",
      stderr: """
        line 1: repaired, unchecked by a page total: "l" to "1" at 11
        line 2: CHECK: no repair was found within a cost of 10, and the text gives 20
          scanned {"36  "}
        1 line repaired, 1 line to check

        """,
    }
  })
}
