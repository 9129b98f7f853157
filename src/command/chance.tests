// Totals that can't be trusted, because the page has too many tries or the checksum is weak.
import server/scenarios { CommandResult, write_file }
import ./helpers { Files, monthly, monthly_with, refusal, run_on, sample, with_tool }
import /src/recipe
import /src/samples { example_table }

const by_chance = "this total may be met by chance, as its page has too many readings"

// The entries of a report that are about these lines.
fn entries_for(report: Str, first: Int, last: Int) -> List<Text> {
  var entries = List<Text>(), is_wanted = false
  for line in report.lines() {
    if not line.starts_with(" ") {
      is_wanted = line.strip_prefix("line ")?.cut(':').0.to_int() is some(n) and first <= n <= last
    }

    if is_wanted { entries.push(line) }
  }

  entries
}

// The rivals of these lines combine in 2,880 ways, and a wrong one gives the total.
test "a dirty page that adds up is reported as if it had no total, which is a line to check"
    with scenarios {
  lines = """
    7D 10 DATA l8,813,205,6O: F0R l=1 TO 7S1: 5-S+SIN(I)*.7II
    32 20 FOR I=l TO 944; 5=S+SIN(I)*.l65
    52 30 A(I.J)-B(J,1)/SZ3
    AA 40 GO5U8 6: PR1NT "TIME";T-806: S=S+5IN(I)*.126
    82 5O FOR I=l TO 850: G0SU8 248: A(I,J)-B(J,I)/I
    4E GO A(l.J)=B(J,1)/687: GOSU8 53O: IF B>97 THEN 5TOP

    """
  with_tool(Files { ..monthly, lookalikes: example_table }, () => {
    expect run_on("{lines}TOTAL 5A8C\n", each("", "--slack 3")) == CommandResult {
      exit_code: 1,
      stdout: "{lines}TOTAL 5A8C\n",
      stderr: """
        {entries_for(run_on(lines).stderr, 1, 6).join("\n")}
        line 7: CHECK: {by_chance}
          scanned TOTAL 5A8C
        0 lines repaired, 7 lines to check

        """,
    }
  })
}

// The first page has three tries, and the second has four.
test "a page may have as many tries as a hundredth of its total's range, and no more"
    with scenarios {
  clean = "14 10 C=C+l\n4F 20 GOSU8 5l84: GOTO 39O\nTOTAL 047\n"
  dirty = "14 10 C=C+l\n60 S0 GOSU8 8359: GOT0 640\nB6 2O GO5UB 4ll5: GOTO 290\nTOTAL 278\n"
  with_tool(monthly_with("page sum modulus 300 multiplier 7 digits 0123456789"), () => {
    outcome = run_on(clean + dirty, "--slack 1")
    expect outcome.stdout == "14 10 C=C+1\n4F 20 GOSUB 5184: GOTO 390\nTOTAL 047\n" + dirty
    expect outcome.exit_code == 1 and outcome == run_on(clean + dirty)
    expect outcome.stderr.lines().filter(line => line.contains("CHECK")) == [
      "line 4: CHECK: its repair waits for the page's total",
      "line 5: CHECK: 2 readings are equally cheap",
      "line 6: CHECK: 2 readings are equally cheap",
      "line 7: CHECK: {by_chance}",
    ]
  })
}

// The U of GOSUB was read as a V, which isn't in the table.
test "a total that uses the lines' own checksum doesn't vouch for a repair" with scenarios {
  crc = "crc bits 16 polynomial 0x1021"
  with_tool(Files { recipe: "line {crc}\npage {crc}", lookalikes: example_table }, () => {
    wrong = run_on("487B 10 IF B>50 THEN GOSVB 1850\nTOTAL 487B\n")
    expect wrong.stdout == "487B 1O IF 8>50 T.HEN GOSVB 1850\nTOTAL 487B\n"
    expect wrong.stderr.starts_with("line 1: repaired, unchecked by a page total: ")

    write_file("recipe", "line {crc}\npage {crc} start 65535")
    write_file("table", monthly.lookalikes)
    expect run_on("A7F7 10 G0SUB 1850\nTOTAL 8FFB\n") == CommandResult {
      stdout: "A7F7 10 GOSUB 1850\nTOTAL 8FFB\n",
      stderr: """
        line 1: repaired, unchecked by a page total: "0" to "O" at 10
        1 line repaired, 0 lines to check

        """,
    }
  })
}

test "nor does a plain sum, though a page that misses it is held back" with scenarios {
  lines = "14 10 C=C+l\nE7 20 N=B19O\n"
  with_tool(monthly_with("page sum modulus 50 digits 0123456789"), () => {
    expect run_on("{lines}TOTAL 45\n") == CommandResult {
      stdout: "14 10 C=C+1\nE7 20 N=8190\nTOTAL 45\n",
      stderr: """
        line 1: repaired, unchecked by a page total: "l" to "1" at 11
        line 2: repaired, unchecked by a page total: "B" to "8" at 9, "O" to "0" at 12
        2 lines repaired, 0 lines to check

        """,
    }

    missed = run_on("{lines}TOTAL 46\n")
    expect missed.exit_code == 1 and missed.stdout == "{lines}TOTAL 46\n"
  })
}

const weak_refusal =
  "recipe: --slack can't use a weak page checksum, since wrong repairs often meet a total that's "
    + "a plain sum, or that's worked out like the line checksum"

test "slack is refused under a weak total" with scenarios {
  scan = "14 10 C=C+l\n34 70 GO5UB 10S\n9B 160 GO5UB 87S\nTOTAL 074E\n"
  with_tool(monthly_with("page sum modulus 65536"), () => {
    expect run_on(scan, "--slack 1") == refusal(weak_refusal)
    expect run_on(scan, "--slack 0") == run_on(scan) and run_on(scan).exit_code == 1
  })
}

// Each of these differs from some other in just one thing.
const plain_sums: List<Text> = ["sum modulus 251", "sum modulus 256 multiplier 1"]

const other_methods: List<Text> = [
  "sum modulus 251 multiplier 3",
  "sum modulus 251 multiplier 250",
  "sum modulus 253 multiplier 3",
  "fletcher modulus 251",
  "fletcher modulus 253",
  "crc bits 8 polynomial 1",
  "crc bits 8 polynomial 7",
  "crc bits 9 polynomial 7",
]

test "under any two checksums, a total vouches for repairs and takes slack just if it isn't weak"
    with scenarios {
  set_time_limit(120s)
  methods = plain_sums + other_methods
  page_method = methods[each(0..methods.size)]
  settings = each("", "start 1", `ignore " "`, "digits 0123456789")
  with_tool(sample, () => {
    for line_method in methods {
      text = "line {line_method}\npage {page_method} {settings}"
      magazine = recipe.parse(text)
      [checksum, total] = [magazine.line, magazine.page else panic("it has a page checksum")].map(
        formula => formula.digits.print(formula.checksum.of("1 0"))
      ) else panic("there are two")

      write_file("recipe", text)
      scan = "{checksum} 1 O\nTOTAL {total}\n"
      is_weak = plain_sums.has(page_method) or page_method == line_method
      outcome = run_on(scan)
      expect outcome.exit_code == 0 and outcome.stdout == "{checksum} 1 0\nTOTAL {total}\n"
      expect outcome.stderr.contains("unchecked by a page total") == is_weak
      expect run_on(scan, "--slack 1") == if is_weak { refusal(weak_refusal) } else { outcome }
    }
  })
}
