// Lines with thousands of equally cheap repairs, and the charts that show over 10,000.
import server/scenarios
import ./helpers { Files, run_on, sample, with_tool }
import /src/model

test "shows a chart of repairs that are too many to list" with scenarios {
  with_tool(sample, () => {
    // Any 30 of these 60 dashes could be underscores.
    scan = "68 {"-".repeat(60)}"
    outcome = run_on(scan, "--max-cost 30")
    lines = outcome.stderr.lines()
    expect outcome.exit_code == 1 and outcome.stdout == scan and lines.size == 35
    expect lines[33] == "line 2: CHECK: the last page has no total"
    expect lines[0] == "line 1: CHECK: over 10,000 repairs are equally cheap"
    expect lines[2] == "  they are the routes from #0 to #30 whose edits go from left to right:"
    for node in 0..30 {
      choices = List.filled_by(31, i => "\"-\" to \"_\" at {node + i + 4}").join(", ")
      expect lines[3 + node] == "  #{node} to #{node + 1}, by one of {choices}"
    }
  })
}

test "a line with a chart holds back the repairs on its page" with scenarios {
  scan = "E5 10 REM {"-".repeat(50)}\n32 20 C=O\nTOTAL 353\n"
  with_tool(Files { lookalikes: "- _\nO 0\n" }, () => {
    outcome = run_on(scan)
    expect outcome.exit_code == 1 and outcome.stdout == scan
    expect outcome.stderr.contains("  they are the routes from #0 to ")
    expect outcome.stderr.contains("line 2: CHECK: its repair waits for the page's total\n")
  })
}

// A line in which any one dash and any one O were misread, and all that it could have been.
fn line_with_many_repairs(dashes: Int, letters: Int, dash_for: Str) -> (Text, List<Text>) {
  var readings = List<Text>()
  for dash in 0..dashes {
    start = "-".repeat(dash) + dash_for + "-".repeat(dashes - dash - 1)
    for letter in 0..letters {
      readings.push(start + "O".repeat(letter) + "0" + "O".repeat(letters - letter - 1))
    }
  }

  ("-".repeat(dashes) + "O".repeat(letters), readings.sorted())
}

fn checksum_of(text: Str) -> Text {
  (text.bytes.sum(byte => Int(byte)) % 256).hex(2).upper_ascii()
}

fn offers_in(report: Str) -> List<Text> {
  report.lines().filter_map(line => copy try (try line.strip_prefix("  perhaps ")).words().get(1))
}

// The quick count takes an m for a dash, so with that one it's the listing that meets the limit.
test "10,000 repairs are all listed, and 10,001 are a chart" with scenarios {
  set_time_limit(120s)
  dash_for = each("_", "m")
  with_tool(Files { lookalikes: "- {dash_for}\nO 0" }, () => {
    (text, readings) = line_with_many_repairs(100, 100, dash_for)
    head = checksum_of(readings[0]) + " "
    listed = run_on(head + text)
    expect listed.exit_code == 1 and listed.stdout == head + text
    expect listed.stderr.starts_with("line 1: CHECK: 10,000 readings are equally cheap\n")
    expect offers_in(listed.stderr) == readings

    (longer, more) = line_with_many_repairs(73, 137, dash_for)
    scan = "{checksum_of(more[0])} {longer}\nTOTAL 1"
    charted = run_on(scan)
    expect more.size == 10_001 and charted.exit_code == 1 and charted.stdout == scan
    dashes = List.filled_by(73, i => "\"-\" to \"{dash_for}\" at {4 + i}").join(", ")
    letters = List.filled_by(137, i => "\"O\" to \"0\" at {77 + i}").join(", ")
    expect charted.stderr == """
      line 1: CHECK: over 10,000 repairs are equally cheap
        scanned {scan.lines()[0]}
        they are the routes from #0 to #2 whose edits go from left to right:
        #0 to #1, by one of {dashes}
        #1 to #2, by one of {letters}
      line 2: CHECK: this total can't be checked until line 1 is put right
        scanned TOTAL 1
      0 lines repaired, 2 lines to check

      """
  })
}

test "a total picks out one of 10,000 repairs, or leaves the two that it can't separate"
    with scenarios {
  set_time_limit(120s)
  (text, readings) = line_with_many_repairs(100, 100, "_")
  shares = readings.map(
    reading => model.checksum_of(model.Formula { method: :sum(1_048_573, 31) }, reading)
  )
  (pick, count) = each((0, 1), (5000, 2), (9999, 1))
  var fitting = List<Text>()
  for i, reading in readings {
    if shares[i] == shares[pick] { fitting.push(reading) }
  }

  expect fitting.size == count
  (head, total) = (checksum_of(readings[0]), shares[pick].hex(5).upper_ascii())
  files = Files { recipe: "line sum modulus 256\npage sum modulus 1048573 multiplier 31" }
  with_tool(files, () => {
    outcome = run_on("{head} {text}\nTOTAL {total}")
    if fitting is [only] {
      expect outcome.exit_code == 0 and outcome.stdout == "{head} {only}\nTOTAL {total}"
    } else {
      expect outcome.exit_code == 1 and outcome.stdout == "{head} {text}\nTOTAL {total}"
      expect offers_in(outcome.stderr) == fitting
    }
  })
}

// The dashes give 8C, and 22 with any three of them as underscores.
test "a checksum that may be misread is offered beside a chart" with scenarios {
  with_tool(Files { lookalikes: "- _\n22 8C 3" }, () => {
    lines = run_on("22 {"-".repeat(60)}").stderr.lines()
    expect lines[0] == "line 1: CHECK: over 10,000 repairs are equally cheap"
    expect lines[lines.size - 3] == "  perhaps only the checksum is wrong, as the text gives 8C"
  })
}
