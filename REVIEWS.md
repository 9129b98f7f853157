# Reviews

## 2027-01-08, of 17e58af
**Tried, with nothing found:**
- About 39,000 random listings against a separate model, written from README.md and NOTES.md, that
  tries every reading. They covered all three methods, slack, headings, `[ok]`, UTF-8 and lines of over
  255 bytes. The output, the exit code, the rivals shown and their edits always agreed.
- About 1,900 lines whose mistake isn't in the table, against a plain search, and routes through 61 charts.
- 432 mixes of recipe, table, line length and slack, of ten pages each, at the default limit. None
  crashed. The slowest took 16 seconds, with a large slack, which README.md warns of.
- A listing that's empty, cut short, truncated or replaced while it's read, reached through a link,
  appended to itself or mended twice. A repeated or misread `TOTAL`, and the largest `--slack` and
  `--max-cost`.

### Bug: under a plain-sum total, wrong repairs are accepted far more often than README.md says
Each case uses example/lookalikes.txt, and has `GOSUB` misread as `GOSVB`, which isn't in that table.

**With slack.** README.md says that "up to about one page in a hundred whose true reading is out of
reach can get wrong repairs". Take this recipe, and the 1,000 one-line pages that the script prints:

    line sum modulus 251 multiplier 3
    page sum modulus 65536

    for n in range(10, 10001, 10):
        t, s = b"%d POKE %d,56: GOSUB 1850" % (n, 7 * n), 0
        for b in t: s = (s * 3 + b) % 251
        print("%02X %s\nTOTAL %04X" % (s, t.decode().replace("U", "V"), sum(t)))

- Right: no page's true reading is in reach, so about 10 pages at most should change.
- Seen: `--slack 3` changes 104, all wrongly, and none of those has a CHECK.
- On 2,000 varied pages of 20 lines, each with one unlisted mistake, `--slack 3` gave wrong repairs to
  207 and `--slack 10` to 357, with no CHECK on any of them. Under a 16-bit CRC total, it was 1 and 3.
  The owner's own cases in examples.jsonl use this plain-sum total with slack.

**Without slack.** README.md says that "a 16-bit total is met by about one wrong try in 65,536". Take
`line sum modulus 256` and `page sum modulus 65536`, and this listing:

    E5 10 IF B>50 THEN GOSVB 1000
    TOTAL 05E5

- Right: the line is left to check, or the user is warned that such a total vouches for very little.
- Seen: `E5 10 IF B>S0 THEN G0SVB 1000`, reported as plainly "repaired", with exit code 0.
- With those two sums, 343 of the 2,000 varied pages got a wrong repair and no CHECK. With
  `page fletcher modulus 255` it was 41, and with a 16-bit CRC none.

The program keeps rules 4 and 9 of NOTES.md here. What fails is the safety that README.md promises
from them, so a user would trust these repairs.

### Known gaps, for the owner to decide
Each can leave text lost or spoiled, with exit code 0. The runs used the example's files. The first
three had `--heading "BENCHMARK MONTHLY"`, and README.md warns of them.
1. **A listing with only CR endings is left out whole** if it has a heading and no `[ok]`. For
   `42 BENCHMARK MONTHLY\rE7 20 N=B19O\rTOTAL 8531\r`, the output is empty.
2. **A misread program line that has TEXT is left out,** as `BD 10 REM BENCHMARK MONTHLY.` is. After
   the last total, or with no page checksum, only its line in the report shows that.
3. **With no page checksum, a misread heading may be "repaired" and kept.**
   `42 BENCHMARK M0NTHLY March 1984` became `42 BENCHMARK MONTH.LY March I9B4`.
4. **A last page with no total gets no warning** if its lines agree, though the recipe has a page
   checksum. So a scan that was cut short at a line's end passes for a whole one.
