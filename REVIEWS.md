# Reviews

## 2027-01-08, of 17e58af
**Tried, with nothing found:**
- About 39,000 random listings against a separate model, written from README.md and NOTES.md, that
  tries every reading. They covered all three methods, slack, headings, `[ok]`, UTF-8 and lines of over
  255 bytes. The output, the exit code, the rivals shown and their edits always agreed.
- About 1,900 lines whose mistake isn't in the table, against a plain search, and routes through 61 charts.
- 432 mixes of recipe, table, line length and slack, of ten pages each, at the default limit. None
  crashed. The slowest took 16 seconds, with a large slack, which README.md warns of.
- A listing that's empty, cut short, truncated or replaced while it's read, reached through a link,
  appended to itself or mended twice. A repeated or misread `TOTAL`, and the largest `--slack` and
  `--max-cost`.

### Bug: under a plain-sum total, wrong repairs are accepted far more often than README.md says
Each case uses example/lookalikes.txt, and has `GOSUB` misread as `GOSVB`, which isn't in that table.

**With slack.** README.md says that "up to about one page in a hundred whose true reading is out of
reach can get wrong repairs". Take this recipe, and the 1,000 one-line pages that the script prints:

    line sum modulus 251 multiplier 3
    page sum modulus 65536

    for n in range(10, 10001, 10):
        t, s = b"%d POKE %d,56: GOSUB 1850" % (n, 7 * n), 0
        for b in t: s = (s * 3 + b) % 251
        print("%02X %s\nTOTAL %04X" % (s, t.decode().replace("U", "V"), sum(t)))

- Right: no page's true reading is in reach, so about 10 pages at most should change.
- Seen: `--slack 3` changes 104, all wrongly, and none of those has a CHECK.
- On 2,000 varied pages of 20 lines, each with one unlisted mistake, `--slack 3` gave wrong repairs to
  207 and `--slack 10` to 357, with no CHECK on any of them. Under a 16-bit CRC total, it was 1 and 3.
  The owner's own cases in examples.jsonl use this plain-sum total with slack.

**Without slack.** README.md says that "a 16-bit total is met by about one wrong try in 65,536". Take
`line sum modulus 256` and `page sum modulus 65536`, and this listing:

    E5 10 IF B>50 THEN GOSVB 1000
    TOTAL 05E5

- Right: the line is left to check, or the user is warned that such a total vouches for very little.
- Seen: `E5 10 IF B>S0 THEN G0SVB 1000`, reported as plainly "repaired", with exit code 0.
- With those two sums, 343 of the 2,000 varied pages got a wrong repair and no CHECK. With
  `page fletcher modulus 255` it was 41, and with a 16-bit CRC none.

The program keeps rules 4 and 9 of NOTES.md here. What fails is the safety that README.md promises
from them, so a user would trust these repairs.

### Known gaps, for the owner to decide
Each can leave text lost or spoiled, with exit code 0. The runs used the example's files. The first
three had `--heading "BENCHMARK MONTHLY"`, and README.md warns of them.
1. **A listing with only CR endings is left out whole** if it has a heading and no `[ok]`. For
   `42 BENCHMARK MONTHLY\rE7 20 N=B19O\rTOTAL 8531\r`, the output is empty.
2. **A misread program line that has TEXT is left out,** as `BD 10 REM BENCHMARK MONTHLY.` is. After
   the last total, or with no page checksum, only its line in the report shows that.
3. **With no page checksum, a misread heading may be "repaired" and kept.**
   `42 BENCHMARK M0NTHLY March 1984` became `42 BENCHMARK MONTH.LY March I9B4`.
4. **A last page with no total gets no warning** if its lines agree, though the recipe has a page
   checksum. So a scan that was cut short at a line's end passes for a whole one.

## 2027-01-08, second review, of 31f33f2
**Tried, with nothing found:**
- About 2,900 listings with lines of real length, against a separate model that fills a table of every
  offset and checksum state. They had 41,000 misread lines, odd moduli, starts and digits, and slack
  chose winners on 1,000 pages. The output, the rivals shown and the cuts in slack always agreed.
  Seven CRCs and Fletcher's checksum also gave their published check values.
- Pipes that stall for 75 seconds, non-blocking pipes, a terminal, signals, full or closed outputs, and
  a read that fails, at 166 places. Headings with commas, dashes, private-use characters or invalid bytes.
- About 870 timing runs: tables of up to 3,000 rows with finely graded costs, pages of 20,000 lines,
  rows of dots or zeros, and the wrong recipe. None crashed, and each took under 4 seconds, apart from
  three with lines of 11,000 bytes. One of those took 3 GB, and two were stopped at 15 seconds.
- A page given twice, a listing in UTF-16, and 20 MB of random bytes.

Both bugs, and the gaps, use example/lookalikes.txt.

### Bug 1: a total that uses the lines' own checksum passes every wrong repair, even a 16-bit CRC
This widens the first review's bug, which found CRC totals safe. README.md singles out only plain sums.
Take a magazine whose total is just the sum of the checksums that it prints beside the lines:

    line crc bits 16 polynomial 0x1021
    page crc bits 16 polynomial 0x1021

In this listing `GOSUB` is misread as `GOSVB`, which isn't in the table:

    487B 10 IF B>50 THEN GOSVB 1850
    TOTAL 487B

- Right: the line is left to check, or its repair is called "unchecked by a page total", as it is
  without the `page` line. README.md says that "a 16-bit total is met by about one wrong try in
  65,536", but this total is met by every repair that matches its line.
- Seen: `487B 1O IF 8>50 T.HEN GOSVB 1850`, reported as plainly "repaired", with exit code 0.
- Of 2,000 varied pages of 20 lines, each with one `U` misread as `V`, 867 got a wrong repair. With
  `fletcher modulus 255` for both it was 652. With a 16-bit CRC for one and Fletcher for the other,
  either way round, it was none.

### Bug 2, a small one: text is made up for a page number that has spaces after it
Take the recipe `line sum modulus 251 multiplier 3`, and the listing `"36  \n"`, with two spaces.

- Right: the line is left to check, as it is with one space or none. NOTES.md says that "no text is
  made up for a checksum that stands alone, since it may be a page number".
- Seen: `36 . .`, as a repair that's "unchecked by a page total", with exit code 0. Of the page numbers
  1 to 99, each with ten spaces after it, 20 were changed.
- With a page checksum, the total's CHECK says that the page doesn't add up, where it should name that
  line as the one to put right. The example's recipe, which ignores spaces, changed none of the 99.

### More known gaps, for the owner to decide
README.md or NOTES.md gives the rule behind each.
1. **Many ties meet a total by chance, without slack.** Under the example's recipe, take 500 pages of
   50 lines, each page with one unlisted mistake. With a quarter of the other lines misread, 2 pages
   got wrong repairs. With all of them misread, in one to three places, 100 did.
2. **One dear row lets in more wrong repairs everywhere.** Under a 16-bit CRC with no totals, 409 of
   1,000 lines with an unlisted mistake were wrongly repaired. Adding the row `? 7 100` made it 658.
3. **A line whose checksum and text were both misread can be spoiled.** Under the example's recipe
   without its `page` line, `BF 10 G0SUB 1850` (really `8F 10 GOSUB 1850`) became `BF 10 G0SUB IBS0`,
   with exit code 0.
4. **A heading that agrees is kept, and isn't reported.** Under the example's recipe, that's so of
   `44 BENCHMARK MONTHLY March 1984`. After the last total, the exit code is then 0.
5. **Lines that were scanned out of order aren't noticed,** since a total is a sum. The first page of
   example/sieve.txt, with lines 4 and 6 swapped, meets its total, with exit code 0.
