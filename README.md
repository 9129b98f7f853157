# mend

Old computer magazines printed a short checksum beside each line of a program, and a total under each
page, so that readers could check their typing. When you scan such a listing, the scanner misreads some
characters, such as `O` for `0`. `mend` uses the checksums to put those right, and tells you which lines
you still have to look up in the magazine.

## Mending a listing
You give `mend` three files: the scanned listing, a table of the characters that your scanner confuses,
and a recipe that says how the magazine worked out its checksums. The folder example/ has one of each.
From the top of this project, build the program and run it on them:

    $ stet build -o tmp/mend
    $ tmp/mend -r example/recipe.txt -l example/lookalikes.txt example/sieve.txt > tmp/sieve.txt
    line 1: repaired: "rn" to "m" at 14
    line 2: repaired: "B" to "8" at 9, "O" to "0" at 12
    line 4: repaired: "0" to "O" at 8, "l" to "1" at 26
    line 6: repaired: "0" to "O" at 23, "l" to "1" at 28
    line 8: repaired: "'" to "" at 15
    line 9: repaired: "l" to "I" at 7, "6" to "G" at 19
    line 11: CHECK: the checksum looks misread
      scanned lE 100 C=C+1
      perhaps only the checksum is wrong, as the text gives 1E
    line 13: repaired: "5" to "S" at 22
    7 lines repaired, 1 line to check

The repaired listing goes to standard output, which here is tmp/sieve.txt. The report that you see goes
to standard error, and its numbers are lines and columns of the scanned file. Look up each CHECK line in
the magazine, put it right in your scan, and run `mend` again. **A repair can be wrong,** so keep the
report, and read "How far to trust a repair" below.

The exit code is 0 if there's nothing to check, 1 if there is, 2 for input that `mend` can't use, and 3
if output was lost. To read the listing from standard input, give `-` as its name.

## The three files
**The listing** has a checksum, one space or tab, and then the line's text. `[ok]` before the checksum
marks a line that you have confirmed, and `TOTAL` ends a page. Lines end with LF or CR LF, and blank
ones are passed over. Any line may be indented by spaces, tabs and form feeds, so a form feed between
pages does no harm. It's kept, and doesn't end a page.

    E7 20 N=B19O
    [ok] 6A 30 DIM F(N)
    TOTAL F1EB

**The table of lookalikes** has what the scanner saw, what may have been meant, and a cost, which is
1 if it's left out. A row works in one direction, and either side may be longer or empty.

    O   0
    B   8
    rn  m   2
    '   ""  1
    ""  .   4

**The recipe** has a `line` checksum and perhaps a `page` checksum, each with a method and settings.
A page's total is the sum of its lines' `page` checksums, modulo that checksum's range.

    line sum modulus 251 multiplier 3 ignore " "
    page crc bits 16 polynomial 0x1021 ignore " "

| Method | Settings | For each byte of the text | Range, at most 2^20 |
|-|-|-|-|
| `sum` | `modulus`, and `multiplier` (1) | `sum = (sum * multiplier + byte) % modulus` | `modulus` |
| `fletcher` | `modulus` | The low half adds the byte, and the high half adds the low | All that the two halves' bits can hold |
| `crc` | `bits`, `polynomial` | A CRC, high bit first. With 8 and 1, it's an exclusive or | 2^`bits` |

Each method also takes `start` (0), the ASCII characters to `ignore` (none), and the `digits` that
it's printed in (`0123456789ABCDEF`).

In the table and the recipe, a line that begins with `#` is a comment. Put double quotes around a
word that's empty, has a space or begins with `#` or `"`. Inside them, write `\"`, `\\` and `\t`.

## How it decides
1. For each line that disagrees with its checksum, it finds all of the cheapest ways to make the line
   agree. These are the line's *rivals*. One of them may be that only the checksum was misread.
2. It drops the rivals that can't be part of the page's total, whatever the other lines choose.
3. If just one repair is left, it's accepted. Otherwise the line stays as scanned, and every rival
   that's left is shown. A checksum is never rewritten.

A line is left to you if its repair would cost more than the *limit*. By default that's ten times the
table's cheapest cost, or its dearest cost if that's more, and 0 for an empty table. `--max-cost N`
replaces it, upward or downward. A repair that costs exactly the limit is allowed.

If no choice of rivals gives the total, nothing on that page is repaired, and all of the rivals are
shown. `--slack`, below, can then look further.

Nor is anything repaired if the page has no total, or its total can't be read or checked, or may be met
by chance. A total that isn't met is a line to check, and a line with just one repair then "waits for the
page's total". One line with no rival, such as a heading, is enough to stop a total from being checked,
and the total's CHECK names all such lines. Put them right or take them out, and the next run can accept
the repairs that waited. `--heading`, below, takes running heads out for you.

If the recipe has a page checksum, and the listing ends with a page that has no total and has more than
blank lines and headings, the report's last entry is "the last page has no total". It's numbered one
past the scan's last line, and counts as one more line to check.

For a listing that was printed without totals, leave out the recipe's `page` line. Step 2 is then
skipped, and each repair is accepted as "unchecked by a page total".

## How far to trust a repair
**Without totals, a repair may be wrong even if the exit code is 0.** Once it's in your listing the line
agrees, so read the report with care. Enough edits can make a line match a short checksum by chance, as
when it's a heading, its real mistake isn't in your table, the file was cut short or the recipe is wrong.

**Lost lines can go unnoticed.** With a page checksum, exit code 0 means that every line you get back is
blank, or on a page whose total is met. But a scan that's cut just after a total passes for whole, and
since a total is a sum, so do lines that are out of order.

**A total can be met by chance.** A page's *tries* are the product of its misread lines' numbers of
rivals. They're too many if they're more than one, and more than a hundredth of the page checksum's
range, which is 655 for 16 bits. If such a page adds up, its total doesn't count as met, with any slack
or none. Its lines come out and are reported as if it had no total, and the total is a line to check:
"this total may be met by chance, as its page has too many readings". Put right some of the lines that
have several rivals, and the next run has fewer tries.

**A weak total vouches for little.** A page checksum is *weak* if it's a `sum` with multiplier 1, or has
the same method, modulus, multiplier, bits and polynomial as the line checksum, whatever its `start`,
`ignore` and `digits`. A wrong repair that matches its line often meets such a total too. It's used as
any other, but each accepted repair is "repaired, unchecked by a page total", and may be wrong even if
the exit code is 0. `--slack` above 0 is refused, with exit code 2.

**Some risk remains.** A page that's within these rules can still meet its total with wrong repairs,
and have them reported as plainly "repaired". That's likelier if the total is short, or if the two
checksums are related in some other way, as a plain sum for the lines is to Fletcher's for the page. So
keep the report.

## Headings
`--heading TEXT` leaves running heads out of the listing. Give it once for each text that they have:

    $ tmp/mend -r example/recipe.txt -l example/lookalikes.txt \
        --heading "BENCHMARK MONTHLY" --heading Listings example/headed.txt > tmp/headed.txt
    line 1: heading left out: 42 BENCHMARK MONTHLY March 1984
    line 2: repaired: "rn" to "m" at 14
    line 3: repaired: "B" to "8" at 9, "O" to "0" at 12
    line 4: heading left out: Listings 43
    2 lines repaired, 0 lines to check

A *heading* is a line that contains any TEXT, anywhere before its ending, byte for byte and in the same
case. A total is never one, nor is a line that agrees with its checksum, or one with `[ok]` or a lone
carriage return anywhere in it. A TEXT can't be empty or only white space.

A heading is left out whole, with its indent and its ending, whatever becomes of its page's total. The
other lines are mended as if you had deleted it. It isn't counted as repaired or as a line to check,
and doesn't affect the exit code. The report shows each one, and keeps the scanned file's line numbers.

- **A misread program line that contains TEXT is taken for a heading,** and left out. Its page should
  then miss its total, but without totals only the report tells you. So choose a TEXT that the program
  is unlikely to have, and read what was left out. To keep such a line, put it right or mark it `[ok]`.
- **A misread heading may be missed,** since TEXT isn't matched by the table of lookalikes. It's then
  treated as a program line, and so is a heading whose page number happens to be its checksum.

## Slack
Under a short line checksum, a wrong repair is often cheaper than the right one, and the page then
misses its total. `--slack N` lets the total choose among dearer readings. Without it, neither line
of this page is repaired:

    $ tmp/mend -r example/recipe.txt -l example/lookalikes.txt --slack 1 example/missed.txt > tmp/missed.txt
    line 1: repaired: "l" to "1" at 11
    line 2: repaired, though not the cheapest: "8" to "B" at 11, "B" to "8" at 14
    2 lines repaired, 0 lines to check

The slack is 0 by default, and above 0 the recipe needs a page checksum that isn't weak. It applies only
to a page whose total is missed or can't be read, and that has no line which stops a total from being
checked.

- A line with rivals may be read as any repair that matches its checksum, or as having only its
  checksum misread. A reading's *extra* is how much more it costs than the line's rivals.
- The total may be read as printed, or as any other value that the table makes of its digits, whose
  cost is its extra. The limit on costs still applies to each line, and to the total. Once you've
  put `[ok]` before a total, it's read only as printed.
- A *page reading* has one reading for each line and for the total, and their extras add up. The
  *winners* are those that meet their total with the least extra, which has to be N or less.

| The winners | What happens |
|-|-|
| All read the total as printed | It's met, and a repair that they all share is accepted. One with an extra is "repaired, though not the cheapest". |
| Some read the total otherwise | Nothing is repaired. "The total may be misread", and its other values are shown. A repair that they all share waits. |
| There are none | The page comes out and is reported as it is without slack. |

A line on which the winners differ stays as scanned, and just their readings of it are shown.

Enough readings will meet any total. So each page's slack is cut until its page readings number at most
a hundredth of the page checksum's range, which is 655 for 16 bits. If that leaves no winner, the
total's CHECK says "more slack would leave this total to chance". Even so, a page whose true reading is
out of reach can get wrong repairs, so read the report's dearer ones.

## Speed
Pages are mended on every core as the listing is read, and `STET_CORES=1` keeps it to one. These are
for 2,000 pages (4 MB) on four cores, with a quarter of the lines misread and the default limit of 10:

| Line checksum | Time | Memory | Report |
|-|-|-|-|
| Sum modulo 251, with a multiplier | 0.03 s | 9 MB | 6 MB |
| Plain sum modulo 256 | 0.04 s | 19 MB | 30 MB |
| 16-bit CRC | 0.04 s | 10 MB | 5 MB |
| Fletcher modulo 255 | 0.04 s | 16 MB | 6 MB |
| 20-bit CRC, for 200 pages | 0.01 s | 10 MB | 0.5 MB |

These two commands write those pages and time the program on them:

    python3 bench/shelf.py tmp/shelf
    python3 bench/time.py tmp/shelf tmp/mend

The large report comes from lines whose real mistake isn't in the table, which a plain sum can match
in thousands of ways. A lower `--max-cost` leaves more of those out.

A million lines (52 MB) whose mistakes are all in the table take about 0.2 seconds and 11 MB, under a
16-bit CRC. With no totals they're all one page, which takes about 300 MB.

A high limit can be slow, whether it comes from `--max-cost` or from one very dear row in the table.
Ruling a line out then takes time in proportion to its possible edits times the checksum's range:
about 6 seconds for 240 edits, under a 20-bit checksum. Charting a line's repairs can take much longer.
Under a plain 16-bit sum and the example's table, a line of 110 zeros whose mistake isn't in the table
takes a few milliseconds by default. With a high limit it can take 43 seconds, and have a chart of
275 MB.

Slack costs time only on the pages that it applies to. With the example's recipe and table, 2,000 pages
of which half miss their totals take about 0.2 seconds with `--slack 3`, and four in five of those are
then met. Each row above takes under 2 seconds. A large slack is slow where no winner is near and the
checksums are long: 2,000 pages with wrong 20-bit totals take 40 seconds with `--slack 100`, under a
16-bit CRC. Raising `--max-cost` as well can take minutes.

## What's proved, and what's only tested
Stet's compiler proves the following for every input. The proofs take the search's rivals as given, and
rely on the program's own code to work out and read checksums.

**Your listing is safe.**
- Unless a read fails or the file changes meanwhile, each page comes back byte for byte, apart from the
  accepted repairs and the headings. A repair changes only a line's text, and never its checksum or its
  ending.
- A line that you have confirmed comes back exactly as it went in. So does one that agrees with its
  checksum, has `[ok]` in its text, or has a lone carriage return.
- Only headings are left out, and each is passed to the report.
- Every line that's kept and still disagrees is counted as a line to check. So is a total that isn't
  met, or that the last page lacks. A failed read isn't taken for the end of the listing.

**The totals are respected.**
- If the recipe has a page checksum, nothing is repaired on a page unless its total is met. If there's
  then nothing to check, every page met its total, or has only blank lines and headings.
- If a total is met, the page really adds up to it, with the accepted repairs and one of the readings
  shown for each line that's still in doubt. That doesn't prove the repairs right.
- Without slack, a total that can be checked is met just when some choice of rivals gives it and the
  page doesn't have too many tries. Just the rivals that can't be part of it are then dropped. If one
  repair is left for a line it's accepted, and if several rivals are left none is picked for you.
- Slack touches only a page whose total is missed or can't be read, and nothing is repaired if the total
  may be misread. Of the readings that slack finds, the winners are just the cheapest that add up.

**Some rules are checked each time, as the program runs.** What's proved is that nothing gets around the
check, which would stop the program if it failed.
- An accepted repair matches its line's checksum, uses only your table's confusions, costs no more than
  the limit, and isn't for a line whose text is only white space.
- Slack has no winners among more readings than a hundredth of the range. If it meets a total, the page
  adds up to it, and doesn't have too many tries.

**The rest is only tested.**
- The search is tested to find the cheapest repairs and to miss none, and slack to find every reading
  and to be cut no further than it has to be. Nothing would notice a lost rival as the program runs.
  The tests compare the program with a slow model that tries every reading.
- The same model checks what's made of slack's winners: which repairs they share, and whether they read
  the total as printed.
- The report's text is compared with that of a plain version of the program, and what slack adds to it is
  tested on examples. So it's only tested that each repair, CHECK, rival and heading is really written.
- Tests also cover working out checksums, reading the options, the recipe and the table, which limit is
  in force, that a repair that's only shown is within it, and which totals are weak.
- They check that the other lines are mended as if the headings had been deleted, that the pages are
  printed once and in order, what's printed when a read fails, and that the exit code goes by the count.
- The built program is run on this page's examples, on 100,000 lines whose true text is known, on 6,000
  badly scanned pages, and on one core against four.

## Working on the program
src/mend.stet follows a page from its lines to its report, and is the place to start. src/search.stet
explains the search, src/grid.stet the one for Fletcher's hardest lines, and src/ranker.stet the one for
dearer repairs. NOTES.md has the rules that must always hold, and the details that this page leaves out.

The tests of the whole command are in src/command/, with a file for each subject, and their helpers are
in src/command/helpers.tests. A module's own tests are beside it. The slow model is src/model.tests and
the plain version is in src/plain/, and both are kept apart from the code that they check.

`stet prove --thorough` proves the claims, and `stet test --thorough --scripts` runs all of the tests.
`slow/plant_bugs.py` plants each of the bugs in slow/bugs.txt, and checks that a test then fails. It's
slow, so run it only after you change the search, the way that pages are judged, or their tests.
