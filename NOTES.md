# Notes

## Open questions about the spec
None.

## Rules that must always hold
1. A line that I have confirmed is never changed, whatever form feeds come before its mark.
2. Every accepted repair matches its line's checksum.
3. Every accepted repair uses only the confusions in my table.
4. A dearer repair is accepted only if no cheaper reading of its page adds up, and all equally cheap ones that do share it.
5. Equally cheap repairs that the page total can't separate are all shown, and none is picked for me.
6. If my recipe has a page checksum, nothing changes on a page unless its total is met, except that its headings are left out.
7. Apart from the accepted repairs and the headings that are left out, my listing comes back byte for byte, and I'm told of every line that still disagrees.
8. No repair that's accepted or shown costs more than the limit in force.
9. Slack never changes a page whose readings, up to the winners' extra, outnumber a hundredth of the page checksum's range.
10. A page that meets its total without slack comes out, and is reported, the same with any slack.
11. Every line that's left out contains one of my `--heading` texts, and is in the report.
12. The other lines are mended just as if I had deleted those by hand.
13. Nothing is repaired on a page with too many tries for its total.
14. A line with a lone carriage return comes out exactly as scanned.
15. With a page checksum, exit code 0 means that every line I get back is blank or on a page whose total is met.

## Other rules
- A line with over 10,000 equally cheap repairs shows them all as a chart of edits, and not one by one.
- A total can't be checked if its page has such a line, or one with no rival at all. That total is itself a line to check, as is one that can't be read, or that the recipe has no page checksum for.
- A page's tries count every rival, even a misread checksum, or two that add the same to the total. Slack's dearer readings aren't tries, and have only their own limit.
- The CHECK of a total that can't be checked names all of the lines that stop it, and none that only waits.
- The limit on a repair's cost also applies to supposing that a checksum was misread. It's for each line, and not for a page.
- One very dear row raises the default limit for every line.
- A heading's text is looked for in the whole line, including its indent and what would be its checksum. A byte order mark or a form feed at a heading's start is left out with it.
- A `--heading` text may have any bytes, and may begin with a dash. It's refused if it has only white space, which includes Unicode's spaces and zero-width characters.
- Slack reads a total that has `[ok]` before it only as printed. If that can't be read, its page has no readings.
- Under slack, a repair's edits needn't all change the checksum. One more space, where spaces are ignored, makes another reading.
- A page's slack counts as cut if its readings within `--slack` are too many. A total that can't be read, and of which the table makes no value within the slack, leaves its page no readings, so that isn't cut.
- The readings that fit a total are shown one by one, however many they are, in the order of their texts and with a misread checksum last.
- A line whose only winning reading is a misread checksum has the reason "the checksum looks misread".
- A confirmed line counts toward the total as it stands. If it disagrees with its checksum, it's still a line to check.
- A lone carriage return doesn't end a line. A line with one or with `[ok]` in its text gets no rivals, since it may be confirmed, or be several lines run together. If it disagrees, it's a line to check.
- A form feed is indent only at a line's start. Anywhere else, even between `[ok]` and the checksum, it's an ordinary byte.
- Edits apply to the scanned text and don't overlap, so `l` to `1` and `1` to `I` don't add up to `l` to `I`. Any number of insertions may share a place, but none goes inside a UTF-8 character.
- Edits that give the same text are one repair.
- A line whose checksum and text were both misread isn't searched for as such.
- A checksum may leave out leading zeros. Its digits are case-sensitive.
- No text is made up for a checksum that stands alone, or has only spaces, tabs and form feeds after it, since it may be a page number. It may still look misread.
- The listing may have any bytes, and checksums are of its bytes, without the LF or CR LF. The recipe and the table are UTF-8.
- The search runs the line checksum backward, so its multiplier can't share a factor with its modulus, and its polynomial has to be odd.
- A cost is from 1 to 1,000,000,000. A table can't list a confusion twice, or one whose sides are the same.
- A column is a UTF-8 character, or a byte that isn't part of one. A tab or a form feed is one column, and a byte order mark at a line's start is none.
- The report shows a tab as a space, and other control characters and invalid bytes as U+FFFD.
- The listing is printed as it's read, about 32 KB of whole pages at a time, and each batch's report follows it. If reading fails partway, every page that was read through its total's newline is printed and reported, nothing after it is, and the exit code is 2.
- When several sets of edits give one text, the report names the one that src/plain/chart.tests finds first. For a dearer repair, it names any one of the cheapest sets. A chart's nodes are numbered as src/plain/search.tests reaches them.
- The search keeps a line's offsets in 32 bits, so a misread line has to be under 4 GB.
