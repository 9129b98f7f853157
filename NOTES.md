# Notes

## Open questions about the spec
None.

## Rules that must always hold
1. A line that I have confirmed comes out exactly as scanned, whatever form feeds come before its mark. So does a line with a lone carriage return.
2. Every accepted repair matches its line's checksum, and uses only the confusions in my table.
3. No repair that's accepted or shown costs more than the limit in force.
4. A dearer repair is accepted only if no cheaper reading of its page adds up, and all equally cheap ones that do share it. So a page that meets its total without slack comes out, and is reported, the same with any slack.
5. Equally cheap repairs that the page total can't separate are all shown, and none is picked for me.
6. If my recipe has a page checksum, nothing is repaired on a page unless its total is met. It's never met if the page has too many tries, or by slack if the page's readings, up to the winners' extra, outnumber a hundredth of the page checksum's range.
7. Apart from the accepted repairs and the headings that are left out, my listing comes back byte for byte, and I'm told of every line that still disagrees.
8. Every line that's left out contains one of my `--heading` texts, and is in the report. The other lines are mended just as if I had deleted those by hand.
9. With a page checksum, exit code 0 means that every line I get back is blank or on a page whose total is met.

## Other rules
### Lines
- The listing may have any bytes, and checksums are of its bytes, without the LF or CR LF. A byte order mark may come before a line's indent.
- A form feed is indent only at a line's start. Anywhere else, even between `[ok]` and the checksum, it's an ordinary byte.
- A checksum may leave out leading zeros. Its digits are case-sensitive.
- A confirmed line counts toward the total as it stands. If it disagrees with its checksum, it's still a line to check.
- A lone carriage return doesn't end a line. A line with one, or with `[ok]` in its text, gets no rivals, since it may be confirmed, or be several lines run together. If it disagrees, it's a line to check. If the carriage return or `[ok]` is only in its checksum, it's reported as any line whose checksum can't be read.
- No text is made up for a checksum that has only spaces, tabs and form feeds after it, or nothing, since it may be a page number. It may still look misread.

### Repairs
- Edits apply to the scanned text and don't overlap, so `l` to `1` and `1` to `I` don't add up to `l` to `I`. Any number of insertions may share a place, but none goes inside a UTF-8 character.
- Sets of edits that give the same text are one repair, and the report names one of the cheapest sets.
- The limit on a repair's cost also applies to supposing that a checksum was misread.
- A line whose checksum and text were both misread isn't searched for as such.
- A line with over 10,000 equally cheap repairs shows them all as a chart of edits, and not one by one. It stops its page's total from being checked.
- The search keeps a line's offsets in 32 bits, so a misread line has to be under 4 GB.

### Totals and slack
- A total is a line to check if the recipe has no page checksum.
- Two rivals that add the same to the total are still two tries. Slack's dearer readings aren't tries, and have only their own limit.
- Under slack, a repair's edits needn't all change the checksum. One more space, where spaces are ignored, makes another reading.
- A page's slack counts as cut if its readings within `--slack` are too many. A total that can't be read, and of which slack may make no value, leaves its page no readings, so that isn't cut.
- The readings that fit a total are shown one by one, however many they are, in the order of their texts and with a misread checksum last.

### The recipe, the table and the options
- The recipe and the table are UTF-8.
- The search runs the line checksum backward, so its multiplier can't share a factor with its modulus, and its polynomial has to be odd.
- A cost is from 1 to 1,000,000,000. A table can't list a confusion twice, or one whose sides are the same.
- A `--heading` text may have any bytes, and may begin with a dash. The white space that it can't be made of includes Unicode's spaces and zero-width characters.

### What's printed
- A column is a UTF-8 character, or a byte that isn't part of one. A tab or a form feed is one column, and a byte order mark at a line's start is none.
- The report shows a tab as a space, and other control characters and invalid bytes as U+FFFD.
- The listing is printed as it's read, about 32 KB of whole pages at a time, and each batch's report follows it. If reading fails partway, every page that was read through its total's newline is printed and reported, nothing after it is, and the exit code is 2.
