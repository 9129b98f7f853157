# Bugs for plant_bugs.py. Each has a module and what goes wrong, some code that's in that module
# once, and what to put in its place.

search: the fronts skip a cost
@ahead.next_cost + @behind.next_cost - 1
@ahead.next_cost + @behind.next_cost

search: a front passes the costs that are ruled out
if front.next_cost > ruled_out { break }
if front.next_cost > ruled_out + 1 { break }

search: a crossing into a layer's first label is lost
if target < first { continue }
if target < first or target == first and first > 0 { continue }

search: dearer crossings are kept
if cost < @least {
if cost < @least and @crossings.is_empty() {

search: the grid starts one cost too late
ruled_out + 1), max_cost)
ruled_out + 2), max_cost)

search: a line that doesn't suit the grid is given up
max_labels: exhausted)
max_labels)

front: a label is lost as the table grows
for index in 0..@labels.size { @link
for index in 0..@labels.size - 1 { @link

front: states that share a bucket are turned away
if @mask == @full_mask {
if @mask > 0 {

front: states that share a bucket are taken for one
while index != no_limit and @labels[index].state != state {
while index != no_limit and @labels[index].state > state {

front: a move that ends far along the line is turned away
(least[k] >= far))
(least[k] > far))

front: a dearer way that ends earlier is dropped
if limit <= end { return }
if limit <= end or index < first_new { return }

meetings: a label that ends far along the line is missed
block.ends[k], far))
block.ends[k], far - 1))

meetings: an earlier block of moves is skipped
block.earlier_reach <= source.end
block.earlier_reach <= source.end + 1

moves: a fix far from the line's end has the wrong weight
else { @multiplied(number, distance) }
else { @multiplied(number, distance - 1) }

grid: a repair at just the greatest cost is refused
if cost > max_cost { return :no_repair }
if cost >= max_cost { return :no_repair }

grid: a line too long for a row's bytes is let in
finder.size >= vacant - 1
finder.size > vacant

grid: a line with over 65,535 fixes is given up
u16.max_value() { return :unsuited }
u16.max_value() { return :no_repair }

grid: a low half that may yet be reached is given up
low_half(goal)) == false
low_half(goal)) != true

grid: a low half that has been reached is given up
if least_ends[low] != vacant { return true }
if least_ends[low] != vacant { return false }

grid: a move can't follow straight after another
if ends[low_half(move.offset)] > at { continue }
if ends[low_half(move.offset)] >= max(at, 1) { continue }

grid: only the first four blocks of a row are moved
for first in 0..target.size / block {
for first in 0..min(target.size / block, 4) {

grid_chart: only the first two blocks of a row are traced
for first in 0..ends.size / block {
for first in 0..min(ends.size / block, 2) {

grid_chart: a node's edges after its first 64 are lost
for first in first_edge..after_edge by 64 {
for first in first_edge..after_edge by 128 {

grid_chart: a group's edges after its first 64 aren't ranked
if start >= after { break }
if start + 64 >= after { break }

grid_chart: an unnumbered chart passes for a numbered one
{ chart.cost } else { 0 }
{ chart.cost } else { chart.cost + 1 }

chart: texts that repeat each other are counted
taken_bits[choice.at] |= choice.bit
taken_bits[choice.at] &= ~choice.bit

chart: a removal is counted without the byte after it
next: end + 1, bit
next: end, bit

lister: a count of just the limit is too many
if least_texts > limit {
if least_texts >= limit {

lister: a list of just the limit is too many
if @finished.size > limit {
if @finished.size >= limit {

lister: a list that the count missed passes the limit
if @finished.size > limit {
if @finished.size > limit + 1 {

lister: texts with one hash are taken for one
@compared.text_of(first) == @compared.text_of(second)
@compared.text_of(first).size == @compared.text_of(second).size

lister: a route that ends earlier isn't followed
or @routes[holder].end <= end { continue }
or @routes[holder].end <= end + 1 { continue }

lister: routes are lost as the table grows
if index == 0 or route.is_outdone { continue }
if index % 2 == 0 or route.is_outdone { continue }

lister: a later route that ends as early is named
or @routes[holder].end <= end { continue }
or @routes[holder].end < end { continue }

lister: a route is named by nodes that aren't numbered yet
if cost >= chart.numbered_below {
if cost > chart.numbered_below {

lister: a long list loses its end
for entry in @entries { visit
for entry in @entries.first_items(8192) { visit

text_hash: one text has two hashes
weight: hash.weight *% row.scale
weight: row.scale

findings: the limit is one too low
max_listed: Size = 10_000
max_listed: Size = 9_999

findings: a misread checksum is left out beside a chart
Chart {})), is_checksum_a_rival)
Chart {})), false)

halves: a half forgets some combinations
met[k] |= met[at + k]
met[k] = met[at + k]

remainders: a sum of just the range isn't reduced
if a + b >= range {
if a + b > range {

totals: one page's marks are left for the next
@marks.clear_around(wanted)
@marks.clear_around(numbers)

remainders: a set passes for full without its last word
and words[last] & mask == mask
and (last > 0 or words[last] & mask == mask)

remainders: a sparse set loses a share
@subtract_singly(shares, edit
@subtract_singly(shares[1..], edit

remainders: a rotation loses its carried bits
(source[i] >> 1) >> (63 - bits)
(source[i] >> 2) >> (63 - bits)

report: a large chart loses its end
and node < worded.chart.goal - 1 { continue }
{ continue }

batch: a line that comes in two reads is cut
if newline is not none { return true }
if newline is not none or @reader.buffered().is_empty() { return true }

batch: a failed read passes for the end of the listing
min(@reader.fill(batch_bytes), batch_bytes)
min(@reader.fill(batch_bytes) catch _ { 0 }, batch_bytes)

mend: a repair doesn't wait for a total that's absent
may_repair = total.is_met() or
may_repair = total.is_met() or total is :unfinished or

report: the lines that block a total are numbered from their page
"{first_number + i}"
"{1 + i}"

lookalikes: the default limit leaves out the dearest row
max(10 * cheapest, costs.max() else cheapest)
10 * cheapest

findings: a misread checksum may cost more than the limit
if cost <= rules.max_cost {
if cost - 1 <= rules.max_cost {

listing: a form feed after the mark is passed over
skip_blanks(after_mark else unindented)
skip_indent(after_mark else unindented)

ranker: edits that the checksum ignores are skipped
skips_idle_rows: false
skips_idle_rows: true

ranker: a route that ends earlier is taken for a repeat
other.cost <= route.cost and other.end <= route.end
other.cost <= route.cost

ranker: a route that the front hasn't reached is given up
@finder.size - route.end) else @behind.next_cost
@finder.size - route.end) else front.exhausted

readings: slack reaches past the limit on a line's cost
least + min(slack, rules.max_cost - least)
least + min(slack, 1000)

readings: a misread checksum at the edge of the slack is lost
least < cost <= max_cost
least < cost < max_cost

contest: the slack is cut at exactly a hundredth
count > most_attempts(@range)
count >= most_attempts(@range)

slack: a line's readings stop one short of too many
chance.most_attempts(formula.range()) + 1
chance.most_attempts(formula.range())

page_total: a confirmed line is left out of the total
line.role is :code | :confirmed and found[done]
line.role is :code and found[done]

slack: a total is met if just one winner reads it as printed
if others.is_empty() {
if others.size < @picks(0).size {

slack: a misread checksum is shown before the repairs
:misread_checksum => (1,
:misread_checksum => (-1,

slack: a confirmed total is read as other values
if last.has_mark() { 0 }
if last.has_mark() { 1 }

page_total: a heading counts toward the total
found[done] is not :candidates(_) | :heading {
found[done] is not :candidates(_) {

listing: a heading's text isn't looked for in its checksum
text => whole.contains(text)
text => @text.contains(text)

listing: a heading's text is looked for in its ending
whole = @head + @text
whole = @head + @text + @ending

listing: a heading has a mark before its text
if @has_mark() { :mark_in_checksum }
if @has_mark() and @text.is_empty() { :mark_in_checksum }

report: a heading is numbered from its page
@add_finding(number, line, finding,
@add_finding(if finding is :heading { i + 1 } else { number }, line, finding,

page_total: exactly a hundredth of the range is too many tries
if tries > most { return true }
if tries >= most and tries > 1 { return true }

page_total: one try is too many for a short total
max(chance.most_attempts(formula.range()), 1)
chance.most_attempts(formula.range())

mend: the tries are counted again among slack's winners
if had_too_many_tries {
if had_too_many_tries or page_total.has_too_many_tries(rules, found) {

recipe: a total is weak if it just has the lines' range
page.checksum.method == @line.checksum.method
page.range() == @line.range()

listing: a heading has a carriage return in its checksum
if @head.has('\r') {
if @head.has('\r') and @has_mark() {

page_total: a confirmed line needs no total
line.role is not :blank and found[i]
line.role is :code and found[i]

listing: text is made up for a number with a form feed after it
skip_indent(@text)
skip_blanks(@text)

readings: slack makes up text for a number with spaces after it
not line.has_blank_text()
not line.text.is_empty()
