// Cuts a listing into batches of whole pages, which can be mended apart from each other.
import io
import system
import ./findings { Rules, disagrees, is_heading }
import ./listing { Line }
import ./mend { Verdict, Workbench }
import ./report { Report, Reporter }

part proofs/batch

// A batch ends with the first total that's at least this far in. A hard line can take as long as a
// hundred pages of easy ones, so small batches keep the cores evenly busy.
const batch_bytes = 32 * 1024

pub data Batch { text: List<u8>, first_number: Int }

pub type Batches {
  reader: io.Reader,
  next_number: Int = 1,
  failure: io.Error? = none,  // It's held back until the pages that were read in full are out.
}

pub fn Batches.new(take reader: io.Reader) -> Batches { Batches { reader } }

pub fn Batches.has_several(edit self) -> Bool {
  size = @reader.fill(batch_bytes + 1) catch error {
    @failure = error
    return false
  }

  size > batch_bytes
}

pub fn Batches.next(edit self) -> Batch? fails io.Error {
  claim never uses files except [files.read]
  claim @reader.name == old @reader.name and @reader.end == old @reader.end

  // The batches are the input in order, with nothing left out. No page is cut in two.
  claim every input: List<u8> {
    if succeeds and @failure is none and @reads(input) and (old @reader).position() <= input.size {
      @has_taken(result?.text else [], (old @reader).position(), input)
        and (@reader.position() == input.size
          or result is some(batch) and ends_with_total(batch.text))
    }
  }

  claim if succeeds and result is some(batch) {
    batch.first_number == old @next_number
      and @next_number == batch.first_number + batch.text.count(byte => byte == '\n')
  }

  // The harm: a failed read passes for the end of the listing.
  claim if old @failure is not none or io.Reader.fill failed _ {
    @failure is not none and (fails or result is not none)
  }

  var text = List<u8>()
  if @failure is none {
    @read_batch(edit text) catch error { @failure = error }
  }

  if copy @failure is some(error) {
    @move_to(edit text, @reader.buffered().size)
    text.truncate(whole_pages_size(text))
    if text.is_empty() { fail error }
  }

  if text.is_empty() { return none }
  first_number = @next_number
  @next_number += count_lines(text)
  Batch { text, first_number }
}

// A total that has no newline yet may have been cut short.
fn whole_pages_size(text: [u8]) -> Size {
  var size: Size = 0, done: Size = 0
  while text[done..].find('\n') is some(newline) {
    line = listing.parse_line(text[done..][..newline + 1])
    done += newline + 1
    if line.role is :total { size = done }
  }

  size
}

fn Batches.read_batch(edit self, edit text: List<u8>) fails io.Error {
  proved require text.is_empty()
  claim if succeeds { io.Reader.fill never failed }
  claim @reader.name == old @reader.name and @reader.end == old @reader.end
  claim every input: List<u8> {
    if succeeds and @reads(input) and (old @reader).position() <= input.size {
      @has_taken(text, (old @reader).position(), input)
        and (@reader.position() == input.size or ends_with_total(text))
    }
  }

  size = min(@reader.fill(batch_bytes), batch_bytes)
  if size == 0 { return }

  text.reserve(size + size / 4)
  @move_to(edit text, size)
  var line_start = if text.find_last('\n') is some(newline) { newline + 1 } else { 0 }
  while @finish_line(edit text) and listing.parse_line(text[line_start..]).role is not :total {
    invariant @reader.name == old @reader.name and @reader.end == old @reader.end
    invariant is_last_line_start(text, line_start)
    invariant every input: List<u8> {
      if @reads(input) { @has_taken(text, (old @reader).position(), input) }
    }

    line_start = text.size
  }
}

spec fn Batches.reads(self, input: [u8]) -> Bool {
  io.holds(@reader.name, input) and @reader.end == system.no_limit
}

// Whether the text is the input from `start` to where the reader is now.
spec fn Batches.has_taken(self, text: [u8], start: Int, input: [u8]) -> Bool {
  0 <= start <= @reader.position() <= input.size and text == input[start..@reader.position()]
}

spec fn ends_with_total(text: [u8]) -> Bool {
  text.last() == '\n' and any start in 0..text.size {
    is_last_line_start(text[..text.size - 1], start) and listing.role_of(text[start..]) is :total
  }
}

spec fn is_last_line_start(text: [u8], start: Int) -> Bool {
  0 <= start <= text.size
    and (start == 0 or text[start - 1] == '\n')
    and every i in start..text.size { text[i] != '\n' }
}

// Reads through the next newline. Returns false if the input ends first.
fn Batches.finish_line(edit self, edit text: List<u8>) -> Bool fails io.Error {
  spec start = (old @reader).position() - (old text).size
  claim if succeeds { io.Reader.fill never failed }
  claim @reader.name == old @reader.name and @reader.end == old @reader.end
  claim if succeeds {
    (old text).is_prefix_of(text)
      and (not result or text.size > (old text).size and text.last() == '\n')
      and every i in (old text).size..text.size - Int(result) { text[i] != '\n' }
  }

  claim every input: List<u8> {
    if succeeds and @reads(input) and (old self).has_taken(old text, start, input) {
      @has_taken(text, start, input) and (result or @reader.position() == input.size)
    }
  }

  while @reader.fill(1) > 0 {
    invariant @reader.name == old @reader.name and @reader.end == old @reader.end
    invariant (old text).is_prefix_of(text)
      and every i in (old text).size..text.size { text[i] != '\n' }
    invariant every input: List<u8> {
      if @reads(input) and (old self).has_taken(old text, start, input) {
        @has_taken(text, start, input)
      }
    }

    newline = @reader.buffered().find('\n')
    @move_to(edit text, if newline is some(at) { at + 1 } else { @reader.buffered().size })
    if newline is not none { return true }
  }

  false
}

fn Batches.move_to(edit self, edit text: List<u8>, size: Size) {
  text.extend(@reader.buffered()[..size])
  @reader.skip(size)
}

simd fn count_lines(text: [u8]) -> Int { text.count(byte => byte == '\n') }

pub type MendedBatch { pub readonly output: List<u8>, pub readonly report: Report }

// All that one core needs to mend batches.
pub type Mender { bench: Workbench, reporter: Reporter }

pub fn Mender.new(rules: Rules) -> Mender {
  Mender { bench: Workbench(rules), reporter: Reporter(rules) }
}

pub fn Mender.mend(edit self, rules: Rules, batch: Batch) -> MendedBatch {
  claim result.is_mended_from(rules, batch)

  // The harm: the report isn't told of a page's candidates, or of what became of its total.
  claim after mend.mend_page(_, _, _) returned decided {
    Reporter.add_page(verdicts: decided.verdicts, total: decided.total) called
  }

  // The harm: there's nothing to check, though a line is printed that no total vouches for.
  claim result.report.tally.flagged > 0 or are_pages_vouched_for(rules)

  var output = List<u8>()
  output.reserve(batch.text.size + batch.text.size / 64)
  var lines = List<Line>(), done: Size = 0, first_number = batch.first_number
  spec var account = Account { lines: [], verdicts: [] }
  while done < batch.text.size {
    invariant done <= batch.text.size and first_number == batch.first_number + account.lines.size
    invariant listing.are_whole(account.lines, is_at_end: done == batch.text.size)
    invariant account.explains(rules, batch.text[..done], output)
    invariant account.is_told(rules, batch.first_number, @reporter.report)
    invariant @reporter.report.flagged.size > 0 or are_pages_vouched_for(rules)

    spec earlier = batch.text[..done]
    done += listing.read_page(batch.text[done..], edit lines)
    page = mend.mend_page(rules, edit @bench, lines)
    spec added = Account { lines, verdicts: page.verdicts }
    proof explains_more(account, added, rules, earlier, output)
    output.extend(page.output)
    spec flagged_before = @reporter.report.flagged
    @reporter.add_page(lines, first_number, page.verdicts, page.total, @bench.repairs)
    proof flags_stay(flagged_before, @reporter.report.flagged)
    first_number += lines.size
    spec account = account.followed_by(added)
  }

  MendedBatch { output, report: @reporter.finish() }
}

// Whether each page that has been mended met its total, or had no line that needs one.
spec fn are_pages_vouched_for(rules: Rules) -> Bool {
  every mend.mend_page(_, _, lines) returned page {
    rules.recipe.page is none
      or page.total is :met | :met_by_slack(_)
      or every line in lines { line.role is :blank or is_heading(rules, line) }
  }
}

pub spec fn MendedBatch.is_mended_from(self, rules: Rules, batch: Batch) -> Bool {
  any account: Account { account.is_of(rules, batch, self) }
}

// Some lines of a listing, and what was decided for each.
spec data Account { lines: List<Line>, verdicts: List<Verdict> }

spec fn Account.is_of(self, rules: Rules, batch: Batch, mended: MendedBatch) -> Bool {
  listing.are_whole(@lines, is_at_end: true)
    and @explains(rules, batch.text, mended.output)
    and @is_told(rules, batch.first_number, mended.report)
}

// The output is the input, byte for byte, apart from sound repairs and headings.
spec fn Account.explains(self, rules: Rules, input: [u8], output: [u8]) -> Bool {
  @verdicts.size == @lines.size
    and input == listing.scanned(@lines)
    and output == mend.written(@lines, @verdicts, @lines.size)
    and every i, line in @lines { mend.is_sound(rules, line, @verdicts[i]) }
}

// Each line that still disagrees is flagged, or is shown as left out, under its own number.
spec fn Account.is_told(self, rules: Rules, first_number: Int, report: Report) -> Bool {
  @verdicts.size == @lines.size and every i, line in @lines {
    match @verdicts[i] {
      :repaired(_) => true
      :unrepaired(:heading) => report.left_out.has(first_number + i)
      :unrepaired(_) => not disagrees(rules, line) or report.flagged.has(first_number + i)
    }
  }
}
