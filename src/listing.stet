// Splits a scanned listing into lines and pages. It takes any bytes, and loses none of them.

const blanks = ascii_set(" \t")
const indent = ascii_set(" \t\u{C}")  // Scanning programs put a form feed between pages.
pub const byte_order_mark = "\u{FEFF}"
const total_label = "TOTAL"

// No scanner is likely to make this up, as it might a single ! or *.
const confirmed_mark = "[ok]"

pub type Role = blank | code | confirmed | total

pub type Line {
  pub readonly role: Role,
  pub readonly head: [u8],     // All before the text: any mark, the checksum and one space or tab.
  pub readonly printed: [u8],  // The checksum or the total, as it was scanned.
  pub readonly text: [u8],
  pub readonly ending: [u8],
}
  claim @role == role_of(@head + @text + @ending)
  claim @text.is_empty() or @head.last() is some(' ' | '\t')

pub spec fn Line.as_scanned(self) -> [u8] { @head + @text + @ending }

// Whether the mark comes before the line's text, as it may on a total too.
pub fn Line.has_mark(self) -> Bool { @head.contains(confirmed_mark) }

// Whether only white space follows the checksum. Such a number may be a page number, so no text is
// made up for it.
pub fn Line.has_blank_text(self) -> Bool {
  claim result == every byte in @text { byte is ' ' | '\t' | '\u{C}' }

  skip_indent(@text).is_empty()
}

// Whether one of the texts is in the line, before its ending.
pub fn Line.has_any_of(self, texts: [List<u8>]) -> Bool {
  if texts.is_empty() { return false }
  whole = @head + @text
  texts.any(text => whole.contains(text))
}

// A sign that a line may be several lines run together, or may be confirmed. A lone carriage return
// doesn't end a line here, and a mark counts only at a line's start, but they may have been meant
// to.
pub type Doubt = return_in_text | mark_in_text | return_in_checksum | mark_in_checksum

// Returns the first of those that a program line has.
pub fn Line.doubt(self) -> Doubt? {
  claim result == doubt_of(self)

  if @text.has('\r') { return :return_in_text }
  if @text.contains(confirmed_mark) { return :mark_in_text }
  if @head.has('\r') { return :return_in_checksum }
  if @has_mark() { :mark_in_checksum } else { none }
}

pub spec fn doubt_of(line: Line) -> Doubt? {
  whole = line.head + line.text
  if line.text.has('\r') { return :return_in_text }
  if line.text.contains("[ok]") { return :mark_in_text }
  if whole.has('\r') { return :return_in_checksum }
  if whole.contains("[ok]") { :mark_in_checksum } else { none }
}

// Replaces `page` with the input's first page, and returns its size in bytes. A page ends with its
// total, or with the input.
pub fn read_page(input: [u8], edit page: List<Line>) -> Size {
  from input

  claim result <= input.size and scanned(page) == input[..result]
  claim every i in 0..page.size - 1 { page[i].role is not :total }
  claim result == input.size or page.last() is some(last) and last.role is :total
  claim are_whole(page, is_at_end: result == input.size)

  page.clear()
  var done: Size = 0
  while done < input.size {
    invariant every line in page { line.role is not :total }

    rest = input[done..]
    size = if rest.find('\n') is some(newline) { newline + 1 } else { rest.size }
    line = parse_line(rest[..size])
    done += size
    page.push(line)
    if line.role is :total { break }
  }

  done
}

pub fn parse_line(raw: [u8]) -> Line {
  claim result.as_scanned() == raw

  // The harm: a line that the user marked is open to repair, because of what's before the mark.
  claim every at in indent_start(raw)..raw.size {
    if appears_at(raw, "[ok]", at)
        and every i in indent_start(raw)..at { raw[i] is ' ' | '\t' | '\u{C}' } {
      result.role is :confirmed | :total
    }
  }

  // The harm: a line with only an indent, as between two pages, is flagged and blocks a total.
  claim if every byte in raw[..raw.size - result.ending.size] { byte is ' ' | '\t' | '\u{C}' } {
    result.role is :blank
  }

  // A repair can't touch a line's checksum or its ending, since they're not part of its text.
  claim if result.role is :code { appears_at(result.head, result.printed, word_start(raw)) }
  claim if result.role is :code and not result.text.is_empty() {
    result.head.size == word_start(raw) + result.printed.size + 1
      and raw[result.head.size - 1] is ' ' | '\t'
  }

  claim result.ending.size == if raw.ends_with("\r\n") { 2 } else { Int(raw.ends_with("\n")) }

  unindented = skip_indent(raw.strip_prefix(byte_order_mark) else raw)
  after_mark = unindented.strip_prefix(confirmed_mark)
  (body, ending) = cut_ending(skip_blanks(after_mark else unindented))

  prove unindented == raw[raw.skip(indent_start(raw), indent)..]
  prove body + ending == raw[word_start(raw)..]
  word = body[..body.find_in(blanks) else body.size]
  text = body[min(word.size + 1, body.size)..]
  head = raw[..raw.size - ending.size - text.size]
  prove head + text + ending == raw
  if word == total_label.bytes {
    return Line { role: :total, head, printed: text.trim(), text, ending }
  }

  role: Role = if after_mark is not none {
    :confirmed
  } else if body.is_empty() {
    :blank
  } else {
    :code
  }

  Line { role, head, printed: word, text, ending }
}

fn skip_indent(bytes: [u8]) -> [u8] { bytes[bytes.skip(0, indent)..] }

fn skip_blanks(bytes: [u8]) -> [u8] { bytes[bytes.skip(0, blanks)..] }

fn cut_ending(bytes: [u8]) -> ([u8], [u8]) {
  body = bytes.strip_suffix("\r\n") else bytes.strip_suffix("\n") else bytes
  (body, bytes[body.size..])
}

pub spec fn scanned(lines: [Line]) -> [u8] { lines.flat_map(line => line.as_scanned()) }

// Each line ends at its first newline. Only the last of the input may have none.
pub spec fn are_whole(lines: [Line], is_at_end: Bool) -> Bool {
  every i, line in lines {
    is_one_line(line.as_scanned(), is_at_end and i == lines.size - 1)
  }
}

spec fn is_one_line(raw: [u8], is_last: Bool) -> Bool {
  raw.size > 0
    and (is_last or raw[raw.size - 1] == '\n')
    and every i in 0..raw.size - 1 { raw[i] != '\n' }
}

pub spec fn role_of(raw: [u8]) -> Role {
  opaque
  rest = raw[word_start(raw)..]
  if rest.starts_with("TOTAL") and (is_ending(rest[5..]) or rest[5] is ' ' | '\t') { return :total }
  if is_marked(raw) { :confirmed } else if is_ending(rest) { :blank } else { :code }
}

spec fn indent_start(raw: [u8]) -> Int {
  if raw.starts_with("\u{FEFF}") { 3 } else { 0 }
}

spec fn is_marked(raw: [u8]) -> Bool {
  appears_at(raw, "[ok]", raw.skip(indent_start(raw), indent))
}

// Where the checksum or the word TOTAL begins.
spec fn word_start(raw: [u8]) -> Int {
  at = raw.skip(indent_start(raw), indent)
  if is_marked(raw) { raw.skip(at + 4, blanks) } else { at }
}

spec fn is_ending(bytes: [u8]) -> Bool {
  bytes.size == 0 or bytes == "\n".bytes or bytes == "\r\n".bytes
}
