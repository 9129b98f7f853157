// Splits the lines of a recipe or a table of lookalikes into words.

const blanks = ascii_set(" \t")

// What's wrong with a file that the user wrote.
pub data Mistake { message: Text }

// Passes each line's words to `handle`, and adds the line's number to a mistake. It skips blank
// lines and those that begin with #.
pub fn each_row(text: Str, handle: fn([Text]) fails Mistake) {
  for index, line in text.trim_prefix("\u{FEFF}").lines() {
    if line.is_blank() or line.trim_start().starts_with("#") { continue }
    handle(split(line)) catch mistake {
      fail Mistake { message: "line {index + 1}: {mistake.message}" }
    }
  }
}

fn split(line: Str) -> List<Text> {
  if line.has('\r') {
    fail Mistake { message: "there's a carriage return inside the line" }
  }

  var words = List<Text>(), rest: Str = line
  loop {
    rest = rest[rest.skip(0, blanks)..]
    if rest.is_empty() { return words }

    (word, size) = if rest.starts_with("\"") { quoted_word(rest) } else { bare_word(rest) }
    words.push(word)
    rest = rest[size..]
    if rest.get(0) is some(next) and not blanks.has(next) {
      fail Mistake { message: "expected a space after the closing quote" }
    }
  }
}

// These two return the word at the start of the text, and how many bytes it takes up there.
fn bare_word(text: Str) -> (Text, Size) {
  size = text.find_in(blanks) else text.size
  (text[..size], size)
}

fn quoted_word(text: Str) -> (Text, Size) {
  var word = "", size = 1, is_escaped = false
  for char in text[1..].chars {
    size += char.utf8_size()
    if is_escaped {
      word.push_char(unescape(char))
      is_escaped = false
    } else if char == '\\' {
      is_escaped = true
    } else if char == '"' {
      return (word, size)
    } else {
      word.push_char(char)
    }
  }

  fail Mistake { message: `a quote isn't closed (write a quote mark as "\"")` }
}

fn unescape(char: Char) -> Char {
  match char {
    '"' | '\\' => char
    't' => '\t'
    else => fail Mistake { message: `the only escapes are \", \\ and \t` }
  }
}

expect split(" rn\tm  2 ") == ["rn", "m", "2"]
expect split(`"" " " "\"" "\\\t£" \ a"b`) == ["", " ", "\"", "\\\t£", "\\", "a\"b"]
expect split(`" '`) fails Mistake { .. }
expect split(`"a"b`) fails Mistake { .. }
expect split(`"\n"`) fails Mistake { .. }
expect split("a \r b") fails Mistake { .. }
