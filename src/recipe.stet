// Reads the recipe, which says how the magazine worked out and printed its checksums.
import ./checksum { Checksum, Method, max_bits, max_states }
import ./digits { Digits }
import ./words { Mistake }

pub data Formula { checksum: Checksum, digits: Digits }

// A page's total is the sum of its lines' `page` checksums, modulo that checksum's range.
pub data Recipe { line: Formula, page: Formula? }

// Whether a repair that matches its line's checksum is likely to meet the total too, even if it's
// wrong. A plain sum is blind to where the edits are, and the line's own method asks nothing new.
pub fn Recipe.has_weak_total(self) -> Bool {
  page = @page else return false
  page.checksum.method is :sum(_, 1) or page.checksum.method == @line.checksum.method
}

pub fn Formula.range(self) -> Size { @checksum.method.range() }

// Returns the number that's printed, or none if the magazine couldn't have printed it.
pub fn Formula.parse(self, printed: [u8]) -> Int? {
  claim if result is some(value) { 0 <= value < @range() }

  number = try @digits.parse(printed)
  if number < @range() { number } else { none }
}

pub fn Formula.agrees(self, text: [u8], printed: [u8]) -> Bool {
  @parse(printed) == @checksum.of(text)
}

pub fn parse(text: Str) -> Recipe {
  var line: Formula? = none, page: Formula? = none
  words.each_row(text, row => {
    match row {
      ["line", method, ..] if line is none => line = searchable(parse_formula(method, row[2..]))
      ["page", method, ..] if page is none => page = parse_formula(method, row[2..])
      ["line" | "page", _, ..] => fail Mistake { message: "there's already a {row[0]} checksum" }
      else => fail Mistake { message: "expected line or page, and then sum, fletcher or crc" }
    }
  })

  Recipe { line: line else fail Mistake { message: "there's no line checksum" }, page }
}

// The search runs the line checksum backward as well as forward.
fn searchable(take formula: Formula) -> Formula {
  method = formula.checksum.method
  if method.is_reversible() { return formula }
  if method is :crc(_, _) { fail Mistake { message: "the polynomial has to be odd" } }
  fail Mistake { message: "the multiplier can't share a factor with the modulus" }
}

fn parse_formula(method_name: Str, pairs: [Text]) -> Formula {
  var settings = Settings(pairs)
  method = parse_method(method_name, edit settings)
  start = settings.number("start", 0, method.range() - 1) else 0
  if not method.is_state(start) {
    fail Mistake { message: "each half of start has to be below the modulus" }
  }

  ignored = settings.text("ignore") else ""
  if not ignored.is_ascii() {
    fail Mistake { message: "only ASCII characters can be ignored" }
  }

  digits = Digits(settings.text("digits") else "0123456789ABCDEF", method.range())
    else fail Mistake { message: "digits has to list two or more different letters or digits" }

  if settings.unused.keys().first() is some(name) {
    fail Mistake { message: "{method_name} has no setting called {name}" }
  }

  Formula { checksum: Checksum(method, start, ignored), digits }
}

fn parse_method(name: Str, edit settings: Settings) -> Method {
  match name {
    "sum" => {
      modulus = settings.required("modulus", 2, max_states)
      :sum(modulus, settings.number("multiplier", 1, modulus - 1) else 1)
    }
    "fletcher" => :fletcher(settings.required("modulus", 2, max_states.isqrt()))
    "crc" => {
      bits = settings.required("bits", 1, max_bits)
      :crc(bits, settings.required("polynomial", 1, (1 << bits) - 1))
    }
    else => fail Mistake { message: "expected sum, fletcher or crc, and not {name}" }
  }
}

// A formula's settings. Reading one removes it, so those that are left at the end are unknown.
type Settings { unused: Map<Text, Text> }

fn Settings.new(pairs: [Text]) -> Settings {
  var unused = Map<Text, Text>()
  for pair in pairs.chunks(2) {
    [name, value] = pair else fail Mistake { message: "{pair[0]} needs a value" }
    if unused.has(name) { fail Mistake { message: "{name} is given twice" } }
    unused[name] = value
  }

  Settings { unused }
}

fn Settings.text(edit self, name: Str) -> Text? { @unused.swap_remove(name) }

fn Settings.number(edit self, name: Str, low: Int, high: Int) -> Int? {
  text = try @text(name)
  parsed = if text.strip_prefix("0x") is some(hex) {
    hex.parse_digits(16)
  } else {
    text.parse_digits(10)
  }

  if parsed is some(number) and low <= number <= high { return number }
  fail Mistake { message: "{name} has to be a number from {low} to {high}" }
}

fn Settings.required(edit self, name: Str, low: Int, high: Int) -> Int {
  @number(name, low, high) else fail Mistake { message: "{name} is missing" }
}
