// Tells the user what was repaired, and which lines need a human eye.
import printf
import ./chart { Chart }
import /src/findings as tuned { Rules }
import ./findings { Finding, Rival }
import /src/listing { Line }
import /src/lookalikes { Fix }
import /src/recipe { Recipe }
import ./mend { MendedPage, TotalCheck }

fn total_problem(page: MendedPage, first_number: Int) -> Text? {
  match page.total {
    :met | :absent => none
    :by_chance => "this total may be met by chance, as its page has too many readings"
    :missed => "the page doesn't add up to this total, so none of its repairs was accepted"
    :blocked => "this total can't be checked until {blocking_lines(page, first_number)} put right"
    :unreadable => "this total can't be read"
    :not_in_recipe => "this total can't be checked, since the recipe has no page checksum"
  }
}

fn blocking_lines(page: MendedPage, first_number: Int) -> Text {
  var numbers = List<Text>()
  for i, verdict in page.verdicts {
    if verdict is :kept(:unexplained | :too_many(_, _)) { numbers.push("{first_number + i}") }
  }

  if numbers is [only] { "line {only} is" } else { "lines {numbers.join(", ")} are" }
}

fn lacks_total(lines: [Line], page: MendedPage) -> Bool {
  headings = page.verdicts.count(verdict => verdict is :left_out)
  lines.all(line => line.role is not :total)
    and lines.count(line => line.role is :blank) + headings < lines.size
}

pub type Report {
  rules: read Rules,
  unsent: Text = "",
  repaired: Int = 0,
  pub readonly flagged: Int = 0,
}

pub fn Report.new(rules: Rules) -> Report { Report { rules } }

// Returns the report on one page, whose first line has this number in the listing.
pub fn Report.on_page(edit self, lines: [Line], first_number: Int, page: MendedPage) -> Text {
  for i, line in lines {
    number = first_number + i
    match page.verdicts[i] {
      :repaired(repair) => @add_repair(number, line, repair.fixes, page.total)
      :kept(finding) => @add_finding(number, line, finding, page.total)
      :left_out => {
        @unsent.add("line {number}: heading left out: {safe(line.head)}{safe(line.text)}\n")
      }
    }

    if line.role is :total and total_problem(page, first_number) is some(problem) {
      @flag(number, line, problem)
    }
  }

  if @rules.recipe.page is not none and lacks_total(lines, page) {
    @flagged += 1
    @unsent.add("line {first_number + lines.size}: CHECK: the last page has no total\n")
  }

  replace(edit @unsent, "")
}

pub fn Report.summary(self) -> Text {
  "{@repaired.with_noun("line")} repaired, {@flagged.with_noun("line")} to check\n"
}

fn Report.add_repair(edit self, number: Int, line: Line, fixes: [Fix], total: TotalCheck) {
  @repaired += 1
  @unsent.add("line {number}: repaired")
  is_checked = total is :met and not is_weak(@rules.recipe)
  @unsent.add(if is_checked { ": " } else { ", unchecked by a page total: " })
  @add_fixes(line, fixes)
  @unsent.add("\n")
}

fn is_weak(recipe: Recipe) -> Bool {
  page = recipe.page else return false
  match (page.checksum.method, recipe.line.checksum.method) {
    (:sum(_, 1), _) => true
    (:sum(a, b), :sum(c, d)) => a == c and b == d
    (:crc(a, b), :crc(c, d)) => a == c and b == d
    (:fletcher(a), :fletcher(b)) => a == b
    else => false
  }
}

fn Report.add_finding(edit self, number: Int, line: Line, finding: Finding, total: TotalCheck) {
  match finding {
    :nothing_wrong => {}
    :confirmed_but_disagrees => @flag(number, line, "it's confirmed, but {@actual(line)}")
    :unexplained if line.text.has('\r') => {
      @flag(number, line, "it has a carriage return inside, so it may be several lines")
    }
    :unexplained if line.text.contains("[ok]") => {
      @flag(number, line, "it has [ok] after its checksum, so it may be confirmed")
    }
    :unexplained if @rules.recipe.line.parse(line.printed) is none => {
      @flag(number, line, "the checksum can't be read, and {@actual(line)}")
    }
    :unexplained => {
      problem = "no repair was found within a cost of {@rules.max_cost}, and {@actual(line)}"
      @flag(number, line, problem)
    }
    :rivals(rivals) => {
      @flag(number, line, rivals_problem(rivals, total))
      for rival in rivals { @add_rival(line, rival) }
    }
    :too_many(chart, or_misread_checksum) => {
      @flag(number, line, "over {@rules.max_listed.with_commas()} repairs are equally cheap")
      @add_chart(line, chart)
      if or_misread_checksum { @add_rival(line, :misread_checksum) }
    }
  }
}

fn rivals_problem(rivals: [Rival], total: TotalCheck) -> Text {
  if total is :missed {
    return "it disagrees with its checksum, on a page that doesn't add up"
  }

  if rivals is [:misread_checksum] { return "the checksum looks misread" }
  if rivals is [:repair(_)] { return "its repair waits for the page's total" }
  "{rivals.size.with_commas()} readings are equally cheap"
}

fn Report.flag(edit self, number: Int, line: Line, problem: Str) {
  @flagged += 1
  @unsent.add("line {number}: CHECK: {problem}\n  scanned {safe(line.head)}{safe(line.text)}\n")
}

fn Report.add_rival(edit self, line: Line, rival: Rival) {
  match rival {
    :repair(repair) => {
      @unsent.add("  perhaps {safe(line.head)}{safe(repair.text)}   (")
      @add_fixes(line, repair.fixes)
      @unsent.add(")\n")
    }
    :misread_checksum => @unsent.add("  perhaps only the checksum is wrong, as {@actual(line)}\n")
  }
}

fn Report.add_chart(edit self, line: Line, chart: Chart) {
  @unsent.add("  they are the routes from #0 to #{chart.goal} whose edits go from left to right:\n")
  for (source, target), steps in chart.steps.group_by(step => (step.source, step.target)) {
    @unsent.add("  #{source} to #{target}, by one of ")
    @add_fixes(line, steps.map(step => step.fix).sorted_by(fix => fix.at))
    @unsent.add("\n")
  }
}

fn Report.add_fixes(edit self, line: Line, fixes: [Fix]) {
  head = line.head.strip_prefix("\u{FEFF}") else line.head
  for i, fix in fixes {
    row = @rules.lookalikes.rows[fix.row]
    column = char_count(head) + char_count(line.text[..fix.at]) + 1
    if i > 0 { @unsent.add(", ") }
    @unsent.add("\"{safe(row.seen)}\" to \"{safe(row.meant)}\" at {column}")
  }
}

fn Report.actual(self, line: Line) -> Text {
  formula = @rules.recipe.line
  "the text gives {formula.digits.print(formula.checksum.of(line.text))}"
}

// A byte that isn't part of a UTF-8 character counts as one.
fn char_count(bytes: [u8]) -> Int {
  var count = 0, at = 0
  while at < bytes.size {
    at += if bytes.decode_char(at) is some((_, size)) { size } else { 1 }
    count += 1
  }

  count
}

// A scan may hold bytes that a terminal would act on.
fn safe(bytes: [u8]) -> Text {
  printf.replace_control_chars(bytes.utf8_lossy().replace("\t", " "))
}
