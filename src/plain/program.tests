// A plain, slow version of the program, which checks the tuned one (see ../compare.tests). The two
// have to print the same, byte for byte, down to the numbers in a chart and which edits are named
// when several give one text. So a new rule goes into both. This one has every rule but slack, for
// which ../model.tests is the reference.
import /src/findings { Rules }
import ./listing
import ./mend
import ./report { Report }
import ./search { Searcher }

// Returns the repaired listing and the report.
pub fn run(rules: Rules, input: [u8]) -> (List<u8>, Text) {
  var searcher = Searcher(rules.recipe.line.checksum, rules.lookalikes), report = Report(rules)
  var output = List<u8>(), said = ""
  listing.each_page(input, (lines, first_number) => {
    page = mend.mend_page(rules, edit searcher, lines)
    output.extend(page.output)
    said += report.on_page(lines, first_number, page)
  })

  (output, said + report.summary())
}
