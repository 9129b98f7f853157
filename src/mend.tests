import ./listing
import ./recipe

// Under this recipe "O0" and "0O" both have the checksum 7F, and add 838 and 559 to the total.
const plain_recipe = """
  line sum modulus 256
  page sum modulus 1000 multiplier 10 digits 0123456789
  """

fn mended(scan: Str, confusions: Str = "O 0\nB 8") -> MendedPage {
  rules = Rules { recipe: recipe.parse(plain_recipe), lookalikes: lookalikes.parse(confusions) }
  var searcher = Searcher(rules.recipe.line.checksum, rules.lookalikes), pages = List<MendedPage>()
  listing.each_page(scan, (lines, _) => pages.push(mend_page(rules, edit searcher, lines)))
  pages[0]
}

fn MendedPage.text(self) -> Text { @output.utf8_lossy() }

test "the page total chooses among rivals" {
  expect mended("7F OO\nTOTAL 838").text() == "7F O0\nTOTAL 838"
  expect mended("7F OO\r\n\r\nTOTAL 559").text() == "7F 0O\r\n\r\nTOTAL 559"
}

test "rivals that the total can't separate are kept, and the rest of the page is repaired" {
  page = mended("7F OO\n7F OO\n30 O\nTOTAL 445")
  expect page.text() == "7F OO\n7F OO\n30 0\nTOTAL 445" and page.total is :met
  expect page.verdicts[each(0, 1)] is :kept(:rivals([_, _]))
}

test "a total that's missed holds back even a repair that has no rival" {
  page = mended("30 O\nTOTAL 49")
  expect page.text() == "30 O\nTOTAL 49" and page.total is :missed
  expect page.verdicts[0] is :kept(:rivals([:repair(_)]))
}

test "a total notices a mistake that the line's checksum misses" {
  expect mended("7F O0\nTOTAL 559").total is :missed
}

test "with no total to go by, only a repair that has no rival is accepted" {
  (tail, total) = each(
    ("", TotalCheck.absent),
    ("TOTAL 1O", TotalCheck.unreadable),
    ("00 X\nTOTAL 1", TotalCheck.blocked),
  )
  page = mended("30 O\n7F OO\n{tail}")
  expect page.text() == "30 0\n7F OO\n{tail}" and page.total == total
}

test "a confirmed line counts toward the total as it stands, even if it could be repaired" {
  page = mended("[ok] 30 O\n7F OO\nTOTAL 917")
  expect page.text() == "[ok] 30 O\n7F O0\nTOTAL 917"
  expect page.verdicts[0] is :kept(:confirmed_but_disagrees)
}

test "a misread checksum is left as it is, and doesn't block the total" {
  page = mended("5B X\n3O 0\n7F OO\nTOTAL 974")
  expect page.text() == "5B X\n3O 0\n7F O0\nTOTAL 974"
  expect page.verdicts[each(0, 1)] is :kept(:rivals([:misread_checksum]))
}

test "a misread checksum competes with a repair by its cost" {
  expect mended("5B X", "X [ 1\nB 8 2").text() == "5B ["
  expect mended("5B X", "X [ 2\nB 8 1").verdicts[0] is :kept(:rivals([:misread_checksum]))
  expect mended("5B X", "X [\nB 8").verdicts[0] is :kept(:rivals([:repair(_), :misread_checksum]))
  expect mended("5B X\nTOTAL 91", "X [\nB 8").text() == "5B [\nTOTAL 91"
}

test "no text is made up for a number that stands alone" {
  expect mended("2E", `"" .`).verdicts[0] is :kept(:unexplained)
}
