test "reads a line checksum and a page checksum" {
  recipe = parse("""
    # Issue 12 onward
    page crc bits 16 polynomial 0x1021 start 0xFFFF

    line sum modulus 676 multiplier 3 start 1 ignore " " digits ABCDEFGHIJKLMNOPQRSTUVWXYZ
    """)
  expect recipe.line.agrees("A B", "KK")  // (1 * 3 + 65) * 3 + 66 is 10 * 26 + 10.
  expect not recipe.line.agrees("B A", "KK")
  expect (try recipe.page).agrees("123456789", "29B1")
}

test "the page checksum is optional, and a Windows file is read" {
  recipe = parse("\u{FEFF}line fletcher modulus 255\r\n")
  expect recipe.line.agrees("abcde", "C8F0") and recipe.page is none
}

test "a page checksum needn't be reversible" {
  recipe = parse("line sum modulus 256\npage sum modulus 4096 multiplier 16")
  expect (try recipe.page).agrees("AB", "452")
}

test "a number beyond the checksum's range isn't read" {
  formula = parse("line sum modulus 256 digits 0123456789").line
  expect formula.parse("255") == 255 and formula.parse("256") is none
}

test "says what's wrong with a recipe" {
  expect parse("# nothing") fails Mistake { message: "there's no line checksum" }
  expect parse("line sum modulus 9\n\nline sum modulus 9") fails Mistake {
    message: "line 3: there's already a line checksum",
  }

  for (text, expected) in [
    ("line", "expected line or page, and then sum, fletcher or crc"),
    ("line md5", "expected sum, fletcher or crc, and not md5"),
    ("line sum", "modulus is missing"),
    ("line sum modulus", "modulus needs a value"),
    ("line sum modulus 9 modulus 9", "modulus is given twice"),
    ("line sum modulus 1", "modulus has to be a number from 2 to 1048576"),
    ("line sum modulus 1048577", "modulus has to be a number from 2 to 1048576"),
    ("line sum modulus 9 multiplier 6", "the multiplier can't share a factor with the modulus"),
    ("line sum modulus 9 start 9", "start has to be a number from 0 to 8"),
    ("line sum modulus 9 bits 8", "sum has no setting called bits"),
    ("line sum modulus 9 ignore £", "only ASCII characters can be ignored"),
    ("line sum modulus 9 digits 00", "digits has to list two or more different letters or digits"),
    ("line fletcher modulus 1025", "modulus has to be a number from 2 to 1024"),
    ("line fletcher modulus 255 start 255", "each half of start has to be below the modulus"),
    ("line crc bits 21 polynomial 1", "bits has to be a number from 1 to 20"),
    ("line crc bits 8 polynomial 0x107", "polynomial has to be a number from 1 to 255"),
    ("line crc bits 8 polynomial 6", "the polynomial has to be odd"),
  ] {
    expect mistake_in(text) == "line 1: {expected}"
  }
}

fn mistake_in(text: Str) -> Text? {
  _ = parse(text) catch mistake { return mistake.message }
  none
}
