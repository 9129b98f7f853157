const sample = """
  # seen meant cost
  O 0
  rn m 2
  "" . 3
  ' ""
  """

test "reads replacements, insertions and removals" {
  expect parse(sample).rows == [
    Confusion { seen: "O", meant: "0", cost: 1 },
    Confusion { seen: "rn", meant: "m", cost: 2 },
    Confusion { seen: "", meant: ".", cost: 3 },
    Confusion { seen: "'", meant: "", cost: 1 },
  ]
}

test "says what's wrong with a table" {
  expect parse("O 0\nO 0 2") fails Mistake { message: "line 2: this confusion is already listed" }
  expect parse(`"" ""`) fails Mistake { message: "line 1: both sides are the same" }
  expect parse(each("O", "O 0 1 2", "O 0 0", "O 0 -1", "O 0 Q", "O 0 1000000001")) fails Mistake {
    ..,
  }
}

test "makes only the fixes that the table allows" {
  rows = parse(sample).rows
  fixes = [Fix { at: 0, row: 1 }, Fix { at: 2, row: 2 }, Fix { at: 2, row: 0 }]
  expect (try apply(rows, "rnOO", fixes)) == "m.0O".bytes
  expect apply(rows, "rnXO", fixes) is none
  expect apply(rows, "rnOO", fixes.reversed()) is none
  expect apply(rows, "O", [Fix { at: 0, row: 0 }, Fix { at: 0, row: 0 }]) is none
  expect apply(rows, "O", [each(Fix { at: 2, row: 2 }, Fix { at: 0, row: 4 })]) is none
}

test "finds the least cost from one text to another" {
  lookalikes = parse(sample)
  expect lookalikes.distance("O'rn", "0m.") == 7 and lookalikes.distance("", "") == 0
  expect lookalikes.distance("0", "O") is none
  expect parse("ab cd 5\na c 2\nb d 2").distance("ab", "cd") == 4
}
