test "blank lines and comments aren't steps" { expect parse(each("", " \t", "# read A 1")) is none }

test "a comment starts only at the beginning of a word" {
  expect parse("read A#1 1300  # at depth") == Step.read("A#1", 1300)
}

test "a cell's options are read exactly" {
  expect parse("cell A --air 9.001 --rated-max 70")
    == Step.cell("A", NewCell { air: 9.001, rated_max: 70 })
}

test "a value that doesn't fit is refused, and never rounded" {
  line = each(
    "cell A --air 9.0001",
    "cell A --air 1000.001",
    "cell A --rated-min 131",
    "read A -1",
    "read A 1.5",
    "read A 100001",
    "read A",
  )
  expect parse(line) fails cli.Error { .. }
}
