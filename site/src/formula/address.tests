import ./reference { Distance, Offset }

fn copy_of(text: Str, rows: Distance, columns: Distance) -> Text {
  original = parse(text) else return "not a reference"
  original.copied(Offset { rows, columns }).map(after => write(after)) else "#REF!"
}

test "only the parts without a $ move" {
  expect copy_of("B2", 3, 1) == "C5"
  expect copy_of("$B2", 3, 1) == "$B5"
  expect copy_of("B$2", 3, 1) == "C$2"
  expect copy_of("$b$2", 3, 1) == "$B$2"
  expect copy_of("$B$2:Z9", 1, 1) == "$B$2:AA10"
}

test "whole rows and columns move one way only" {
  expect copy_of("B:$D", 5, 1) == "C:$D"
  expect copy_of("$2:5", 5, 1) == "$2:10"
  expect copy_of("B2:B", 5, 1) == "C7:C"
}

test "a copy can fall off any edge of the sheet" {
  expect copy_of("A1", -1, 0) == "#REF!"
  expect copy_of("A1", 0, -1) == "#REF!"
  expect copy_of("XFC1048575", 1, 1) == "XFD1048576"
  expect copy_of("A1:XFD1", 0, 1) == "#REF!"
  expect copy_of("A1048576", 1, 0) == "#REF!"
}

expect parse(
  each("", "B", "7", "B0", "XFE1", "A1048577", "$$B2", "B2:", "B:2", "2:B", "Rate", "é1")
) is none

test "every column's name reads back" {
  for number in 1..=last_column { expect column_number(column_name(number)) == number }
}

test "a range covers the same cells whichever corner is first" {
  range = parse("D9:$B$2") else panic("it's a range")
  expect range.rows() == (2, 9) and range.columns() == (2, 4)
  expect write(range.anchored()) == "$D$9:$B$2" and plain(range) == "D9:B2"
}
