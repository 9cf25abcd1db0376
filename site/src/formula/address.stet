// Reads and writes references in A1 notation.
import ./reference { Corner, Line, Position, Reference, last_column, last_row }

const letters = ascii_set_where(c => c is 'a'..='z' | 'A'..='Z')

// A row's digits or a column's letters have a $ in front just when it's anchored.
spec fn marks_line(text: [u8], part: Line, is_row: Bool) -> Bool {
  if part is :whole { return text.is_empty() }
  start = if part is :anchored(_) { 1 } else { 0 }
  text.size > start and every i, c in text {
    if i < start { c == '$' } else if is_row { c is '0'..='9' } else { c is 'a'..='z' | 'A'..='Z' }
  }
}

spec fn marks_corner(text: [u8], corner: Corner) -> Bool {
  any at in 0..=text.size {
    marks_line(text[..at], corner.column, false) and marks_line(text[at..], corner.row, true)
  }
}

// The text has a $ on each of the reference's anchored rows and columns, and nowhere else.
spec fn marks_anchors(text: [u8], reference: Reference) -> Bool {
  last = reference.last else return marks_corner(text, reference.first)
  any at in 0..text.size {
    text[at] == ':'
      and marks_corner(text[..at], reference.first)
      and marks_corner(text[at + 1..], last)
  }
}

// Reads a cell or a range, such as $B2, B2:D9, B:B, 2:5 or Google's B2:B and B2:2.
pub fn parse(text: Str, sheet: Str = "") -> Reference? {
  claim if result is some(found) { found.sheet == sheet and marks_anchors(text, found) }

  (start, end) = text.cut(':')
  first = try parse_corner(start)
  rest = end else {
    if first.row is :whole or first.column is :whole { return none }
    return Reference { sheet, first }
  }

  last = try parse_corner(rest)
  if first.column is :whole and last.column is not :whole { return none }
  if first.row is :whole and last.column is :whole { return none }
  Reference { sheet, first, last }
}

fn parse_corner(text: Str) -> Corner? {
  claim if result is some(corner) { marks_corner(text, corner) }

  start = if text.starts_with("$") { 1 } else { 0 }
  end = text.bytes.skip(start, letters)
  if end == start { return Corner { column: :whole, row: try parse_row(text) } }

  column = line(try column_number(text[start..end]), text)
  Corner { column, row: if end == text.size { :whole } else { try parse_row(text[end..]) } }
}

fn parse_row(text: Str) -> Line? {
  claim if result is some(row) { marks_line(text, row, true) }

  line(try Position.of(try text.trim_prefix("$").parse_digits(10)), text)
}

fn line(position: Position, written: Str) -> Line {
  if written.starts_with("$") { :anchored(position) } else { :loose(position) }
}

fn column_number(name: Str) -> Position? {
  var number = 0
  for letter in name.upper_ascii().bytes {
    number = number * 26 + Int(letter - 'A') + 1
    if number > last_column { return none }
  }

  Position.of(number)
}

pub fn column_name(number: Int) -> Text {
  claim result.is_empty() == (number < 1) and every c in result.bytes { c is 'A'..='Z' }

  if number < 1 { return "" }
  "{column_name((number - 1) / 26)}{Char('A' + u8((number - 1) % 26))}"
}

pub fn write(reference: Reference) -> Text {
  claim result.starts_with(reference.sheet)
    and marks_anchors(result.bytes[reference.sheet.size..], reference)

  first = "{reference.sheet}{write_corner(reference.first)}"
  if reference.last is some(last) { "{first}:{write_corner(last)}" } else { first }
}

// The address without its anchors, since B2 and $B$2 are the same cell.
pub fn plain(reference: Reference) -> Text {
  reference.sheet + write(Reference { ..reference, sheet: "" }).replace("$", "")
}

fn write_corner(corner: Corner) -> Text {
  claim marks_corner(result, corner)

  column = write_line(corner.column, number => column_name(number))
  row = write_line(corner.row, number => "{number}")
  both = column + row
  prove marks_line(both.bytes[..column.size], corner.column, false)
    and marks_line(both.bytes[column.size..], corner.row, true)
  both
}

fn write_line(written: Line, name: fn(Int) -> Text) -> Text {
  match written {
    :anchored(position) => "${name(position)}"
    :loose(position) => name(position)
    :whole => ""
  }
}
