// The cells of a VLOOKUP's table, as a person has pasted them.
import extra/data_table/clipboard_text

import ../logic/value { Amount, Value }
import ./entry { Entry, read_entry, read_error }
import ./evaluate { constant_value, fixed_answer, is_spread, tests_many }
import ./operations { as_number, compare }
import ./spelling { standard_spelling }
import ./syntax { Expr, Span }

const max_rows = 50

// `range` is its table's standard spelling, and rows count from 1. If the cell holds an error, its
// entry is empty.
pub data TableCell { range: Text, row: Int, entry: Entry, error: Text? }

// A row's first cell, and its cell in the lookup's column.
pub data Row { first: TableCell, result: TableCell }

pub fn Row.amount(self) -> Amount? {
  if @first.entry.value is :number(amount) { amount } else { none }
}

// As much of a table as one lookup reads. It leaves out the rows that nothing can match.
pub type Table {
  pub readonly range: Text,
  pub readonly takes_nearest: Bool,
  pub readonly rows: List<Row>,
}
  claim @rows.size <= 50
  claim if @takes_nearest { rises(@rows) }

fn rises(rows: [Row]) -> Bool {
  for later, row in rows {
    high = row.amount() else return false
    if not rows[..later].all(earlier => earlier.amount() is some(low) and low < high) {
      return false
    }
  }

  true
}

// Why a lookup doesn't use its table. Each reason follows "because".
pub table Refusal | reason: Str {
  too_many_rows   | "it has more than 50 rows"
  too_big         | "it's bigger than its range"
  changing_column | "the lookup's column isn't a constant"
  no_such_column  | "it has no such column"
  changing_kind   | "the lookup's fourth argument isn't a constant such as TRUE or FALSE"
  not_amounts     | "its first column isn't all numbers or dates"
  not_rising      | "its first column doesn't rise from each row to the next"
  many_sought     | "the lookup is for several values at once"
  inside_let      | "the lookup is inside LET or LAMBDA"
}

// The range or the defined name in which a VLOOKUP looks. Only those can have a table pasted.
fn range_of(lookup: Expr) -> read Expr? {
  if lookup.form is not :call("VLOOKUP") or lookup.operands.size is not (3 | 4) { return none }
  range = lookup.operands[1]
  if range.form is :reference(_) | :name(_, _) { range } else { none }
}

// A VLOOKUP for which a table can be pasted. It has a `refusal` if one has been, and isn't used.
// `column` is the one that it reads in that table, if that's known.
pub data Lookup { range: Text, span: Span, refusal: Refusal? = none, column: Int? = none }

// Gives each lookup its table, out of those that are kept by their ranges' standard spellings.
pub fn set_tables(
  edit expr: Expr,
  pasted: Map<Text, Text>,
  is_in_let: Bool = false,
) -> List<Lookup> {
  var lookups = List<Lookup>()
  has_variables = is_in_let or expr.has_variables()
  for edit operand in expr.operands {
    lookups.append(set_tables(edit operand, pasted, is_in_let: has_variables))
  }

  range = standard_spelling(range_of(expr) else return lookups)
  var lookup = Lookup { range, span: expr.span }
  if pasted.get(range) is some(text) {
    cells = read_cells(text)
    lookup.column = some(column_of(expr, width_of(cells))) catch _ { none }
    set_table(edit expr, cells, is_in_let) catch refusal { lookup.refusal = refusal }
  }

  lookups + [lookup]
}

fn set_table(edit lookup: Expr, cells: [List<Text>], is_in_let: Bool) fails Refusal {
  if is_in_let { fail Refusal.inside_let }
  lookup.table = Frozen.of(Table(lookup, cells))

  // The name stands for the table here, so it needs no value of its own.
  if lookup.operands[1].form is :name(name, _) { lookup.operands[1].form = :name(name, :several) }
}

// A range is often longer than what's in it, so empty rows at the end don't count.
pub fn read_cells(pasted: Str) -> List<List<Text>> {
  var cells = clipboard_text.read(pasted)
  while cells.last() is some(row) and row.all(cell => cell.is_blank()) { _ = cells.pop() }

  cells
}

fn width_of(cells: [List<Text>]) -> Int { cells.map(row => row.size).max() else 0 }

pub fn Table.new(lookup: Expr, cells: [List<Text>]) -> Table fails Refusal {
  range = range_of(lookup) else panic("only a VLOOKUP of a range has a table")
  width = width_of(cells)
  if cells.size > max_rows { fail Refusal.too_many_rows }
  if not has_room(range, cells.size, width) { fail Refusal.too_big }

  column = column_of(lookup, width)
  takes_nearest = takes_nearest_row(lookup.operands) else fail Refusal.changing_kind
  if is_spread(lookup.operands[0]) or tests_many(lookup.operands[0]) { fail Refusal.many_sought }

  key = standard_spelling(range)
  rows = List.filled_by(cells.size, i => Row {
    first: read_cell(key, i + 1, cells[i].first() else ""),
    result: read_cell(key, i + 1, cells[i].get(column - 1) else ""),
  })

  if not takes_nearest {
    return Table {
      range: key,
      takes_nearest,
      rows: rows.filter(row => row.first.entry.value is not :blank),
    }
  }

  if rows.any(row => row.amount() is none) { fail Refusal.not_amounts }
  if not rises(rows) { fail Refusal.not_rising }
  Table { range: key, takes_nearest, rows }
}

// How much a defined name covers isn't known.
fn has_room(range: Expr, height: Int, width: Int) -> Bool {
  :reference(reference) = range.form else return true
  ((top, bottom), (left, right)) = (reference.rows(), reference.columns())
  height <= bottom - top + 1 and width <= right - left + 1
}

// A spreadsheet drops a column's fraction.
fn column_of(lookup: Expr, width: Int) -> Int fails Refusal {
  written = constant_value(lookup.operands[2]) else fail Refusal.changing_column
  number = as_number(written) catch _ { fail Refusal.no_such_column }
  if not (1.0 <= number < F64(width) + 1.0) { fail Refusal.no_such_column }
  number.floor().to_int() else panic("it's no more than the width")
}

// Whether a VLOOKUP settles for the nearest row. Returns none if a cell decides that.
pub fn takes_nearest_row(arguments: [Expr]) -> Bool? {
  fixed_answer(arguments.get(3) else return true)
}

fn read_cell(range: Str, row: Int, typed: Str) -> TableCell {
  error = read_error(typed)
  TableCell { range, row, entry: read_entry(if error is none { typed } else { "" }), error }
}

// The position of the row that the lookup finds, or none if there's no match.
pub fn Table.find(self, sought: Value) -> Int? {
  // The last row that isn't over the amount wins.
  claim if @takes_nearest and sought is :number(amount) {
    every i, row in @rows {
      (row.amount() is some(start) and start <= amount) == (result is some(found) and i <= found)
    }
  }

  // An amount that's exactly on a row's threshold gets that row, and text gets none.
  claim if @takes_nearest {
    (if sought is :text(_) | :truth(_) { result is none }) and every i, row in @rows {
      if sought == row.first.entry.value { result == i }
    }
  }

  if not @takes_nearest {
    return @rows.find_where(row => compare(sought, :equal, row.first.entry.value))
  }

  amount: Amount = match sought {
    :number(number) => number
    :blank => 0.0
    :text(_) | :truth(_) => return none
  }

  @rows.find_last_where(row => row.amount() is some(start) and start <= amount)
}
