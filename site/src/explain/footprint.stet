// A small corner of the sheet, showing the cells that a reference reads before and after a copy.
import ../formula/reference { Reference, last_column, last_row }

// A longer run of rows or columns than this is folded away.
const longest_run = 4

pub type Coverage = neither | lost | kept | gained

// A row or a column is none where a run of them has been folded away.
pub data Footprint { before: Reference, after: Reference?, rows: List<Int?>, columns: List<Int?> }

pub fn Footprint.new(before: Reference, after: Reference?) -> Footprint {
  moved = after else before
  Footprint {
    before,
    after,
    rows: lines_around(before.rows(), moved.rows(), last_row),
    columns: lines_around(before.columns(), moved.columns(), last_column),
  }
}

fn lines_around(before: (Int, Int), after: (Int, Int), last: Int) -> List<Int?> {
  var lines = List<Int?>(), shown_to = 0
  for edge in [before.0, before.1, after.0, after.1].sorted() {
    var from = shown_to + 1
    if lines.is_empty() or edge - 1 - from > longest_run {
      if not lines.is_empty() { lines.push(none) }
      from = max(edge - 1, 1)
    }

    shown_to = min(edge + 1, last)
    for line in from..=shown_to { lines.push(line) }
  }

  lines
}

// Takes positions in `rows` and `columns`. A fold is covered just as the line before it is.
pub fn Footprint.coverage(self, row_at: Int, column_at: Int) -> Coverage {
  (row, column) = (line_at(@rows, row_at), line_at(@columns, column_at))
  match (@before.covers(row, column), @after is some(after) and after.covers(row, column)) {
    (true, true) => :kept
    (true, false) => :lost
    (false, true) => :gained
    (false, false) => :neither
  }
}

fn line_at(lines: [Int?], position: Int) -> Int {
  lines[position] else lines[position - 1] else panic("a fold always follows a line")
}
