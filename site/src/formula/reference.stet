// References to cells and ranges, and what becomes of them when a formula is copied.

// A sheet is this large in Excel.
pub const last_row = 1_048_576
pub const last_column = 16_384

pub type Position = Int where 1 <= it <= last_row
pub type Distance = Int where -last_row <= it <= last_row

// The row or the column of a reference. It's `whole` where it's left out, as the rows are in B:B.
pub type Line = anchored(Position) | loose(Position) | whole

pub data Corner { column: Line, row: Line }

// `sheet` is as it was written, with its "!" and any "@". Only a range has a `last` corner.
pub data Reference { sheet: Text = "", first: Corner, last: Corner? = none }

// How far a formula is copied. Down and right are positive.
pub data Offset { rows: Distance = 0, columns: Distance = 0 }

pub fn Line.position(self) -> Position? {
  match self {
    :anchored(position) | :loose(position) => position
    :whole => none
  }
}

// A single cell is its own far corner.
pub fn Reference.far(self) -> Corner { @last else @first }

spec fn line_follows(before: Line, after: Line, distance: Int) -> Bool {
  match before {
    :anchored(_) | :whole => after == before
    :loose(from) => after is :loose(to) and to - from == distance
  }
}

spec fn corner_follows(before: Corner, after: Corner, offset: Offset) -> Bool {
  line_follows(before.row, after.row, offset.rows)
    and line_follows(before.column, after.column, offset.columns)
}

spec fn falls_off(corner: Corner, offset: Offset) -> Bool {
  (corner.row is :loose(row) and not (1 <= row + offset.rows <= 1_048_576))
    or (corner.column is :loose(column) and not (1 <= column + offset.columns <= 16_384))
}

// Returns none if the copy would point off the sheet, which a spreadsheet shows as #REF!.
pub fn Reference.copied(self, offset: Offset) -> Reference? {
  claim (result is none) == (falls_off(@first, offset) or falls_off(@far(), offset))
  claim if result is some(after) {
    corner_follows(@first, after.first, offset) and corner_follows(@far(), after.far(), offset)
  }

  // A copy never reads another sheet, and a cell never turns into a range.
  claim if result is some(after) {
    after.sheet == @sheet and (after.last is none) == (@last is none)
  }

  first = try @first.copied(offset)
  last = @last else return Reference { sheet: @sheet, first }
  Reference { sheet: @sheet, first, last: try last.copied(offset) }
}

fn Corner.copied(self, offset: Offset) -> Corner? {
  Corner {
    column: try @column.copied(offset.columns, last_column),
    row: try @row.copied(offset.rows, last_row),
  }
}

fn Line.copied(self, distance: Distance, edge: Position) -> Line? {
  :loose(position) = self else return self
  moved = position + distance
  if 1 <= moved <= edge { :loose(moved) } else { none }
}

// The same cells, with a $ on every row and column.
pub fn Reference.anchored(self) -> Reference {
  Reference { sheet: @sheet, first: @first.anchored(), last: @last.map(last => last.anchored()) }
}

fn Corner.anchored(self) -> Corner {
  Corner { column: @column.with_anchor(), row: @row.with_anchor() }
}

fn Line.with_anchor(self) -> Line {
  claim result.position() == @position()

  if self is :loose(position) { :anchored(position) } else { self }
}

// Someone who takes the page's advice to anchor a reference is never let down by a copy.
pub proof fn anchoring_stops_drift(reference: Reference, offset: Offset) {
  claim reference.anchored().copied(offset) == reference.anchored()
}

// The first and the last row that it covers.
pub fn Reference.rows(self) -> (Int, Int) { extent(@first.row, @far().row, last_row) }

// The first and the last column that it covers.
pub fn Reference.columns(self) -> (Int, Int) { extent(@first.column, @far().column, last_column) }

pub fn Reference.covers(self, row: Int, column: Int) -> Bool {
  ((top, bottom), (left, right)) = (@rows(), @columns())
  top <= row <= bottom and left <= column <= right
}

fn extent(first: Line, last: Line, edge: Position) -> (Int, Int) {
  (from, to) = (first.position() else 1, last.position() else edge)
  (min(from, to), max(from, to))
}
