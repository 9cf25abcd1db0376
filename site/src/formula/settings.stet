// What the sheet keeps the same for every row.
import ../logic/value { Value, mirrored }
import ./evaluate { Trial, is_input }
import ./operations { compare }
import ./reference { Reference }
import ./spelling { reference_spelling, standard_spelling }
import ./syntax { Expr }

// The settings' values, and the tables as they were pasted. Each is kept by the standard spelling
// of its cell or its range, which is its key.
pub data Settings { cells: Trial = Trial {}, tables: Map<Text, Text> = Map() }

pub fn Settings.is_empty(self) -> Bool { @cells.values.is_empty() and @tables.is_empty() }

pub fn Settings.only(self, keys: Set<Text>) -> Settings {
  Settings {
    cells: Trial { values: @cells.values.filter((key, _) => keys.has(key)) },
    tables: @tables.filter((key, _) => keys.has(key)),
  }
}

// The keys of those that it reads, in the order in which they're written.
pub fn Settings.used_in(self, expr: Expr) -> Set<Text> {
  var keys = Set<Text>()
  if not @is_empty() { @add_keys(edit keys, expr) }
  keys
}

fn Settings.add_keys(self, edit keys: Set<Text>, expr: Expr) {
  if @held_by(expr) is not none { keys.add(standard_spelling(expr)) }
  if expr.pasted_range() is some(range) and @tables.has(range) { keys.add(range) }
  for operand in expr.operands { @add_keys(edit keys, operand) }
}

// Returns none unless it's a setting.
pub fn Settings.held_by(self, cell: Expr) -> Value? {
  if @cells.values.is_empty() or not can_be_setting(cell) { return none }
  @cells.values.get(standard_spelling(cell))
}

// Whether it needs no value but theirs. That goes for a constant too, which needs none at all.
pub fn Settings.can_work_out(self, expr: Expr) -> Bool {
  not expr.has(inner => match inner.pasted_range() {
    some(range) => not @tables.has(range)
    none => is_input(inner) and @held_by(inner) is none
  })
}

// The value of something that reads nothing but settings, if it reads anything.
pub fn Settings.value_of(self, expr: Expr) -> Value? {
  if not @can_work_out(expr) { return none }
  @cells.value(expr) catch _ { return none }
}

// Whether it reads some of the settings, and nothing else.
pub fn Settings.are_sole_inputs_of(self, expr: Expr) -> Bool {
  not @is_empty() and @can_work_out(expr) and not @used_in(expr).is_empty()
}

// The answer of a comparison between a lookup and a fixed value, if it's the same whichever row is
// found. With no match, or a row that holds an error, the comparison has no answer at all.
pub fn Settings.answer_of_rows(self, test: Expr) -> Bool? {
  :comparison(written) = test.form else return none
  side = try test.operands.find_where(it => it.table is some(table) and @tables.has(table.range))
  fixed = try @value_of(test.operands[1 - side])
  operator = if side == 0 { written } else { mirrored(written) }
  rows = (try test.operands[side].table).rows.filter(row => row.result.error is none)
  answers = rows.map(row => compare(row.result.entry.value, operator, fixed))
  first = try answers.first()
  if answers.has(not first) { none } else { first }
}

pub fn Settings.has_cell(self, reference: Reference) -> Bool {
  @cells.values.has(reference_spelling(reference))
}

pub fn can_be_setting(expr: Expr) -> Bool {
  expr.form is :name(_, :one_cell)
    or (expr.form is :reference(reference) and reference.last is none)
}
