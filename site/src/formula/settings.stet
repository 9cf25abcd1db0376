// What the sheet keeps the same for every row.
import ../logic/value { Value }
import ./reference { Reference }
import ./spelling { reference_spelling, standard_spelling }
import ./syntax { Expr }

// The settings' values, by their cells' standard spellings.
pub data Settings { values: Map<Text, Value> = Map() }

// Those that a formula reads.
pub fn Settings.within(self, formula: Expr) -> Settings {
  keys = @used_in(formula)
  Settings { values: @values.filter((key, _) => keys.has(key)) }
}

// The keys of those that it reads, in the order in which they're written.
pub fn Settings.used_in(self, expr: Expr) -> Set<Text> {
  var keys = Set<Text>()
  if not @values.is_empty() { @add_keys(edit keys, expr) }
  keys
}

fn Settings.add_keys(self, edit keys: Set<Text>, expr: Expr) {
  if @held_by(expr) is not none { keys.add(standard_spelling(expr)) }
  for operand in expr.operands { @add_keys(edit keys, operand) }
}

// Returns none unless it's a setting.
pub fn Settings.held_by(self, cell: Expr) -> Value? {
  if @values.is_empty() or not can_be_setting(cell) { return none }
  @values.get(standard_spelling(cell))
}

pub fn Settings.has_cell(self, reference: Reference) -> Bool {
  @values.has(reference_spelling(reference))
}

pub fn can_be_setting(expr: Expr) -> Bool {
  expr.form is :name(_, :one_cell) or (expr.form is :reference(reference) and reference.last is none)
}
