// How units combine as figures are added, multiplied and chosen among. It never follows the values
// through a choice, which is left to units.stet.
import ../formula/entry { Entry, Unit, read_entry }
import ../formula/evaluate { is_input }
import ../formula/spelling { standard_spelling }
import ../formula/syntax { Expr }
import ./glossary { Glossary }

// What was typed or pasted for it, if it's an input or a table's cell.
pub fn figure_in(glossary: Glossary, expr: Expr) -> Entry? {
  if is_input(expr) {
    return read_entry(glossary.note(standard_spelling(expr)).typed)
  }

  if expr.form is :pasted(cell) { cell.entry } else { none }
}

// Its unit whichever rows and branches are taken, for which a choice has that of its first outcome
// that isn't plain. A cell's comes from how its value was typed, so trying $500 puts its thresholds
// in dollars.
pub fn usual_unit(glossary: Glossary, expr: Expr) -> Unit { measure(glossary, expr).unit }

// `powers` has how often each currency has been multiplied in, less how often it's been divided by.
data Measure { unit: Unit = :plain, powers: Map<Text, Int> = Map() }

fn Measure.of(unit: Unit) -> Measure {
  var powers = Map<Text, Int>()
  if unit is :money(symbol) { powers[symbol] = 1 }
  Measure { unit, powers }
}

// The unit follows from the powers alone, so the order and grouping of a product can't change it.
fn Measure.times(self, other: Measure, exponent: Int) -> Measure {
  var powers = copy @powers
  for symbol, power in other.powers { powers.get_or_insert(symbol, 0) += power * exponent }

  left_over = powers.filter((_, power) => power > 0).keys()
  unit: Unit = if left_over is [symbol] and powers.values().sum() > 0 {
    :money(symbol)
  } else {
    :plain
  }

  Measure { unit, powers }
}

fn measure(glossary: Glossary, expr: Expr) -> Measure {
  if figure_in(glossary, expr) is some(figure) { return Measure.of(figure.unit) }
  if expr.table is some(table) {
    return Measure.of(shared_unit(table.rows.map(row => row.result.entry.unit)))
  }

  parts = expr.operands.map(operand => measure(glossary, operand))
  match (expr.form, parts) {
    (:percent, _) => Measure.of(:percent)
    (:call("DATE"), _) => Measure.of(:date)
    (:comparison(_) | :arithmetic(:join | :power), _) => Measure {}
    (:arithmetic(:subtract), [_, b]) if b.unit is :date => Measure {}
    // What hasn't been typed yet may be a date too.
    (:arithmetic(:subtract), [a, _])
      if a.unit is :date and lacks_value(glossary, expr.operands[1]) => Measure {}
    (:arithmetic(:multiply), [a, b]) => a.times(b, 1)
    (:arithmetic(:divide), [a, b]) => a.times(b, -1)
    (:negative, [a]) => a
    (:call("IF" | "IFS"), _) => shared_measure(results_among(parts))
    (:call("SWITCH"), _) => shared_measure(results_among(parts[1..]))
    else => shared_measure(parts)
  }
}

fn lacks_value(glossary: Glossary, expr: Expr) -> Bool {
  if is_input(expr) {
    return glossary.note(standard_spelling(expr)).typed.is_blank()
  }

  expr.operands.any(operand => lacks_value(glossary, operand))
}

// The unit of things that are added or compared.
pub fn shared_unit(units: [Unit]) -> Unit { units.first_where(unit => unit != :plain) else :plain }

fn shared_measure(parts: [Measure]) -> Measure {
  parts.first_where(part => part.unit != :plain) else Measure {}
}

fn results_among(pairs: [Measure]) -> List<Measure> {
  var results = List<Measure>()
  for pair in pairs.chunks(2) { results.push(pair[pair.size - 1]) }

  results
}
