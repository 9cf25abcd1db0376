// Tells whether a figure is money, a percent, a date or a plain number.
import ../formula/entry { Entry, Unit, read_entry }
import ../formula/evaluate { Trial, is_input }
import ../formula/operations { as_number }
import ../formula/spelling { standard_spelling }
import ../formula/syntax { Expr, Span }
import ./arms { has_outcomes }
import ./course { outcome_taken }
import ./glossary { Glossary }

// The unit of the figures that it uses, with the values that are being tried.
pub fn unit_of(glossary: Glossary, expr: Expr) -> Unit {
  // Following the values is slow, so it's only done where it could matter.
  if not expr.has(it => gives_unit(glossary, it)) { return :plain }
  if not expr.has(it => has_outcomes(it) or it.picks_extreme()) {
    return usual_unit(glossary, expr)
  }

  trial = glossary.trial()
  var cutter = Cutter { glossary, trial }
  used = cutter.as_used(expr, [])
  own = usual_unit(glossary, used)
  if own is not :plain or cutter.bare.is_empty() { return own }

  // Failing that, a bare outcome such as a flat fee has the usual unit of its choice. But one of 0
  // adds nothing to a figure beside it, and so no unit either.
  counts_zero = is_bare(glossary, used) or amount_of(trial, expr) == 0.0
  lenders = cutter.bare.filter(it => counts_zero or not it.is_zero).map(it => it.choice)
  usual_unit(glossary, cutter.as_used(expr, lenders))
}

fn gives_unit(glossary: Glossary, expr: Expr) -> Bool {
  if expr.table is some(table) {
    return table.rows.any(row => row.result.entry.unit != :plain)
  }

  expr.form is :percent | :call("DATE")
    or (figure_in(glossary, expr) is some(figure) and figure.unit != :plain)
}

// It notes each choice that it finds to take a bare outcome.
type Cutter { glossary: read Glossary, trial: read Trial, bare: List<BareOutcome> = [] }
data BareOutcome { choice: Span, is_zero: Bool }

// Cuts each choice down to the outcome that it takes, unless that isn't known or the choice is
// kept.
fn Cutter.as_used(edit self, expr: Expr, kept: [Span]) -> Expr {
  if is_input(expr) { return expr }
  if has_outcomes(expr) {
    if kept.has(expr.span) { return expr }
    outcome = outcome_taken(@trial, expr) else return expr
    used = @as_used(outcome, kept)
    if is_bare(@glossary, used) {
      @bare.push(BareOutcome { choice: expr.span, is_zero: amount_of(@trial, outcome) == 0.0 })
    }

    // This IF has nothing but its "otherwise".
    return Expr { form: :call("IF"), span: expr.span, operands: [used] }
  }

  var operands = List<Expr>()
  for operand in expr.operands { operands.push(@as_used(operand, kept)) }

  // MIN and MAX use all their figures, but the one that they pick has the first say.
  if expr.picks_extreme()
      and operands.count(it => usual_unit(@glossary, it) != :plain) > 1
      and amount_of(@trial, expr) is some(picked)
      and expr.operands.find_where(it => amount_of(@trial, it) == picked) is some(at) {
    operands.swap(0, at)
  }

  Expr { form: expr.form, span: expr.span, operands }
}

fn amount_of(trial: Trial, expr: Expr) -> F64? {
  F64(as_number(trial.value(expr))) catch _ { return none }
}

// Whether it's plain, and reads no number from a cell or a table. Such a number has its own unit.
fn is_bare(glossary: Glossary, expr: Expr) -> Bool {
  not expr.has(it => figure_in(glossary, it)?.value is some(:number(_)))
    and usual_unit(glossary, expr) is :plain
}

fn figure_in(glossary: Glossary, expr: Expr) -> Entry? {
  if is_input(expr) {
    return read_entry(glossary.note(standard_spelling(expr)).typed)
  }

  if expr.form is :pasted(cell) { cell.entry } else { none }
}

// Its unit whichever rows and branches are taken, for which a choice has that of its first outcome
// that isn't plain. A cell's comes from how its value was typed, so trying $500 puts its thresholds
// in dollars.
pub fn usual_unit(glossary: Glossary, expr: Expr) -> Unit { measure(glossary, expr).unit }

// `powers` has how often each currency has been multiplied in, less how often it's been divided by.
data Measure { unit: Unit = :plain, powers: Map<Text, Int> = Map() }

fn Measure.of(unit: Unit) -> Measure {
  var powers = Map<Text, Int>()
  if unit is :money(symbol) { powers[symbol] = 1 }
  Measure { unit, powers }
}

// The unit follows from the powers alone, so the order and grouping of a product can't change it.
fn Measure.times(self, other: Measure, exponent: Int) -> Measure {
  var powers = copy @powers
  for symbol, power in other.powers { powers.get_or_insert(symbol, 0) += power * exponent }

  left_over = powers.filter((_, power) => power > 0).keys()
  unit: Unit = if left_over is [symbol] and powers.values().sum() > 0 {
    :money(symbol)
  } else {
    :plain
  }

  Measure { unit, powers }
}

fn measure(glossary: Glossary, expr: Expr) -> Measure {
  if figure_in(glossary, expr) is some(figure) { return Measure.of(figure.unit) }
  if expr.table is some(table) {
    return Measure.of(shared_unit(table.rows.map(row => row.result.entry.unit)))
  }

  parts = expr.operands.map(operand => measure(glossary, operand))
  match (expr.form, parts) {
    (:percent, _) => Measure.of(:percent)
    (:call("DATE"), _) => Measure.of(:date)
    (:comparison(_) | :arithmetic(:join | :power), _) => Measure {}
    (:arithmetic(:subtract), [_, b]) if b.unit is :date => Measure {}
    // What hasn't been typed yet may be a date too.
    (:arithmetic(:subtract), [a, _])
      if a.unit is :date and lacks_value(glossary, expr.operands[1]) => Measure {}
    (:arithmetic(:multiply), [a, b]) => a.times(b, 1)
    (:arithmetic(:divide), [a, b]) => a.times(b, -1)
    (:negative, [a]) => a
    (:call("IF" | "IFS"), _) => shared_measure(results_among(parts))
    (:call("SWITCH"), _) => shared_measure(results_among(parts[1..]))
    else => shared_measure(parts)
  }
}

fn lacks_value(glossary: Glossary, expr: Expr) -> Bool {
  if is_input(expr) {
    return glossary.note(standard_spelling(expr)).typed.is_blank()
  }

  expr.operands.any(operand => lacks_value(glossary, operand))
}

// The unit of things that are added or compared.
pub fn shared_unit(units: [Unit]) -> Unit { units.first_where(unit => unit != :plain) else :plain }

fn shared_measure(parts: [Measure]) -> Measure {
  parts.first_where(part => part.unit != :plain) else Measure {}
}

fn results_among(pairs: [Measure]) -> List<Measure> {
  var results = List<Measure>()
  for pair in pairs.chunks(2) { results.push(pair[pair.size - 1]) }

  results
}
