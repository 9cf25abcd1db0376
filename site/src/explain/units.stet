// Tells whether a result, an outcome or a threshold is money, a percent, a date or a plain number.
//
// An outcome with no unit of its own, such as a flat fee of 500 or an empty cell, is "bare".
// It borrows the usual unit of its choice: by `unit_of` when the values take it, and by `lent_unit`
// when a sentence quotes it.
import ../formula/entry { Unit }
import ../formula/evaluate { Trial, is_input }
import ../formula/operations { as_number }
import ../formula/syntax { Expr, Span }
import ../logic/value { Amount, Check }
import ./arms { has_outcomes, is_choice }
import ./course { outcome_taken }
import ./glossary { Glossary }
import ./measure { figure_in, usual_unit }
import ./subjects { Catalog }

// The unit of the figures that it uses, with the values that are being tried.
pub fn unit_of(glossary: Glossary, expr: Expr) -> Unit {
  // Following the values is slow, so it's only done where it could matter.
  if not expr.has(it => gives_unit(glossary, it)) { return :plain }
  if not expr.has(it => has_outcomes(it) or it.picks_extreme()) {
    return usual_unit(glossary, expr)
  }

  trial = glossary.trial()
  var cutter = Cutter { glossary, trial }
  var used = cutter.cut(expr)
  own = usual_unit(glossary, used)
  if own is not :plain or cutter.lenders.is_empty() { return own }

  // Only now does a bare outcome borrow. One of 0 adds nothing to a figure beside it, and so no
  // unit either.
  counts_zero = is_bare(glossary, used) or amount_of(trial, expr) == 0.0
  lenders = cutter.lenders.filter(it => counts_zero or not it.is_zero).map(it => it.span)
  cutter.restore(edit used, expr, lenders)
  usual_unit(glossary, used)
}

fn gives_unit(glossary: Glossary, expr: Expr) -> Bool {
  if expr.table is some(table) {
    return table.rows.any(row => row.result.entry.unit != :plain)
  }

  expr.form is :percent | :call("DATE")
    or (figure_in(glossary, expr) is some(figure) and figure.unit != :plain)
}

type Cutter { glossary: read Glossary, trial: read Trial, lenders: List<Lender> = [] }

// A choice that takes a bare outcome, and so has a unit to lend it.
data Lender { span: Span, is_zero: Bool }

// Cuts each choice down to the outcome that it takes, if that's known, and notes the lenders.
fn Cutter.cut(edit self, expr: Expr) -> Expr {
  if is_input(expr) { return expr }
  if has_outcomes(expr) { return @cut_choice(expr) }

  var used = Expr { form: expr.form, span: expr.span }
  for operand in expr.operands { used.operands.push(@cut(operand)) }

  @put_pick_first(edit used, expr)
  used
}

fn Cutter.cut_choice(edit self, choice: Expr) -> Expr {
  outcome = outcome_taken(@trial, choice) else return choice
  used = @cut(outcome)
  if is_bare(@glossary, used) {
    @lenders.push(Lender { span: choice.span, is_zero: amount_of(@trial, outcome) == 0.0 })
  }

  Expr { form: :taken, span: choice.span, operands: [used] }
}

// Puts the lenders back as they're written, so that each counts in its usual unit.
fn Cutter.restore(self, edit used: Expr, written: Expr, lenders: [Span]) {
  if used.form is :taken and lenders.has(used.span) {
    used = written
    return
  }

  // Nothing was cut inside these.
  if is_input(written) or has_outcomes(used) { return }
  for edit operand in used.operands {
    if operand.operands.is_empty() { continue }
    @restore(edit operand, written.part_at(operand.span), lenders)
  }

  @put_pick_first(edit used, written)
}

// MIN and MAX use all their figures, but the one that they pick has the first say. Finding it is
// slow, and only matters if several have a unit.
fn Cutter.put_pick_first(self, edit used: Expr, written: Expr) {
  if used.picks_extreme()
      and used.operands.count(it => usual_unit(@glossary, it) != :plain) > 1
      and amount_of(@trial, written) is some(amount)
      and written.operands.first_where(it => amount_of(@trial, it) == amount) is some(picked) {
    at = used.operands.find_where(it => it.span == picked.span) else panic("a cut keeps its span")
    used.operands.swap(0, at)
  }
}

fn amount_of(trial: Trial, expr: Expr) -> F64? {
  F64(as_number(trial.value(expr))) catch _ { return none }
}

// A number in a cell or a table has its own unit, even if that's plain.
fn is_bare(glossary: Glossary, expr: Expr) -> Bool {
  not expr.has(it => figure_in(glossary, it)?.value is some(:number(_)))
    and usual_unit(glossary, expr) is :plain
}

// The unit that a bare outcome at this place in the formula borrows. If its choice is itself an
// outcome of another, the outermost that has a unit lends it.
pub fn lent_unit(glossary: Glossary, expr: Expr, outcome: Span, outer: Unit = :plain) -> Unit {
  if expr.span == outcome { return outer }
  inner = expr.operands.find_where(operand => operand.span.contains(outcome)) else return outer
  unit = if not is_choice(expr) {
    Unit.plain
  } else if outer is :plain {
    usual_unit(glossary, expr)
  } else {
    outer
  }

  lent_unit(glossary, expr.operands[inner], outcome, outer: unit)
}

// A threshold is in the unit of its own comparison. If that's plain, or there's no threshold, the
// subject's other comparisons give the unit.
pub fn threshold_unit(
  glossary: Glossary,
  catalog: Catalog,
  subject: Int,
  threshold: Amount?,
) -> Unit {
  if threshold is some(amount) {
    own = compared_unit(
      glossary,
      catalog,
      subject,
      check => check is :amount(_, at) and at == amount,
    )
    if own is not :plain { return own }
  }

  compared_unit(glossary, catalog, subject, _ => true)
}

// The first unit that isn't plain, on either side of those comparisons of a subject that count.
fn compared_unit(
  glossary: Glossary,
  catalog: Catalog,
  subject: Int,
  counts: fn(Check) -> Bool,
) -> Unit {
  var has_tried_subject = false
  for written in catalog.written {
    if written.comparison.subject != subject or not counts(written.comparison.check) { continue }
    for side in written.expr.operands {
      // The subject is the same in each, and may be slow to follow, so after the first comparison
      // only the thresholds are tried.
      if has_tried_subject and not catalog.settings.can_work_out(side) { continue }
      unit = unit_of(glossary, side)
      if unit is not :plain { return unit }
    }

    has_tried_subject = true
  }

  :plain
}
