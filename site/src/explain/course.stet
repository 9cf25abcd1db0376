// Follows the values through a choice. The lit branch, the warning about rounding and the unit all
// find their way by this, so they agree.
import ../formula/evaluate { Trial }
import ../formula/syntax { Expr, backup_position }
import ./arms { arms }

// The values come to the first `asked` of a choice's arms, and take the one at `taken`.
pub data Course { asked: Int, taken: Int? }

// The first arm to pass is taken, and one with no test always passes. A test that can't be worked
// out stops the values there, and no arm is taken.
pub fn course_through<T>(trial: Trial, options: [T], test_of: fn(T) -> read Expr?) -> Course {
  for position, option in options {
    asked = position + 1
    if test_of(option) is some(test) {
      passes = trial.passes(test) catch _ { return Course { asked, taken: none } }
      if not passes { continue }
    }

    return Course { asked, taken: position }
  }

  Course { asked: options.size, taken: none }
}

// Whether the values come to this operand of something that isn't a choice. They come to a guard's
// backup only after an error that it catches.
pub fn comes_to(trial: Trial, expr: Expr, position: Int) -> Bool {
  not expr.has_backup_at(position) or trial.needs_backup(expr)
}

// The outcome that a choice or a guard gives. Returns none if a test can't be worked out, or if
// it's a lookup that finds no row.
pub fn outcome_taken(trial: Trial, expr: Expr) -> Expr? {
  if expr.is_guard() {
    return expr.operands[if comes_to(trial, expr, backup_position) { backup_position } else { 0 }]
  }

  // This finds the row that its arms would, without building a test for each.
  if expr.table is some(table) {
    sought = trial.value(expr.operands[0]) catch _ { return none }
    return Expr { form: :pasted(table.rows[try table.find(sought)].result), span: expr.span }
  }

  options = arms(expr)
  options[try course_through(trial, options, arm => arm.test).taken].result
}
