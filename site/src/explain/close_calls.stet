// Finds the comparisons that a rounding error may have decided, for the values being tried.
import ../formula/evaluate { Trial, is_typed }
import ../formula/precision { is_within_a_millionth }
import ../formula/syntax { Expr, Span }
import ../logic/value { Amount }
import ./arms { arms, is_choice }
import ./course { comes_to, course_through }

pub fn close_calls(formula: Expr, trial: Trial) -> List<Expr> {
  var search = Search { trial }
  search.visit(formula)
  search.found
}

type Search { trial: read Trial, choices_made: List<Span> = [], found: List<Expr> = [] }

// It goes only where the values do.
fn Search.visit(edit self, expr: Expr) {
  if expr.has_variables() { return }
  if is_choice(expr) { return @visit_choice(expr) }

  for position, operand in expr.operands {
    if comes_to(@trial, expr, position) { @visit(operand) }
  }

  if is_close_call(expr, @trial) { @found.push(expr) }
}

fn Search.visit_choice(edit self, choice: Expr) {
  // SWITCH's value is in the test of every one of its arms.
  if @choices_made.has(choice.span) { return }
  @choices_made.push(choice.span)

  options = arms(choice)
  course = course_through(@trial, options, arm => arm.test)
  for arm in options[..course.asked] {
    if arm.test is some(test) { @visit(test) }
  }

  if course.taken is some(position) { @visit(options[position].result) }
}

fn is_close_call(test: Expr, trial: Trial) -> Bool {
  if test.form is not :comparison(_) or test.operands.all(side => is_typed(side)) { return false }
  [a, b] = test.operands.filter_map(side => compared_amount(side, trial)) else return false
  a != b and is_within_a_millionth(a, b)
}

fn compared_amount(side: Expr, trial: Trial) -> Amount? {
  value = trial.value(side) catch _ { return none }
  match value {
    :number(amount) => amount
    :blank => 0.0
    :text(_) | :truth(_) => none
  }
}
