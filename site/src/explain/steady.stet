// Two comparisons can only contradict each other if they're about the same single value. Being
// spelled alike isn't enough: RAND() changes between them, and B2:B9 can hold a 3 and a 9 at once.
import ../formula/evaluate { is_spread }
import ../formula/functions { takes_range }
import ../formula/spelling { standard_spelling }
import ../formula/syntax { Expr }

// Whether it's known to be one value, and the same one wherever it appears in a formula. That's
// supposing that its `unanswered_names` are one cell each.
pub fn is_steady(expr: Expr) -> Bool {
  :call(name) = expr.form else {
    if expr.operands.is_empty() { return not is_spread(expr) }
    return expr.form is not (:arithmetic(:through) | :array(_))
      and expr.operands.all(operand => is_steady(operand))
  }

  for position, operand in expr.operands {
    if takes_range(name, position) and is_plain_range(operand) { continue }
    if not is_steady(operand) { return false }
  }

  functions.can_apply(name, expr.operands.size) or functions.other_steady.has(name)
}

// The standard spellings of the unanswered names that would unsteady it by being several cells.
pub fn unanswered_names(expr: Expr) -> List<Text> {
  if expr.form is :name(_, :unanswered) { return [standard_spelling(expr)] }

  var names = List<Text>()
  for position, operand in expr.operands {
    if operand.form is :name(_, _) and expr.form is :call(name) and takes_range(name, position) {
      continue
    }

    names.append(unanswered_names(operand))
  }

  names
}

fn is_plain_range(expr: Expr) -> Bool {
  if expr.form is :array(_) { return expr.operands.all(item => is_steady(item)) }
  expr.form is :reference(_) | :name(_, _)
}
