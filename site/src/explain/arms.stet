// Reads IF, IFS and SWITCH as one thing: a list of tests, of which the first to pass wins.
import ../formula/evaluate { fixed_answer }
import ../formula/syntax { Expr, Form, Span }

// The last arm has no test.
pub data Arm { test: Expr?, result: Expr }

pub fn is_choice(expr: Expr) -> Bool { expr.form is :call("IF" | "IFS" | "SWITCH") }

pub fn arms(choice: Expr) -> List<Arm> {
  is_switch = choice.form is :call("SWITCH")
  pairs = choice.operands[if is_switch { 1 } else { 0 }..]
  var found = List<Arm>()
  for at in 0..pairs.size by 2 {
    first = pairs[at]
    result = pairs.get(at + 1) else return found + otherwise(first)

    // IFS has no "otherwise", so people end it with a test of TRUE.
    if choice.form is :call("IFS") and at + 2 == pairs.size and fixed_answer(first) == true {
      return found + otherwise(result)
    }

    found.push(Arm {
      test: if is_switch { equality(choice.operands[0], first) } else { first },
      result,
    })
  }

  found + [Arm { test: none, result: fallback(choice) }]
}

// An IF in another's last argument carries on the same list.
fn otherwise(result: Expr) -> List<Arm> {
  if is_choice(result) { arms(result) } else { [Arm { test: none, result }] }
}

fn equality(chosen: Expr, option: Expr) -> Expr {
  Expr { form: :comparison(:equal), span: option.span, operands: [chosen, option] }
}

// What the spreadsheet gives when no test passes and the formula doesn't say what to do.
fn fallback(choice: Expr) -> Expr {
  form: Form = if choice.form is :call("IF") { :truth(false) } else { :error("#N/A") }
  Expr { form, span: Span { start: choice.span.end, end: choice.span.end } }
}

pub fn is_fallback(result: Expr) -> Bool {
  result.span.start == result.span.end and result.form is not :omitted
}
