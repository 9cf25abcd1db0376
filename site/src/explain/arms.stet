// Reads IF, IFS, SWITCH and a lookup in a pasted table as one thing: a list of tests, of which the
// first to pass wins.
import ../formula/evaluate { constant_value, fixed_answer }
import ../formula/syntax { Expr, Form, Span }
import ../formula/tables { Table, TableCell }
import ../logic/value { Operator }

// The last arm has no test. A catch-all before that has one that always passes.
pub data Arm { test: Expr?, result: Expr, is_catch_all: Bool = false }

pub fn is_choice(expr: Expr) -> Bool {
  expr.form is :call("IF" | "IFS" | "SWITCH") or expr.table is not none
}

// Whether it gives one of several outcomes. A guard does too, though it has no arms.
pub fn has_outcomes(expr: Expr) -> Bool { is_choice(expr) or expr.is_guard() }

pub fn arms(choice: Expr) -> List<Arm> {
  if choice.table is some(table) { return row_arms(choice, table.value) }

  is_switch = choice.form is :call("SWITCH")
  pairs = choice.operands[if is_switch { 1 } else { 0 }..]
  var found = List<Arm>()
  for at in 0..pairs.size by 2 {
    first = pairs[at]
    result = pairs.get(at + 1) else return found + otherwise(first)

    is_catch_all = catches_all(choice, first)
    if is_catch_all and at + 2 == pairs.size { return found + otherwise(result) }

    found.push(Arm {
      test: if is_switch { equality(choice.operands[0], first) } else { first },
      result,
      is_catch_all,
    })
  }

  found + [Arm { test: none, result: fallback(choice) }]
}

// IFS has no "otherwise", so people end it with a test of TRUE, and do the same in SWITCH(TRUE,…).
fn catches_all(choice: Expr, test: Expr) -> Bool {
  match choice.form {
    :call("IFS") => fixed_answer(test) == true
    :call("SWITCH") => constant_value(test) is some(:truth(truth))
      and constant_value(choice.operands[0]) == some(:truth(truth))
    else => false
  }
}

// In the formula's text, each row's test is the whole lookup, and its result is the range.
fn row_arms(lookup: Expr, table: Table) -> List<Arm> {
  span = lookup.operands[1].span
  rows = List.filled_by(table.rows.size, i => Arm {
    test: row_test(lookup, table, i),
    result: Expr { form: :pasted(table.rows[i].result), span },
  })

  rows + [Arm { test: none, result: Expr { form: :no_match(table.range), span } }]
}

fn row_test(lookup: Expr, table: Table, position: Int) -> Expr {
  first = table.rows[position].first
  if not table.takes_nearest { return against(lookup, :equal, first) }

  // Text is at least any number, so the last row has to keep it out.
  end = match table.rows.get(position + 1) {
    some(next) => against(lookup, :under, next.first)
    none => Expr { form: :is_amount, span: lookup.span, operands: [lookup.operands[0]] }
  }

  Expr { form: :call("AND"), span: lookup.span, operands: [against(lookup, :at_least, first), end] }
}

fn against(lookup: Expr, operator: Operator, cell: TableCell) -> Expr {
  threshold = Expr { form: :pasted(cell), span: lookup.operands[1].span }
  Expr { form: :comparison(operator), span: lookup.span, operands: [lookup.operands[0], threshold] }
}

// The table's range, if this is a row's test or one of its comparisons.
pub fn row_range(test: Expr) -> Text? {
  match (test.form, test.operands) {
    (:call("AND"), [start, _]) => row_range(start)
    (:comparison(_), [_, threshold]) if threshold.form is :pasted(cell) => cell.range
    else => none
  }
}

// An IF in another's last argument carries on the same list.
fn otherwise(result: Expr) -> List<Arm> {
  if is_choice(result) { arms(result) } else { [Arm { test: none, result }] }
}

fn equality(chosen: Expr, option: Expr) -> Expr {
  Expr { form: :comparison(:equal), span: option.span, operands: [chosen, option] }
}

// What the spreadsheet gives when no test passes and the formula doesn't say what to do.
fn fallback(choice: Expr) -> Expr {
  form: Form = if choice.form is :call("IF") { :truth(false) } else { :error("#N/A") }
  Expr { form, span: Span { start: choice.span.end, end: choice.span.end } }
}

pub fn is_fallback(result: Expr) -> Bool {
  result.span.start == result.span.end and result.form is not :omitted
}
