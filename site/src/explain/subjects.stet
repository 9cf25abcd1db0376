// Turns a formula's tests into conditions on numbered subjects. Whatever isn't understood becomes a
// subject of its own, so the page may miss a contradiction but doesn't invent one.
import ../formula/evaluate { Trial, constant_value, is_cell, is_input }
import ../formula/operations { Stop, compare, folded }
import ../formula/spelling { standard_spelling }
import ../formula/syntax { Expr }
import ../logic/condition { Comparison, Condition }
import ../logic/value { Check, Operator, Value, mirrored }
import ./steady { is_steady }

pub type Subject =
  // Something that's compared with fixed values, as B2 is in B2>5000.
  | value(Expr)
  // Two things that are compared with each other. Its value is -1, 0 or 1 as the first is under,
  // equal to or over the second.
  | contest(Expr, Expr)
  // Any other test. AND and OR skip an empty cell, which comes to counting it as `if_skipped`.
  | question(Expr, if_skipped: Bool?)

// What's being tested, which for a contest is its first side.
pub fn Subject.expr(self) -> read Expr {
  match self {
    :value(expr) | :contest(expr, _) | :question(expr, _) => expr
  }
}

pub fn Subject.tried(self, trial: Trial) -> Value fails Stop {
  match self {
    :value(expr) => trial.value(expr)
    :contest(first, second) => {
      (a, b) = (trial.value(first), trial.value(second))
      :number(if compare(a, :under, b) { -1.0 } else if compare(a, :over, b) { 1.0 } else { 0.0 })
    }
    :question(expr, some(answer)) if is_cell(expr) and trial.value(expr) is :blank | :text(_) =>
      :truth(answer)
    :question(expr, _) => :truth(trial.passes(expr))
  }
}

// The key of the input that it is, if a person can type its value.
pub fn Subject.input(self) -> Text? {
  if self is :value(expr) and is_input(expr) { standard_spelling(expr) } else { none }
}

// Subjects with the same key have the same value. One that isn't steady has no key.
fn Subject.key(self) -> Text? {
  match self {
    :value(expr) => "value {try steady_spelling(expr)}"
    :contest(first, second) => "contest {try steady_spelling(first)},{try steady_spelling(second)}"
    :question(expr, some(answer)) => "question {answer} {try steady_spelling(expr)}"
    :question(expr, none) => "question {try steady_spelling(expr)}"
  }
}

fn steady_spelling(expr: Expr) -> Text? {
  if is_steady(expr) { standard_spelling(expr) } else { none }
}

// A comparison, and the part of the formula that makes it.
pub data Written { comparison: Comparison, expr: Expr }

// A formula's subjects by their numbers, and its comparisons by their ids.
pub type Catalog {
  pub readonly subjects: List<Subject> = [],
  pub readonly written: List<Written> = [],
  numbers: Map<Text, Int> = Map(),
}

pub fn Catalog.new() -> Catalog { Catalog {} }

pub fn Catalog.checks_on(self, subject: Int) -> List<Check> {
  @written.filter_map(it => if it.comparison.subject == subject {
    some(it.comparison.check)
  } else {
    none
  })
}

pub fn Catalog.add_test(edit self, test: Expr, if_skipped: Bool? = none) -> Condition {
  match test.form {
    :call("AND") => @add_each(test.operands, true)
    :call("OR") => @add_each(test.operands, false)
    :call("NOT") => :inverse(@add_test(test.operands[0]))
    :call("ISBLANK") if is_cell(test.operands[0]) => @add(test, :value(test.operands[0]), :is_blank)
    :call("ISNUMBER" | "ISTEXT" | "ISERROR" | "ISNA") => @add_question(test, none)
    :comparison(operator) => @add_comparison(test, operator) else @add_question(test, none)
    else => @add_question(test, if_skipped)
  }
}

fn Catalog.add_each(edit self, tests: [Expr], needs_all: Bool) -> Condition {
  if tests is [only] { return @add_test(only, if_skipped: needs_all) }

  // Halving keeps the condition shallow, however many tests there are.
  first = @add_each(tests[..tests.size / 2], needs_all)
  second = @add_each(tests[tests.size / 2..], needs_all)
  if needs_all { :both(first, second) } else { :either(first, second) }
}

fn Catalog.add_comparison(edit self, test: Expr, operator: Operator) -> Condition? {
  [left, right] = test.operands else return none
  match (constant_value(left), constant_value(right)) {
    (none, some(fixed)) => @add_fixed(test, left, operator, fixed)
    (some(fixed), none) => @add_fixed(test, right, mirrored(operator), fixed)
    (some(_), some(_)) => none
    (none, none) => {
      reversed = Subject.contest(right, left)
      if @number_of(reversed) is none {
        return @add(test, :contest(left, right), :amount(operator, 0.0))
      }

      @add(test, reversed, :amount(mirrored(operator), 0.0))
    }
  }
}

fn Catalog.add_fixed(
  edit self,
  test: Expr,
  compared: Expr,
  operator: Operator,
  fixed: Value,
) -> Condition? {
  check: Check = match fixed {
    :number(threshold) => return @add(test, :value(compared), :amount(operator, threshold))
    :text(text) => :is_text(folded(text))
    :truth(truth) => :is_truth(truth)
    :blank => return none
  }

  // The order of two texts depends on the spreadsheet's language, so only equality is followed.
  if operator is not (:equal | :not_equal) { return none }
  equality = @add(test, :value(compared), check)
  if operator is :equal { equality } else { :inverse(equality) }
}

fn Catalog.add_question(edit self, test: Expr, if_skipped: Bool?) -> Condition {
  @add(test, :question(test, if_skipped), :is_truth(true))
}

fn Catalog.add(edit self, test: Expr, subject: Subject, check: Check) -> Condition {
  number = @number_of(subject) else @subjects.size
  if number == @subjects.size {
    if subject.key() is some(key) { @numbers[key] = number }
    @subjects.push(subject)
  }

  comparison = Comparison { id: @written.size, subject: number, check }
  @written.push(Written { comparison, expr: test })
  :single(comparison)
}

fn Catalog.number_of(self, subject: Subject) -> Int? { @numbers.get(try subject.key()) }
