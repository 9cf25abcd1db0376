// Turns a formula's tests into conditions on numbered subjects. Whatever isn't understood becomes a
// subject of its own, so the page may miss a contradiction but doesn't invent one.
import ../formula/evaluate { Trial, is_cell, is_input, tests_many }
import ../formula/operations { Stop, compare, folded, without_capitals }
import ../formula/settings { Settings }
import ../formula/spelling { standard_spelling }
import ../formula/syntax { Expr }
import ../logic/condition { Comparison, Condition, World }
import ../logic/value { Check, Operator, Value, mirrored }
import ./arms { row_range }
import ./matched { matched_test }
import ./steady { is_steady, unanswered_names }

pub type Subject =
  // Something that's compared with fixed values, as B2 is in B2>5000.
  | value(Expr)
  // Two things that are compared with each other. Its value is -1, 0 or 1 as the first is under,
  // equal to or over the second.
  | contest(Expr, Expr)
  // Any other test. AND and OR skip an empty cell, which comes to counting it as `if_skipped`.
  | question(Expr, if_skipped: Bool?)

// What's being tested, which for a contest is its first side.
pub fn Subject.expr(self) -> read Expr {
  match self {
    :value(expr) | :contest(expr, _) | :question(expr, _) => expr
  }
}

pub fn Subject.if_skipped(self) -> Bool? {
  if self is :question(_, answer) { answer } else { none }
}

pub fn Subject.tried(self, trial: Trial) -> Value fails Stop {
  match self {
    :value(expr) => trial.value(expr)
    :contest(first, second) => contest_value(trial.value(first), trial.value(second))
    :question(expr, some(answer)) if is_cell(expr) and trial.value(expr) is :blank | :text(_) =>
      :truth(answer)
    :question(expr, _) => :truth(trial.passes(expr))
  }
}

fn contest_value(a: Value, b: Value) -> Value {
  :number(if compare(a, :under, b) { -1.0 } else if compare(a, :over, b) { 1.0 } else { 0.0 })
}

// The key of the input that it is, if a person can type its value.
pub fn Subject.input(self) -> Text? {
  if self is :value(expr) and is_input(expr) { standard_spelling(expr) } else { none }
}

// Subjects with the same key have the same value. One that isn't steady has no key.
fn Subject.key(self) -> Text? {
  match self {
    :value(expr) => "value {try steady_spelling(expr)}"
    :contest(first, second) => "contest {try steady_spelling(first)},{try steady_spelling(second)}"
    :question(expr, some(answer)) => "question {answer} {try steady_spelling(expr)}"
    :question(expr, none) => "question {try steady_spelling(expr)}"
  }
}

fn steady_spelling(expr: Expr) -> Text? {
  if is_steady(expr) { standard_spelling(expr) } else { none }
}

// A comparison, and the part of the formula that makes it, which passes when the check answers
// `passes_on`. It may be weighed against others only if the `unanswered` names are one cell each.
pub data Written { comparison: Comparison, expr: Expr, passes_on: Bool, unanswered: List<Text> }

// A formula's subjects by their numbers, and its comparisons by their ids. The `settings` are read
// as if their values were written in the formula.
pub type Catalog {
  pub readonly settings: Settings,
  pub readonly subjects: List<Subject> = [],
  pub readonly written: List<Written> = [],
  numbers: Map<Text, Int> = Map(),
}
  claim every key, number in @numbers {
    0 <= number < @subjects.size and @subjects[number].key() == key
  }

pub fn Catalog.new(settings: Settings = Settings {}) -> Catalog { Catalog { settings } }

pub fn Catalog.checks_on(self, subject: Int) -> List<Check> {
  @written.filter_map(it => if it.comparison.subject == subject {
    some(it.comparison.check)
  } else {
    none
  })
}

pub fn Catalog.add_test(edit self, test: Expr, if_skipped: Bool? = none) -> Condition {
  if @read_settings(test, if_skipped) is some(criterion) { return @add(test, criterion) }
  if @is_unknown_row(test) { return @add(test, as_question(test, none)) }
  if matched_test(test) is some((side, wanted)) {
    inner = @add_test(test.operands[side])
    return if wanted { inner } else { :inverse(inner) }
  }

  criterion = match test.form {
    :call("AND") => return @add_each(test.operands, true)
    :call("OR") => return @add_each(test.operands, false)
    :call("NOT") => return :inverse(@add_test(test.operands[0]))
    :call("ISBLANK") if test.operands is [cell] and is_cell(cell) => Criterion {
      subject: :value(cell),
      check: :is_blank,
    }
    :is_amount => Criterion { subject: :value(test.operands[0]), check: :is_amount }
    :call("ISNUMBER" | "ISTEXT" | "ISERROR" | "ISNA") => as_question(test, none)
    :comparison(operator) =>
      @read_comparison(test.operands[0], operator, test.operands[1]) else as_question(test, none)
    else => as_question(test, if_skipped)
  }

  @add(test, criterion)
}

// Getting past a test that always passes is a contradiction by itself.
pub fn Catalog.add_catch_all(edit self, test: Expr) -> Condition {
  @add(test, Criterion { subject: :question(test, none), check: :fixed(true) })
}

// Whether it tests a row of a table that could hold anything.
pub fn Catalog.is_unknown_row(self, test: Expr) -> Bool {
  row_range(test) is some(range) and not @settings.tables.has(range)
}

fn Catalog.add_each(edit self, tests: [Expr], needs_all: Bool) -> Condition {
  if tests is [only] {
    if not tests_many(only) { return @add_test(only, if_skipped: needs_all) }

    // Whether all or any of many values pass is a single question.
    whole = Expr {
      form: :call(if needs_all { "AND" } else { "OR" }),
      span: only.span,
      operands: [only],
    }

    return @add(whole, as_question(whole, none))
  }

  // Halving keeps the condition shallow, however many tests there are.
  first = @add_each(tests[..tests.size / 2], needs_all)
  second = @add_each(tests[tests.size / 2..], needs_all)
  if needs_all { :both(first, second) } else { :either(first, second) }
}

// What a single test comes to. It passes when the check on its subject gives this answer.
data Criterion { subject: Subject, check: Check, answer: Bool = true }

spec fn Criterion.passes(self, value: Value) -> Bool { @check.accepts(value) == @answer }

// When its subject has this value, it gives the answer that comparing a with b does.
spec fn Criterion.agrees(self, value: Value, a: Value, operator: Operator, b: Value) -> Bool {
  if compare(a, operator, b) returns answer and without_capitals(value) returns checked {
    @passes(checked) == answer
  }
}

fn as_question(test: Expr, if_skipped: Bool?) -> Criterion {
  Criterion { subject: :question(test, if_skipped), check: :is_truth(true) }
}

// A test of settings alone goes just one way, as does one that every row of a lookup answers alike.
fn Catalog.read_settings(self, test: Expr, if_skipped: Bool?) -> Criterion? {
  if @settings.answer_of_rows(test) is some(answer) {
    return Criterion { subject: :question(test, if_skipped), check: :fixed(answer) }
  }

  if not @settings.are_sole_inputs_of(test) { return none }
  subject = Subject.question(test, if_skipped)
  answer = subject.tried(@settings.cells) catch _ { return none }
  Criterion { subject, check: :fixed(answer == :truth(true)) }
}

fn Catalog.read_comparison(self, left: Expr, operator: Operator, right: Expr) -> Criterion? {
  // Whatever its sides hold, the criterion passes just when the comparison does.
  claim if result is some(criterion) {
    match (@settings.value_of(left), @settings.value_of(right)) {
      (none, some(b)) => identical(criterion.subject, Subject.value(left))
        and every a: Value { criterion.agrees(a, a, operator, b) }
      (some(a), none) => identical(criterion.subject, Subject.value(right))
        and every b: Value { criterion.agrees(b, a, operator, b) }
      else => every a: Value {
        every b: Value {
          (identical(criterion.subject, Subject.contest(left, right))
              and if contest_value(a, b) returns value { criterion.agrees(value, a, operator, b) })
            or (identical(criterion.subject, Subject.contest(right, left))
              and if contest_value(b, a) returns value { criterion.agrees(value, a, operator, b) })
        }
      }
    }
  }

  // A comparison with an amount is never given up on.
  claim if (@settings.value_of(left), @settings.value_of(right)) is (none, some(:number(_)))
      | (some(:number(_)), none) {
    result is not none
  }

  match (@settings.value_of(left), @settings.value_of(right)) {
    (none, some(fixed)) => against_fixed(left, operator, fixed)
    (some(fixed), none) => against_fixed(right, mirrored(operator), fixed)
    (some(_), some(_)) => none
    (none, none) => {
      reversed = Subject.contest(right, left)
      if @number_of(reversed) is none {
        return Criterion { subject: :contest(left, right), check: :amount(operator, 0.0) }
      }

      Criterion { subject: reversed, check: :amount(mirrored(operator), 0.0) }
    }
  }
}

fn against_fixed(compared: Expr, operator: Operator, fixed: Value) -> Criterion? {
  subject = Subject.value(compared)
  check: Check = match fixed {
    :number(threshold) => return Criterion { subject, check: :amount(operator, threshold) }
    :text(text) => :is_text(folded(text))
    :truth(truth) => :is_truth(truth)
    :blank => return none
  }

  // The order of two texts depends on the spreadsheet's language, so only equality is followed.
  if operator is not (:equal | :not_equal) { return none }
  Criterion { subject, check, answer: operator is :equal }
}

fn Catalog.add(edit self, test: Expr, criterion: Criterion) -> Condition {
  // The condition asks what the criterion does, of its own subject or of one with the same key. The
  // rows of a lookup may also share one that's equal, down to its place in the formula.
  claim @written.last()?.comparison.subject is some(asked)
    and @subjects.get(asked) is some(listed)
    and (identical(listed, criterion.subject)
      or (listed.key() is some(key) and criterion.subject.key() == key)
      or (is_of_row(test) and listed == criterion.subject))
    and every world: World { result.holds(world) == criterion.passes(world.value(asked)) }

  // The earlier subjects keep their numbers.
  claim every i, earlier in old @subjects {
    i < @subjects.size and identical(@subjects[i], earlier)
  }

  number =
    @number_of(criterion.subject) else @sought_before(test, criterion.subject) else @subjects.size
  if number == @subjects.size {
    if criterion.subject.key() is some(key) { @numbers[key] = number }
    @subjects.push(criterion.subject)
  }

  comparison = Comparison { id: @written.size, subject: number, check: criterion.check }
  @written.push(Written {
    comparison,
    expr: test,
    passes_on: criterion.answer,
    unanswered: unanswered_names(test),
  })

  if criterion.answer { :single(comparison) } else { :inverse(:single(comparison)) }
}

// A lookup works out what it seeks just once, so all its rows test the same value, steady or not.
fn Catalog.sought_before(self, test: Expr, subject: Subject) -> Int? {
  if not is_of_row(test) { return none }
  @subjects.find_last_where(it => it == subject)
}

fn is_of_row(test: Expr) -> Bool { row_range(test) is not none or test.form is :is_amount }

fn Catalog.number_of(self, subject: Subject) -> Int? { @numbers.get(try subject.key()) }
