// Small formulas, and every sheet that could tell their branches apart. There are few cells and
// thresholds, so that they often overlap, and the sheets have each threshold and something between.
//
// author.tests makes richer formulas, but from a seed, and tries a sample of sheets on each. A
// Sketch is a plain value, so one that fails is shrunk to the smallest that does, and it's tried on
// every pair of values. It has no right answer, so it only checks that the page agrees with itself.
import ./sheet { Held, Sheet }

pub table Operator | symbol: Str {
  under            | "<"
  at_most          | "<="
  equal            | "="
  not_equal        | "<>"
  at_least         | ">="
  over             | ">"
}

pub table Side | text: Str {
  a            | "A1"
  anchored_a   | "$a$1"
  b            | "B1"
  zero         | "0"
  ten          | "10"
  twenty       | "2*10"
  word         | "\"X\""
  no_text      | "\"\""
}

pub type Question =
  | compare(Side, Operator, Side)
  | threshold(Operator, is_high: Bool)
  | contest(Operator, is_swapped: Bool)
  | is_blank
  | bare
  | all(Question, Question)
  | any(Question, Question)
  | negated(Question)

pub type Sketch = leaf | fork(Question, Sketch, Sketch) | list(Question, Sketch, Question, Sketch)

fn Question.text(self) -> Text {
  match self {
    :compare(left, operator, right) => "{left.text}{operator.symbol}{right.text}"
    :threshold(operator, is_high) => "A1{operator.symbol}{if is_high { 20 } else { 10 }}"
    :contest(operator, true) => "B1{operator.symbol}A1"
    :contest(operator, false) => "A1{operator.symbol}B1"
    :is_blank => "ISBLANK(A1)"
    :bare => "B1"
    :all(a, b) => "AND({a.text()},{b.text()})"
    :any(a, b) => "OR({a.text()},{b.text()})"
    :negated(inner) => "NOT({inner.text()})"
  }
}

// Each leaf gives a different number.
pub fn Sketch.formula(self) -> Text {
  var leaves = 0
  @write(edit leaves)
}

fn Sketch.write(self, edit leaves: Int) -> Text {
  match self {
    :leaf => {
      leaves += 1
      "{leaves}"
    }
    :fork(question, yes, no) =>
      "IF({question.text()},{yes.write(edit leaves)},{no.write(edit leaves)})"
    :list(first, a, second, b) =>
      "IFS({first.text()},{a.write(edit leaves)},{second.text()},{b.write(edit leaves)})"
  }
}

pub fn all_sheets() -> List<Sheet> {
  values: List<Held> = [
    :empty, :number(-1.0), :number(0.0), :number(9.99), :number(10.0), :number(15.0), :number(20.0),
    :number(21.0), :text("x"), :text(""), :text("y"), :truth(false),
  ]
  values.flat_map(a => values.map(b => Map.of([("A1", a), ("B1", b)], it => (Text(it.0), it.1))))
}
