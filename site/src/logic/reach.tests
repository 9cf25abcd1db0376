import ./condition { Comparison, Condition }
import ./value { Amount, Operator }

fn compare(subject: Int, operator: Operator, threshold: Amount) -> Condition {
  :single(Comparison { id: 0, subject, check: :amount(operator, threshold) })
}

fn along(steps: [(Condition, Bool)]) -> Reach {
  var reach = Reach()
  for (condition, answer) in steps { reach = reach.after(Step { condition, answer }) }

  reach
}

test "a lower threshold that comes first hides a higher one, and only those two are blamed" {
  reach = along([
    (compare(1, :over, 1.0), false), (compare(0, :over, 50.0), false),
    (compare(0, :under, 10.0), false), (compare(0, :over, 100.0), true),
  ])
  expect reach.is_unreachable() and reach.contradiction() == [1, 3]
}

test "comparisons of different subjects don't contradict each other" {
  expect not along([(compare(0, :over, 50.0), false), (compare(1, :over, 100.0), true)])
    .is_unreachable()
}

test "a branch that only the threshold itself leads to can be reached" {
  reach = along([(compare(0, :over, 50.0), false), (compare(0, :at_least, 50.0), true)])
  expect reach.cases.flat_map(case => case.values(0).intervals()).map(it => it.point())
    == [some(50.0)]
}

test "an OR is contradicted only when both its sides are" {
  either = Condition.either(compare(0, :over, 5.0), compare(1, :over, 5.0))
  half = along([(either, true), (compare(0, :under, 2.0), true)])
  expect not half.is_unreachable()
  expect half.after(Step { condition: compare(1, :under, 2.0), answer: true }).contradiction()
    == [0, 1, 2]
}

test "an OR about one subject is a single case" {
  expect along([(:either(compare(0, :under, 2.0), compare(0, :over, 5.0)), true)]).cases.size == 1
}

test "too many cases make the answer inexact, and never unreachable" {
  reach = along(
    List.filled_by(
      12,
      i => (Condition.both(compare(2 * i, :over, 1.0), compare(2 * i + 1, :over, 1.0)), false),
    )
  )
  expect not reach.is_exact and not reach.is_unreachable()
}
