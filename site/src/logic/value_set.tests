import ./interval { Bound }

fn passing(checks: [Check]) -> ValueSet {
  var values = ValueSet.everything()
  for check in checks { values = values.narrowed(check, true) }

  values
}

test "two comparisons can leave just the threshold, or nothing" {
  threshold = passing([:amount(:at_least, 5.0), :amount(:at_most, 5.0)])
  expect threshold.intervals().map(interval => interval.point()) == [some(5.0)]
  expect threshold.narrowed(:amount(:equal, 5.0), false).pieces.is_empty()
  expect passing([:amount(:over, 5.0), :amount(:at_most, 5.0)]).pieces.is_empty()
}

test "there are amounts between neighboring cents" {
  expect passing([:amount(:over, 9.99), :amount(:under, 10.0)]).has(:number(9.995))
}

test "an empty cell is zero, empty text and FALSE at once" {
  expect passing([:amount(:equal, 0.0), :is_text(""), :is_truth(false)]).pieces == [:only(:blank)]
}

test "text is over every number" {
  expect passing([:amount(:over, 100.0), :is_text("tbd")]).pieces == [:only(:text("tbd"))]
  expect passing([:amount(:under, 100.0), :is_text("tbd")]).pieces.is_empty()
}

test "intervals are joined only if nothing lies between them" {
  apart = passing([:amount(:over, 5.0)]).union(passing([:amount(:under, 5.0)]))
  five = Bound { amount: 5.0, is_included: false }
  expect apart.intervals() == [Interval { high: five }, Interval { low: five }]
  expect apart.union(passing([:amount(:equal, 5.0)])).intervals() == [Interval {}]
}
