// A stretch of the number line.
import ./value { Amount, Operator }

pub data Bound { amount: Amount, is_included: Bool }

// It goes on for ever on a side that has no bound.
pub data Interval { low: Bound? = none, high: Bound? = none }

pub fn Interval.has(self, amount: Amount) -> Bool {
  is_above(amount, @low) and is_below(amount, @high)
}

fn is_above(amount: Amount, low: Bound?) -> Bool {
  bound = low else return true
  amount > bound.amount or (bound.is_included and amount == bound.amount)
}

fn is_below(amount: Amount, high: Bound?) -> Bool {
  bound = high else return true
  amount < bound.amount or (bound.is_included and amount == bound.amount)
}

// The one amount in it, if both ends are the same.
pub fn Interval.point(self) -> Amount? {
  (low, high) = (try @low, try @high)
  if low.amount == high.amount { low.amount } else { none }
}

// The comparisons by which it's put into words.
pub fn Interval.limits(self) -> List<(Operator, Amount)> {
  claim every amount: Amount { result.all(it => it.0.accepts(amount, it.1)) == @has(amount) }

  if @point() is some(only) and @has(only) { return [(:equal, only)] }

  var ends = List<(Operator, Amount)>()
  if @low is some(low) {
    ends.push((if low.is_included { :at_least } else { :over }, low.amount))
  }

  if @high is some(high) {
    ends.push((if high.is_included { :at_most } else { :under }, high.amount))
  }

  ends
}

pub fn Interval.contains(self, other: Interval) -> Bool {
  claim if result {
    every amount: Amount {
      if other.has(amount) { @has(amount) }
    }
  }

  starts_first(@low, other.low) and ends_last(@high, other.high)
}

// The parts of it that pass a comparison. There are two if "not equal" cuts out the middle.
pub fn Interval.passing(self, operator: Operator, threshold: Amount) -> List<Interval> {
  claim every amount: Amount {
    result.any(part => part.has(amount)) == (@has(amount) and operator.accepts(amount, threshold))
  }

  bound = Bound { amount: threshold, is_included: operator is :at_most | :equal | :at_least }
  below = @overlap(Interval { high: bound })
  above = @overlap(Interval { low: bound })
  match operator {
    :under | :at_most => below.unless_empty()
    :over | :at_least => above.unless_empty()
    :equal => below.overlap(above).unless_empty()
    :not_equal => below.unless_empty() + above.unless_empty()
  }
}

// Both as one interval, or none if there's a gap between them.
pub fn Interval.joined(self, other: Interval) -> Interval? {
  claim if result is some(both) {
    every amount: Amount { both.has(amount) == (@has(amount) or other.has(amount)) }
  }

  if has_gap(@high, other.low) or has_gap(other.high, @low) { return none }
  Interval {
    low: if starts_first(@low, other.low) { @low } else { other.low },
    high: if ends_last(@high, other.high) { @high } else { other.high },
  }
}

fn Interval.overlap(self, other: Interval) -> Interval {
  claim every amount: Amount { result.has(amount) == (@has(amount) and other.has(amount)) }

  Interval {
    low: if starts_first(@low, other.low) { other.low } else { @low },
    high: if ends_last(@high, other.high) { other.high } else { @high },
  }
}

fn Interval.unless_empty(self) -> List<Interval> {
  claim every amount: Amount { result.any(part => part.has(amount)) == @has(amount) }

  if @low is some(low) and @high is some(high) {
    if low.amount >= high.amount and not @has(low.amount) { return [] }
  }

  [self]
}

// A tie counts as first, and as last.
fn starts_first(low: Bound?, other_low: Bound?) -> Bool {
  a = low else return true
  b = other_low else return false
  a.amount < b.amount or (a.amount == b.amount and (a.is_included or not b.is_included))
}

fn ends_last(high: Bound?, other_high: Bound?) -> Bool {
  a = high else return true
  b = other_high else return false
  a.amount > b.amount or (a.amount == b.amount and (a.is_included or not b.is_included))
}

fn has_gap(high: Bound?, next_low: Bound?) -> Bool {
  a = high else return false
  b = next_low else return false
  a.amount < b.amount or (a.amount == b.amount and not a.is_included and not b.is_included)
}
