// Picks values for a person to try.
import ../formula/precision { rounded, to_amount }
import ../logic/interval { Interval }
import ../logic/value { Amount }

// A round number in the interval, with no more digits than a cell keeps.
pub fn amount_within(interval: Interval) -> Amount? {
  claim if result is some(amount) { interval.has(amount) }

  aim = match (interval.low, interval.high) {
    (some(low), some(high)) => low.amount / 2.0 + high.amount / 2.0
    (some(low), none) => low.amount + margin(low.amount)
    (none, some(high)) => if high.is_included {
      high.amount
    } else {
      high.amount - margin(high.amount)
    }
    (none, none) => 1.0
  }

  for places in -15..=20 {
    candidate = to_amount(rounded(aim, places, :nearest) else continue) else continue
    if interval.has(candidate) and (candidate != 0.0 or aim == 0.0) { return candidate }
  }

  none
}

fn margin(amount: Amount) -> F64 {
  if amount == 0.0 { 1.0 } else { amount.abs() / 10.0 }
}
