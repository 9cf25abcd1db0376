// Picks values for a person to try.
import ../formula/precision { rounded, to_amount }
import ../logic/interval { Interval }
import ../logic/value { Amount }

// The search starts by rounding to a 1 with 15 zeros, which is past a cell's 15 digits, and ends at
// 20 decimal places, which hold all 15 digits of an amount as small as a millionth.
const fewest_places = -15
const most_places = 20

// A round number in the interval, with no more digits than a cell keeps.
pub fn amount_within(interval: Interval) -> Amount? {
  claim if result is some(amount) { interval.has(amount) }

  aim = match (interval.low, interval.high) {
    (some(low), some(high)) => low.amount / 2.0 + high.amount / 2.0
    (some(low), none) => low.amount + margin(low.amount)
    (none, some(high)) => if high.is_included {
      high.amount
    } else {
      high.amount - margin(high.amount)
    }
    (none, none) => 1.0
  }

  for places in fewest_places..=most_places {
    candidate = to_amount(rounded(aim, places, :nearest) else continue) else continue
    if interval.has(candidate) and (candidate != 0.0 or aim == 0.0) { return candidate }
  }

  none
}

fn margin(amount: Amount) -> F64 {
  if amount == 0.0 { 1.0 } else { amount.abs() / 10.0 }
}
