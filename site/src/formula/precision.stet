// A spreadsheet keeps 15 digits of a number, which is why it finds that 0.1 + 0.2 is exactly 0.3.
import ../logic/value { Amount }

const kept_digits = 15

// Returns none for an infinity, or for what isn't a number.
pub fn to_amount(number: F64) -> Amount? {
  (digits, exponent) = try number.decimal_digits()
  extra = "{digits.abs()}".size - kept_digits
  rounded(number, -exponent - extra, :nearest)
}

// These go by a number's size and ignore its sign, so `up` is away from zero.
pub type Rounding = nearest | up | down

// It rounds the digits that a person would see, so 1.005 becomes 1.01.
pub fn rounded(number: F64, places: Int, rounding: Rounding) -> Amount? {
  (digits, exponent) = try number.decimal_digits()
  dropped = -exponent - places
  if dropped <= 0 { return Amount.of(F64.from_decimal(digits, exponent)) }

  // There are at most 17 digits, so dropping 18 drops them all.
  Amount.of(F64.from_decimal(whole_units(digits, 10.pow(min(dropped, 18)), rounding), -places))
}

// How many of a unit, such as a cent, the digits round to.
fn whole_units(digits: Int, unit: Int, rounding: Rounding) -> Int {
  require unit > 0

  // The nearest is never more than half a unit out, and a half goes away from zero.
  claim if rounding is :nearest {
    if digits < 0 {
      -unit <= 2 * (result * unit - digits) < unit
    } else {
      -unit < 2 * (result * unit - digits) <= unit
    }
  }

  // Rounding never turns a debt into a credit, or the other way, and leaves whole units alone.
  claim (if digits >= 0 { result >= 0 }) and (if digits <= 0 { result <= 0 })
  claim if digits % unit == 0 { result * unit == digits }

  nudge = match rounding {
    :nearest => unit / 2
    :up => unit - 1
    :down => 0
  }

  kept = (digits.abs() + nudge) / unit
  if digits < 0 { -kept } else { kept }
}

pub fn to_cent(amount: Amount) -> Amount {
  rounded(amount, 2, :nearest) else panic("an amount with a fraction is too small to overflow")
}

// How far apart they are, by the digits that a person would see. Returns none if that overflows.
pub fn distance(a: Amount, b: Amount) -> Amount? {
  // The subtraction has an error of its own, which would put 500.000001 too near to 500.
  rounded((a - b).abs(), max(places_in(a), places_in(b)), :nearest)
}

pub fn is_within_a_millionth(a: Amount, b: Amount) -> Bool {
  distance(a, b) is some(apart) and apart < 0.000001
}

fn places_in(amount: Amount) -> Int { -(amount.decimal_digits() else panic("it's finite")).1 }

expect to_amount(0.1 + 0.2) == 0.3
expect to_amount(1.1 * 50000.0) == 55000.0
expect to_amount(123456789012.345) == 123456789012.345
expect to_amount(F64.infinity()) is none
expect rounded(1.005, 2, :nearest) == 1.01
expect rounded(-2.5, 0, :nearest) == -3.0
expect rounded(1201.0, -2, :up) == 1300.0
expect rounded(-1.99, 1, :down) == -1.9

test "amounts are close just when they're under a millionth apart" (ten_millionths: i32) {
  start = try Amount.of(F64.from_decimal(ten_millionths, -7))
  for apart in [-11, -10, -9, 1, 9, 10, 11] {
    end = try Amount.of(F64.from_decimal(Int(ten_millionths) + apart, -7))
    expect is_within_a_millionth(start, end) == (apart.abs() < 10)
  }
}
