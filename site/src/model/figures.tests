// Thresholds for generated formulas. Each is made from its digits, so its amount is known without
// reading its text.
import random { Rng }

// The number `digits`, with its last `places` after the point. A date is a whole number of days.
pub data Figure { digits: Int, places: Int = 0, date: (Int, Int, Int)? = none }

pub fn Figure.amount(self) -> F64 { F64.from_decimal(@digits, -@places) }

// The amount, between the two that differ from it only in the 15th digit.
pub fn Figure.with_neighbors(self) -> List<F64> {
  spare = 15 - "{@digits.abs()}".size
  [-1, 0, 1].map(step => F64.from_decimal(@digits * 10.pow(spare) + step, -@places - spare))
}

pub fn any_figure(edit rng: Rng) -> Figure {
  if rng.chance(0.1) { return Figure { digits: 0 } }
  if rng.chance(0.2) { return any_day(edit rng) }

  size = 1 + rng.below(10.pow(one_of(edit rng, [1, 2, 3, 5, 7, 15])) - 1)
  Figure {
    digits: if rng.chance(0.3) { -size } else { size },
    places: one_of(edit rng, [0, 0, 1, 2, 3, 6]),
  }
}

pub fn any_day(edit rng: Rng) -> Figure {
  (year, month) = (1999 + rng.below(30), 1 + rng.below(12))
  day_figure(year, month, 1 + rng.below(days_in(year, month)))
}

fn day_figure(year: Int, month: Int, day: Int) -> Figure {
  // A spreadsheet's day 36,160 is the last of 1998.
  var days = 36_160 + day
  for months in 1999 * 12..year * 12 + month - 1 { days += days_in(months / 12, months % 12 + 1) }

  Figure { digits: days, date: (year, month, day) }
}

fn days_in(year: Int, month: Int) -> Int {
  [31, if year % 4 == 0 { 29 } else { 28 }, 31, 30, 31, 30, 31, 31, 30, 31, 30, 31][month - 1]
}

// How a spreadsheet writes formulas depends on its country.
pub table Dialect | separator: Str | point: Str {
  commas          | ","            | "."
  spaced          | ", "           | "."
  semicolons      | ";"            | ","
}

// One of the ways to write it in a formula.
pub fn Figure.spelled(self, edit rng: Rng, dialect: Dialect) -> Text {
  if @date is some((year, month, day)) and rng.chance(0.8) {
    return "DATE({year}{dialect.separator}{month}{dialect.separator}{day})"
  }

  match rng.below(8) {
    0 | 1 => "{pointed(@digits * 100, @places).replace(".", dialect.point)}%"
    2 => "{@digits}E-{@places}"
    else => pointed(@digits, @places).replace(".", dialect.point)
  }
}

fn pointed(digits: Int, places: Int) -> Text {
  if digits < 0 { return "-{pointed(-digits, places)}" }
  if places == 0 { return "{digits}" }
  "{digits / 10.pow(places)}.{(digits % 10.pow(places)).zero_pad(places)}"
}

pub fn one_of<T: Copy>(edit rng: Rng, options: [T]) -> T { options[rng.below(options.size)] }

expect day_figure(2024, 10, 1).digits == 45_566
expect pointed(-5, 2) == "-0.05"

expect Figure { digits: 25, places: 1 }.with_neighbors()
  == [2.49999999999999, 2.5, 2.50000000000001]
