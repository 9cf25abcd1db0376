// Writes money as a bookkeeper would, digit by digit. Like the plain spreadsheet, it uses none of
// the page's code, and it has no binary fractions.

pub const currency_signs: List<Text> = ["$", "€", "£", "¥", "₹"]

// The amount is `digits`, with its last `places` after the point. There are at least three of
// those.
pub fn in_cents(sign: Str, digits: Int, places: Int) -> Text {
  cent = 10.pow(places - 2)
  left_over = digits.abs() % cent
  cents = digits.abs() / cent + if 2 * left_over >= cent { 1 } else { 0 }
  minus = if digits < 0 and cents > 0 { "-" } else { "" }
  fraction = if left_over == 0 and cents % 100 == 0 { "" } else { ".{(cents % 100).zero_pad(2)}" }
  "{minus}{sign}{(cents / 100).with_commas()}{fraction}"
}

expect in_cents("$", 39_999_996, 4) == "$4,000.00"
expect in_cents("$", 12_000_000, 3) == "$12,000"
expect in_cents("€", -1005, 3) == "-€1.01"
expect in_cents("$", -4, 3) == "$0.00"
