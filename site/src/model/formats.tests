// Shows amounts and dates as a sheet's formats do. It uses none of the page's code.
import random { Rng }

import ./cents { currency_signs }
import ./figures { any_day, one_of }

// A cell's text, the number behind it, and any currency sign that it shows.
pub data Shown { text: Text, amount: F64, sign: Text = "", is_date: Bool = false }

// In these, # is the digits, ¤ is the currency sign, and _ is any padding.
const zeros: List<Text> = ["_¤_-_", "_-_¤_", "_¤_–_", "_¤_#_", "_(_¤_#_)_"]
const credits: List<Text> = ["_#_", "_¤_#_", "_#_¤_"]

const debts: List<Text> = [
  "_-_#_", "_-_¤_#_", "_¤_-_#_", "_(_#_)_", "_(_¤_#_)_", "_¤_(_#_)_", "_(_#_¤_)_", "_(_#_)_¤_",
]

// The page has to read each of these.
pub fn any_shown(edit rng: Rng) -> Shown {
  if rng.chance(0.3) {
    day = any_day(edit rng)
    (year, month, of_month) = day.date else panic("a day has a date")
    width = 1 + rng.below(2)
    text = padded(edit rng, "_{month.zero_pad(width)}/{of_month.zero_pad(width)}/{year}_")
    return Shown { text, amount: day.amount(), is_date: true }
  }

  size = 1 + rng.below(10.pow(1 + rng.below(12)))
  cents = one_of(edit rng, [0, size, -size, -size])
  format = one_of(edit rng, if cents == 0 { zeros } else if cents > 0 { credits } else { debts })
  sign = if format.contains("¤") { one_of(edit rng, currency_signs) } else { Text("") }
  digits = "{(cents.abs() / 100).with_commas()}.{(cents.abs() % 100).zero_pad(2)}"
  text = padded(edit rng, format.replace("#", digits).replace("¤", sign))
  Shown { text, amount: F64.from_decimal(cents, -2), sign }
}

fn padded(edit rng: Rng, format: Str) -> Text {
  var text = ""
  for i, part in format.split_text("_") {
    if i > 0 { text.add(one_of(edit rng, ["", "", " ", "    ", "\u{a0}"])) }
    text.add(part)
  }

  text
}

// Each looks like an amount or a date, but could only be read by guessing.
pub const doubtful: List<Text> = [
  "30/6/2025", "2/30/2025", "2/29/2025", "0/5/2025", "6/30/25", "6/30/02025", "2025/6/30", "6/30",
  "6/30/2025/1", "+6/30/2025", "6/30/2025 9:00", "30-Jun-25", "June 30, 2025", "30.06.2025", "25k",
  "1,5", "1 500", "1 ,500", "(-5)", "-(5)", "(5", "5)", "((5))", "5(00)", "(5)0", "$($5)",
  "(12€50)", "(1,5)", "500-", "CHF 5", " -   ", "—", "$--", "($-)",
]
