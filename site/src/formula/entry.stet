// Values as a person types them into a cell, and as the page shows them.
import time { Date }
import unicode

import ../logic/value { Amount, Value }
import ./precision { to_amount, to_cent }

pub type Unit = plain | money(symbol: Text) | percent | date
pub data Entry { value: Value, unit: Unit = :plain }

// The unit of what's added to an amount in this one. What's added to a date is a number of days.
pub fn Unit.for_steps(self) -> Unit {
  if self is :date { :plain } else { self }
}

const currencies: List<Text> = ["$", "€", "£", "¥", "₹"]
pub const dashes: List<Text> = ["-", "–", "—", "−"]

// A spreadsheet counts days from the end of 1899, and this is its number for January 1, 1970.
const epoch_serial = 25_569

pub fn serial_number(date: Date) -> Amount { F64(date.day_number() + epoch_serial) }

// What's typed or pasted may be as a sheet's format shows it.
pub fn read_entry(typed: Str) -> Entry { read_formatted(typed) else read_unformatted(typed) }

// As in a spreadsheet, an apostrophe in front makes anything text.
pub fn read_unformatted(typed: Str) -> Entry {
  text = typed.trim()
  if text.is_empty() { return Entry { value: :blank } }
  if typed.strip_prefix("'") is some(rest) { return Entry { value: :text(rest) } }
  word = text.upper_ascii()
  if word is "TRUE" | "FALSE" { return Entry { value: :truth(word == "TRUE") } }
  read_figure(text) else Entry { value: :text(text) }
}

fn read_figure(text: Str) -> Entry? {
  if Date.parse(text) is some(date) { date_entry(date) } else { read_number(text) }
}

fn date_entry(date: Date) -> Entry { Entry { value: :number(serial_number(date)), unit: :date } }

// Accounting format pads an amount, shows zero as a dash, and puts a debt in parentheses.
fn read_formatted(typed: Str) -> Entry? {
  if month_first_date(typed) is some(date) { return date_entry(date) }

  // A space between digits isn't padding.
  words = unicode.words(typed)
  if words.count(word => word.bytes.any(c => c.is_digit())) > 1 { return none }
  text = words.join("")
  for symbol in currencies {
    if (text.strip_prefix(symbol) else text.strip_suffix(symbol)) is some(rest)
        and dashes.has(rest) {
      return Entry { value: :number(0.0), unit: :money(symbol) }
    }
  }

  (before, some(rest)) = text.cut('(') else return read_figure(text)
  (inside, some(after)) = rest.cut(')') else return none
  outside = "{before}{after}"
  if outside.is_empty() or currencies.has(outside) {
    read_number("-{before}{inside}{after}")
  } else {
    none
  }
}

// A date such as 6/30/2025. With two digits for the year, any of the three could be the year.
pub fn month_first_date(typed: Str) -> Date? {
  [month, day, year] = unicode.trim(typed).split('/').list() else return none
  if month.size > 2 or day.size > 2 or year.size != 4 { return none }
  Date.of(
    try year.bytes.parse_digits(10),
    try month.bytes.parse_digits(10),
    try day.bytes.parse_digits(10),
  )
}

// An error isn't a value, but a cell or a lookup can give one in place of its value.
pub fn read_error(typed: Str) -> Text? {
  code = typed.trim().upper_ascii()
  if code is "#N/A" | "#DIV/0!" | "#VALUE!" | "#REF!" | "#NAME?" | "#NUM!" | "#NULL!" {
    code
  } else {
    none
  }
}

fn read_number(text: Str) -> Entry? {
  if text.strip_suffix("%") is some(rest) {
    return Entry { value: :number(try to_amount((try read_digits(rest)) / 100.0)), unit: :percent }
  }

  symbol = currencies.first_where(it => text.count(it) == 1)
    else return Entry { value: :number(try read_digits(text)) }

  // In 12€50, the symbol is a decimal mark.
  if text.split_text(symbol).list().all(side => side.bytes.any(c => c.is_digit())) { return none }
  Entry { value: :number(try read_digits(text.replace(symbol, ""))), unit: :money(symbol) }
}

// Commas have to mark thousands, so that 1,5 is never quietly taken for 15.
fn read_digits(text: Str) -> Amount? {
  if text.has(',') and not marks_thousands(text.trim()) { return none }
  to_amount(try text.trim().replace(",", "").to_float())
}

// Whether a number has commas, and they're where English puts them.
pub fn marks_thousands(number: Str) -> Bool {
  number.has(',')
    and number.replace(",", "").with_commas() == number
    and number.bytes.first_where(c => c.is_digit()) is not some('0')
}

pub fn show(value: Value, unit: Unit) -> Text {
  match value {
    :blank => "an empty cell"
    :number(amount) => show_amount(amount, unit)
    :text(text) => if text.is_empty() { "blank" } else { "“{text}”" }
    :truth(truth) => if truth { "TRUE" } else { "FALSE" }
  }
}

// It never rounds, since a threshold of 9.999 mustn't look like 10.
pub fn show_amount(amount: Amount, unit: Unit) -> Text {
  match unit {
    :plain => decimal(amount).with_commas()
    :percent => "{decimal(to_amount(amount * 100.0) else return decimal(amount))}%"
    :date => as_date(amount).map(date => "{date}") else decimal(amount)
    :money(symbol) => show_money(amount, symbol, if_whole: "")
  }
}

// Returns none unless it's money with a fraction of a cent, and so has to be rounded.
pub fn show_rounded(amount: Amount, unit: Unit) -> Text? {
  :money(symbol) = unit else return none
  nearest = to_cent(amount)
  if nearest == amount { none } else { show_money(nearest, symbol, if_whole: ".00") }
}

fn show_money(amount: Amount, symbol: Str, if_whole: Str) -> Text {
  digits = decimal(amount.abs()).with_commas()
  padding = match digits.cut('.').1 {
    some(fraction) => if fraction.size == 1 { "0" } else { "" }
    none => if_whole
  }

  "{if amount < 0.0 { "-" } else { "" }}{symbol}{digits}{padding}"
}

// What to type to get this value.
pub fn write_entry(value: Value, unit: Unit) -> Text {
  match value {
    :blank => ""
    :text(text) => if read_entry(text).value == value and read_error(text) is none {
      text
    } else {
      "'{text}"
    }
    :number(_) | :truth(_) => show(value, unit)
  }
}

pub fn decimal(amount: Amount) -> Text { amount.without_exponent().without_trailing_zeros() }

// Before March 1900, spreadsheets disagree about which day a number is.
fn as_date(serial: Amount) -> Date? {
  if serial != serial.floor() { return none }
  Date.from_day_number(0).plus_days((try serial.to_int(61, 2_958_465)) - epoch_serial)
}
