import random

import ../model/formats { any_shown, doubtful }
import ../model/spellings { with_one_comma }

expect read_entry(" $25,000.50 ") == Entry { value: :number(25000.5), unit: :money("$") }
expect read_entry("-£3") == Entry { value: :number(-3.0), unit: :money("£") }
expect read_entry("7%") == Entry { value: :number(0.07), unit: :percent }
expect read_entry("2024-10-01") == Entry { value: :number(45566.0), unit: :date }
expect read_entry("True").value == :truth(true)
expect read_entry("1").value == :number(1.0)
expect read_entry(each("1,5", "'12", "$", "inf", "NaN", "25k")).value is :text(_)
expect read_entry("0,125").value is :text(_)
expect read_entry("12€50").value is :text(_)

expect show_amount(-1234.5, :money("$")) == "-$1,234.50"
expect show_amount(9.999, :money("$")) == "$9.999"
expect show_amount(0.07, :percent) == "7%"
expect show_amount(45566.0, :date) == "2024-10-01"

test "whatever the page types into a cell reads back the same" (thousandths: i32, text: Text) {
  number = Value.number(F64.from_decimal(thousandths, -3))
  for unit in [Unit.plain, :percent, :date, :money("€")] {
    expect read_entry(write_entry(number, unit)).value == number
    expect read_entry(write_entry(:text(text), unit)).value == :text(text)
  }
}

test "digits are joined into one amount only across a comma that marks thousands" {
  (written, could_be_thousands) = each(with_one_comma())
  (mark, frame) = (each(",", "€", " ", "%"), each("_", "€_", "_ €", "+_"))
  typed = frame.replace("_", written.replace(",", mark))
  joined = try written.replace(",", "").to_float()
  is_amount = could_be_thousands and mark == ","
  expect read_entry(typed).value == if is_amount { Value.number(joined) } else { Value.text(typed) }
}

test "an amount or a date is read as a sheet shows it" (seed: u32) {
  var rng = random.new(seed)
  for _ in 0..20 {
    shown = any_shown(edit rng)
    unit: Unit = if shown.is_date {
      :date
    } else if shown.sign.is_empty() {
      :plain
    } else {
      :money(shown.sign)
    }

    expect read_entry(shown.text) == Entry { value: :number(shown.amount), unit }
    expect read_entry(write_entry(:text(shown.text), unit)).value == :text(shown.text)
  }
}

expect read_entry("(2.5%)") == Entry { value: :number(-0.025), unit: :percent }
expect read_entry(each(doubtful)).value is :text(_)
