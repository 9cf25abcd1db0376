import random

import ../formula/entry { write_entry }
import ../model/bridge { with_b2 }
import ../model/cents { currency_signs, in_cents }
import ../model/figures { one_of }
import ./answers { verdict_on }
import ./remarks { is_failed_number }

test "a typed error acts as it would if it were written in the formula" {
  code = each("#N/A", "#DIV/0!", "#VALUE!", "#REF!", "#NAME?", "#NUM!", "#NULL!")
  for formula in [
    "B2", "B2&1", "IF(B2>5,1,2)", "IFERROR(B2,7)", "IFNA(B2,7)", "ISTEXT(B2)", "MAX(B2,1)",
  ] {
    expect verdict_on(formula, with_b2(" {code.lower_ascii()}"))
      == verdict_on(formula.replace("B2", code), with_b2(""))
  }

  expect not is_failed_number(code)
  expect verdict_on("ISTEXT(B2)", with_b2(write_entry(:text(code), :plain))).result == "TRUE"
}

test "a choice in IFERROR's second part is made only after an error" {
  formula = "IFERROR(10/B2,IF(C2>5,7,8))"
  expect verdict_on(formula, with_b2("2")) == Verdict { result: "5", remark: "" }
  expect verdict_on(formula, with_b2("0")) == Verdict { result: "8", remark: "by outcome 2" }
}

test "a result that's money is shown to the nearest cent, whatever its size and sign" (seed: u32) {
  var rng = random.new(seed)
  (sign, places) = (one_of(edit rng, currency_signs), 3 + rng.below(10))
  any_digits = rng.below(10.pow(1 + rng.below(15)))

  // Chance would seldom land on a whole cent, on half of one, or on the digit to either side.
  cent = 10.pow(places - 2)
  whole = any_digits / cent * cent
  for size in [any_digits, whole, whole + 1, whole + cent - 1]
      + [-1, 0, 1].map(step => whole + cent / 2 + step) {
    for digits in [size, -size] {
      expect verdict_on("B2", with_b2("{sign}{digits}e-{places}")).result
        == in_cents(sign, digits, places)
    }
  }
}

test "a share of some money comes to the cent that it does on paper" (cents: i32, mills: u8) {
  for rate in [Int(mills), 100, 500] {
    expect verdict_on("B2*{rate}E-3", with_b2("${cents}e-2")).result
      == in_cents("$", Int(cents) * rate, 5)
  }
}

test "only money is rounded, and only once it has all been worked out" {
  (formula, typed, result) = each(
    ("B2", "1.005", "1.005"),
    ("B2", "1.005%", "1.005%"),
    ("B2+0.125", "2024-10-01", "45566.125"),
    ("B2/(B2*3)", "$1", "0.333333333333333"),
    (`B2/8&" each"`, "$1", "“0.125 each”"),
    ("B2*100", "$0.655", "$65.50"),
    ("IF(B2/8>=0.13,1,2)", "$1", "2"),
    ("ROUND(B2*0.12,2)", "$33,333.33", "$4,000"),
    ("-B2", "$0", "$0"),
    ("B2", "-$1e-300", "$0.00"),
    ("B2", "$999.995", "$1,000.00"),
    ("B2", "$1e21", "$1,000,000,000,000,000,000,000"),
  )
  expect verdict_on(formula, with_b2(typed)).result == result
}

test "text in a formula, or after an apostrophe, isn't read by a sheet's formats" {
  text = each("$-", "7/1/2025")
  expect verdict_on("\"{text}\"*2", with_b2("")).result == "#VALUE!"
  expect verdict_on("B2*2", with_b2("'{text}")).result == "#VALUE!"
}
