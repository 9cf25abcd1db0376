// What a spreadsheet's signs do to values.
import unicode

import ../logic/value { Amount, Check, Operator, Value }
import ./entry { decimal, read_unformatted, show }
import ./precision { to_amount }
import ./syntax { Sign }

// Why there's no value. Either the spreadsheet would show an error, or only it knows the answer.
pub type Stop = error(Text) | unknown

pub fn compare(left: Value, operator: Operator, right: Value) -> Bool {
  // A tried amount that's exactly on a threshold goes where the formula's equals sign sends it.
  claim if left is :number(_) and left == right { result == operator.symbol.has('=') }

  // Trying a value agrees with the checks from which the ranges are worked out.
  claim if right is :number(threshold) { result == Check.amount(operator, threshold).accepts(left) }

  match (filled_in(left, right), filled_in(right, left)) {
    (:number(a), :number(b)) => operator.accepts(a, b)
    (:text(a), :text(b)) => operator.accepts(text_order(folded(a), folded(b)), 0.0)
    (a, b) => operator.accepts(rank(a), rank(b))
  }
}

// A spreadsheet ignores capitals when it compares text.
pub fn folded(text: Str) -> Text { unicode.fold_full(text) }

// The value as a Check expects it.
pub fn without_capitals(value: Value) -> Value {
  if value is :text(text) { :text(folded(text)) } else { value }
}

// An empty cell takes on the type of whatever it's compared with.
fn filled_in(value: Value, other: Value) -> Value {
  match (value, other) {
    (:blank, :number(_)) => :number(0.0)
    (:blank, :text(_)) => :text("")
    (:blank, :truth(_)) => :truth(false)
    else => value
  }
}

fn text_order(a: Str, b: Str) -> Amount {
  if a < b { -1.0 } else if a == b { 0.0 } else { 1.0 }
}

table rank(value: Value) -> Amount {
  :blank or :number(_) => 0.0
  :text(_)             => 1.0
  :truth(false)        => 2.0
  :truth(true)         => 3.0
}

pub fn calculate(left: Value, sign: Sign, right: Value) -> Value fails Stop {
  match sign {
    :join => :text(as_text(left) + as_text(right))
    :add => number(as_number(left) + as_number(right))
    :subtract => number(as_number(left) - as_number(right))
    :multiply => number(as_number(left) * as_number(right))
    :divide => {
      (dividend, divisor) = (as_number(left), as_number(right))
      if divisor == 0.0 { fail Stop.error("#DIV/0!") }
      number(dividend / divisor)
    }
    :power => number(as_number(left).pow(as_number(right)))
    :through => fail Stop.unknown
  }
}

pub fn number(worked_out: F64) -> Value fails Stop {
  :number(Amount.of(worked_out) else fail Stop.error("#NUM!"))
}

// A number is cut to 15 digits where it's compared or shown, and no sooner, or 1/3*3 wouldn't be 1.
pub fn tidied(value: Value) -> Value {
  if value is :number(amount) and to_amount(amount) is some(cut) { :number(cut) } else { value }
}

pub fn as_number(value: Value) -> Amount fails Stop {
  match value {
    :number(amount) => amount
    :blank | :truth(false) => 0.0
    :truth(true) => 1.0
    :text(text) => {
      :number(amount) = read_unformatted(text).value else fail Stop.error("#VALUE!")
      amount
    }
  }
}

pub fn as_text(value: Value) -> Text {
  match tidied(value) {
    :text(text) => text
    :blank => ""
    :number(amount) => decimal(amount)
    :truth(_) => show(value, :plain)
  }
}

pub fn as_truth(value: Value) -> Bool fails Stop {
  :text(text) = value else return as_number(value) != 0.0
  :truth(truth) = read_unformatted(text).value else fail Stop.error("#VALUE!")
  truth
}
