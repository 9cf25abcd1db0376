// What a cell can hold, and how a spreadsheet compares it with a fixed value.

pub type Amount = F64 where it.is_finite()
pub type Value = blank | number(Amount) | text(Text) | truth(Bool)

pub table Operator | symbol: Str {
  under            | "<"
  at_most          | "<="
  equal            | "="
  not_equal        | "<>"
  at_least         | ">="
  over             | ">"
}

// The operator that's true exactly when this one is false.
pub table opposite(operator: Operator) -> Operator {
  :under     => :at_least
  :at_most   => :over
  :equal     => :not_equal
  :not_equal => :equal
  :at_least  => :under
  :over      => :at_most
}

// The operator that says the same thing once the two sides have changed places.
pub table mirrored(operator: Operator) -> Operator {
  :under     => :over
  :at_most   => :at_least
  :equal     => :equal
  :not_equal => :not_equal
  :at_least  => :at_most
  :over      => :under
}

pub fn Operator.accepts(self, amount: Amount, threshold: Amount) -> Bool {
  // An amount that's exactly on the threshold passes just when the operator has an equals sign.
  claim if amount == threshold { result == @symbol.has('=') }

  // To either side of it, the other characters decide.
  claim if amount < threshold { result == @symbol.has('<') }
  claim if amount > threshold { result == @symbol.has('>') }

  match self {
    :under => amount < threshold
    :at_most => amount <= threshold
    :equal => amount == threshold
    :not_equal => amount != threshold
    :at_least => amount >= threshold
    :over => amount > threshold
  }
}

pub proof fn rewording_keeps_the_meaning(operator: Operator, a: Amount, b: Amount) {
  claim opposite(operator).accepts(a, b) != operator.accepts(a, b)
  claim mirrored(operator).accepts(b, a) == operator.accepts(a, b)
}

// A question about one value. Text is matched exactly here, so callers fold its case first. A
// `fixed` check has the same answer for any value.
pub type Check =
  | amount(Operator, Amount)
  | is_text(Text)
  | is_truth(Bool)
  | is_blank
  | is_amount
  | fixed(Bool)

// An empty cell equals 0, "" and FALSE all at once, and text, TRUE and FALSE are greater than every
// number. Without those oddities, some branches that can be reached would be called unreachable.
pub fn Check.accepts(self, value: Value) -> Bool {
  match self {
    :amount(operator, threshold) => match value {
      :number(amount) => operator.accepts(amount, threshold)
      :blank => operator.accepts(0.0, threshold)
      :text(_) | :truth(_) => operator is :over | :at_least | :not_equal
    }
    :is_text(text) => value == :text(text) or (value is :blank and text.is_empty())
    :is_truth(truth) => value == :truth(truth) or (value is :blank and not truth)
    :is_blank => value is :blank
    :is_amount => value is :number(_) | :blank
    :fixed(answer) => answer
  }
}
