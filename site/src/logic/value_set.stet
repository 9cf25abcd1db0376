// The values that a cell could still hold, after some of a formula's comparisons.
import ./interval { Interval }
import ./value { Amount, Check, Value, opposite }

// Even a single number is kept as an interval, since the words and the bars are made from those.
pub type NonNumber = Value where it is not :number(_)

pub type Piece = only(NonNumber) | amounts(Interval) | text_except(List<Text>)

pub fn Piece.has(self, value: Value) -> Bool {
  match self {
    :only(one) => value == one
    :amounts(interval) => value is :number(amount) and interval.has(amount)
    :text_except(texts) => value is :text(text) and not texts.has(text)
  }
}

fn Piece.contains(self, other: Piece) -> Bool {
  claim if result {
    every value: Value {
      if other.has(value) { @has(value) }
    }
  }

  match (self, other) {
    (_, :only(one)) => @has(one)
    (:amounts(outer), :amounts(inner)) => outer.contains(inner)
    (:text_except(few), :text_except(more)) => few.all(text => more.has(text))
    else => false
  }
}

fn Piece.narrowed(self, check: Check, answer: Bool) -> List<Piece> {
  claim every value: Value {
    result.any(piece => piece.has(value)) == (@has(value) and check.accepts(value) == answer)
  }

  match self {
    :only(one) => @kept_if(check.accepts(one) == answer)
    :amounts(interval) => {
      :amount(operator, threshold) =
        check else return @kept_if(check.accepts(:number(0.0)) == answer)
      wanted = if answer { operator } else { opposite(operator) }
      interval.passing(wanted, threshold).map(part => Piece.amounts(part))
    }
    :text_except(texts) => {
      :is_text(text) = check else return @kept_if(check.accepts(:text("any text")) == answer)
      if texts.has(text) { return @kept_if(not answer) }
      if answer { [:only(:text(text))] } else { [:text_except(texts + [text])] }
    }
  }
}

fn Piece.kept_if(self, is_kept: Bool) -> List<Piece> {
  if is_kept { [self] } else { [] }
}

// Both as one piece, if one can say it.
fn Piece.joined(self, other: Piece) -> Piece? {
  claim if result is some(both) {
    every value: Value { both.has(value) == (@has(value) or other.has(value)) }
  }

  match (self, other) {
    (:amounts(a), :amounts(b)) => :amounts(try a.joined(b))
    (:text_except(texts), :only(:text(text))) | (:only(:text(text)), :text_except(texts)) =>
      :text_except(texts.filter(excepted => excepted != text))
    else => none
  }
}

pub data ValueSet { pieces: List<Piece> = [] }

pub fn ValueSet.everything() -> ValueSet {
  claim every value: Value { result.has(value) }

  ValueSet {
    pieces: [
      :amounts(Interval {}),
      :text_except([]),
      :only(:truth(true)),
      :only(:truth(false)),
      :only(:blank),
    ],
  }
}

pub fn ValueSet.has(self, value: Value) -> Bool { @pieces.any(piece => piece.has(value)) }

pub fn ValueSet.contains(self, other: ValueSet) -> Bool {
  claim if result {
    every value: Value {
      if other.has(value) { @has(value) }
    }
  }

  other.pieces.all(inner => @pieces.any(outer => outer.contains(inner)))
}

// Those of the values for which the check gives this answer.
pub fn ValueSet.narrowed(self, check: Check, answer: Bool) -> ValueSet {
  claim every value: Value {
    result.has(value) == (@has(value) and check.accepts(value) == answer)
  }

  ValueSet { pieces: @pieces.flat_map(piece => piece.narrowed(check, answer)) }
}

pub fn ValueSet.union(take self, other: ValueSet) -> ValueSet {
  claim every value: Value { result.has(value) == (@has(value) or other.has(value)) }

  var both = self
  for piece in other.pieces { both = both.including(piece) }

  both
}

// Pieces that touch are joined, so that "up to 5" and "over 5, up to 9" read as "up to 9".
fn ValueSet.including(self, added: Piece) -> ValueSet {
  claim every value: Value { result.has(value) == (@has(value) or added.has(value)) }

  var pieces = List<Piece>(), grown = added
  for i, piece in @pieces {
    invariant every value: Value {
      (pieces.any(kept => kept.has(value)) or grown.has(value))
        == (@pieces[..i].any(seen => seen.has(value)) or added.has(value))
    }

    if grown.joined(piece) is some(both) { grown = both } else { pieces.push(piece) }
  }

  pieces.push(grown)
  ValueSet { pieces }
}

// Its numbers, from the lowest up.
pub fn ValueSet.intervals(self) -> List<Interval> {
  claim every amount: Amount { result.any(it => it.has(amount)) == @has(:number(amount)) }

  @pieces
    .filter_map(piece => if piece is :amounts(interval) { some(interval) } else { none })
    .sorted_by(interval => interval.low.map(low => low.amount.ordered_bits()) else 0)
}
