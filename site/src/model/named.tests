// Formulas that put defined names in ANDs and ORs, and the outcomes that they can reach.
import random { Rng }

import ./author { comparison_signs }
import ./figures { one_of }

pub const defined_names: List<Text> = ["Costs", "Hours"]
const threshold = 2

// `topic` is a position in this list, and in a filling.
const topics: List<Text> = ["Costs", "Hours", "C2"]

data Part { topic: Int, sign: Text, is_negated: Bool }
data Gate { needs_all: Bool, parts: List<Part> }

// It has five outcomes, and the last was never written.
pub type Puzzle { gates: List<Gate> }

// What the names cover seldom matters, so for every other seed it draws until that does.
pub fn any_puzzle(seed: Int) -> Puzzle {
  var rng = random.new(seed)
  loop {
    puzzle = variations(edit rng)
    if seed % 2 == 0 or puzzle.reached([]).size > puzzle.reached(defined_names).size {
      return puzzle
    }
  }
}

// Its tests are variations on one, so that they often contradict each other.
fn variations(edit rng: Rng) -> Puzzle {
  var stock = List<Part>(), gates = List<Gate>()
  for topic in [0, 1, 2] {
    sign = one_of(edit rng, comparison_signs)
    if topic != 1 or rng.chance(0.5) { stock.push(Part { topic, sign, is_negated: false }) }
  }

  needs_all = rng.chance(0.5)
  for _ in 0..4 {
    var parts = List<Part>()
    for part in stock {
      parts.push(Part { ..part, is_negated: rng.chance(if part.topic == 2 { 0.1 } else { 0.5 }) })
    }

    if rng.chance(0.35) {
      _ = parts.remove(if rng.chance(0.6) { 0 } else { 1 })
    }

    gates.push(Gate { needs_all: needs_all != rng.chance(0.25), parts })
  }

  Puzzle { gates }
}

pub fn Puzzle.text(self) -> Text {
  tests = @gates.map(
    gate => "{if gate.needs_all { "AND" } else { "OR" }}({gate.parts.map(it => it.text()).join(",")})"
  )
  "IF({tests[0]},IF({tests[1]},1,2),IF({tests[2]},3,IF({tests[3]},4)))"
}

fn Part.text(self) -> Text {
  comparison = "{topics[@topic]}{@sign}{threshold}"
  if @is_negated { "NOT({comparison})" } else { comparison }
}

// The outcomes that some amounts reach, if these names are one cell each and any other is two.
pub fn Puzzle.reached(self, single_names: [Text]) -> Set<Int> {
  var outcomes = Set<Int>()
  options = topics.map(topic => fillings(topic == "C2" or single_names.has(topic)))
  for costs in options[0] {
    for hours in options[1] {
      for c2 in options[2] { _ = outcomes.add(@outcome([costs, hours, c2])) }
    }
  }

  outcomes
}

// One cell acts just as two that hold the same amount do.
fn fillings(is_single: Bool) -> List<(Int, Int)> {
  List
    .filled_by(9, i => (1 + i / 3, 1 + i % 3))
    .filter(((a, b)) => if is_single { a == b } else { a <= b })
}

fn Puzzle.outcome(self, filling: [(Int, Int)]) -> Int {
  if @gates[0].passes(filling) {
    return if @gates[1].passes(filling) { 1 } else { 2 }
  }

  if @gates[2].passes(filling) { 3 } else if @gates[3].passes(filling) { 4 } else { 5 }
}

fn Gate.passes(self, filling: [(Int, Int)]) -> Bool {
  for part in @parts {
    (a, b) = filling[part.topic]
    if part.passes(a) != @needs_all or part.passes(b) != @needs_all { return not @needs_all }
  }

  @needs_all
}

fn Part.passes(self, amount: Int) -> Bool {
  true_sign = if amount < threshold { "<" } else if amount > threshold { ">" } else { "=" }
  @sign.contains(true_sign) != @is_negated
}
