// A formula's conditions, reduced to checks on numbered subjects. A subject is whatever is being
// compared, which is most often a cell.
import ./value { Check, Value }

// A value for each subject.
pub data World { values: List<Value> }

pub fn World.value(self, subject: Int) -> Value { @values.get(subject) else :blank }

// `id` says which of the formula's comparisons this is.
pub data Comparison { id: Int, subject: Int, check: Check }

pub type Condition =
  | single(Comparison)
  | inverse(Condition)
  | both(Condition, Condition)
  | either(Condition, Condition)

pub fn Condition.holds(self, world: World) -> Bool {
  match self {
    :single(comparison) => comparison.check.accepts(world.value(comparison.subject))
    :inverse(inner) => not inner.holds(world)
    :both(first, second) => first.holds(world) and second.holds(world)
    :either(first, second) => first.holds(world) or second.holds(world)
  }
}

pub fn Condition.comparisons(self) -> List<Comparison> {
  match self {
    :single(comparison) => [comparison]
    :inverse(inner) => inner.comparisons()
    :both(first, second) | :either(first, second) => first.comparisons() + second.comparisons()
  }
}

// The answer by which one of its comparisons helps it to hold.
pub fn Condition.wanted_of(self, id: Int) -> Bool? {
  match self {
    :single(comparison) => if comparison.id == id { true } else { none }
    :inverse(inner) => not (try inner.wanted_of(id))
    :both(first, second) | :either(first, second) => first.wanted_of(id) else second.wanted_of(id)
  }
}

// What the rest of the condition has to answer for one of its comparisons to have the last word.
pub fn Condition.leaving_it_to(self, id: Int) -> List<Step> {
  match self {
    :single(_) => []
    :inverse(inner) => inner.leaving_it_to(id)
    :both(first, second) | :either(first, second) => {
      answer = self is :both(_, _)
      if first.comparisons().any(it => it.id == id) {
        first.leaving_it_to(id) + [Step { condition: second, answer }]
      } else {
        second.leaving_it_to(id) + [Step { condition: first, answer }]
      }
    }
  }
}

// One turning on the way to a branch: a condition, and the answer that it has to give.
pub data Step { condition: Condition, answer: Bool }

pub fn follows(world: World, route: [Step]) -> Bool {
  route.all(step => step.condition.holds(world) == step.answer)
}
