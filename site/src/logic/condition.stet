// A formula's conditions, reduced to checks on numbered subjects. A subject is whatever is being
// compared, which is most often a cell.
import ./value { Check, Value }

// A value for each subject.
pub data World { values: List<Value> }

pub fn World.value(self, subject: Int) -> Value { @values.get(subject) else :blank }

// `id` says which of the formula's comparisons this is.
pub data Comparison { id: Int, subject: Int, check: Check }

pub type Condition =
  | single(Comparison)
  | inverse(Condition)
  | both(Condition, Condition)
  | either(Condition, Condition)

pub fn Condition.holds(self, world: World) -> Bool {
  match self {
    :single(comparison) => comparison.check.accepts(world.value(comparison.subject))
    :inverse(inner) => not inner.holds(world)
    :both(first, second) => first.holds(world) and second.holds(world)
    :either(first, second) => first.holds(world) or second.holds(world)
  }
}

pub fn Condition.comparisons(self) -> List<Comparison> {
  match self {
    :single(comparison) => [comparison]
    :inverse(inner) => inner.comparisons()
    :both(first, second) | :either(first, second) => first.comparisons() + second.comparisons()
  }
}

// The answer by which one of its comparisons helps it to hold.
pub fn Condition.wanted_of(self, id: Int) -> Bool? {
  match self {
    :single(comparison) => if comparison.id == id { true } else { none }
    :inverse(inner) => not (try inner.wanted_of(id))
    :both(first, second) | :either(first, second) => first.wanted_of(id) else second.wanted_of(id)
  }
}

// What the rest of the condition has to answer for one of its comparisons to have the last word.
pub fn Condition.leaving_it_to(self, id: Int) -> List<Step> {
  match self {
    :single(_) => []
    :inverse(inner) => inner.leaving_it_to(id)
    :both(first, second) | :either(first, second) => {
      answer = self is :both(_, _)
      if first.comparisons().any(it => it.id == id) {
        first.leaving_it_to(id) + [Step { condition: second, answer }]
      } else {
        second.leaving_it_to(id) + [Step { condition: first, answer }]
      }
    }
  }
}

// Whether it holds if the `free` comparisons ignore their subjects, and just those in `passing`
// pass.
spec fn Condition.holds_freely(self, world: World, free: [Int], passing: [Int]) -> Bool {
  match self {
    :single(comparison) => if free.has(comparison.id) {
      passing.has(comparison.id)
    } else {
      @holds(world)
    }
    :inverse(inner) => not inner.holds_freely(world, free, passing)
    :both(first, second) =>
      first.holds_freely(world, free, passing) and second.holds_freely(world, free, passing)
    :either(first, second) =>
      first.holds_freely(world, free, passing) or second.holds_freely(world, free, passing)
  }
}

// The part of it that still has to give this answer if the `free` comparisons can give any.
pub fn Condition.without(self, free: [Int], answer: Bool) -> Condition? {
  // Whatever those comparisons give, what's left rules out no values that the whole lets through.
  claim if result is some(rest) {
    every world: World {
      every passing: List<Int> {
        if @holds_freely(world, free, passing) == answer { rest.holds(world) == answer }
      }
    }
  }

  match self {
    :single(comparison) => if free.has(comparison.id) { none } else { self }
    :inverse(inner) => :inverse(try inner.without(free, not answer))
    :both(first, second) | :either(first, second) => {
      is_both = self is :both(_, _)
      match (first.without(free, answer), second.without(free, answer)) {
        (some(a), some(b)) => if is_both { :both(a, b) } else { :either(a, b) }
        (some(rest), none) | (none, some(rest)) if is_both == answer => rest
        else => none
      }
    }
  }
}

// One turning on the way to a branch: a condition, and the answer that it has to give.
pub data Step { condition: Condition, answer: Bool }

pub fn follows(world: World, route: [Step]) -> Bool {
  route.all(step => step.condition.holds(world) == step.answer)
}
