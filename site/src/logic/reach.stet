// Which values lead to a branch, and whether any do.
import ./cases { Case, covers, split }
import ./condition { Step, World, follows }

// If the cases got too many to follow, a step was left out of them and `is_exact` is false.
pub type Reach {
  pub readonly route: List<Step>,
  pub readonly cases: List<Case>,
  pub readonly is_exact: Bool,
}
  // Whatever values lead here are in one of the cases.
  claim every world: World {
    if follows(world, @route) { covers(@cases, world) }
  }
  // Nothing else is in them, so an amount on a threshold is listed on just one side of it.
  claim every world: World {
    if @is_exact and covers(@cases, world) { follows(world, @route) }
  }

// The top of a formula, which every value reaches.
pub fn Reach.new() -> Reach { Reach { route: [], cases: [Case {}], is_exact: true } }

pub fn Reach.after(take self, step: Step) -> Reach {
  claim identical(result.route, @route + [step])

  route = @route + [step]
  parts = split(@cases, step.condition) else return Reach { route, cases: @cases, is_exact: false }
  Reach { route, cases: if step.answer { parts.yes } else { parts.no }, is_exact: @is_exact }
}

pub fn Reach.is_unreachable(self) -> Bool {
  // Nobody is told that a branch is dead, and deletes it, while some values would lead there.
  claim if result {
    every world: World { not follows(world, @route) }
  }

  @cases.is_empty()
}

// For an unreachable branch, the positions of the steps in its route that contradict each other.
pub fn Reach.contradiction(self) -> List<Int> {
  var blamed = List<Int>(), start = Reach()
  while not start.is_unreachable() {
    // Only the steps before the last one that was blamed are still in question.
    earlier = @route[..(blamed.first() else @route.size)]
    position = start.first_dead_end(earlier) else return List.filled_by(@route.size, i => i)
    blamed.insert(0, position)
    start = start.after(@route[position])
  }

  blamed
}

fn Reach.first_dead_end(self, steps: [Step]) -> Int? {
  var reach = self
  for i, step in steps {
    reach = reach.after(step)
    if reach.is_unreachable() { return i }
  }

  none
}
