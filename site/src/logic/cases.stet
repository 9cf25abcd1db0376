// Splits all the ways that the cells could be filled in, by the answer that a condition gives.
import ./condition { Comparison, Condition, World }
import ./value_set { ValueSet }

// Each AND or OR can multiply the cases, so past this many the page stops rather than hang.
const max_cases = 64

// One way to get somewhere: the values that each subject may have. Any other subject is free.
pub data Case { limits: Map<Int, ValueSet> = Map() }

pub fn Case.has(self, world: World) -> Bool {
  @limits.all((subject, values) => values.has(world.value(subject)))
}

spec fn has_but_for(case: Case, except: Int, world: World) -> Bool {
  every subject, values in case.limits { subject == except or values.has(world.value(subject)) }
}

pub fn Case.values(self, subject: Int) -> ValueSet {
  claim every world: World {
    @has(world) == (has_but_for(self, subject, world) and result.has(world.value(subject)))
  }

  @limits.get(subject) else ValueSet.everything()
}

pub fn covers(cases: [Case], world: World) -> Bool { cases.any(case => case.has(world)) }

pub data Split { yes: List<Case>, no: List<Case> }

// Returns none if there would be too many cases.
pub fn split(cases: [Case], condition: Condition) -> Split? {
  claim if result is some(parts) {
    every world: World {
      covers(parts.yes, world) == (covers(cases, world) and condition.holds(world))
        and covers(parts.no, world) == (covers(cases, world) and not condition.holds(world))
    }
  }

  match condition {
    :single(comparison) => Split {
      yes: narrowed(cases, comparison, true),
      no: narrowed(cases, comparison, false),
    }
    :inverse(inner) => {
      parts = try split(cases, inner)
      Split { yes: parts.no, no: parts.yes }
    }
    :both(first, second) => {
      outer = try split(cases, first)
      inner = try split(outer.yes, second)
      Split { yes: inner.yes, no: try union(outer.no, inner.no) }
    }
    :either(first, second) => {
      outer = try split(cases, first)
      inner = try split(outer.no, second)
      Split { yes: try union(outer.yes, inner.yes), no: inner.no }
    }
  }
}

fn narrowed(cases: [Case], comparison: Comparison, answer: Bool) -> List<Case> {
  claim every world: World {
    covers(result, world)
      == (covers(cases, world)
        and comparison.check.accepts(world.value(comparison.subject)) == answer)
  }

  cases.flat_map(case => case.narrowed(comparison, answer))
}

// The list is empty if the comparison contradicts the case.
fn Case.narrowed(self, comparison: Comparison, answer: Bool) -> List<Case> {
  claim every world: World {
    covers(result, world)
      == (@has(world) and comparison.check.accepts(world.value(comparison.subject)) == answer)
  }

  left = @values(comparison.subject).narrowed(comparison.check, answer)
  if left.pieces.is_empty() { [] } else { [@with_limit(comparison.subject, left)] }
}

fn Case.with_limit(take self, subject: Int, values: ValueSet) -> Case {
  claim every world: World {
    result.has(world)
      == (has_but_for(old self, subject, world) and values.has(world.value(subject)))
  }

  @limits[subject] = values
  self
}

fn union(first: [Case], second: [Case]) -> List<Case>? {
  claim if result is some(cases) {
    every world: World {
      covers(cases, world) == (covers(first, world) or covers(second, world))
    }
  }

  var cases: List<Case> = first
  for case in second {
    include(edit cases, case)
    if cases.size > max_cases { return none }
  }

  if cases.size <= max_cases { cases } else { none }
}

fn include(edit cases: List<Case>, added: Case) {
  claim every world: World {
    covers(cases, world) == (covers(old cases, world) or added.has(world))
  }

  for i in 0..cases.size {
    if cases[i].joined(added) is some(both) {
      cases[i] = both
      return
    }
  }

  cases.push(added)
}

// Two cases that differ in just one subject can be told as one, as in "Federal or State".
fn Case.joined(self, other: Case) -> Case? {
  claim if result is some(both) {
    every world: World { both.has(world) == (@has(world) or other.has(world)) }
  }

  odd = try @limits.keys().first_where(subject => not @allows(other, subject))
  if not @allows_but_for(other, odd) or not other.allows_but_for(self, odd) { return none }
  @with_limit(odd, @values(odd).union(other.values(odd)))
}

// Whether this case lets a subject have every value that the other one does.
fn Case.allows(self, other: Case, subject: Int) -> Bool {
  @values(subject).contains(other.values(subject))
}

fn Case.allows_but_for(self, other: Case, except: Int) -> Bool {
  claim every world: World {
    if result and has_but_for(other, except, world) { has_but_for(self, except, world) }
  }

  @limits.all((subject, _) => subject == except or @allows(other, subject))
}
