// Finds out which settings and tables a contradiction depends on, by weighing it again with fewer
// of them.
import ../logic/condition { Condition, Step }
import ../logic/reach { Reach }
import ./subjects { Catalog }

// The keys of some settings that are enough to make the steps contradict each other, whatever the
// others hold. None of them can be spared.
pub fn settings_behind(catalog: Catalog, steps: [Step]) -> List<Text> {
  if catalog.settings.is_empty() { return [] }

  var suspects = Set<Text>()
  for comparison in steps.flat_map(step => step.condition.comparisons()) {
    suspects.add_all(catalog.settings.used_in(catalog.written[comparison.id].expr))
  }

  needed(catalog, steps, [], suspects.keys())
}

// Those of the suspects that are needed as well as `held`. Halving clears many of them at a time.
fn needed(catalog: Catalog, steps: [Step], held: [Text], suspects: [Text]) -> List<Text> {
  if suspects.is_empty() or contradict(catalog, steps, held) { return [] }
  if suspects.size == 1 { return suspects }

  (first, second) = (suspects[..suspects.size / 2], suspects[suspects.size / 2..])
  later = needed(catalog, steps, held + first, second)
  needed(catalog, steps, held + later, first) + later
}

fn contradict(catalog: Catalog, steps: [Step], held: [Text]) -> Bool {
  var looser = Catalog(settings: catalog.settings.only(Set.of(held))), route = List<Step>()
  for step in steps {
    tests = step.condition.comparisons().map(it => catalog.written[it.id].expr)
    if tests.any(test => looser.is_unknown_row(test)) { continue }
    route.push(Step { ..step, condition: read_again(edit looser, catalog, step.condition) })
  }

  var reach = Reach()
  free = lone_comparisons(looser)
  for step in route {
    condition = step.condition.without(free, step.answer) else continue
    reach = reach.after(Step { ..step, condition })
  }

  reach.is_unreachable()
}

// The only comparison of its subject can contradict nothing, and would just multiply the cases.
fn lone_comparisons(catalog: Catalog) -> List<Int> {
  var uses = Map<Int, Int>()
  for written in catalog.written { uses.increment(written.comparison.subject) }

  catalog.written
    .map(it => it.comparison)
    .filter(it => uses[it.subject] == 1 and it.check is not :fixed(_))
    .map(it => it.id)
}

fn read_again(edit looser: Catalog, catalog: Catalog, condition: Condition) -> Condition {
  match condition {
    :single(comparison) => {
      written = catalog.written[comparison.id]
      test =
        looser.add_test(written.expr, if_skipped: catalog.subjects[comparison.subject].if_skipped())
      if written.passes_on { test } else { :inverse(test) }
    }
    :inverse(inner) => :inverse(read_again(edit looser, catalog, inner))
    :both(first, second) | :either(first, second) => {
      a = read_again(edit looser, catalog, first)
      b = read_again(edit looser, catalog, second)
      if condition is :both(_, _) { :both(a, b) } else { :either(a, b) }
    }
  }
}
