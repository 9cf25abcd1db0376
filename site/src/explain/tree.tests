import ../formula/operations { folded }
import ../logic/cases { covers }
import ../logic/condition { World }
import ../logic/value { Value }
import ../model/author { any_backups, any_formula }
import ../model/bridge { answered, place_of, trial_of }
import ../model/named { any_puzzle, defined_names }
import ../model/sheet { answer }
import ../model/sketches { Sketch, all_sheets }
import ../model/tiers { any_tiers }

// The outcomes as they're written, with a ! before each one that's unreachable.
fn outline(formula: Str, answers: Map<Text, Extent> = Map()) -> Text {
  tree = Tree(formula, answers: answers)
  tree.outcomes()
    .map(id => {
      branch = tree.branches[id]
      written = if is_fallback(branch.result) { "fallback" } else { branch.result.span.of(formula) }
      "{if branch.is_unreachable() { "!" } else { "" }}{written}"
    })
    .join(" ")
}

expect outline("IF(A1>50,1,IF(A1>100,2,3))") == "1 !2 3"
expect outline("IF(A1>100,1,IF(A1>50,2,3))") == "1 2 3"
expect outline("IF(A1>50,1,IF(A1>=50,2,3))") == "1 2 3"
expect outline("IF(A1>=50,1,IF(A1>50,2,3))") == "1 !2 3"
expect outline("IF(A1>50,IF(A1>9,1,2),3)") == "1 !2 3"
expect outline("IF(A1<5,1,IF(A1>5,2))") == "1 2 fallback"
expect outline("IF(A1<5,1,IF(A1>=5,2))") == "1 2"
expect outline("IFS(A1<5,1,A1<4,2,TRUE,3)") == "1 !2 3"
expect outline(`SWITCH(A1,"a",1,"A",2,3)`) == "1 !2 3"
expect outline("IF(A1>5,2*IF(A1>1,1,2),0)") == "2*IF(A1>1,1,2) 1 !2 0"
expect outline("IF(A1>5,1,2)+IF(A1>9,3,4)") == "1 2 3 4"
expect outline("SWITCH(IF(A1,1,2),1,7,2,8,9)") == "7 1 2 8 9"
expect outline("IF(x>5,LET(x,1,IF(x<2,1,2)),0)") == "LET(x,1,IF(x<2,1,2)) 0"
expect outline("A1*2") == ""

test "a branch is only unreachable by contradiction, even where no value could take it" {
  expect outline("IF(FALSE,1,2)") == "1 2"
  expect outline("IF(ABS(A1)<0,1,2)") == "1 2"
}

test "one cell of a table's row or a named range can be high while another is low" {
  cells = each("Budget[@[Q1]:[Q4]]", "Budget[Fringe '@ 25%]", "Costs")
  expect outline("IF(OR({cells}>5),IF(OR({cells}<5),1,2),3)") == "1 2 3"
}

expect outline("IF(MAX(RAND(),B2)>0.5,IF(MAX(RAND(),B2)<0.5,1,2),3)") == "1 2 3"

expect outline(
  `IF(AND(OR(Funder="a",Funder="b")),1,IF(Funder="a",2,3))`,
  answers: answered(["Funder"], :one_cell),
) == "1 !2 3"

fn world_of(tree: Tree, trial: Trial) -> World {
  World {
    values: tree.catalog.subjects.map(subject => {
      value = subject.tried(trial) catch _ { Value.blank }
      if value is :text(text) { Value.text(folded(text)) } else { value }
    }),
  }
}

test "values are listed under the outcome that the formula gives, and under no other" (
  sketch: Sketch,
) {
  set_time_limit(120s)
  tree = Tree(sketch.formula())
  for trial in all_sheets().map(cells => trial_of(cells)) {
    result = trial.value(tree.formula) catch _ { continue }
    world = world_of(tree, trial)
    trail = tree.trail(trial)
    for id in tree.outcomes() {
      branch = tree.branches[id]
      is_given = not is_fallback(branch.result) and trial.value(branch.result) == result
      expect trail.has(id) == is_given
      if is_given or branch.taken.reach.is_exact {
        expect covers(branch.taken.reach.cases, world) == is_given
      }
    }
  }
}

test "a branch lists and lights for just the values that the plain spreadsheet sends there" (
  seed: u32,
) {
  set_time_limit(120s)
  (formula, sheets) = any_formula(seed)
  tree = Tree(formula.text)
  for cells in sheets {
    (right, trial) = (answer(formula, cells), trial_of(cells))
    (world, trail) = (world_of(tree, trial), tree.trail(trial))
    for branch in tree.branches {
      (is_picked, reach) = (right.picked.has(place_of(branch)), branch.taken.reach)
      expect trail.has(branch.id) == is_picked
      if is_picked { expect not branch.is_unreachable() }
      if is_picked or (reach.is_exact and not right.has_broken_test) {
        expect covers(reach.cases, world) == is_picked
      }
    }

    // Leaving a branch out is another way to call it unreachable. Only a choice that carries on
    // another's list has none of its own.
    for place in right.picked {
      expect tree.branches.any(branch => place_of(branch) == place)
        or tree.formula.has(it => is_choice(it) and (it.span.start, it.span.end) == place)
    }
  }
}

test "around IFERROR and IFNA, just the branches that the plain spreadsheet takes are lit" (
  seed: u32,
) {
  set_time_limit(120s)
  (formula, sheets) = any_backups(seed)
  tree = Tree(formula.text)
  for cells in sheets {
    (picked, trail) = (answer(formula, cells).picked, tree.trail(trial_of(cells)))
    for branch in tree.branches { expect trail.has(branch.id) == picked.has(place_of(branch)) }
  }
}

// These sheets have an amount on each threshold and in each gap, so they reach all that can be.
test "among tiers of one amount, just the branches that nothing reaches are unreachable" (
  seed: u32,
) {
  (formula, sheets) = any_tiers(seed, :one_cell)
  reached = sheets.flat_map(cells => answer(formula, cells).picked)
  for branch in Tree(formula.text).branches {
    expect branch.is_unreachable() != reached.has(place_of(branch))
  }
}

test "whatever its names cover, an outcome that's reached is neither condemned nor left out" (
  seed: u32,
) {
  set_time_limit(120s)
  puzzle = any_puzzle(seed)
  tree = Tree(puzzle.text())
  for number in puzzle.reached([]) {
    expect tree.branches.any(it => it.outcome == number and not it.is_unreachable())
  }
}

test "a doubt is raised just where one cell for each name shuts an outcome, and its names are enough" (
  seed: u32,
) {
  set_time_limit(120s)
  puzzle = any_puzzle(seed)
  reached = puzzle.reached(defined_names)
  tree = Tree(puzzle.text())
  for branch in tree.branches {
    number = branch.outcome else continue
    expect (branch.impasse is none) == reached.has(number)
    if branch.impasse is none { continue }

    :unreachable(keys) = branch.standing else panic("it has an impasse, and no settings")
    names = keys.map(key => tree.asked_names[key])
    expect not puzzle.reached(names).has(number)
    settled = Tree(puzzle.text(), answers: answered(names, :one_cell))
    expect settled.branches.all(it => it.outcome != number or it.is_unreachable())
  }
}

test "a contradiction that doesn't depend on an answer doesn't wait for one" {
  expect outline("IF(AND(Costs>5,B2>5),IF(AND(Costs<3,B2<3),1,2),3)") == "!1 2 3"
  expect outline("IF(OR(SUM(Costs)>5),IF(SUM(Costs)<3,1,2),3)") == "!1 2 3"
}

test "a contradiction that depends on an answer waits for it, however the name is tested" {
  test = each("Costs", "Costs>H1", "ABS(Costs)>5", "SUM(Costs*2)>5", "ISBLANK(Costs)", `Costs="a"`)
  formula = "IF(OR({test},B2>5),1,IF(OR({test},B2>9),2,3))"
  expect outline(formula) == "1 2 3"
  expect outline(formula, answers: answered(["Costs"], :one_cell)) == "1 !2 3"
}
