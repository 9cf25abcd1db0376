// A formula as a tree of choices, in which each branch knows the values that lead to it.
import ../formula/evaluate { Trial }
import ../formula/names { Extent, names_to_ask, set_extents }
import ../formula/parser { parse }
import ../formula/settings { Settings }
import ../formula/syntax { Expr, Span, Unreadable, backup_position }
import ../formula/tables { Lookup, set_tables }
import ../logic/condition { Condition, Step }
import ../logic/reach { Reach }
import ./arms { Arm, arms, is_choice, is_fallback }
import ./course { comes_to, course_through }
import ./glossary { mentions }
import ./impasse { Impasse, Standing, impasse_in, is_certain, standing }
import ./subjects { Catalog }

// How a place in the formula is reached. `askers` has the branch whose test makes each step.
pub data Way { reach: Reach, askers: List<Int> = [] }

pub fn Way.after(self, asker: Int, condition: Condition, answer: Bool) -> Way {
  Way { reach: (copy @reach).after(Step { condition, answer }), askers: copy @askers + [asker] }
}

pub data Branch {
  key id: Int,
  // An "otherwise" has no test, and so no condition.
  test: Expr?,
  condition: Condition?,
  // Its test always passes, though other branches are written after it.
  is_catch_all: Bool,
  result: Expr,
  // The way to its test, and the way on from there to its result.
  asked: Way,
  taken: Way,
  // Why it can't be taken with the tree's settings, if it can't.
  impasse: Impasse?,
  standing: Standing,
  // Outcomes are numbered from 1. A branch whose result is just another choice has no number.
  outcome: Int?,
  // The choices inside it. Those in its test are made whether or not the test then passes.
  in_test: List<Int> = [],
  in_result: List<Int> = [],
}

pub fn Branch.choices(self) -> List<Int> { @in_test + @in_result }

pub fn Branch.is_unreachable(self) -> Bool { @standing is :unreachable([]) }

pub fn Branch.is_shut_off(self) -> Bool { @standing is :shut_off([]) }

// Where its test and its outcome are in the formula.
pub fn Branch.spans(self) -> List<Span> {
  var spans = List<Span>()
  if @test is some(test) { spans.push(test.span) }
  if @outcome is not none { spans.push(@result.span) }
  spans
}

// A choice in the middle of a calculation has a `part` number, by which sentences refer to it.
// `guards` has each IFERROR or IFNA that has to meet an error for it to be made.
pub data Choice {
  span: Span,
  part: Int?,
  // Why it's never made, if it isn't.
  impasse: Impasse?,
  branches: List<Int> = [],
  guards: List<Expr> = [],
}

// Branches and choices are in the order in which they're written, and their ids are their
// positions.
pub data Tree {
  source: Text,
  formula: Expr,
  // The defined names that the person is asked about, as written, by their standard spellings.
  asked_names: Map<Text, Text>,
  lookups: List<Lookup>,
  // How each thing that it reads is written, by its standard spelling.
  labels: Map<Text, Text>,
  catalog: Catalog,
  // If it has settings or tables, the same branches weighed as if those could hold anything.
  bare: Frozen<Tree>? = none,
  branches: List<Branch> = [],
  choices: List<Choice> = [],
  roots: List<Int> = [],
}

pub fn Tree.new(
  source: Str,
  answers: Map<Text, Extent> = Map(),
  settings: Settings = Settings {},
) -> Tree fails Unreadable {
  var formula = parse(source)
  asked_names = names_to_ask(formula)
  extents = Map.of(asked_names.keys(), key => (key, answers.get(key) else Extent.unanswered))
  set_extents(edit formula, extents)
  lookups = set_tables(edit formula, settings.tables).sorted_by(it => it.span.start)
  labels = Map.of(mentions(formula, source), it => (it.key, it.written))

  seed = Tree { source, formula, asked_names, lookups, labels, catalog: Catalog() }
  used = settings.only(settings.used_in(seed.formula))
  if used.is_empty() { return seed.grown() }
  bare = Frozen.of((copy seed).grown())
  Tree { ..seed, catalog: Catalog(settings: used), bare }.grown()
}

fn Tree.grown(take self) -> Tree {
  @roots = @add_choices(copy @formula, Way { reach: Reach() }, none, is_whole: true)
  self
}

// The keys of the ranges for which a table can be pasted.
pub fn Tree.table_ranges(self) -> List<Text> { Set.of(@lookups.map(it => it.range)).keys() }

// A sentence for each lookup that doesn't use the table that's been pasted for this range.
pub fn Tree.refusals(self, range: Str) -> List<Text> {
  sentences = @lookups
    .filter(it => it.range == range)
    .filter_map(
      lookup => lookup.refusal.map(
        refusal => "The table isn't used for {lookup.span.of(@source)}, because {refusal.reason}."
      )
    )
  Set.of(sentences).keys()
}

// Those that the formula reads.
pub fn Tree.settings(self) -> read Settings { @catalog.settings }

fn Tree.add_choices(
  edit self,
  expr: Expr,
  way: Way,
  impasse: Impasse?,
  is_whole: Bool = false,
) -> List<Int> {
  if expr.has_variables() { return [] }

  if is_choice(expr) {
    // SWITCH's value is in the test of every one of its arms.
    if @choices.any(choice => choice.span == expr.span) { return [] }
    return [@add_choice(expr, way, impasse, is_whole)]
  }

  var found = List<Int>()
  for position, operand in expr.operands {
    for choice in @add_choices(operand, way, impasse) {
      if expr.has_backup_at(position) { @choices[choice].guards.push(expr) }
      found.push(choice)
    }
  }

  found
}

fn Tree.add_choice(edit self, expr: Expr, way: Way, impasse: Impasse?, is_whole: Bool) -> Int {
  choice = @choices.size
  part = if is_whole { none } else { some(@choices.count(it => it.part is not none) + 1) }
  @choices.push(Choice { span: expr.span, part, impasse })

  var remaining = way, met = impasse
  for arm in arms(expr) {
    // Nobody wrote a fallback, so it's only worth showing if it can happen, with any settings.
    if is_fallback(arm.result) {
      is_left_out = if @bare is some(bare) {
        not bare.choices[choice].branches.has(@branches.size)
      } else {
        is_certain(met)
      }

      if is_left_out { break }
    }

    id = @add_branch(arm, remaining, met)
    @choices[choice].branches.push(id)
    if @branches[id].condition is some(condition) {
      remaining = remaining.after(id, condition, false)
      met = impasse_in(@catalog, remaining, earlier: met)
    }
  }

  choice
}

fn Tree.add_branch(edit self, arm: Arm, asked: Way, met: Impasse?) -> Int {
  id = @branches.size
  condition = arm.test.map(test => if arm.is_catch_all {
    @catalog.add_catch_all(test)
  } else {
    @catalog.add_test(test)
  })

  taken = if condition is some(tested) { asked.after(id, tested, true) } else { asked }
  outcome = if is_choice(arm.result) { none } else { some(@outcomes().size + 1) }
  impasse = impasse_in(@catalog, taken, earlier: met)
  @branches.push(Branch {
    id,
    test: arm.test,
    condition,
    is_catch_all: arm.is_catch_all,
    result: arm.result,
    asked,
    taken,
    impasse,
    standing: if @bare is some(bare) {
      standing(bare.branches[id].impasse, impasse)
    } else {
      standing(impasse, none)
    },
    outcome,
  })

  in_test = if arm.test is some(test) { @add_choices(test, asked, met) } else { List<Int>() }
  in_result = @add_choices(arm.result, taken, impasse, is_whole: true)
  @branches[id].in_test = in_test
  @branches[id].in_result = in_result
  id
}

// The ids of the branches that these choices pick from.
pub fn Tree.branches_of(self, choices: [Int]) -> List<Int> {
  choices.flat_map(choice => @choices[choice].branches)
}

// The ids of the branches that end in an outcome.
pub fn Tree.outcomes(self) -> List<Int> {
  @branches.filter_map(branch => branch.outcome.map(_ => branch.id))
}

// The branches that these values take, in order. That includes those inside a test that's asked,
// even if it fails. The trail stops at a test that can't be worked out.
pub fn Tree.trail(self, trial: Trial) -> List<Int> { @trail_from(@roots, trial).sorted() }

fn Tree.trail_from(self, choices: [Int], trial: Trial) -> List<Int> {
  var trail = List<Int>()
  for choice in choices {
    if not @choices[choice].guards.all(guard => comes_to(trial, guard, backup_position)) {
      continue
    }

    ids = @choices[choice].branches
    course = course_through(trial, ids, id => @branches[id].test)
    for id in ids[..course.asked] { trail.append(@trail_from(@branches[id].in_test, trial)) }

    taken = ids[course.taken else continue]
    trail.push(taken)
    trail.append(@trail_from(@branches[taken].in_result, trial))
  }

  trail
}
