// Looks through a tree for what its author probably didn't intend.
import ../formula/precision { distance, to_amount }
import ../formula/settings { Settings }
import ../formula/syntax { Expr }
import ../logic/condition { Comparison, Step }
import ../logic/interval { Interval }
import ../logic/value { Amount, Operator, opposite }
import ./arms { is_fallback }
import ./blame { settings_behind }
import ./impasse { Impasse, impasse_in, is_certain }
import ./tree { Branch, Choice, Tree, Way }

// Weighing each comparison against the others in its test is slow if the test has more than this.
const max_neighbors = 8

// A gap looks like a slip if it's no wider than a step from one whole dollar or day to the next,
// and is small beside its upper threshold. So 49 to 50 is a slip, but 9 to 10 is a tier of its own,
// and so is 10% to 15%.
const max_gap_width = 1.0
const min_widths_in_threshold = 50.0

// A branch's test, and the answer that it must have given.
pub data Cause { asker: Int, answer: Bool }

pub type Problem =
  | unreachable(causes: List<Cause>)
  // Only the settings keep values from reaching it.
  | shut_off(causes: List<Cause>)
  // Earlier tests have settled a comparison's answer, perhaps with help from the rest of its own.
  | hidden(test: Expr, answer: Bool, causes: List<Cause>)
  // A few amounts slip between two tests.
  | gap(subject: Int, amounts: Interval)
  | quoted_number(test: Expr)
  | no_otherwise

// It's only known to be a problem if the unanswered names in `if_one_cell` are one cell each.
// `settings` has the keys of those on whose values it depends.
pub data Finding {
  branch: Int,
  problem: Problem,
  if_one_cell: List<Text> = [],
  settings: List<Text> = [],
}

pub fn findings(tree: Tree) -> List<Finding> {
  bare = tree.bare else return found_in(tree)

  // A gap is told in real amounts. Whatever else is wrong without the settings is wrong with any.
  lasting = found_in(bare.value).filter(it => it.problem is not :gap(_, _))
  for_now = found_in(tree).filter(it => match it.problem {
    :shut_off(_) | :gap(_, _) => true
    :hidden(test, _, _) => not lasting.any(
      other => other.branch == it.branch and other.problem is :hidden(told, _, _) and told == test
    )
    :unreachable(_) | :quoted_number(_) | :no_otherwise => false
  })

  (lasting + for_now).sorted_by(it => (rank(it.problem), it.branch))
}

table rank(problem: Problem) -> Int {
  :unreachable(_) => 0
  :shut_off(_)    => 1
  else            => 2
}

fn found_in(tree: Tree) -> List<Finding> {
  dead = tree.branches.filter_map(branch => dead_end(tree, branch))
  var found = dead
  for branch in tree.branches {
    if branch.is_unreachable() or is_certain(branch.impasse) { continue }

    // If its test makes another branch unreachable, that finding has said it all.
    is_told = dead.any(
      it => it.problem is :unreachable(causes) | :shut_off(causes)
        and causes.last()?.asker == branch.id
    )
    if not is_told { found.append(hidden_thresholds(tree, branch)) }

    found.append(gaps(tree, branch))
    var problems = quoted_numbers(tree, branch)
    if is_fallback(branch.result) { problems.push(:no_otherwise) }
    found.append(problems.map(problem => Finding { branch: branch.id, problem }))
  }

  found
}

// If a whole choice is never made, only the unreachable branch that it's inside is reported.
fn dead_end(tree: Tree, branch: Branch) -> Finding? {
  claim if result is not none { branch.taken.reach.is_unreachable() }

  if not branch.taken.reach.is_unreachable() { return none }
  impasse = branch.impasse else panic("nothing reaches it")
  choice = tree.choices.first_where(it => it.branches.has(branch.id))
    else panic("every branch is in a choice")
  outer = choice.impasse
  if is_certain(outer) or (outer is not none and not is_certain(branch.impasse)) { return none }
  after_catch_all(tree, choice, branch) else contradiction(tree, branch, impasse)
}

// A catch-all is reason enough, even if the tests before it leave nothing over.
fn after_catch_all(tree: Tree, choice: Choice, branch: Branch) -> Finding? {
  asker = try choice.branches.first_where(id => id < branch.id and tree.branches[id].is_catch_all)
  Finding { branch: branch.id, problem: :unreachable([Cause { asker, answer: false }]) }
}

fn contradiction(tree: Tree, branch: Branch, impasse: Impasse) -> Finding {
  positions = impasse.way.reach.contradiction()
  blamed = causes(impasse.way, positions)
  is_shut_off = branch.standing is :shut_off(_)
  Finding {
    branch: branch.id,
    problem: if is_shut_off { :shut_off(blamed) } else { :unreachable(blamed) },
    if_one_cell: impasse.if_one_cell,
    settings: if is_shut_off { blamed_settings(tree, impasse.way, positions) } else { [] },
  }
}

fn blamed_settings(tree: Tree, way: Way, positions: [Int]) -> List<Text> {
  settings_behind(tree.catalog, positions.map(at => way.reach.route[at]))
}

fn causes(way: Way, positions: [Int]) -> List<Cause> {
  positions.map(at => Cause { asker: way.askers[at], answer: way.reach.route[at].answer })
}

fn hidden_thresholds(tree: Tree, branch: Branch) -> List<Finding> {
  condition = branch.condition else return []
  comparisons = condition.comparisons()
  on_route = branch.taken.reach.route.flat_map(step => step.condition.comparisons())
  comparisons.filter(it => it.check is :amount(_, _)).filter_map(comparison => {
    // Only another comparison of the same thing can hide it, and the search below is slow.
    if on_route.count(it => it.subject == comparison.subject) == 1 { return none }
    var way = branch.asked
    if comparisons.size <= max_neighbors and settled(way, branch.id, comparison) is none {
      for step in condition.leaving_it_to(comparison.id) {
        way = way.after(branch.id, step.condition, step.answer)
      }
    }

    wanted = condition.wanted_of(comparison.id) else panic("it's one of the condition's")
    hidden_threshold(tree, way, branch.id, comparison, wanted)
  })
}

fn hidden_threshold(
  tree: Tree,
  way: Way,
  asker: Int,
  comparison: Comparison,
  wanted: Bool,
) -> Finding? {
  :amount(_, threshold) = comparison.check else return none
  answer = try settled(way, asker, comparison)
  impasse = impasse_in(tree.catalog, way.after(asker, :single(comparison), not answer))
    else panic("it can have only one answer")
  impossible = impasse.way
  positions = impossible.reach.contradiction()
  blamed = positions.filter(at => at < impossible.askers.size - 1)

  // Following "under 500" with "at least 500" only spells out what's left, and hides nothing.
  earlier = blamed.map(at => impossible.reach.route[at])
  if answer == wanted and not operators_at(earlier, comparison.subject, threshold).is_empty() {
    return none
  }

  Finding {
    branch: asker,
    problem: :hidden(tree.catalog.written[comparison.id].expr, answer, causes(impossible, blamed)),
    if_one_cell: impasse.if_one_cell,
    settings: blamed_settings(tree, impossible, positions),
  }
}

// The comparison's answer, if it can have only one here.
fn settled(way: Way, asker: Int, comparison: Comparison) -> Bool? {
  possible = [true, false].filter(
    answer => not way.after(asker, :single(comparison), answer).reach.is_unreachable()
  )
  if possible is [answer] { answer } else { none }
}

fn gaps(tree: Tree, branch: Branch) -> List<Finding> {
  reach = branch.taken.reach
  var found = List<Finding>()
  if branch.outcome is none or not reach.is_exact { return found }
  for case in reach.cases {
    for subject, values in case.limits {
      for interval in values.intervals() {
        gap = Problem.gap(subject, interval)
        if not is_gap(interval, subject, reach.route) or found.any(it => it.problem == gap) {
          continue
        }

        settings = settings_in_thresholds(tree.settings(), edges(tree, branch, subject, interval))
        found.push(Finding { branch: branch.id, problem: gap, settings })
      }
    }
  }

  found
}

// The comparisons, on the way to a branch, whose thresholds are the ends of these amounts.
pub fn edges(tree: Tree, branch: Branch, subject: Int, amounts: Interval) -> List<Expr> {
  ends = [amounts.low?.amount, amounts.high?.amount]
  passed = branch.taken.reach.route.flat_map(step => step.condition.comparisons())
  passed
    .filter(it => it.subject == subject and it.check is :amount(_, at) and ends.has(at))
    .map(it => tree.catalog.written[it.id].expr)
}

fn settings_in_thresholds(settings: Settings, tests: [Expr]) -> List<Text> {
  thresholds =
    tests.flat_map(test => test.operands).filter(side => settings.are_sole_inputs_of(side))
  Set.of(thresholds.flat_map(side => settings.used_in(side).keys())).keys()
}

// Either 500 itself, between <500 and >500, or what's between 499 and 500, with or without those.
fn is_gap(interval: Interval, subject: Int, route: [Step]) -> Bool {
  (some(low), some(high)) = (interval.low, interval.high) else return false
  ends = [low.amount, high.amount]

  // They've slipped only if the tests at both ends left them out.
  passed = route.filter(step => step.answer)
  if ends.any(end => not operators_at(passed, subject, end).is_empty()) { return false }

  operators = ends.flat_map(end => operators_at(route, subject, end))
  if interval.point() is not none { return operators.all(operator => operator is :under | :over) }

  // Years and codes are matched exactly, and nothing comes between them.
  if operators.all(operator => operator is :equal) { return false }
  distance(low.amount, high.amount) is some(width)
    and width <= max_gap_width
    and to_amount(width * min_widths_in_threshold) is some(least_threshold)
    and least_threshold <= high.amount.abs()
}

// The operators with which these steps compare a subject with one threshold. NOT(B2>5) has <=.
fn operators_at(steps: [Step], subject: Int, threshold: Amount) -> List<Operator> {
  steps.flat_map(step => step.condition.comparisons().filter_map(comparison => {
    :amount(operator, amount) = comparison.check else return none
    if comparison.subject != subject or amount != threshold { return none }
    some(
      if step.condition.wanted_of(comparison.id) == true { operator } else { opposite(operator) }
    )
  }))
}

fn quoted_numbers(tree: Tree, branch: Branch) -> List<Problem> {
  condition = branch.condition else return []
  tests = condition.comparisons().map(it => tree.catalog.written[it.id].expr)
  tests.filter(test => has_quoted_threshold(test)).map(test => Problem.quoted_number(test))
}

fn has_quoted_threshold(test: Expr) -> Bool {
  test.form is :comparison(:under | :at_most | :at_least | :over)
    and test.operands.any(side => side.form is :text(text) and text.bytes.any(c => c.is_digit()))
}
