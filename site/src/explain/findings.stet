// Looks through a tree for what its author probably didn't intend.
import ../formula/syntax { Expr }
import ../logic/condition { Comparison, Step }
import ../logic/interval { Interval }
import ../logic/value { Amount, Operator, opposite }
import ./arms { is_fallback }
import ./impasse { impasse_in, is_certain }
import ./tree { Branch, Tree, Way }

// Weighing each comparison against the others in its test is slow if the test has more than this.
const max_neighbors = 8

// A branch's test, and the answer that it must have given.
pub data Cause { asker: Int, answer: Bool }

pub type Problem =
  | unreachable(causes: List<Cause>)
  // Earlier tests have settled a comparison's answer, perhaps with help from the rest of its own.
  | hidden(comparison: Int, answer: Bool, causes: List<Cause>)
  // A few amounts slip between two tests.
  | crack(subject: Int, amounts: Interval)
  | quoted_number(comparison: Int)
  | no_otherwise

// It's only known to be a problem if the unanswered names in `if_one_cell` are one cell each.
pub data Finding { branch: Int, problem: Problem, if_one_cell: List<Text> = [] }

pub fn findings(tree: Tree) -> List<Finding> {
  if tree.bare is some(bare) { return findings(bare.value).filter(it => it.problem is :unreachable(_)) }
  dead = tree.branches.filter_map(branch => dead_end(tree, branch))
  var found = dead
  for branch in tree.branches {
    if branch.is_unreachable() { continue }

    // If its test makes another branch unreachable, that finding has said it all.
    is_told =
      dead.any(it => it.problem is :unreachable(causes) and causes.last()?.asker == branch.id)
    if not is_told { found.append(hidden_thresholds(tree, branch)) }

    var problems = cracks(branch) + quoted_numbers(tree, branch)
    if is_fallback(branch.result) { problems.push(:no_otherwise) }
    found.append(problems.map(problem => Finding { branch: branch.id, problem }))
  }

  found
}

// If a whole choice is never made, only the unreachable branch that it's inside is reported.
fn dead_end(tree: Tree, branch: Branch) -> Finding? {
  claim if result is not none { branch.taken.reach.is_unreachable() }

  if not branch.taken.reach.is_unreachable() { return none }
  impasse = branch.impasse else panic("nothing reaches it")
  choice = tree.choices.first_where(it => it.branches.has(branch.id))
    else panic("every branch is in a choice")
  outer = choice.impasse
  if is_certain(outer) or (outer is not none and not branch.is_unreachable()) { return none }

  blamed = causes(impasse.way, impasse.way.reach.contradiction())
  Finding { branch: branch.id, problem: :unreachable(blamed), if_one_cell: impasse.if_one_cell }
}

fn causes(way: Way, positions: [Int]) -> List<Cause> {
  positions.map(at => Cause { asker: way.askers[at], answer: way.reach.route[at].answer })
}

fn hidden_thresholds(tree: Tree, branch: Branch) -> List<Finding> {
  condition = branch.condition else return []
  comparisons = condition.comparisons()
  on_route = branch.taken.reach.route.flat_map(step => step.condition.comparisons())
  comparisons.filter(it => it.check is :amount(_, _)).filter_map(comparison => {
    // Only another comparison of the same thing can hide it, and the search below is slow.
    if on_route.count(it => it.subject == comparison.subject) == 1 { return none }
    var way = branch.asked
    if comparisons.size <= max_neighbors and settled(way, branch.id, comparison) is none {
      for step in condition.leaving_it_to(comparison.id) {
        way = way.after(branch.id, step.condition, step.answer)
      }
    }

    wanted = condition.wanted_of(comparison.id) else panic("it's one of the condition's")
    hidden_threshold(tree, way, branch.id, comparison, wanted)
  })
}

fn hidden_threshold(
  tree: Tree,
  way: Way,
  asker: Int,
  comparison: Comparison,
  wanted: Bool,
) -> Finding? {
  :amount(_, threshold) = comparison.check else return none
  answer = try settled(way, asker, comparison)
  impasse = impasse_in(tree.catalog, way.after(asker, :single(comparison), not answer))
    else panic("it can have only one answer")
  impossible = impasse.way
  blamed = impossible.reach.contradiction().filter(at => at < impossible.askers.size - 1)

  // Following "under 500" with "at least 500" only spells out what's left, and hides nothing.
  earlier = blamed.map(at => impossible.reach.route[at])
  if answer == wanted and not operators_at(earlier, comparison.subject, threshold).is_empty() {
    return none
  }

  problem = Problem.hidden(comparison.id, answer, causes(impossible, blamed))
  Finding { branch: asker, problem, if_one_cell: impasse.if_one_cell }
}

// The comparison's answer, if it can have only one here.
fn settled(way: Way, asker: Int, comparison: Comparison) -> Bool? {
  possible = [true, false].filter(
    answer => not way.after(asker, :single(comparison), answer).reach.is_unreachable()
  )
  if possible is [answer] { answer } else { none }
}

fn cracks(branch: Branch) -> List<Problem> {
  reach = branch.taken.reach
  var found = List<Problem>()
  if branch.outcome is none or not reach.is_exact { return found }
  for case in reach.cases {
    for subject, values in case.limits {
      for interval in values.intervals() {
        crack = Problem.crack(subject, interval)
        if is_crack(interval, subject, reach.route) and not found.has(crack) { found.push(crack) }
      }
    }
  }

  found
}

// Either 500 itself, between <500 and >500, or the cents between <=499 and >=500.
fn is_crack(interval: Interval, subject: Int, route: [Step]) -> Bool {
  (some(low), some(high)) = (interval.low, interval.high) else return false
  ends = [low.amount, high.amount]

  // They've slipped only if the tests at both ends left them out.
  passed = route.filter(step => step.answer)
  if ends.any(end => not operators_at(passed, subject, end).is_empty()) { return false }

  operators = ends.flat_map(end => operators_at(route, subject, end))
  if interval.point() is not none { return operators.all(operator => operator is :under | :over) }

  // Years and codes are matched exactly, and nothing comes between them.
  if operators.all(operator => operator is :equal) { return false }
  is_narrow = high.amount - low.amount <= min(1.0, high.amount.abs() / 50.0)
  is_narrow and not low.is_included and not high.is_included
}

// The operators with which these steps compare a subject with one threshold. NOT(B2>5) has <=.
fn operators_at(steps: [Step], subject: Int, threshold: Amount) -> List<Operator> {
  steps.flat_map(step => step.condition.comparisons().filter_map(comparison => {
    :amount(operator, amount) = comparison.check else return none
    if comparison.subject != subject or amount != threshold { return none }
    some(
      if step.condition.wanted_of(comparison.id) == true { operator } else { opposite(operator) }
    )
  }))
}

fn quoted_numbers(tree: Tree, branch: Branch) -> List<Problem> {
  condition = branch.condition else return []
  quoted =
    condition.comparisons().filter(it => has_quoted_threshold(tree.catalog.written[it.id].expr))
  quoted.map(comparison => Problem.quoted_number(comparison.id))
}

fn has_quoted_threshold(test: Expr) -> Bool {
  test.form is :comparison(:under | :at_most | :at_least | :over)
    and test.operands.any(side => side.form is :text(text) and text.bytes.any(c => c.is_digit()))
}
