// Finds values that lead to a branch, so that a person can watch it being taken.
import ../formula/entry { write_entry }
import ../formula/evaluate { is_input }
import ../formula/operations { as_number, without_capitals }
import ../formula/spelling { standard_spelling }
import ../formula/syntax { Expr }
import ../logic/cases { Case }
import ../logic/interval { Interval }
import ../logic/reach { Reach }
import ../logic/value { Amount, Value }
import ../logic/value_set { ValueSet }
import ./english { Speaker }
import ./glossary { Glossary, keeps_settings }
import ./limits { named_values }
import ./samples { amount_within }
import ./subjects { Subject }
import ./tree { Branch, Tree }

// Returns the glossary with some values changed. The search only sets cells that are tested
// directly, so finding none doesn't mean that the branch is unreachable.
pub fn values_leading_to(speaker: Speaker, branch: Branch) -> Glossary? {
  claim if result is some(found) { keeps_settings(speaker.glossary, found) }

  if values_among(speaker, branch, branch.taken.reach) is some(found) { return found }

  // A lookup that has its table can't be given an answer, so each of its rows is aimed at in turn.
  for row in deciding_rows(speaker.tree, branch) {
    var reach = copy branch.taken.reach
    for step in speaker.tree.branches[row].taken.reach.route { reach = reach.after(step) }

    if values_among(speaker, branch, reach) is some(found) { return found }
  }

  none
}

fn values_among(speaker: Speaker, branch: Branch, reach: Reach) -> Glossary? {
  claim if result is some(found) { keeps_settings(speaker.glossary, found) }

  for case in reach.cases {
    var proposed = fitted_to(speaker, case)
    add_errors(edit proposed, speaker.tree, branch)
    if speaker.tree.trail(proposed.trial()).has(branch.id) { return proposed }
  }

  none
}

// A branch in IFERROR's second part needs the lookup in its first part to fail.
fn add_errors(edit glossary: Glossary, tree: Tree, branch: Branch) {
  for risky in must_fail(tree, branch) {
    if is_input(risky) { glossary.try_value(standard_spelling(risky), "#N/A") }
  }
}

fn must_fail(tree: Tree, branch: Branch) -> List<Expr> {
  tree.choices.flat_map(choice => choice.guards).filter_map(guard => {
    [risky, backup] = guard.operands else return none
    if backup.span.contains(branch.result.span) { some(risky) } else { none }
  })
}

// The branches of the lookups whose answers are tested on the way to this one.
fn deciding_rows(tree: Tree, branch: Branch) -> List<Int> {
  tested = branch.taken.askers.filter_map(id => tree.branches[id].test?.span)
    + must_fail(tree, branch).map(risky => risky.span)
  tree.branches.filter_map(it => {
    is_row = it.result.form is :pasted(_) | :no_match(_)
    if is_row and tested.any(span => span.contains(it.result.span)) { some(it.id) } else { none }
  })
}

// A value that already fits is left as the person typed it.
fn fitted_to(speaker: Speaker, case: Case) -> Glossary {
  var glossary: Glossary = speaker.glossary
  for number, values in case.limits {
    subject = speaker.tree.catalog.subjects[number]
    (cell, rival) = sides(subject, glossary)
    if not is_input(cell) { continue }
    for value in candidates(Speaker { tree: speaker.tree, glossary }, number, rival, values) {
      if fits(subject, glossary, values) { break }
      typed = write_entry(value, speaker.threshold_unit(number, first_threshold(values)))
      glossary.try_value(standard_spelling(cell), typed)
    }
  }

  glossary
}

fn first_threshold(values: ValueSet) -> Amount? {
  (try values.intervals().flat_map(it => it.limits()).first()).1
}

// What to type in, and what that's compared with if it's in a contest.
fn sides(subject: Subject, glossary: Glossary) -> (Expr, Expr?) {
  :contest(first, second) = subject else return (subject.expr(), none)
  if glossary.note(standard_spelling(first)).is_setting { (second, first) } else { (first, second) }
}

fn candidates(speaker: Speaker, subject: Int, rival: Expr?, values: ValueSet) -> List<Value> {
  if rival is some(other) {
    level = as_number(speaker.glossary.trial().value(other)) catch _ { return [] }
    return numbers_within(Interval {}.passing(:not_equal, level)) + [Value.number(level)]
  }

  if speaker.tree.catalog.subjects[subject] is :question(_, _) {
    return [:truth(true), :truth(false)]
  }

  numbers_within(values.intervals())
    + named_values(speaker, subject).map(named => named.spelled)
    + [Value.text("Something else"), Value.blank]
}

fn numbers_within(intervals: [Interval]) -> List<Value> {
  intervals.filter_map(interval => amount_within(interval).map(amount => Value.number(amount)))
}

fn fits(subject: Subject, glossary: Glossary, values: ValueSet) -> Bool {
  value = subject.tried(glossary.trial()) catch _ { return false }
  values.has(without_capitals(value))
}
