// Finds values that lead to a branch, so that a person can watch it being taken.
import ../formula/entry { write_entry }
import ../formula/evaluate { is_input }
import ../formula/operations { as_number, without_capitals }
import ../formula/spelling { standard_spelling }
import ../logic/cases { Case }
import ../logic/interval { Interval }
import ../logic/value { Value }
import ../logic/value_set { ValueSet }
import ./english { Speaker }
import ./glossary { Glossary, Note }
import ./limits { named_values, subject_unit }
import ./samples { amount_within }
import ./subjects { Subject }
import ./tree { Branch, Tree }

// Returns the glossary with some values changed. The search only sets cells that are tested
// directly, so finding none doesn't mean that the branch is unreachable.
pub fn values_leading_to(speaker: Speaker, branch: Branch) -> Glossary? {
  for case in branch.taken.reach.cases {
    var proposed = fitted_to(speaker, case)
    add_errors(edit proposed, speaker.tree, branch)
    if speaker.tree.trail(proposed.trial()).has(branch.id) { return proposed }
  }

  none
}

// A branch in IFERROR's second part needs the lookup in its first part to fail.
fn add_errors(edit glossary: Glossary, tree: Tree, branch: Branch) {
  for guard in tree.choices.flat_map(choice => choice.guards) {
    [risky, backup] = guard.operands else continue
    if is_input(risky) and backup.span.contains(branch.result.span) {
      glossary.notes.get_or_insert(standard_spelling(risky), Note {}).typed = "#N/A"
    }
  }
}

// A value that already fits is left as the person typed it.
fn fitted_to(speaker: Speaker, case: Case) -> Glossary {
  var glossary: Glossary = speaker.glossary
  for number, values in case.limits {
    subject = speaker.tree.catalog.subjects[number]
    if not is_input(subject.expr()) { continue }
    for value in candidates(Speaker { tree: speaker.tree, glossary }, number, values) {
      if fits(subject, glossary, values) { break }
      typed = write_entry(value, subject_unit(speaker, number))
      glossary.notes.get_or_insert(standard_spelling(subject.expr()), Note {}).typed = typed
    }
  }

  glossary
}

fn candidates(speaker: Speaker, subject: Int, values: ValueSet) -> List<Value> {
  match speaker.tree.catalog.subjects[subject] {
    :value(_) => numbers_within(values.intervals())
      + named_values(speaker, subject).map(named => named.spelled)
      + [Value.text("Something else"), Value.blank]
    :contest(_, rival) => {
      level = as_number(speaker.glossary.trial().value(rival)) catch _ { return [] }
      numbers_within(Interval {}.passing(:not_equal, level)) + [Value.number(level)]
    }
    :question(_, _) => [:truth(true), :truth(false)]
  }
}

fn numbers_within(intervals: [Interval]) -> List<Value> {
  intervals.filter_map(interval => amount_within(interval).map(amount => Value.number(amount)))
}

fn fits(subject: Subject, glossary: Glossary, values: ValueSet) -> Bool {
  value = subject.tried(glossary.trial()) catch _ { return false }
  values.has(without_capitals(value))
}
