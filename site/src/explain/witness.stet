// Finds values that lead to a branch, so that a person can watch it being taken.
import ../formula/entry { read_entry, write_entry }
import ../formula/operations { folded }
import ../logic/cases { Case }
import ../logic/value { Value }
import ../logic/value_set { ValueSet }
import ./english { Speaker }
import ./glossary { Glossary, Note }
import ./limits { named_values, subject_unit }
import ./samples { amount_within }
import ./tree { Branch }

// Returns the glossary with some values changed. The search only sets cells that are compared with
// fixed values, so finding none doesn't mean that the branch is unreachable.
pub fn values_leading_to(speaker: Speaker, branch: Branch) -> Glossary? {
  for case in branch.taken.reach.cases {
    proposed = fitted_to(speaker, case)
    if speaker.tree.trail(proposed.trial()).has(branch.id) { return proposed }
  }

  none
}

// A value that already fits is left as the person typed it.
fn fitted_to(speaker: Speaker, case: Case) -> Glossary {
  var glossary: Glossary = speaker.glossary
  for subject, values in case.limits {
    key = speaker.tree.catalog.subjects[subject].input() else continue
    if fits(read_entry(glossary.note(key).typed).value, values) { continue }
    value = candidates(speaker, subject, values).first_where(it => fits(it, values)) else continue
    glossary.notes.get_or_insert(key, Note {}).typed =
      write_entry(value, subject_unit(speaker, subject))
  }

  glossary
}

fn candidates(speaker: Speaker, subject: Int, values: ValueSet) -> List<Value> {
  amounts = values.intervals().filter_map(interval => amount_within(interval))
  amounts.map(amount => Value.number(amount))
    + named_values(speaker, subject).map(named => named.spelled)
    + [Value.text("Something else"), Value.blank]
}

fn fits(value: Value, values: ValueSet) -> Bool {
  values.has(if value is :text(text) { :text(folded(text)) } else { value })
}
