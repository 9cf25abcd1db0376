// All that a person has entered, which the browser keeps for them.
import json { Json }

import ./explain/glossary { Glossary, Note }

// `row` is the one that the formula is in, if they've said.
pub data Work {
  formula: Text = "",
  glossary: Glossary = Glossary {},
  row: Int? = none,
  may_have_example_notes: Bool = true,
}

pub Work is Json

pub fn blank() -> Work { Work { may_have_example_notes: false } }

const example_parts: List<Text> = [
  `=IF(B7<=0,0,IF(C7="Foundation",IF(B7<=25000,B7*0.15,IF(B7>100000,B7*0.1,IF(B7>250000,B7*0.08,`,
  `B7*0.12))),IF(OR(C7="State",C7="County"),IF(B7<50000,ROUND((B7-D7)*0.1,2),IF(B7>50000,`,
  `MIN((B7-D7)*K2,K3),0)),IF(C7="Federal",IF(F7="Off-site",ROUND((B7-D7-MAX(E7-25000,0))*0.26,2),`,
  `ROUND((B7-D7-MAX(E7-25000,0))*$K$2,2)),IF(AND(C7="County",B7>10000),ROUND((B7-D7)*0.05,2),`,
  `IF(B7>=75000,ROUND(B7*VLOOKUP(C7,Rates!A2:B9,2,FALSE),2),IF(OR(B7>=500000,F7="Off-site"),`,
  `MIN(B7*0.2,$K$3),MAX(B7*0.05,1500))))))))`,
]

const example_notes: List<(Text, Text, Text)> = [
  ("B7", "Direct cost", "$60,000"),
  ("C7", "Funder", "Foundation"),
  ("D7", "Equipment", "$4,000"),
  ("E7", "Subaward", "$30,000"),
  ("F7", "Location", "On-site"),
  ("K2", "Agreed rate", "32%"),
  ("K3", "Overhead cap", "$40,000"),
  ("RATES!A2:B9", "Rate table", ""),
  ("VLOOKUP(C7,RATES!A2:B9,2,FALSE)", "Funder's rate", "18%"),
]

pub fn example() -> Work {
  notes = Map.of(example_notes, ((key, name, typed)) => (key, Note { name, typed }))
  Work { formula: example_parts.join(""), glossary: Glossary { notes } }
}

// Whether there's more to it than the example with some values tried.
pub fn Work.is_own(self) -> Bool {
  given = example()
  is_renamed = @glossary.notes.any((key, note) => note.name != given.glossary.note(key).name)
  has_answers = not @glossary.answers().is_empty()
  has_marks = @glossary.notes.any((_, note) => note.has_mark_or_table())
  self != blank() and (@formula != given.formula or is_renamed or has_answers or has_marks)
}

pub fn Work.set_formula(edit self, formula: Str) {
  // Once the example's notes are gone, no change of formula loses a name or a value.
  claim if not old @may_have_example_notes {
    identical(@glossary, old @glossary) and not @may_have_example_notes
  }

  if not is_edit(@formula, formula) {
    @row = none
    if @may_have_example_notes { @drop_example_notes() }
  }

  @formula = formula
}

// The example's names would mislead if they stuck to the same cells in someone's own formula. What
// they've marked or pasted a table for is theirs, and loses only that name.
fn Work.drop_example_notes(edit self) {
  examples = example().glossary
  for key, example_note in examples.notes {
    note = @glossary.note(key)
    if note.name != example_note.name { continue }
    if note.has_mark_or_table() {
      @glossary.notes[key].name = ""
    } else {
      @glossary.notes.swap_remove(key)
    }
  }

  @may_have_example_notes = false
}

// Whether most of the old formula is still there, at one end or the other.
fn is_edit(before: Str, after: Str) -> Bool {
  2 * (before.common_prefix(after).size + before.common_suffix(after).size) > before.size
}
