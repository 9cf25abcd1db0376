// Carries values between the plain spreadsheet and the page's code.
import ../explain/glossary { Glossary, Note }
import ../explain/tree { Branch }
import ../formula/evaluate { Trial }
import ../formula/names { Extent }
import ../logic/value { Value }
import ./kept { pasted_from, typed_for }
import ./sheet { Answer, Held, Sheet }

pub fn value_of(held: Held) -> Value {
  match held {
    :empty => :blank
    :number(number) => :number(number)
    :text(text) => :text(text)
    :truth(truth) => :truth(truth)
    :error(code) => :text(code)
  }
}

pub fn trial_of(filled: Sheet) -> Trial {
  var trial = Trial {}
  for name, held in filled { trial.values[name] = value_of(held) }

  trial
}

// The plain spreadsheet knows a branch by where its result is in the text.
pub fn place_of(branch: Branch) -> (Int, Int) { (branch.result.span.start, branch.result.span.end) }

pub fn is_taken(branch: Branch, right: Answer) -> Bool {
  match branch.result.form {
    :pasted(cell) => right.rows.has((branch.result.span.start, cell.row))
    :no_match(_) => right.rows.has((branch.result.span.start, 0))
    else => right.picked.has(place_of(branch))
  }
}

// Marks the sheet's settings, and pastes its tables.
pub fn glossary_of(kept: Sheet) -> Glossary {
  var glossary = Glossary {}
  for key in ["M1", "M2", "M3"] {
    glossary.notes[key] = Note { typed: typed_for(kept[key]), is_setting: true }
  }

  glossary.notes["P1:Q3"] = Note { table: pasted_from(kept, "P", "Q") }
  glossary.notes["R1:S3"] = Note { table: pasted_from(kept, "R", "S") }
  glossary
}

pub fn with_b2(typed: Str) -> Glossary {
  var glossary = Glossary {}
  glossary.notes["B2"] = Note { typed }
  glossary
}

pub fn answered(names: [Text], extent: Extent) -> Map<Text, Extent> {
  Map.of(names, name => (name.upper_ascii(), extent))
}

// Marks each of these cells as a setting, with what's typed beside it.
pub fn with_settings(values: [(Str, Str)]) -> Glossary {
  Glossary {
    notes: Map.of(values, ((key, typed)) => (Text(key), Note { typed, is_setting: true })),
  }
}
