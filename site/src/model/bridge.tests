// Carries values between the plain spreadsheet and the page's code.
import ../explain/glossary { Glossary, Note }
import ../explain/tree { Branch }
import ../formula/evaluate { Trial }
import ../formula/names { Extent }
import ../logic/value { Value }
import ./sheet { Held, Sheet }

pub fn value_of(held: Held) -> Value {
  match held {
    :empty => :blank
    :number(number) => :number(number)
    :text(text) => :text(text)
    :truth(truth) => :truth(truth)
    :error(code) => :text(code)
  }
}

pub fn trial_of(filled: Sheet) -> Trial {
  var trial = Trial {}
  for name, held in filled { trial.values[name] = value_of(held) }

  trial
}

// The plain spreadsheet knows a branch by where its result is in the text.
pub fn place_of(branch: Branch) -> (Int, Int) { (branch.result.span.start, branch.result.span.end) }

pub fn with_b2(typed: Str) -> Glossary {
  var glossary = Glossary {}
  glossary.notes["B2"] = Note { typed }
  glossary
}

pub fn answered(names: [Text], extent: Extent) -> Map<Text, Extent> {
  Map.of(names, name => (name.upper_ascii(), extent))
}

// Marks each of these cells as a setting, with what's typed beside it.
pub fn with_settings(values: [(Str, Str)]) -> Glossary {
  Glossary { notes: Map.of(values, ((key, typed)) => (Text(key), Note { typed, is_setting: true })) }
}
