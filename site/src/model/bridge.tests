// Carries values between the plain spreadsheet and the page's code.
import ../formula/evaluate { Trial }
import ../logic/value { Value }
import ./sheet { Held, Sheet }

pub fn value_of(held: Held) -> Value {
  match held {
    :empty => :blank
    :number(number) => :number(number)
    :text(text) => :text(text)
    :truth(truth) => :truth(truth)
    :error(code) => :text(code)
  }
}

pub fn trial_of(filled: Sheet) -> Trial {
  var trial = Trial {}
  for name, held in filled { trial.values[name] = value_of(held) }

  trial
}
