// Says what the formula gives for the values that are being tried.
import ../formula/entry { show, show_rounded }
import ./close_calls { close_calls }
import ./english { Speaker }
import ./glossary { mentions }
import ./phrase { text_of }
import ./units { unit_of }

pub data Verdict { result: Text, remark: Text }

pub fn verdict(speaker: Speaker) -> Verdict {
  formula = speaker.tree.formula
  value = speaker.glossary.trial().value(formula) catch stop {
    :error(code) = stop
      else return Verdict { result: "Not known", remark: what_is_missing(speaker) }
    return Verdict { result: code, remark: outcomes_taken(speaker) }
  }

  unit = unit_of(speaker.glossary, formula)
  shown = match value {
    :number(amount) => show_rounded(amount, unit) else show(value, unit)
    // A formula that just passes on an empty cell shows a zero.
    :blank => show(:number(0.0), unit)
    :text(_) | :truth(_) => show(value, unit)
  }

  Verdict { result: shown, remark: outcomes_taken(speaker) }
}

pub fn rounding_warnings(speaker: Speaker) -> List<Text> {
  var warnings = List<Text>()
  for test in close_calls(speaker.tree.formula, speaker.glossary.trial()) {
    warning = "A spreadsheet's rounding may have decided whether {text_of(speaker.test(test))}. The two sides are less than a millionth apart. To be sure, put ROUND around what's worked out."
    if not warnings.has(warning) { warnings.push(warning) }
  }

  warnings
}

fn outcomes_taken(speaker: Speaker) -> Text {
  trail = speaker.tree.trail(speaker.glossary.trial())
  numbers = trail.filter_map(id => speaker.tree.branches[id].outcome).map(number => "{number}")
  match numbers {
    [] => ""
    [number] => "by outcome {number}"
    else => "by outcomes {numbers.join(", ")}"
  }
}

fn what_is_missing(speaker: Speaker) -> Text {
  lacks_lookup = mentions(speaker.tree.formula, speaker.tree.source)
    .any(it => it.kind is :lookup and speaker.glossary.note(it.key).typed.is_blank())
  if lacks_lookup {
    "until you fill in what's “from your sheet”"
  } else {
    "since it needs a whole range"
  }
}
