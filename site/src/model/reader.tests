// Reads the page's English as a person would, to see which amounts it lets through. Like the plain
// spreadsheet, it uses none of the page's code.
import time { Date }

import ./sheet { Held, Sheet, compares }

// A value in each unit, since how a cell's value is typed decides how its thresholds are shown.
pub const typings: List<Text> = ["", "$1", "1%", "2025-01-01"]

const meanings: List<(Text, Text)> = [
  ("under ", "<"), ("before ", "<"), ("at most ", "<="), ("on or before ", "<="),
  ("over ", ">"), ("after ", ">"), ("at least ", ">="), ("on or after ", ">="),
  ("not ", "<>"), ("exactly ", "="), ("", "="),
]

// Reads a figure such as -$1,200.50, 7.5% or 2025-06-30.
pub fn amount_shown(shown: Str) -> F64 {
  if Date.parse(shown) is some(date) and Date.of(1899, 12, 30) is some(day_zero) {
    return F64(date.day_number() - day_zero.day_number())
  }

  shown.replace("$", "").replace(",", "").replace("%", "e-2").to_float()
    else panic("{shown} isn't an amount")
}

// Reads a requirement such as "B2 is under 5, or over 7 and at most 9".
pub fn admits(requirement: Str, cells: Sheet) -> Bool {
  (name, some(options)) = requirement.cut_text(" is ") else panic("{requirement} has no verb")
  options.split_text(", or ").list().any(option => option.split_text(" and ").list().all(limit => {
    (words, sign) = meanings.first_where(it => limit.starts_with(it.0)) else panic("one is empty")
    compares(side(name, cells), sign, side(limit[words.size..], cells))
  }))
}

fn side(said: Str, cells: Sheet) -> Held {
  if said == "B2 minus C2" and (side("B2", cells), side("C2", cells)) is (:number(a), :number(b)) {
    return :number(a - b)
  }

  cells.get(said) else :number(amount_shown(said))
}

// Reads a sentence's test, such as "5 is under B2 and (B2 is at most 9 or B2 is C2)".
pub fn is_so(said: Str, cells: Sheet) -> Bool {
  if said.cut(')') is (start, some(after)) and start.cut_last('(') is (before, some(inside)) {
    return is_so("{before}{is_so(inside, cells)}{after}", cells)
  }

  match (said.contains(" and "), said.replace("on or ", "").contains(" or ")) {
    (true, true) => panic("{said} can be read in two ways")
    (true, false) => said.split_text(" and ").list().all(part => is_so(part, cells))
    (false, true) => said.replace("on or ", "on_or ")
      .split_text(" or ")
      .list()
      .any(part => is_so(part.replace("_", " "), cells))
    (false, false) => if said is "true" | "false" { said == "true" } else { admits(said, cells) }
  }
}
