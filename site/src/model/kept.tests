// Makes up the settings and the tables that generated formulas read.
import ./author { Author }
import ./sheet { Held, Sheet }

// Each setting holds the threshold that it stands for, and the tables' rows start at those.
pub fn kept_as_meant(seed: Int) -> Sheet {
  amounts = Author(seed).thresholds.map(it => it.amount())
  var kept = rising_table(amounts)
  for i, amount in amounts {
    kept["M{i + 1}"] = :number(amount)
    kept["R{i + 1}"] = :number(amount)
    kept["S{i + 1}"] = :number(F64(i))
  }

  kept
}

// What a later year might hold, which is mostly on or beside the same thresholds.
pub fn kept_in_year(seed: Int, year: Int) -> Sheet {
  var author = Author(seed), amounts = List<F64>()
  for _ in 0..year * 100 { _ = author.held() }

  while amounts.size < 3 {
    if author.held() is :number(amount) { amounts.push(amount) }
  }

  var kept = rising_table(amounts)
  for row in 1..=3 {
    kept["M{row}"] = author.held()
    kept["S{row}"] = author.held()
    key = author.held()
    kept["R{row}"] = if key is :empty { :text("STATE") } else { key }
  }

  kept
}

fn rising_table(amounts: [F64]) -> Sheet {
  var kept = Sheet(), last: F64? = none
  for row in 1..=3 {
    next = amounts.filter(it => last.map(before => it > before) else true).min() else break
    kept["P{row}"] = :number(next)
    kept["Q{row}"] = :number(amounts[row - 1])
    last = next
  }

  kept
}

pub fn together(cells: Sheet, kept: Sheet) -> Sheet {
  var both = cells
  for name, held in kept { both[name] = held }

  both
}

pub fn typed_for(held: Held) -> Text {
  match held {
    :empty => ""
    :number(number) => number.without_exponent()
    :text(text) => "'{text}"
    :truth(truth) => "{truth}"
    :error(code) => code
  }
}

// Two columns, as a spreadsheet copies them.
pub fn pasted_from(kept: Sheet, keys: Str, results: Str) -> Text {
  rows =
    [1, 2, 3].map(row => [keys, results].map(it => typed_for(kept.get("{it}{row}") else :empty)))
  rows.map(cells => cells.join("\t") + "\n").join("")
}
