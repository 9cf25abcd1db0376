// Makes up formulas that only compare amounts, and sheets that try every one of their thresholds.
import ./author { Author, bracketed, calculation, truth, whole }
import ./figures { one_of }
import ./sheet { Held, Sheet, Term, built }

// Either every test sets B2 against a threshold, or some use C2 too.
pub type Scope = one_cell | two_cells

pub fn any_tiers(seed: Int, scope: Scope, has_settings: Bool = false) -> (Term, List<Sheet>) {
  var writer = Author(seed, has_settings: has_settings)
  formula = tiers(edit writer, scope, 2)
  (formula, sheets_for(writer, scope))
}

// The test comes inside an IF, which gives 1 if it passes.
pub fn any_amount_test(seed: Int) -> (Term, List<Sheet>) {
  var writer = Author(seed)
  test = amount_test(edit writer, :two_cells, 2)
  (writer.call("IF", [test, whole(1)]), sheets_for(writer, :two_cells))
}

// A list of tests with a catch-all anywhere in it, and where in its text that one's result ends.
pub fn any_with_catch_all(seed: Int) -> (Term, List<Sheet>, Int) {
  var writer = Author(seed), parts = List<Term>()
  name = one_of(edit writer.rng, ["IFS", "SWITCH"])
  passing = name == "IFS" or writer.rng.chance(0.7)
  if name == "SWITCH" { parts.push(truth(passing)) }

  for _ in 0..writer.rng.below(4) {
    parts.append([amount_test(edit writer, :one_cell, 1), whole(1)])
  }

  parts.append([truth(passing), whole(2)])
  caught = parts.size - 1
  for _ in 0..writer.rng.below(3) {
    test = if writer.rng.chance(0.2) {
      truth(passing)
    } else {
      amount_test(edit writer, :one_cell, 1)
    }

    parts.append([test, whole(3)])
  }

  if name == "SWITCH" and writer.rng.chance(0.5) { parts.push(whole(4)) }
  formula = writer.call(name, parts)
  (formula, sheets_for(writer, :one_cell), formula.starts[caught] + parts[caught].text.size)
}

pub fn sheet_with(b2: F64, c2: F64 = 0.0) -> Sheet {
  Map.of([("B2", b2), ("C2", c2)], it => (Text(it.0), Held.number(it.1)))
}

fn sheets_for(writer: Author, scope: Scope) -> List<Sheet> {
  amounts = writer.thresholds.flat_map(it => it.with_neighbors())
  var sheets = amounts.map(b2 => sheet_with(b2))
  if scope is :two_cells {
    for rival in writer.thresholds {
      sheets.append(amounts.map(b2 => sheet_with(b2, c2: rival.amount())))
    }
  }

  sheets
}

fn tiers(edit writer: Author, scope: Scope, depth: Int) -> Term {
  name = one_of(edit writer.rng, ["IF", "IF", "IF", "IFS", "SWITCH"])
  var parts = List<Term>()
  matches_amounts = name == "SWITCH" and writer.rng.chance(0.5)
  if name == "SWITCH" {
    parts.push(if matches_amounts { writer.cell_called("B2") } else { any_truth(edit writer) })
  }

  for _ in 0..if name == "IF" { 1 } else { 2 } {
    parts.push(
      if matches_amounts { writer.threshold() } else { amount_test(edit writer, scope, 2) }
    )
    parts.push(tier_result(edit writer, scope, depth))
  }

  if name != "IFS" { parts.push(tier_result(edit writer, scope, depth)) }
  writer.call(name, parts)
}

fn tier_result(edit writer: Author, scope: Scope, depth: Int) -> Term {
  if depth > 0 and writer.rng.chance(0.4) { return tiers(edit writer, scope, depth - 1) }
  if writer.has_settings and writer.rng.chance(0.3) {
    b2 = writer.cell_called("B2")
    takes_nearest = writer.rng.chance(0.7)
    return writer.lookup(b2, takes_nearest)
  }

  whole(writer.rng.below(100))
}

fn any_truth(edit writer: Author) -> Term {
  var term = truth(writer.rng.chance(0.7))
  if writer.rng.chance(0.3) { term.text.add("()") }
  term
}

fn amount_test(edit writer: Author, scope: Scope, nesting: Int) -> Term {
  if nesting > 0 and writer.rng.chance(0.1) {
    var sides = [bracketed(amount_test(edit writer, scope, nesting - 1)), any_truth(edit writer)]
    writer.rng.shuffle(edit sides)
    sign = one_of(edit writer.rng, ["=", "<>"])
    return built(:sign(sign), "", sides, sign, "")
  }

  if nesting > 0 and writer.rng.chance(0.35) {
    name = one_of(edit writer.rng, ["AND", "OR", "NOT"])
    var parts: List<Term> = [amount_test(edit writer, scope, nesting - 1)]
    if name != "NOT" { parts.push(amount_test(edit writer, scope, nesting - 1)) }
    return writer.call(name, parts)
  }

  (b2, c2, threshold) = (writer.cell_called("B2"), writer.cell_called("C2"), writer.threshold())
  match (scope, writer.rng.below(4)) {
    (:two_cells, 0) => writer.comparison(b2, c2)
    (:two_cells, 1) => writer.comparison(calculation(b2, "-", c2), threshold)
    else => writer.comparison(b2, threshold)
  }
}
