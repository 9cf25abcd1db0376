import ../model/bridge { place_of, with_b2 }
import ../model/reader { amount_shown, typings }
import ../model/sheet { Sheet, answer }
import ../model/tiers { any_tiers, sheet_with }

test "trying an outcome types an amount that leads there, whenever there's one" (seed: u32) {
  (formula, sheets) = any_tiers(seed, :one_cell)
  (tree, glossary) = (Tree(formula.text), with_b2(typings[Int(seed) % typings.size]))
  reached = sheets.flat_map(cells => answer(formula, cells).picked)
  for branch in tree.branches {
    found = values_leading_to(Speaker { tree, glossary }, branch)
    expect (found is not none) == reached.has(place_of(branch))
    if found is some(values) {
      typed = values.note("B2").typed
      cells = if typed.is_empty() { Sheet() } else { sheet_with(amount_shown(typed)) }
      expect answer(formula, cells).picked.has(place_of(branch))
    }
  }
}

test "trying an outcome that stands by for a lookup makes the lookup fail" {
  (tree, glossary) = (Tree("IFERROR(VLOOKUP(C2,F:G,2),IF(B2>5,1,2))"), Glossary {})
  found = values_leading_to(Speaker { tree, glossary }, tree.branches[0])
  expect found?.note("VLOOKUP(C2,F:G,2)").typed == "#N/A"
}
