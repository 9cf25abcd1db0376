import ../model/bridge { place_of, with_b2 }
import ../model/reader { amount_shown, typings }
import ../model/sheet { Sheet, answer }
import ../model/tiers { any_tiers, sheet_with }
import ./glossary { Note }

test "trying an outcome types an amount that leads there, whenever there's one" (seed: u32) {
  (formula, sheets) = any_tiers(seed, :one_cell)
  (tree, glossary) = (Tree(formula.text), with_b2(typings[Int(seed) % typings.size]))
  reached = sheets.flat_map(cells => answer(formula, cells).picked)
  for branch in tree.branches {
    found = values_leading_to(Speaker { tree, glossary }, branch)
    expect (found is not none) == reached.has(place_of(branch))
    if found is some(values) {
      typed = values.note("B2").typed
      cells = if typed.is_empty() { Sheet() } else { sheet_with(amount_shown(typed)) }
      expect answer(formula, cells).picked.has(place_of(branch))
    }
  }
}

test "trying an outcome that stands by for a lookup makes the lookup fail" {
  (tree, glossary) = (Tree("IFERROR(VLOOKUP(C2,F:G,2),IF(B2>5,1,2))"), Glossary {})
  found = values_leading_to(Speaker { tree, glossary }, tree.branches[0])
  expect found?.note("VLOOKUP(C2,F:G,2)").typed == "#N/A"
}

test "every outcome around a lookup can be tried, without an answer being typed for the lookup" {
  formula = each(
    "VLOOKUP(B2,M:N,2)",
    "VLOOKUP(B2,M:N,2,0)",
    "IF(VLOOKUP(B2,M:N,2)<11%,1,IF(B2>30000,2,3))",
    "IF(ISNA(VLOOKUP(B2,M:N,2,0)),1,2)",
    "IFERROR(VLOOKUP(B2,M:N,2),IF(B2<-5,1,2))",
  )
  var glossary = with_b2("$7")
  glossary.notes["M:N"] = Note { table: "0\t15%\n25000\t12%\n100000\t10%" }
  tree = Tree(formula, settings: glossary.settings())
  for branch in tree.branches {
    found = values_leading_to(Speaker { tree, glossary }, branch) else panic("it can be reached")
    expect tree.trail(found.trial()).has(branch.id)
    expect found.notes.keys() == ["B2", "M:N"] and found.settings() == glossary.settings()
  }
}
