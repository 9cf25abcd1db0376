test "once the example is gone, no change of formula loses a note" (
  formulas: List<Text>,
  added: Note,
) {
  var work = example()
  work.set_formula("=B7+C7")
  work.glossary = example().glossary
  work.glossary.notes["C7"] = added
  entered = copy work.glossary
  for formula in formulas { work.set_formula(formula) }

  expect work.glossary == entered
}
