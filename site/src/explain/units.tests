import random

import ../formula/parser { parse }
import ../model/cents { currency_signs }
import ../model/figures { one_of }
import ../model/mixed { Mixer }
import ./answers { verdict_on }
import ./english { Speaker }
import ./glossary { Note }
import ./limits { ways_to }
import ./number_line { number_lines }
import ./phrase { text_of }
import ./tree { Tree }

fn glossary_for(mixer: Mixer, are_settings: Bool) -> Glossary {
  var glossary = Glossary {}
  for key, typed in mixer.cells {
    glossary.notes[key] = Note { typed, is_setting: are_settings }
  }

  for key, pasted in mixer.tables { glossary.notes[key] = Note { table: pasted } }

  glossary
}

test "a figure that's passed on keeps its unit, whatever else could have been" (seed: u32) {
  set_time_limit(120s)
  var mixer = Mixer { rng: random.new(seed) }
  figure = mixer.any_figure()
  formula = mixer.giving(figure, mixer.rng.below(4))
  expect verdict_on(formula, glossary_for(mixer, false)).result == figure
}

test "a threshold keeps its unit, whatever else its cell is compared with" (seed: u32) {
  set_time_limit(120s)
  var mixer = Mixer { rng: random.new(seed) }
  figure = mixer.any_figure()
  threshold = mixer.giving(figure, mixer.rng.below(3))

  // A plain number takes the unit of its cell's other thresholds.
  other = mixer.cell_with(if figure is "0.625" | "40" { "-1" } else { "-¥1" })
  glossary = glossary_for(mixer, true)
  tree = Tree("IF(C2,Z1*IF(Z1>{other},1,2),IF(Z1={threshold},3,4))", settings: glossary.settings())
  speaker = Speaker { tree, glossary }
  expect text_of(ways_to(speaker, tree.branches[3])[0][1]) == "Z1 is exactly {figure}"

  line = try number_lines(tree).first_where(it => it.title(speaker) == "Z1")
  expect line.label(speaker, line.thresholds[1]) == figure
  expect line.typed_for(speaker, line.thresholds[1]) == figure
}

test "a table's cell is quoted in its own unit" (seed: u32) {
  var mixer = Mixer { rng: random.new(seed) }
  rows = List.filled_by(3, _ => [mixer.any_figure(), mixer.any_figure()])
  mixer.tables["RATES"] = rows.map(row => row.join("\t")).join("\n")
  sought = mixer.any_figure()
  formula = "VLOOKUP({mixer.cell_with(sought)},Rates,2,0)"
  glossary = glossary_for(mixer, false)
  tree = Tree(formula, settings: glossary.settings())
  for i, row in rows {
    expect text_of(Speaker { tree, glossary }.branch(tree.branches[i], true))
      == "If A1 is {row[0]}, use {row[1]}, from row {i + 1} of Rates."
  }
}

test "scaling a figure by ratios keeps it money or plain, in any order and grouping" (seed: u32) {
  var mixer = Mixer { rng: random.new(seed) }
  sign = one_of(edit mixer.rng, currency_signs + [Text("")])
  var factors: List<(Text, Bool)> = [(mixer.cell_with("{sign}12"), true)]
  for _ in 0..1 + mixer.rng.below(3) {
    typed = mixer.any_figure()
    factors.append([(mixer.cell_with(typed), true), (mixer.cell_with(typed), false)])
  }

  formula = mixer.product(factors)
  expect verdict_on("ROUND(ABS({formula}),2)", glossary_for(mixer, false)).result == "{sign}12"
}

test "no order or grouping changes a product's unit, whatever it mixes" (seed: u32) {
  var mixer = Mixer { rng: random.new(seed) }, factors = List<(Text, Bool)>()
  for _ in 0..2 + mixer.rng.below(4) {
    typed = mixer.any_figure()
    factors.push((mixer.cell_with(typed), mixer.rng.chance(0.6)))
  }

  glossary = glossary_for(mixer, false)
  units = List.filled_by(6, _ => unit_of(glossary, parse(mixer.product(factors))))
  expect units.all(unit => unit == units[0])
}

// A1 is £100, A2 is $5, A3 is 3, A4 is a date and A5 is empty.
fn with_some_figures(formula: Str) -> Text {
  var mixer = Mixer { rng: random.new(0) }
  for typed in ["£100", "$5", "3", "2025-06-30", ""] { _ = mixer.cell_with(typed) }

  verdict_on(formula, glossary_for(mixer, false)).result
}

test "an outcome with no unit of its own takes that of the others, and changes no figure's own" {
  (formula, result) = each(
    ("IF(A5,A1,500)", "£500"),
    ("IF(A5,A1,-5*2)", "-£10"),
    ("IF(A5,A1,IF(A3,500,A2))", "£500"),
    ("IF(A5,A1,A5)", "£0"),
    ("IFERROR(A1/0,0)", "£0"),
    ("IF(A5,A1,500)*A3", "£1,500"),
    ("IF(A5,A1,500)+A3", "£503"),
    ("IF(A5,A1,0)*A3", "£0"),
    ("IF(A5,A1,0)+500", "£500"),
    ("MAX(A1,500)", "£500"),
    ("MIN(A1,A3)", "£3"),
    ("MIN(A1,A2)", "$5"),
    ("MAX(A2,A1)", "£100"),
    ("MAX(IF(A5,A1,1),IF(A5,A2,2))", "$2"),
    ("MIN(IF(A5,A1,1),IF(A5,A2,2))", "£1"),
    ("IF(A5,A1,500)+A2", "$505"),
    ("IF(A5,A1,1)*A2", "$5"),
    ("A2/IF(A5,A1,1)", "$5"),
    ("IF(A5,A1,5%)", "5%"),
    ("IF(A5,A1,A3*2)", "6"),
    ("A4-IF(A5,A5,A3)", "2025-06-27"),
  )
  expect with_some_figures(formula) == result
}

fn unit_in(formula: Str) -> Unit {
  var glossary = Glossary {}
  glossary.notes["A1"] = Note { typed: "$5" }
  glossary.notes["B1"] = Note { typed: "2025-01-31" }
  glossary.notes["D1"] = Note { typed: "30" }
  unit_of(glossary, parse(formula))
}

expect unit_in(each("ROUND(10%*A1,2)", "MIN(9,A1/2)", "IF(B1>0,1,A1)")) == :money("$")
expect unit_in(each("A1/A1", "B1-B1", "IF(A1,1,2)", "SWITCH(A1,1,2)", "C1*10%")) == :plain
expect unit_in(each("ROUND(A1*A1,2)/A1", "(A1*A1+A1*A1)/A1", "IF(D1,A1*A1)/A1")) == :money("$")
expect unit_in(each("A1*(1-500/A1)", "A1*MIN(1,500/A1)", "A1*IF(D1,500/A1,1)")) == :money("$")
expect unit_in("B1+30") == :date

test "the time between two dates isn't a date, whether or not they've been typed yet" {
  dates = [
    "B1", "C1", "TODAY()", "DATE(2024,7,1)", "(B1+30)", "(C1+30)", "MAX(B1,C1)", "EDATE(B1,1)",
  ]
  expect unit_in("{each(dates)}-{each(dates)}") == :plain
}

expect unit_in(each("B1-30", "B1-2*7", "B1-D1")) == :date
