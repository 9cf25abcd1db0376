import random

import ../formula/names { Extent }
import ../model/author { any_formula, comparison_signs }
import ../model/bridge { answered, place_of }
import ../model/figures { Figure, one_of }
import ../model/named { any_puzzle }
import ../model/sheet
import ../model/sketches { Sketch }
import ../model/spellings { fixed_tests }
import ../model/tiers { any_with_catch_all }
import ./findings { findings }
import ./glossary { Glossary }

// The answer is about the name Cost. Any other is left unanswered.
fn advice_on(formula: Str, cost: Extent = :one_cell) -> List<Advice> {
  (tree, glossary) = (Tree(formula, answers: answered(["Cost"], cost)), Glossary {})
  findings(tree).map(finding => advise(Speaker { tree, glossary }, finding))
}

fn titles(formula: Str) -> List<Text> { advice_on(formula).map(advice => advice.title) }

// The title, the reason and the quoted parts of the formula.
fn in_full(formula: Str) -> List<Text> {
  advice_on(formula).flat_map(it => [
    it.title,
    text_of(it.reason),
    it.spans.map(span => span.of(formula)).join(" "),
  ])
}

test "sound formulas have no findings" {
  expect titles("IF(A1>100,1,IF(A1>50,2,3))").is_empty()
  expect titles("IF(A1<50,1,IF(AND(A1>=50,A1<100),2,IF(A1>=100,3)))").is_empty()
  expect titles("IF(A1>=100,1,IF(A1>99,2,3))").is_empty()
  expect titles("IF(A1=2024,1,IF(A1=2025,2,3))").is_empty()
  expect titles("SWITCH(A1>5,TRUE,1,FALSE,2)").is_empty()
  expect titles("IF(A1<0,1,IF(A1=0,2,3))").is_empty()
  expect titles("IF(A1<=0,1,IF(A1>=1,2,3))").is_empty()
  expect titles("IF(A1<=9,1,IF(A1>=10,2,3))").is_empty()
}

test "an unreachable branch is blamed on just the tests that contradict each other" {
  expect in_full("IF(A1>50,1,IF(B1=1,2,IF(A1>100,IF(C1,3,4),5)))") == [
    "Outcomes 3 to 4 can never be reached",
    "By the time the formula gets here, A1 is at most 50. So it's impossible that A1 is over 100.",
    "A1>50 A1>100",
  ]
  expect in_full("IF(AND(A1>9,A1<5),1,2)")[1]
    == "It's impossible that A1 is over 9 and A1 is under 5."
  expect titles("IF(A1>50,IF(A1>9,1,2),3)") == ["Outcome 2 can never be reached"]
}

test "a choice inside a test that never passes is judged by itself" {
  expect titles("IF(A1>5,0,IF(AND(A1>9,IF(B1>1,1,0)=1),IF(C1,1,2),3))")
    == ["Outcomes 4 to 5 can never be reached"]
  expect titles("IF(A1>5,0,IF(AND(A1>9,IF(A1>7,1,0)=1),4,3))")
    == ["Outcome 2 can never be reached", "Outcome 3 can never be reached"]
}

test "a threshold can be hidden while its branch is still reached" {
  expect in_full("IF(A1>50,1,IF(OR(100<A1,B1=1),2,3))") == [
    "The threshold of 100 is hidden by an earlier test",
    "By the time the formula gets here, A1 is at most 50. So it's never true that 100 is under A1.",
    "A1>50 100<A1",
  ]
  expect titles("IF(A1<50,1,IF(AND(A1>=40,A1<90),2,3))")
    == ["The threshold of 40 is hidden by an earlier test"]
  expect titles("IF(AND(B1=1,A1>50),1,IF(AND(B1=1,A1<90),2,3))")
    == ["The threshold of 90 is hidden by an earlier test"]
  expect titles("IF(AND(A1>5,A1>9),1,2)")
    == ["The threshold of 5 is hidden by the rest of its test"]
}

test "the same problems are found however a test is worded" {
  earlier = "Cost{each(comparison_signs)}{each(5, 9)}"
  (sign, opposite) =
    each(("<", ">="), ("<=", ">"), ("=", "<>"), ("<>", "="), (">=", "<"), (">", "<="))
  (plainly, reversed) = ("Cost{sign}5", "Cost{opposite}5")
  for frame in ["IF({earlier},1,IF(OR(_,B1),2,3))", "IF({earlier},1,IF(AND(_,B1),2,3))"] {
    for reworded in ["NOT({reversed})", "({reversed})=FALSE", "TRUE=({plainly})"] {
      expect titles(frame.replace("_", reworded)) == titles(frame.replace("_", plainly))
    }

    wrapped = frame.replace("1,IF(", "1,IF(AND(").replace("B1)", "B1))")
    expect titles(wrapped.replace("_", plainly)) == titles(frame.replace("_", plainly))
  }
}

test "amounts that slip between two tests are found" {
  expect in_full("IF(A1<500,1,IF(A1>500,2,0))") == [
    "Outcome 3 gets what slips between two tests",
    "Neither test covers the case where A1 is exactly 500, so that ends up here.",
    "A1<500 A1>500",
  ]
  expect in_full("IF(A1<=499,1,IF(A1>=500,2,0))")[1].contains("A1 is over 499 and under 500")
}

test "an amount slips just when both tests leave it out, and take in some close by on either side" {
  (first, second) = (each(comparison_signs), each(comparison_signs))
  (a, b) = each((499.0, 500.0), (500.0, 499.0), (500.0, 500.0))
  covered = [-1.0, -0.5, 0.0, 0.5, 1.0].map(step => {
    amount = sheet.Held.number((a + b) / 2.0 + step)
    sheet.compares(amount, first, :number(a)) or sheet.compares(amount, second, :number(b))
  })

  is_on_purpose = first == "<>" or second == "<>" or (first == "=" and second == "=")
  slips = covered[..2].has(true) and not covered[2] and covered[3..].has(true) and not is_on_purpose
  found = titles("IF(A1{first}{a},1,IF(A1{second}{b},2,3))").filter(it => it.contains("slips"))
  expect found.join("") == if slips { "Outcome 3 gets what slips between two tests" } else { "" }
}

// The limit is worked out in whole numbers, which count the thresholds' last place.
test "a gap is listed just when it's at most 1, and at most a fiftieth of its top" (seed: u32) {
  set_time_limit(120s)
  var rng = random.new(seed)
  places = rng.below(5)
  top = one_of(edit rng, [1, 1, -1]) * one_of(edit rng, [1, 50])
    * (1 + rng.below(10.pow(rng.below(8))))
  limit = min(10.pow(places), top.abs() / 50)
  for width in [1, limit - 1, limit, limit + 1].filter(it => it > 0) {
    low = Figure { digits: top - width, places }.spelled(edit rng, :commas)
    high = Figure { digits: top, places }.spelled(edit rng, :commas)
    for (under, over) in [("<", ">"), ("<", ">="), ("<=", ">"), ("<=", ">=")] {
      (below, above) = ("A1{under}{low}", "A1{over}{high}")
      formula = one_of(edit rng, [
        "IF({below},1,IF({above},2,3))",
        "IFS({above},1,{below},2,TRUE,3)",
        "IF(AND(A1>-1E12,{below}),1,IF(AND({high}{over.replace(">", "<")}A1,A1<1E12),2,3))",
      ])
      expect titles(formula).join("")
        == if width <= limit { "Outcome 3 gets what slips between two tests" } else { "" }
    }
  }
}

expect titles("IFS(A1>5,1,TRUE(),2)").is_empty()

test "just the outcomes that nothing reaches are unreachable, wherever a catch-all is" (seed: u32) {
  set_time_limit(120s)
  (formula, sheets, catch_all_end) = any_with_catch_all(seed)
  (tree, advice) = (Tree(formula.text), advice_on(formula.text))
  reached = sheets.flat_map(cells => sheet.answer(formula, cells).picked)
  expect not wording(advice).contains("never written")
  for branch in tree.branches {
    expect branch.is_unreachable() != reached.has(place_of(branch))
    is_blamed =
      advice.any(it => it.branch == branch.id and text_of(it.reason).contains("catch-all"))
    expect is_blamed == (branch.result.span.start > catch_all_end)
  }
}

test "a test is a catch-all just when it always passes" {
  (written, answer) = each(fixed_tests)
  expect titles("IFS(A1>5,1,{written},2,A1<3,3)")
    == [if answer { "Outcome 3 can never be reached" } else { "Outcome 4 was never written" }]

  // To SWITCH, a number isn't TRUE.
  expect titles("SWITCH(TRUE,A1>5,1,{written},2)").is_empty()
    == (answer and written.to_int() is none)
}

expect titles("SWITCH(A1,TRUE,1)") == ["Outcome 2 was never written"]

expect titles("IFS(OR(Fee>5),1,OR(Fee<=5),2,TRUE,3,B2,4)")
  == ["Outcome 3 would be unreachable if Fee is one cell", "Outcome 4 can never be reached"]

expect titles("IFS(A1>5,1)") == ["Outcome 2 was never written"]
expect titles(`IF(A1>"5000",1,2)`) == ["A threshold is in quotation marks"]

test "any formula has a serious finding just when it has an unreachable branch" (sketch: Sketch) {
  formula = sketch.formula()
  expect advice_on(formula).any(it => it.is_serious)
    == Tree(formula).branches.any(it => it.is_unreachable())
}

// The numbers of the outcomes that the titles say can never be reached.
fn condemned(formula: Str) -> List<Int> {
  var numbers = List<Int>()
  for title in titles(formula).filter(it => it.ends_with("can never be reached")) {
    for stretch in title.replace(" to ", "-").replace(",", "").words() {
      (first, last) = stretch.cut('-')
      from = first.to_int() else continue
      for number in from..=(last?.to_int() else from) { numbers.push(number) }
    }
  }

  numbers
}

test "no problem condemns an outcome that the plain spreadsheet reaches" (seed: u32) {
  set_time_limit(120s)
  (formula, sheets) = any_formula(seed)
  (tree, numbers) = (Tree(formula.text), condemned(formula.text))
  picked = sheets.flat_map(cells => sheet.answer(formula, cells).picked)
  for branch in tree.branches {
    if branch.outcome is some(number) and numbers.has(number) {
      expect branch.is_unreachable() and not picked.has(place_of(branch))
    }
  }

  expect numbers.is_empty() == not tree.branches.any(branch => branch.is_unreachable())
}

// An IFS in which no cell is tested twice.
fn checklist(function: Str, width: Int, height: Int) -> Text {
  tests = List.filled_by(height, row => List.filled_by(width, i => "A{row * width + i + 1}>5"))
  "IFS({tests.map(it => "{function}({it.join(",")}),1").join(",")},TRUE,0)"
}

test "a long checklist of different cells doesn't hang the page" {
  expect titles(checklist("AND", 8, 120)).is_empty()
}

test "a checklist of any shape is weighed in time" {
  set_time_limit(120s)
  width = each(2, 4, 8, 9, 30)
  expect titles(checklist(each("AND", "OR"), width, min(960 / width, 120))).is_empty()
}

test "a threshold isn't called never true while that depends on an answer" {
  expect in_full("IF(Fee>50,1,IF(OR(Fee>100,Hours=1),2,3))") == [
    "The threshold of 100 would be hidden by an earlier test if Fee is one cell",
    "By the time the formula gets here, Fee is at most 50. So if Fee is one cell, it would never be true that Fee is over 100.",
    "Fee>50 Fee>100",
  ]
  expect titles("IF(B2>50,1,IF(OR(B2>100,Hours=1),2,3))")
    == ["The threshold of 100 is hidden by an earlier test"]
}

test "a doubt names just the names that it depends on" {
  expect in_full("IF(AND(Fee>9,Hours>1,Fee<5),1,2)")[0]
    == "Outcome 1 would be unreachable if Fee is one cell"
  expect titles("IF(OR(Fee>Cap),IF(OR(Fee<Cap),1,2),3)")
    == ["Outcome 1 would be unreachable if Fee and Cap are one cell each"]
}

test "a certain contradiction is reported even inside a branch that's in doubt" {
  formula = "IF(OR(Fee>5),IF(OR(Fee<3),IF(B2>5,IF(B2<3,1,2),3),4),5)"
  expect titles(formula)
    == ["Outcomes 1 to 3 would be unreachable if Fee is one cell", "Outcome 1 can never be reached"]
  expect in_full(formula)[5] == "B2>5 B2<3"
}

fn wording(advice: [Advice]) -> Text {
  advice.map(it => "{it.title}. {text_of(it.reason)}").join("\n")
}

test "a name is explained as B2 or B2:B9 is once it's answered for, and no more surely before" (
  seed: u32,
) {
  set_time_limit(120s)
  formula = any_puzzle(seed).text().replace("Costs", "Cost")
  for (extent, cells) in [(Extent.one_cell, "B2"), (Extent.several, "B2:B9")] {
    expect wording(advice_on(formula, cost: extent)).replace("Cost", cells)
      == wording(advice_on(formula.replace("Cost", cells)))
  }

  of_ranges = titles(formula.replace("Cost", "B2:B9").replace("Hours", "D2:D9"))
  for advice in advice_on(formula, cost: :unanswered) {
    expect advice.title.contains(" would be ") or of_ranges.has(advice.title)
  }
}

test "a long list inside a branch that depends on many names is weighed in time" {
  set_time_limit(120s)
  any_high = "OR({List.filled_by(60, i => "Fee_{i}>1").join(",")})"
  codes = List.filled_by(100, i => "B2={i},{i}").join(",")
  found = titles("IF({any_high},1,IF({any_high},IFS({codes},TRUE,0),2))")
  expect found.size == 1
    and found[0].starts_with("Outcomes 2 to 102 would be unreachable if Fee_0,")
}
