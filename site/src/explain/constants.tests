import random

import ../model/figures { any_figure }
import ./glossary { Glossary, Note }
import ./tree { Tree }

fn buried(formula: Str) -> List<Text> {
  tree = Tree(formula)
  var glossary = Glossary {}
  glossary.notes["A1"] = Note { name: "Cost", typed: "$1" }
  constants(Speaker { tree, glossary })
    .map(it => "{it.shown} ×{it.spans.size}: {it.jobs.join(", ")}")
}

expect buried("IF(A1>500,MIN(A1*0.1,500),IF(500=A1,10%*A1,-25))") == [
  "-$25 ×1: Fixed result",
  "10% ×2: Rate on Cost",
  "$500 ×3: Threshold for Cost, Cap on 10% of Cost",
]

expect buried("B1>DATE(2024,7,1)+90")
  == ["90 ×1: Added to 2024-07-01", "2024-07-01 ×1: Added to 90"]

expect buried("SWITCH(B1,1,5,7)/12")
  == ["1 ×1: Matched with B1", "5 ×1: Fixed result", "7 ×1: Fixed result", "12 ×1: Divides Part A"]

expect buried(`IF(A1>0,ROUND(A1*(1+VLOOKUP("25",C:D,2,0)),2),0)`).is_empty()

test "money keeps the digits that were written, and is otherwise shown to the cent" {
  expect buried("A1+0.655") == ["$0.655 ×1: Added to Cost"]
  expect buried("A1>-0.655") == ["-$0.655 ×1: Threshold for Cost"]
  expect buried(`SUMIF(B:B,">$0.655")`) == ["$0.655 ×1: Given to SUMIF"]
  expect buried("A1>-(100/3)") == ["-$33.33 (rounded) ×1: Threshold for Cost"]
  expect buried("AND(A1>-(1/8),A1<-0.125)") == ["-$0.125 ×2: Threshold for Cost"]
}

test "a number is found in a list, in a quoted condition, or as the whole formula" {
  expect buried(`LOOKUP(A1,{0,25000},{15%,0.12})`)
    == ["0.12 ×1: In a list", "15% ×1: In a list", "25,000 ×1: In a list"]
  expect buried(`SUMIF(B:B,">=25000")`) == ["25,000 ×1: Given to SUMIF"]
  expect buried("=15%") == ["15% ×1: Fixed result"]
  expect buried(`IF(A1,"<5")`).is_empty()
}

test "any figure is listed, and pointed at, wherever it's typed" (seed: u32) {
  var rng = random.new(seed)
  figure = any_figure(edit rng)
  (amount, written) = (figure.amount(), figure.spelled(edit rng, :commas))
  if amount == 0.0 or amount.abs() == 1.0 { return }

  var places: List<Text> = [
    "_", "A1*_", "_<A1", "IF(A1,_)", "IFERROR(A1,_)", "MyMacro(A1,_)", `SUM({A1;_})`,
    `LOOKUP(A1,{0,_},C:C)`, `COUNTIF(C:C,">"&_)`,
  ]
  if not written.starts_with("DATE") {
    places.append([`COUNTIF(C:C,"<>_")`, `SUMIFS(B:B,C:C,"<_")`, `AVERAGEIF(C:C,"=_")`])
  }

  for place in places {
    (tree, glossary) = (Tree(place.replace("_", written)), Glossary {})
    found = constants(Speaker { tree, glossary })
    expect found.map(it => it.amount) == [amount]
    expect found[0].spans.map(span => span.of(tree.source).contains(written)) == [true]
  }
}
