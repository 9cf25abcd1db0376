import random

import ../model/bridge { with_settings }
import ../model/cents { currency_signs, in_cents }
import ../model/figures { one_of }
import ./english { Speaker }
import ./glossary { Glossary, Note }
import ./limits { ways_to }
import ./number_line { number_lines }
import ./phrase { joined, text_of }
import ./tree { Tree }

fn with_rates() -> Glossary {
  var glossary = with_settings([("M1", "Staff"), ("M2", "$100,000"), ("M3", "$0.655")])
  glossary.notes["B2"] = Note { typed: "$1" }
  glossary.notes["P1:Q2"] = Note { table: "Staff\t$0.655\nVolunteer\t$0.14" }
  glossary.notes["R1:S2"] = Note { table: "$0.655\t1\n$2\t2" }
  glossary
}

fn first_way(formula: Str, glossary: Glossary) -> Text {
  tree = Tree(formula, settings: glossary.settings())
  text_of(joined(ways_to(Speaker { tree, glossary }, tree.branches[0])[0], "; "))
}

fn labels(formula: Str, glossary: Glossary) -> List<Text> {
  tree = Tree(formula, settings: glossary.settings())
  line = number_lines(tree)[0]
  line.thresholds.map(threshold => line.label(Speaker { tree, glossary }, threshold))
}

test "a threshold that's worked out is shown to the cent, and marked" {
  (threshold, shown) = each(
    ("M2/12", "$8,333.33"),
    ("100000/12", "$8,333.33"),
    ("-M2/6", "-$16,666.67"),
    ("M3*123", "$80.57"),
    ("M3-0.659", "$0.00"),
    ("33333.33*0.12", "$4,000.00"),
    ("MAX(M3,M2/12)", "$8,333.33"),
    ("3*VLOOKUP(M1,P1:Q2,2,0)", "$1.97"),
  )
  for formula in ["IF(B2>{threshold},1,2)", "IF({threshold}<B2,1,2)"] {
    expect first_way(formula, with_rates()) == "B2 is over {shown} (rounded)"
    expect labels(formula, with_rates()) == ["≈{shown}"]
  }
}

test "a threshold that someone typed, pasted or wrote keeps its digits" {
  threshold = each(
    "0.655",
    "(0.655)",
    "M3",
    "MIN(M3,M2/12)",
    `IF(M1="Staff",M3,0)`,
    "VLOOKUP(M1,P1:Q2,2,0)",
    "IFNA(VLOOKUP(M1,P1:Q2,2,0),0)",
  )
  expect first_way("IF(B2>{threshold},1,2)", with_rates()) == "B2 is over $0.655"
  expect labels("IF({threshold}<B2,1,2)", with_rates()) == ["$0.655"]
}

expect labels("IF(B2>65.5%,1,2)", with_rates()) == ["$0.655"]
expect labels("IF(65.5%<B2,1,2)", with_rates()) == ["65.5%"]
expect labels("IF(B2>-0.655,1,2)", with_rates()) == ["-$0.655"]
expect labels("VLOOKUP(B2,R1:S2,2)", with_rates()) == ["$0.655", "$2"]
expect labels("SWITCH(B2,0.655,1,1/3,2)", with_rates()) == ["≈$0.33", "$0.655"]
expect labels("IF(B2>1.31/2,1,IF(B2<M3,2,3))", with_rates()) == ["$0.655"]
expect labels("IF(B2>1.31/2,IF(C2<M3,2,3))", with_rates()) == ["≈$0.66"]

test "a threshold that isn't money isn't rounded" {
  (typed, shown) = each(("1", "0.333333333333333"), ("1%", "33.3333333333333%"))
  glossary = Glossary { notes: Map.of(["B2"], key => (Text(key), Note { typed })) }
  expect first_way("IF(B2>1/3,1,2)", glossary) == "B2 is over {shown}"
  expect labels("IF(B2>1/3,1,2)", glossary) == [shown]
}

test "thresholds that come to the same cent can be told apart" {
  formula = "IF(AND(B2>8333.33,B2<M2/12),1,IF(B2>8333.34,2,3))"
  expect first_way(formula, with_rates())
    == "B2 is over $8,333.33 and under $8,333.33 (rounded from $8,333.33333333333)"
  expect labels(formula, with_rates())
    == ["$8,333.33", "≈$8,333.33 ($8,333.33333333333)", "$8,333.34"]
  expect labels("IF(AND(B2>M2/12,B2<8333.34),1,2)", with_rates()) == ["≈$8,333.33", "$8,333.34"]
}

test "however they're shown, thresholds stay distinct, and a click lands exactly on each" (
  seed: u32,
) {
  var rng = random.new(seed)
  (sign, mills) = (one_of(edit rng, currency_signs), rng.below(2_000_001) - 1_000_000)
  steps = Set.of(List.filled_by(4, _ => rng.below(25))).keys().sorted()
  arms = steps.map(step => "B2=(M2+{step})/1000,{step}")
  var glossary = with_settings([("M2", "{sign}{mills}")])
  tree = Tree("IFS({arms.join(",")})", settings: glossary.settings())
  (line, shown) = (number_lines(tree)[0], labels(tree.source, glossary))
  expect Set.of(shown).size == steps.size

  for i, step in steps {
    mark = if (mills + step) % 10 == 0 { "" } else { "≈" }
    expect shown[i].cut(' ').0 == mark + in_cents(sign, mills + step, 3)
    typed = line.typed_for(Speaker { tree, glossary }, try line.amount_at(2 * i + 1))
    glossary.try_value("B2", typed)
    expect tree.trail(glossary.trial()) == [i]
  }
}
