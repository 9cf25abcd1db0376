import ../formula/settings { Settings }
import ../model/bridge { with_b2, with_settings }
import ./advice { advise }
import ./constants { constants }
import ./english { Speaker }
import ./findings { findings }
import ./glossary { Glossary }
import ./limits { ways_to }
import ./phrase { joined, text_of }
import ./tree { Tree }
import ./verdict { rounding_warnings, verdict }

const rates = "$0\t15%\n$25,000\t12%\n$100,000\t10%"

// The table is pasted for the range M2:N4 and for the name Rates.
fn with_table(formula: Str, pasted: Str = rates, glossary: Glossary = Glossary {}) -> Tree {
  tables = Map.of(["M2:N4", "RATES"], key => (Text(key), Text(pasted)))
  Tree(formula, settings: Settings { ..glossary.settings(), tables })
}

// What leads to each outcome.
fn limits(tree: Tree) -> List<Text> {
  glossary = Glossary {}
  tree.outcomes().map(id => {
    branch = tree.branches[id]
    if branch.standing is not :open {
      return if branch.is_shut_off() { "shut off" } else { "unreachable" }
    }

    ways_to(Speaker { tree, glossary }, branch).map(way => text_of(joined(way, "; "))).join(" | ")
  })
}

fn problems(tree: Tree) -> List<Text> {
  glossary = Glossary {}
  findings(tree)
    .map(it => "{advise(Speaker { tree, glossary }, it).title} [{it.settings.join(" ")}]")
}

fn result(formula: Str, b2: Str, pasted: Str = rates) -> Text {
  (tree, glossary) = (with_table(formula, pasted: pasted), with_b2(b2))
  found = verdict(Speaker { tree, glossary })
  "{found.result} {found.remark}"
}

test "a lookup has a branch for each row and one for no match, whatever it seeks" {
  (sought, said) = each(("B2", "B2"), ("B2-C2", "B2 minus C2"), ("MyMacro()", "MYMACRO()"))
  tree = with_table("VLOOKUP({sought},{each("$M$2:$N$4", "rates")},2)")
  expect limits(tree) == [
    "{said} is at least $0 and under $25,000",
    "{said} is at least $25,000 and under $100,000",
    "{said} is at least $100,000",
    "{said} is under $0, or not a number",
  ]
  expect problems(tree).is_empty()
}

test "two lookups of something that changes don't test the same value" {
  tree = with_table("IF(RAND()<0,1,VLOOKUP(RAND(),Rates,2))+VLOOKUP(RAND(),Rates,2)")
  expect tree.branches.all(branch => branch.standing is :open) and tree.catalog.subjects.size == 3
}

test "a row that's repeated is shut off, and isn't unreachable" {
  tree = with_table("VLOOKUP(C2,Rates,2,0)", pasted: "State\t1\nState\t2\n5\t3")
  expect limits(tree)
    == ["C2 is “State”", "shut off", "C2 is exactly 5", "C2 is under 5, or over 5"]
  expect problems(tree) == ["Outcome 2 is not reached with these settings [RATES]"]
}

test "rows are unreachable only behind comparisons that contradict each other" {
  expect limits(with_table("IF(B2>9,IF(B2<5,VLOOKUP(B2,Rates,2),1),2)"))[..4]
    .all(it => it == "unreachable")
  expect limits(with_table("VLOOKUP(30000,Rates,2)")) == ["shut off", "", "shut off", "shut off"]
  expect limits(with_table("IF(B2>VLOOKUP(5,Rates,2),1,IF(B2>1,2,3))"))[5] == "shut off"
}

test "a lookup of a setting is weighed as its value, and both are blamed" {
  glossary = with_settings([("M1", "30000"), ("M9", "1")])
  tree = with_table("IF(B2>VLOOKUP(M1,Rates,2),M9,IF(B2>13%,2,3))", glossary: glossary)
  expect limits(tree)[0] == "B2 is over 12%"
  expect problems(tree).last() == "Outcome 6 is not reached with these settings [RATES M1]"
}

test "a table's thresholds can be hidden, and amounts can slip past its first row" {
  expect problems(with_table("IF(B2<500,0,VLOOKUP(B2,Rates,2))"))
    == ["The threshold of $0 is hidden by an earlier test, with these settings [RATES]"]
  expect problems(with_table("IF(B2<=0,0,VLOOKUP(B2,Rates,2))")).is_empty()
  expect problems(with_table("IF(B2<=49,0,VLOOKUP(B2,Rates,2))", pasted: "50\t1"))
    == ["Outcome 3 gets what slips between two tests, with these settings [RATES]"]
}

test "no match is an error, which the usual guards catch" {
  lookup = "VLOOKUP(B2,M2:N4,2)"
  expect result(lookup, "-1") == "#N/A by outcome 4"
  expect result("{each("IFERROR", "IFNA")}({lookup},5%)", "-1") == "5% by outcome 4"
  for guard in ["ISNA", "ISERROR"] {
    expect result("IF({guard}({lookup}),0,1)", "-1") == "0 by outcomes 1, 5"
    expect result("IF({guard}({lookup}),0,1)", "1") == "1 by outcomes 2, 6"
  }

  expect result("IFNA({lookup},5%)", "#REF!") == "#REF! "
  expect result("ISNA({lookup})", "1", pasted: "0\t#DIV/0!") == "FALSE by outcome 1"
}

test "a worked-out amount that just misses a row is warned of, and a typed one isn't" {
  for (formula, b2, is_warned) in [
    ("VLOOKUP(B2-32500.20,Rates,2)", "33000.20", true),
    ("VLOOKUP(B2,Rates,2)", "499.9999999", false),
    ("VLOOKUP(B2,Rates,2)>1.00000001", "5", false),
  ] {
    (tree, glossary) = (with_table(formula, pasted: "0\t1\n500\t2"), with_b2(b2))
    expect rounding_warnings(Speaker { tree, glossary }).is_empty() != is_warned
  }
}

test "a table's figures aren't buried constants" {
  (tree, glossary) = (with_table("VLOOKUP(7,Rates,2)"), Glossary {})
  expect constants(Speaker { tree, glossary }).map(it => "{it.shown}: {it.jobs[0]}")
    == ["7: Given to VLOOKUP"]
}

test "a lookup inside LET doesn't use its table" {
  tree = with_table("LET(x,B2,VLOOKUP(x,Rates,2))")
  expect tree.branches.is_empty() and tree.lookups.map(it => it.refusal) == [some(:inside_let)]
}

test "a comparison that no row can pass is shut off by the table" {
  test =
    each("VLOOKUP(B2,Rates,2)>15%", "10%>VLOOKUP(B2,Rates,2)", "NOT(VLOOKUP(B2,Rates,2,0)<=15%)")
  expect problems(with_table("IF({test},1,2)", pasted: "{rates}\n$500,000\t#N/A"))
    == ["Outcome 1 is not reached with these settings [RATES]"]
  expect problems(with_table("IF(VLOOKUP(B2,Rates,2)>=15%,1,2)")).is_empty()
}
