import ../model/bridge { with_b2, with_settings }
import ./answers { limits, problems, tree_for, verdict_on }
import ./constants { constants }
import ./english { Speaker }
import ./glossary { Glossary, Note }
import ./verdict { Verdict, rounding_warnings }

const rates = "$0\t15%\n$25,000\t12%\n$100,000\t10%"

// The table is pasted for the range M2:N4 and for the name Rates.
fn with_table(pasted: Str = rates, take given: Glossary = Glossary {}) -> Glossary {
  for key in ["M2:N4", "RATES"] { given.notes[key] = Note { table: pasted } }

  given
}

test "a lookup has a branch for each row and one for no match, whatever it seeks" {
  (sought, said) = each(("B2", "B2"), ("B2-C2", "B2 minus C2"), ("MyMacro()", "MYMACRO()"))
  formula = "VLOOKUP({sought},{each("$M$2:$N$4", "rates")},2)"
  expect limits(formula, glossary: with_table()) == [
    "{said} is at least $0 and under $25,000",
    "{said} is at least $25,000 and under $100,000",
    "{said} is at least $100,000",
    "{said} is under $0, or not a number",
  ]
  expect problems(formula, with_table()).is_empty()
}

test "two lookups of something that changes don't test the same value" {
  tree = tree_for("IF(RAND()<0,1,VLOOKUP(RAND(),Rates,2))+VLOOKUP(RAND(),Rates,2)", with_table())
  expect tree.branches.all(branch => branch.standing is :open) and tree.catalog.subjects.size == 3
}

test "a row that's repeated is shut off, and isn't unreachable" {
  (formula, glossary) = ("VLOOKUP(C2,Rates,2,0)", with_table(pasted: "State\t1\nState\t2\n5\t3"))
  expect limits(formula, glossary: glossary)
    == ["C2 is “State”", "shut off", "C2 is exactly 5", "C2 is under 5, or over 5"]
  expect problems(formula, glossary) == ["Outcome 2 is not reached with these settings [RATES]"]
}

test "rows are unreachable only behind comparisons that contradict each other" {
  expect limits("IF(B2>9,IF(B2<5,VLOOKUP(B2,Rates,2),1),2)", glossary: with_table())[..4]
    .all(it => it == "unreachable")
  expect limits("VLOOKUP(30000,Rates,2)", glossary: with_table())
    == ["shut off", "", "shut off", "shut off"]
  expect limits("IF(B2>VLOOKUP(5,Rates,2),1,IF(B2>1,2,3))", glossary: with_table())[5] == "shut off"
}

test "a lookup of a setting is weighed as its value, and both are blamed" {
  glossary = with_table(given: with_settings([("M1", "30000"), ("M9", "1")]))
  formula = "IF(B2>VLOOKUP(M1,Rates,2),M9,IF(B2>13%,2,3))"
  expect limits(formula, glossary: glossary)[0] == "B2 is over 12%"
  expect problems(formula, glossary).last()
    == "Outcome 6 is not reached with these settings [RATES M1]"
}

test "a table's thresholds can be hidden, and amounts can slip past its first row" {
  expect problems("IF(B2<500,0,VLOOKUP(B2,Rates,2))", with_table())
    == ["The threshold of $0 is hidden by an earlier test, with these settings [RATES]"]
  expect problems("IF(B2<=0,0,VLOOKUP(B2,Rates,2))", with_table()).is_empty()
  expect problems("IF(B2<=49,0,VLOOKUP(B2,Rates,2))", with_table(pasted: "50\t1"))
    == ["Outcome 3 gets what slips between two tests, with these settings [RATES]"]
}

test "no match is an error, which the usual guards catch" {
  lookup = "VLOOKUP(B2,M2:N4,2)"
  for (formula, b2, result, remark) in [
    ("{lookup}", "-1", "#N/A", "by outcome 4"),
    ("IFERROR({lookup},5%)", "-1", "5%", "by outcome 4"),
    ("IFNA({lookup},5%)", "-1", "5%", "by outcome 4"),
    ("IF(ISNA({lookup}),0,1)", "-1", "0", "by outcomes 1, 5"),
    ("IF(ISERROR({lookup}),0,1)", "-1", "0", "by outcomes 1, 5"),
    ("IF(ISNA({lookup}),0,1)", "1", "1", "by outcomes 2, 6"),
    ("IF(ISERROR({lookup}),0,1)", "1", "1", "by outcomes 2, 6"),
    ("IFNA({lookup},5%)", "#REF!", "#REF!", ""),
  ] {
    expect verdict_on(formula, with_table(given: with_b2(b2))) == Verdict { result, remark }
  }

  expect verdict_on("ISNA({lookup})", with_table(pasted: "0\t#DIV/0!", given: with_b2("1")))
    == Verdict { result: "FALSE", remark: "by outcome 1" }
}

test "a worked-out amount that just misses a row is warned of, and a typed one isn't" {
  for (formula, b2, is_warned) in [
    ("VLOOKUP(B2-32500.20,Rates,2)", "33000.20", true),
    ("VLOOKUP(B2,Rates,2)", "499.9999999", false),
    ("VLOOKUP(B2,Rates,2)>1.00000001", "5", false),
  ] {
    glossary = with_table(pasted: "0\t1\n500\t2", given: with_b2(b2))
    tree = tree_for(formula, glossary)
    expect rounding_warnings(Speaker { tree, glossary }).is_empty() != is_warned
  }
}

test "a table's figures aren't buried constants" {
  glossary = with_table()
  tree = tree_for("VLOOKUP(7,Rates,2)", glossary)
  expect constants(Speaker { tree, glossary }).map(it => "{it.shown}: {it.jobs[0]}")
    == ["7: Given to VLOOKUP"]
}

test "a lookup inside LET doesn't use its table" {
  tree = tree_for("LET(x,B2,VLOOKUP(x,Rates,2))", with_table())
  expect tree.branches.is_empty() and tree.lookups.map(it => it.refusal) == [some(:inside_let)]
}

test "a comparison that no row can pass is shut off by the table" {
  test =
    each("VLOOKUP(B2,Rates,2)>15%", "10%>VLOOKUP(B2,Rates,2)", "NOT(VLOOKUP(B2,Rates,2,0)<=15%)")
  expect problems("IF({test},1,2)", with_table(pasted: "{rates}\n$500,000\t#N/A"))
    == ["Outcome 1 is not reached with these settings [RATES]"]
  expect problems("IF(VLOOKUP(B2,Rates,2)>=15%,1,2)", with_table()).is_empty()
}
