import ../model/bridge { with_b2 }
import ../model/reader { is_so, typings }
import ../model/sheet
import ../model/spellings { fixed_tests }
import ../model/tiers { any_amount_test }
import ./glossary { Note }

fn say(formula: Str) -> Text {
  var glossary = Glossary {}
  glossary.notes["B2"] = Note { name: " Net_cost ", typed: "$1" }
  glossary.notes["SUM(D1:D9)"] = Note { name: "Payroll" }
  tree = Tree(formula)
  text_of(Speaker { tree, glossary }.value(tree.formula))
}

expect say("ROUND($B$2*0.15,2)") == "15% of Net_cost, rounded to 2 places"
expect say("MIN(B2-25000,0)*3") == "(the smaller of (Net_cost minus $25,000) and $0) times 3"
expect say(each("MAX(B2-500,0)", "MAX(0,B2-500)")) == "any part of Net_cost over $500"
expect say("MAX(B2-500,1)") == "the larger of (Net_cost minus $500) and $1"
expect say("SUM(D1:D9)+SUM(E1:E9)") == "Payroll plus (the total of E1:E9)"
expect say("B2*IF(C2,1,2)+IF(D2,1,2)") == "(Net_cost times Part A) plus Part B"
expect say(`IFERROR(EDATE(C2,-1),"")`) == "EDATE(C2, -1), or blank if that's an error"
expect say("VLOOKUP(C2,F:G,2,0)") == "column 2 of F:G, in the row for C2"
expect say("VLOOKUP(C2,F:G,2,FALSE())") == "column 2 of F:G, in the row for C2"
expect say("VLOOKUP(C2,F:G,2,E1)") == "VLOOKUP(C2, F:G, 2, E1)"
expect say("VLOOKUP(C2,F:G,2)") == "column 2 of F:G, in the last row that isn't past C2"

test "brackets keep different calculations from reading alike" {
  expect say("A1-A2-A3") == "A1 minus A2 minus A3"
  expect say("A1-(A2-A3)") == "A1 minus (A2 minus A3)"
  expect say("(A1+A2)*5%") == "5% of (A1 plus A2)"
  expect say("5%*A1+A2") == "(5% of A1) plus A2"
  expect say("-(A1+A2)") == "-(A1 plus A2)"
}

test "a comparison says which side its threshold is on" {
  expect say("AND(B2>1,B2>=2,B2<3,B2<=4)")
    == "whether Net_cost is over $1 and Net_cost is at least $2 and Net_cost is under $3 and Net_cost is at most $4"
  expect say("C2>=DATE(2024,10,1)") == "whether C2 is on or after 2024-10-01"
}

test "a number of days isn't shown as a date" {
  expect say("C2-DATE(2024,10,1)>90") == "whether C2 minus 2024-10-01 is over 90"
  expect say("C2-DATE(2024,10,1)>-90") == "whether C2 minus 2024-10-01 is over -90"
}

test "NOT is carried inside" {
  expect say(`NOT(OR(C2="x",AND(A1>5,ISBLANK(A2))))`)
    == "whether C2 is not “x” and (A1 is at most 5 or A2 is not an empty cell)"
}

test "a test of many cells says whether one of them is enough" {
  expect say("OR(C2:C9>5)") == "whether C2:C9 is over 5 (for at least one of them)"
  expect say("AND(C2:C9>5)") == "whether C2:C9 is over 5 (for all of them)"
  expect say("NOT(AND(C2:C9>5,D2=1))")
    == "whether C2:C9 is at most 5 (for at least one of them) or D2 is not 1"
}

test "a function that makes one value of a range says nothing of how many" {
  term = each(
    "SUM(ABS(C2:C9))",
    "ABS(MAX(C2:C9))",
    "VLOOKUP(C2,F:G,2)",
    "COUNTIF(F:F,C2)",
    "MyMacro(C2:C9)",
    "SUM(Costs)",
  )
  expect not say("OR({term}>5)").contains("of them")
}

expect say("OR(ABS(Costs)>5)")
  == "whether Costs without its sign is over 5 (for at least one of them, if several)"

test "a sentence is true of just the amounts that pass its test" (seed: u32) {
  (formula, sheets) = any_amount_test(seed)
  tree = Tree(formula.text)
  for glossary in typings.map(typed => with_b2(typed)) {
    speaker = Speaker { tree, glossary }
    if_passed = text_of(speaker.test(tree.formula.operands[0]))
    if_failed = text_of(speaker.test(tree.formula.operands[0], answer: false))
    for cells in sheets {
      passes = sheet.answer(formula, cells).held == :number(1.0)
      expect is_so(if_passed, cells) == passes and is_so(if_failed, cells) != passes
    }
  }
}

test "a fixed test is explained by its answer, however it's written" {
  (written, answer) = each(fixed_tests)
  expect say("VLOOKUP(C2,F:G,2,{written})").ends_with("in the row for C2") != answer
  expect Tree("IFS(B2>5,1,{written},2)").outcomes().size == if answer { 2 } else { 3 }
}
