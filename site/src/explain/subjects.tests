import ../formula/parser { parse }
import ../logic/condition { Step }
import ../logic/reach { Reach }
import ../model/sheet { Held, answer }
import ../model/small_terms { all_small_terms, telling_sheets }

// Whether the page finds that the tests can't all pass.
fn contradict(tests: [Str]) -> Bool {
  var catalog = Catalog(), reach = Reach()
  for written in tests {
    reach = reach.after(Step { condition: catalog.add_test(parse(written)), answer: true })
  }

  reach.is_unreachable()
}

test "a contradiction is found however its comparisons are written" {
  expect contradict(["$B$2>10%", "0.1>=b2"])
  expect contradict(["B2-C2>2*50", "NOT((B2 - C2)>-1)"])
  expect contradict([`C2="Federal"`, `C2<>"FEDERAL"`])
  expect contradict(["B2>H1", "H1>=B2"])
  expect contradict([`MATCH(B2,{-1,2})>1`, `MATCH(B2,{-1,2})<1`])
  expect contradict(["ISBLANK(B2)", "B2>0"])
  expect contradict(["SUM(B2:B9)>5", "SUM(B2:B9)<5"])
  expect contradict(["AND(ISNUMBER(B2),C2)", "NOT(ISNUMBER(B2))"])
  expect contradict(["D2>=DATE(2024,10,1)", "D2<45566"])
}

test "one cell can't be both high and low, however it's written" {
  cell = each("Cost", "Budget[@Cost]", "[@[Cost: Q1]]", "Budget[[#This Row],[Cost]]")
  expect contradict(["OR({cell}>5,{cell}>9)", "{cell}<5"])
}

test "tests that can all pass in a real sheet don't contradict each other" {
  expect not contradict(["B2>5", "Rates!B2<5"])
  expect not contradict(["B2=0", `B2=""`, "B2=FALSE"])
  expect not contradict(["B2=5", `B2<>"5"`])
  expect not contradict(["B2>=H1", "H1>=B2"])
  expect not contradict([`ABS({1,9})>5`, `ABS({1,9})<5`])
  expect not contradict([`SUM({RAND(),1})>1.5`, `SUM({RAND(),1})<1.5`])
  expect not contradict(["RAND()>0.5", "RAND()<0.5"])
  expect not contradict(["B2+MyMacro()>5", "B2+MyMacro()<5"])
  expect not contradict(["OR(B2:B9>5)", "OR(B2:B9<5)"])
  expect not contradict(["OR(ABS(Budget[Cost])>5)", "OR(ABS(Budget[Cost])<5)"])
  expect not contradict(["OR(COUNTIF(B:B,C1:C3)>5)", "OR(COUNTIF(B:B,C1:C3)<5)"])
  expect not contradict(["NOT(D2)", "AND(D2,B2>5)"])
}

// Taking B2-C2 for C2-B2 would invent a contradiction. Generated formulas seldom have such a pair.
test "calculations are taken for the same thing only if they give the same answers" {
  set_time_limit(120s)
  var catalog = Catalog(), answers = Map<Int, List<Held>>()
  sheets = telling_sheets()
  for term in all_small_terms() {
    subject = catalog.add_test(parse("{term.text}>0")).comparisons()[0].subject
    given = sheets.map(cells => answer(term, cells).held)
    expect (answers.get(subject) else given) == given
    answers[subject] = given
  }
}

test "a calculation is the same each time only if what's inside it is" {
  wrappers = [
    "_", "_+B2", "-_", "ABS(_)", "SUM(_,1)", "MAX(B2:B9,_)", "COUNT(_)", `SUM({1,_})`, "IF(B2,_,1)",
    "VLOOKUP(B2,_,2)", "MATCH(_,B:B)", `SUMIF(_,">1")`, `SUMIFS(B:B,_,">1")`,
  ]
  for outer in wrappers {
    for inner in wrappers {
      for (core, is_fixed) in [
        ("C2", true), ("TODAY()", true), ("RAND()", false), ("MyMacro()", false),
        ("RANDBETWEEN(1,9)", false),
      ] {
        term = outer.replace("_", inner.replace("_", core))
        expect contradict(["{term}>5", "{term}<5"]) == is_fixed
      }
    }
  }
}
