import ../model/author { any_formula }
import ../model/bridge { trial_of, value_of }
import ../model/sheet { answer }
import ./entry { read_entry, show }
import ./parser { parse }

fn result(formula: Str, a1: Str = "") -> Text {
  var trial = Trial {}
  trial.values["A1"] = read_entry(a1).value
  trial.values["SUM(C1:C9)"] = :number(40.0)
  expr = parse(formula)
  show(trial.value(expr), :plain) catch stop {
    if stop is :error(code) { code } else { "unknown" }
  }
}

test "an amount exactly on a threshold goes where its operator says" {
  answers =
    ["<", "<=", "=", "<>", ">=", ">"].map(sign => result("IF(A1{sign}25000,1,0)", "$25,000.00"))
  expect answers == ["0", "1", "1", "0", "1", "0"]
}

test "a worked-out amount is on its threshold if their first 15 digits agree" {
  expect result("A1*1.1>55000", "50000") == "FALSE"
  expect result("A1/3*3>=100", "100") == "TRUE"
  expect result("ROUNDUP(A1*3,1)", "0.1") == "0.3"
  expect result("A1+0.2<=0.3", "0.1") == "TRUE"
}

// README.md gives this limit, and the way around it.
test "a difference of larger amounts can miss its threshold, unless the formula rounds it" {
  expect result("A1-32500.20", "$33,000.20") == "499.999999999996"
  expect result("IF(A1-32500.20>=500,1,2)", "$33,000.20") == "2"
  expect result("IF(ROUND(A1-32500.20,2)>=500,1,2)", "$33,000.20") == "1"
}

test "empty cells and text compare as they do in Excel" {
  expect result(`AND(A1=0,A1="",A1=FALSE,ISBLANK(A1))`) == "TRUE"
  expect result(`AND(A1>1E99,A1="TBD",A1<TRUE)`, "tbd") == "TRUE"
  expect result(`OR(A1="5",A1>"1")`, "5") == "FALSE"
  expect result("MIN(A1,5)") == "5" and result("MIN(A1+0,5)") == "0"
  expect result("AND(A1,TRUE)") == "TRUE" and result("IF(A1,1,2)", "maybe") == "#VALUE!"
}

test "a choice works out only the result that it picks" {
  expect result("IF(A1=0,7,1/A1)") == "7"
  expect result("IF(A1>0,7)") == "FALSE" and result("IF(A1>0,7,)") == "0"
  expect result("IFS(A1>9,1,A1>4,2,A1>3,3)", "5") == "2" and result("IFS(A1>9,1)") == "#N/A"
  expect result(`SWITCH(A1,"a",1,"b",2,3)`, "B") == "2" and result(`SWITCH(A1,"a",1,3)`) == "3"
}

test "what only the sheet knows is asked for, and isn't taken for an error" {
  expect result("sum($C$1:C9)/2") == "20"
  expect result("IFERROR(VLOOKUP(A1,D:E,2),0)") == "unknown"
  expect result("IFERROR(1/A1,9)") == "9" and result("IFNA(1/A1,9)") == "#DIV/0!"
}

expect result("A1/0", "tbd") == "#VALUE!" and result("A1/0", "5") == "#DIV/0!"
expect result("ROUND(A1*15%,2)", "1234.5") == "185.18"
expect result("ROUNDUP(1.01,0)&ROUNDDOWN(1.99,0)&INT(-1.5)&ABS(-3)") == "“21-23”"
expect result("MAX(1,AVERAGE(2,4,A1))-2^-1") == "2.5"
expect result("DATE(2024,10,1)-DATE(2024,13,0)") == "-91"
expect result(`UPPER(TRIM(" a  b "))&ISNUMBER(1/0)`) == "“A BFALSE”"
expect constant_value(parse("-2*10%")) == :number(-0.2)
expect constant_value(parse(each("A1*0", "RAND()", "1/0"))) is none

test "any formula is read and worked out as the plain spreadsheet does it" (seed: u32) {
  (formula, sheets) = any_formula(seed)
  expr = parse(formula.text)
  for cells in sheets {
    given = trial_of(cells).value(expr) catch stop {
      if stop is :error(code) { Value.text(code) } else { fail stop }
    }

    expect given == value_of(answer(formula, cells).held)
  }
}
