import ../formula/parser { parse }

test "a cell is mentioned once, however it's anchored" {
  source = "IF($B$2>0,b2*SUM(C1:C9),Rate+MIN(B$2,1))"
  found = mentions(parse(source), source).map(it => "{it.written} {it.kind.name} {it.spans.size}")
  expect found == ["B2 cell 3", "C1:C9 range 1", "SUM(C1:C9) lookup 1", "Rate cell 1"]
}

fn unit_of(formula: Str) -> Unit {
  var glossary = Glossary {}
  glossary.notes["A1"] = Note { typed: "$5" }
  glossary.notes["B1"] = Note { typed: "2025-01-31" }
  glossary.notes["D1"] = Note { typed: "30" }
  glossary.unit(parse(formula))
}

expect unit_of(each("ROUND(10%*A1,2)", "MIN(9,A1/2)", "IF(B1>0,1,A1)")) == :money("$")
expect unit_of(each("A1/A1", "B1-B1", "IF(A1,1,2)", "SWITCH(A1,1,2)", "C1*10%")) == :plain
expect unit_of("B1+30") == :date

test "the time between two dates isn't a date, whether or not they've been typed yet" {
  dates = [
    "B1", "C1", "TODAY()", "DATE(2024,7,1)", "(B1+30)", "(C1+30)", "MAX(B1,C1)", "EDATE(B1,1)",
  ]
  expect unit_of("{each(dates)}-{each(dates)}") == :plain
}

expect unit_of(each("B1-30", "B1-2*7", "B1-D1")) == :date
