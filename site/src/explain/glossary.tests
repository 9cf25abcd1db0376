import ../formula/parser { parse }

test "a cell is mentioned once, however it's anchored" {
  source = "IF($B$2>0,b2*SUM(C1:C9),Rate+MIN(B$2,1))"
  found = mentions(parse(source), source).map(it => "{it.written} {it.kind.name} {it.spans.size}")
  expect found == ["B2 cell 3", "C1:C9 range 1", "SUM(C1:C9) lookup 1", "Rate cell 1"]
}
