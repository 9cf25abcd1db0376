fn cut(text: Str) -> Text { tokenize(text).map(token => token.span.of(text)).join(" | ") }

fn kinds(text: Str) -> List<Kind> { tokenize(text).map(token => token.kind) }

fn references(text: Str) -> List<Text> {
  kinds(text).filter_map(kind => if kind is :operand(:reference(found)) {
    some(address.write(found))
  } else {
    none
  })
}

expect cut("=IF(B2>=5%,\n\u{a0}\"a, b\",#N/A)")
  == `= | IF | ( | B2 | >= | 5 | % | , | "a, b" | , | #N/A | )`

expect cut(` {=SUM({1,2;3,4},0.5)} `)
  == `= | SUM | ( | { | 1 | , | 2 | ; | 3 | , | 4 | } | , | 0.5 | )`

expect cut("=Budget[@[Direct costs]]*Taux_été") == "= | Budget[@[Direct costs]] | * | Taux_été"
expect kinds(`"say ""no"""`) == [:operand(:text(`say "no"`))]
expect kinds(each(".5", "0.50", "5e-1", "5.E-1")) == [:operand(:number(0.5))]
expect kinds("_xlfn.ifs(true") == [:function("IFS"), :open, :operand(:truth(true))]

test "a comma is a decimal mark only where semicolons separate the arguments" {
  expect cut("MIN(0,5;B2)") == "MIN | ( | 0,5 | ; | B2 | )"
  expect cut(`MIN(0,5,";")`) == `MIN | ( | 0 | , | 5 | , | ";" | )`
}

test "references are found with their sheets" {
  expect references("'Bob''s rates'!$A$1:B9+Jan:Dec!c3+[Old.xlsx]FY24!B:B+2:5")
    == ["'Bob''s rates'!$A$1:B9", "Jan:Dec!C3", "[Old.xlsx]FY24!B:B", "2:5"]
  expect references("A1:INDEX(B:B,3)") == ["A1", "B:B"]
}

test "what only looks like a reference isn't one" {
  expect references(`LOG10(1E5)&"B2"&Budget[Q1]&Q1_total&Rate2025`).is_empty()
}

test "a mistake is pointed at" {
  expect tokenize(`=B2&"open`) fails Unreadable { span: Span { start: 4, end: 5 }, .. }
  expect tokenize("=B2=“a”") fails Unreadable { span: Span { start: 4, end: 7 }, .. }
  expect tokenize("=1e999") fails Unreadable { span: Span { start: 1, end: 6 }, .. }
  expect tokenize(each("=@", "=[a']", `={"}"`)) fails Unreadable {
    span: Span { start: 1, end: 2 },
    ..,
  }

  expect tokenize("=Rates!") fails Unreadable { span: Span { start: 1, end: 7 }, .. }
}

test "any text is cut up or refused, at the edges of its characters" (text: Text) {
  _ = cut(text) catch problem { expect not problem.span.of(text).is_empty() }
}
