import ../formula/parser { parse }
import ../model/bridge { with_b2 }
import ./glossary { Note }

fn close(formula: Str, b2: Str = "$33,000.20") -> List<Text> {
  var glossary = with_b2(b2)
  glossary.notes["C2"] = Note { typed: "$32,500.20" }
  close_calls(parse(formula), glossary.trial()).map(test => Text(test.span.of(formula)))
}

test "a test that the values never reach isn't a close call" {
  for frame in ["IF(B2>0,3,_)", "IF(B2<0,_)", "IFS(B2>0,3,_,1)", "IFERROR(B2,_)", "IF(1/0,_,_)"] {
    expect close(frame.replace("_", "B2-C2>=500")).is_empty()
  }
}

test "two amounts that were both typed aren't a close call" {
  expect close("B2>=500", b2: "499.9999999").is_empty()
  expect close("B2>=-5%", b2: "-0.0500001").is_empty()
  expect close("B2>=1/3", b2: "0.3333333") == ["B2>=1/3"]
}

expect close("B2*1.1>55000", b2: "50000").is_empty()
expect close("B2*1>500", b2: "500.000001").is_empty()
expect close("B2*1>-1E308", b2: "1E308").is_empty()
expect close(`B2-C2>="500"`).is_empty()
expect close("SWITCH(B2-C2,400,1,500,2,3)") == ["500"]
expect close("SWITCH(IF(B2-C2<500,3),1,7,2,8,9)") == ["B2-C2<500"]
