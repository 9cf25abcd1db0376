import ../model/bridge { with_settings }
import ./answers { problems }

test "a setting isn't blamed if the branch would be shut off whatever it held" {
  glossary = with_settings([("M1", "Y"), ("M2", "5"), ("M3", "9")])
  expect problems(`IF(AND(B2>M2,M1="Y"),1,IF(B2>M2,2,3))`, glossary)
    == ["Outcome 2 is not reached with these settings [M1]"]
  expect problems(`IF(AND(C2>M3,M1<>"y",B2>M2),IF(D2,1,2),3)`, glossary)
    == ["Outcomes 1 to 2 are not reached with these settings [M1]"]
  expect problems(`IF(OR(M2>M3,M1=""),1,2)`, glossary)
    == ["Outcome 1 is not reached with these settings [M2 M3 M1]"]
}

test "AND and OR skip a setting that holds text" {
  expect problems("IF(AND(M1,B2>5),1,IF(B2>9,2,3))", with_settings([("M1", "no")]))
    == ["Outcome 2 is not reached with these settings [M1]"]
}

test "a test that reads no setting, or fails, shuts nothing off" {
  formula =
    each("IF(FALSE,1,M2)", "IF(1/M2>5,1,2)", "IF(B2>1/M2,1,IF(B2>5,2,3))", "IF(M2+B2>5,1,2)")
  expect problems(formula, with_settings([("M2", "0")])).is_empty()
}

test "a hidden threshold mentions the settings only when it depends on them" {
  glossary = with_settings([("M2", "50"), ("M3", "100")])
  expect problems("IF(B2>M2,1,IF(OR(M3<B2,C2=1),2,3))", glossary)
    == ["The threshold of M3 (100) is hidden by an earlier test, with these settings [M2 M3]"]
  expect problems("IF(B2>M2,1,IF(OR(B2>M2,C2=1),2,3))", glossary)
    == ["The threshold of M2 (50) is hidden by an earlier test []"]
  expect problems("IF(M2>60,1,IF(OR(M2>70,C2=1),2,3))", glossary).last()
    == "The threshold of 70 is hidden by an earlier test []"
  expect problems("IF(B2>M2,1,IF(B2>70,2,IF(OR(B2>80,C2=M3),3,4)))", glossary) == [
    "Outcome 2 is not reached with these settings [M2]",
    "The threshold of 80 is hidden by an earlier test []",
  ]
}

test "a gap mentions the settings only when one is at an end of it" {
  slips = "Outcome 3 gets what slips between two tests"
  expect problems("IF(B2<=M2,1,IF(B2>=50,2,3))", with_settings([("M2", "49")]))
    == ["{slips}, with these settings [M2]"]
  expect problems("IF(B2-M2<=49,1,IF(B2-M2>=50,2,3))", with_settings([("M2", "49")]))
    == ["{slips} []"]
}

test "a missing otherwise keeps its branch while settings shut it off" {
  expect problems("IF(B2<M2,1,IF(B2>=M3,2))", with_settings([("M2", "5"), ("M3", "5")]))
    == ["Outcome 3 is not reached with these settings [M2 M3]", "Outcome 3 was never written []"]
  expect problems("IF(B2<M2,1,IF(B2>=M2,2))", with_settings([("M2", "5")])).is_empty()
}

test "a branch isn't called shut off while that depends on an answer about a name" {
  expect problems("IF(OR(Fee>M2),IF(OR(Fee<3),1,2),3)", with_settings([("M2", "5")]))
    == ["Outcome 1 would not be reached with these settings if Fee is one cell [M2]"]
  expect problems("IF(OR(Fee>M2),IF(OR(Fee<M2),1,2),3)", with_settings([("M2", "5")]))
    == ["Outcome 1 would be unreachable if Fee is one cell []"]
}

test "the setting that's to blame is picked out of a wide OR of settings in time" {
  set_time_limit(120s)
  values = List.filled_by(255, i => ("P{i + 1}", "{i + 1}"))
  codes = values.map(it => "B2={it.0}").join(",")
  expect problems(
    "IF(OR({codes}),1,IF(B2=7,2,3))",
    with_settings(values.map(it => (it.0[..], it.1[..]))),
  ) == ["Outcome 2 is not reached with these settings [P7]"]
}
