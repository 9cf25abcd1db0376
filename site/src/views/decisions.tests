import test_tabs { css, open_tab }

import ./visitor { note_of, open_section, open_with, result, type_values }

with test_tabs

const tiers = `=IF(C2="State",IF(B2>50,B2*0.1,IF(B2>100,7,8)))`

test "nested conditions become sentences, with the values that lead to each" {
  tab = open_with(tiers)
  expect tab.texts(css(".sentence")) == [
    "If C2 is “State”:",
    "If B2 is over 50, use 10% of B2.",
    "Otherwise, if B2 is over 100, use 7.",
    "Otherwise, use 8.",
    "Otherwise, the formula doesn't say, so the spreadsheet uses FALSE.",
  ]
  expect tab.texts(css(".requirement"))
    == ["C2 is “State”", "B2 is over 50", "C2 is “State”", "B2 is at most 50", "C2 is not “State”"]
  expect tab.texts(css(".unreachable .outcome-number")) == ["2"]
}

test "pointing at a branch marks its part of the formula" {
  tab = open_with(tiers)
  tab.hover(css("#branch-2"))
  expect tab.texts(css(".pointed-at")) == ["B2", ">", "100", "7"]
  tab.hover(css("h1"))
  expect tab.count(css(".pointed-at")) == 0
}

test "choices inside a calculation get a tree each" {
  tab = open_with("=IF(B2>5,1,2)+IF(C2>5,3,4)")
  expect tab.texts(css(".overall")) == ["The result is Part A plus Part B."]
  expect tab.texts(css(".part")) == ["Part A is decided like this", "Part B is decided like this"]
}

test "every outcome of the example that isn't unreachable can be tried" {
  tab = open_tab("/")
  for number in [1, 2, 3, 5, 6, 7, 8, 9, 10, 12, 13, 14] {
    tab.click("Try outcome {number}")
    expect tab.texts(css(".taken > .arm > .outcome-number")) == ["{number}"]
  }
}

test "trying an outcome changes only the values that it has to, and can be undone" {
  tab = open_tab("/")
  tab.click("Try outcome 10")
  expect tab.value("Value of B7") == "$60,000" and tab.value("Value of C7") == "Federal"

  // That's 32% of $60,000, less $4,000 of equipment and $5,000 of the subaward.
  expect result(tab) == "$16,320"
  tab.click("Undo")
  expect tab.value("Value of C7") == "Foundation"
}

test "Try it says so when it can't find values for an outcome" {
  tab = open_with("=IF(B2*C2>5,1,2)")
  tab.click("Try outcome 1")
  expect tab.has_text(css(".toast"), "couldn't pick values") and tab.count(css(".unreachable")) == 0
}

test "an outcome can be tried when its threshold is in another cell" {
  tab = open_with("=IF(AND(B2>$H$1,NOT(C2)),1,2)")
  tab.type("Value of H1", "$1,000")
  tab.type("Value of C2", "TRUE")
  tab.click("Try outcome 1")
  expect tab.value("Value of B2") == "$1,100" and tab.value("Value of C2") == "FALSE"
}

test "a long list of ways is folded, and a shorter formula can follow it" {
  tab = open_with("=IF(OR(A1>1,B1>1,C1>1,D1>1,E1>1),1,2)")
  tab.click("2 more ways")
  expect tab.count(css("#branch-0 .way")) == 5
  tab.click("Show the example")
  expect tab.count(css("#branch-0 .way")) == 1
}

test "the lit line runs past each test that fails, and no further than the one that passes" {
  tab = open_tab("/")
  expect tab.texts(css(".passed > .arm > .outcome-number")) == ["1", "2", "3", "4"]
  expect tab.count(css(".taken")) == 2
}

test "a choice inside a test is lit even when that test fails" {
  tab = open_with("=IF(IF(B2>=500,7,8)=8,10,20)")
  tab.type("Value of B2", "500")
  expect tab.texts(css(".taken > .arm .sentence"))
    == ["If B2 is at least 500, use 7.", "Otherwise, use 20."]
  expect tab.texts(css(".verdict")) == ["With these values 20 by outcomes 2, 4"]
}

test "an outcome that one high cost and one low one would reach isn't marked unreachable" {
  tab = open_with(`=IF(AND(Costs>5000,C2="Y"),1,IF(AND(Costs<=5000,C2="Y"),2,IF(C2="Y",3,4)))`)
  expect tab.count(css(".outcome")) == 4 and tab.count(css(".unreachable")) == 0
}

test "a range that's tested through ABS is told in the note, and can be tried" {
  tab = open_with("=IF(OR(ABS(B2:B9)>5),1,2)")
  expect note_of(tab).contains("is over 5 (for at least one of them), use 1.")
  tab.type("Value of ABS(B2:B9)", "6")
  expect result(tab) == "1"
  tab.click("Try outcome 2")
  expect result(tab) == "2"
}

test "the result, its unit and the lit branch agree when a test can't be worked out" {
  tab = open_with("=IFERROR(IF(B2/C2>0.9,D2,E2),IF(B2>50,F2,0))")
  type_values(tab, [("B2", "$95"), ("D2", "£10"), ("E2", "£20"), ("F2", "$12.345")])
  for (typed, shown, outcome) in [("$100", "£10", "1"), ("$0", "$12.35", "3")] {
    tab.type("Value of C2", typed)
    expect tab.texts(css(".verdict")) == ["With these values {shown} by outcome {outcome}"]
    expect tab.texts(css(".taken .outcome-number")) == [outcome] and tab.count(css(".taken")) == 1
  }

  tab.type("Formula", "=IF(B2/C2>0.9,D2,E2)")
  expect result(tab) == "#DIV/0!" and tab.count(css(".taken")) == 0
}

test "outcomes with too many combinations say so in the tree and in Amounts" {
  pairs = List.filled_by(8, i => "AND(A{i + 1}>1,B{i + 1}>1)")
  tab = open_with("=IF(OR({pairs.join(",")}),1,2)")
  expect tab.texts(css(".way"))
    == List.filled(2, Text("Too many combinations lead here to list them."))
  expect not tab.screen().contains("Unreachable")
  open_section(tab, "Amounts")
  expect tab.texts(css(".track .badge")) == List.filled(2, Text("Too many combinations to chart"))
}
