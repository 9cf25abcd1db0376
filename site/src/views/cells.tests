import test_tabs { css, open_tab }

import ./visitor { note_of, open_with, result, result_for, type_values }

with test_tabs

test "a name replaces its cell however that's anchored, and outlasts an edit and a reload" {
  tab = open_with("=IF($B$2>500,b2*0.1,0)")
  tab.type("Name for B2", "Salary")
  tab.type("Value of B2", "£600")
  tab.type("Formula", "=IF($B$2>500,b2*0.2,0)")
  tab.reload()
  expect tab.texts(css(".sentence"))
    == ["If Salary is over £500, use 20% of Salary.", "Otherwise, use £0."]
  tab.type("Name for B2", "  ")
  expect tab.texts(css(".sentence"))[0] == "If B2 is over £500, use 20% of B2."
}

test "an amount on a threshold takes the branch that the formula specifies" {
  tab = open_tab("/")
  for (typed, shown, outcome) in [
    ("$25,000", "$3,750", "2"), ("$25,001", "$3,000.12", "5"), ("$100,000", "$12,000", "5"),
    ("$100,001", "$10,000.10", "3"), ("$300,000", "$30,000", "3"), ("$0", "$0", "1"),
  ] {
    tab.type("Value of B7", typed)
    expect tab.texts(css(".verdict")) == ["With these values {shown} by outcome {outcome}"]
    expect tab.texts(css(".taken > .arm > .outcome-number")) == [outcome]
  }
}

test "a lookup is asked for, and no branch is lit until it's given" {
  tab = open_with("=IF(SUM(B2:B9)>5,1,2)")
  expect result(tab) == "Not known" and tab.count(css(".taken")) == 0
  tab.type("Value of SUM(B2:B9)", "6")
  expect tab.texts(css(".verdict")) == ["With these values 1 by outcome 1"]
}

test "a lookup that fails in the sheet can be given its error" {
  tab = open_with("=IF(IFERROR(VLOOKUP(C2,F:G,2,0),0)>5,10,20)")
  tab.type("Value of VLOOKUP(C2,F:G,2,0)", "#N/A")
  expect tab.texts(css(".verdict")) == ["With these values 20 by outcome 2"]
}

test "a mistyped number is pointed out" {
  tab = open_with("=B2*2")
  tab.type("Value of B2", "25k")
  expect tab.count(css(".cells .warning")) == 1 and result(tab) == "#VALUE!"
  tab.type("Value of B2", "25,000")
  expect tab.count(css(".cells .warning")) == 0 and result(tab) == "50,000"
}

test "every cell is listed, however many there are" {
  tab = open_with(List.filled_by(130, i => "A{i + 1}").join("+"))
  expect tab.count(css(".address")) == 130
  tab.type("Formula", "=1+1")
  expect tab.is_visible("This formula reads no cells.")
}

// A test can't see a hint being cut off. The longer one is about 85 pixels, and a box's edges
// take 15.
test "the boxes have room for their hints, on a phone and beside the tree" {
  tab = open_with("=SUM(B2:B9)")
  tab.resize(each(390, 1000), 800)
  for (box, hint) in [
    ("Name for SUM(B2:B9)", "A friendly name"),
    ("Value of SUM(B2:B9)", "from your sheet"),
  ] {
    expect tab.attribute(box, "placeholder") == hint and tab.bounding_box(box).width >= 110.0
  }
}

test "an amount that misses its threshold by a rounding error gets a warning" {
  tab = open_with("=IF(B2-C2>=500,1,2)")
  tab.type("Value of B2", "$33,000.20")
  tab.type("Value of C2", "$32,500.20")
  expect tab.texts(css(".verdict")) == ["With these values 2 by outcome 2"]
  expect tab.screen().contains("rounding may have decided whether B2 minus C2 is at least $500")
}

test "the page and the note warn of rounding just when a test that's reached is close" {
  (formula, b2, c2, shown, count) = each(
    ("=IF(B2-C2>=500,1,2)", "$33,000.19", "$32,500.20", "2", 0),
    ("=IF(B2-C2>500,1,2)", "$33,000.30", "$32,500.30", "1", 1),
    ("=IF(ROUND(B2-C2,2)>=500,1,2)", "$33,000.20", "$32,500.20", "1", 0),
    ("=IF(B2>0,3,IF(B2-C2>=500,1,2))", "$33,000.20", "$32,500.20", "3", 0),
  )
  tab = open_with(formula)
  tab.type("Value of B2", b2)
  tab.type("Value of C2", c2)
  (warnings, note) = (tab.texts(css(".close-call")), note_of(tab))
  expect result(tab) == shown
  expect warnings.size == count and note.count("rounding") == count
  for warning in warnings {
    expect warning.contains("ROUND")
    expect note.contains("B2: {b2}\nC2: {c2}\nResult: {shown}\n{warning}\n")
  }
}

test "a close call in IFERROR's second part is warned of only after an error in its first" {
  tab = open_with("=IFERROR(1/D2,IF(B2-C2>=500,1,2))")
  type_values(tab, [("B2", "$33,000.20"), ("C2", "$32,500.20"), ("D2", "0")])
  expect tab.texts(css(".verdict")) == ["With these values 2 by outcome 2"]
  expect tab.has_text(css(".close-call"), "rounding may have decided")
  expect result_for(tab, "D2", "4") == "0.25" and tab.count(css(".close-call")) == 0
}
