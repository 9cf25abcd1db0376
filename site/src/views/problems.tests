import test_tabs { css, open_tab }

import ./visitor { note_of, open_section, open_with, result_for }

with test_tabs

test "the example's problems are listed with the worst first, and lead back to the tree" {
  tab = open_tab("/")
  tab.click("Problems 4")
  expect tab.texts(css(".problems h3")) == [
    "Outcome 4 can never be reached",
    "Outcome 11 can never be reached",
    "Outcome 8 gets what slips between two tests",
    "The threshold of $500,000 is hidden by an earlier test",
  ]
  expect tab.texts(css(".problems li:first-child code")) == ["B7>100000", "B7>250000"]
  tab.click("Show in the tree: Outcome 4 can never be reached")
  expect tab.is_focused(css("#branch-4"))
  expect tab.texts(css("#branch-4 .remark")) == [
    "By the time the formula gets here, Direct cost is at most $100,000. So it's impossible that Direct cost is over $250,000.",
  ]
}

test "putting the tests in order clears the problem" {
  tab = open_with("=IF(B2>5,1,IF(B2>9,2,3))")
  open_section(tab, "Problems")
  expect tab.count(css(".problems li")) == 1
  tab.type("Formula", "=IF(B2>9,2,IF(B2>5,1,3))")
  expect tab.is_visible("No problems were found in its tests")
}

test "a gap is listed, and is in the note, whichever of its ends slip through" {
  (first, second, amounts) = each(
    ("B2<=25000", "B2>25001", "over 25,000 and at most 25,001"),
    ("B2<=24999.99", "B2>25000", "over 24,999.99 and at most 25,000"),
    ("B2<25000", "B2>=25000.01", "at least 25,000 and under 25,000.01"),
    ("B2<25000", "B2>25001", "at least 25,000 and at most 25,001"),
    ("B2<=49%", "B2>=50%", "over 49% and under 50%"),
    ("B2<=DATE(2025,6,30)", "B2>DATE(2025,7,1)", "after 2025-06-30 and on or before 2025-07-01"),
  )
  tab = open_with("=IF({first},B2*0.15,IF({second},B2*0.1,0))")
  open_section(tab, "Problems")
  title = "Outcome 3 gets what slips between two tests"
  reason = "Neither test covers the case where B2 is {amounts}, so that ends up here."
  expect tab.texts(css(".problems h3")) == [title] and tab.texts(css(".problems p")) == [reason]
  expect note_of(tab).contains("PROBLEMS\n{title}. {reason}\n")
}

test "a gap that's over 1, or over a fiftieth of its threshold, is taken to be meant" {
  (first, second) = each(("B2<=25000", "B2>26000"), ("B2<=9", "B2>10"))
  tab = open_with("=IF({first},B2*0.15,IF({second},B2*0.1,0))")
  open_section(tab, "Problems")
  expect tab.is_visible("No problems were found in its tests")
}

test "a SWITCH that ends in a catch-all has no problem" {
  tab = open_with("=SWITCH(TRUE,B2>50000,B2*0.1,TRUE,B2*0.15)")
  tab.type("Value of B2", "$50,000")
  expect tab.texts(css(".sentence"))
    == ["If B2 is over $50,000, use 10% of B2.", "Otherwise, use 15% of B2."]
  expect tab.texts(css(".verdict")) == ["With these values $7,500 by outcome 2"]
  open_section(tab, "Problems")
  expect tab.is_visible("No problems were found in its tests")

  tab.type("Formula", "=SWITCH(TRUE,B2>50000,B2*0.1,B2>100,B2*0.15)")
  expect tab.texts(css(".problems h3")) == ["Outcome 3 was never written"]
}

test "an outcome after a catch-all is unreachable, and no otherwise is missing" {
  opening = each("IFS(", "SWITCH(TRUE,")
  tab = open_with("={opening}B2>50000,B2*0.1,TRUE,B2*0.15,C2=\"Federal\",B2*0.26)")
  tab.type("Value of B2", "$1,000")
  expect result_for(tab, "C2", "Federal") == "$150"
  expect tab.texts(css(".sentence")) == [
    "If B2 is over $50,000, use 10% of B2.",
    "Otherwise, use 15% of B2.",
    "Otherwise, if C2 is “Federal”, use 26% of B2.",
  ]
  expect tab.texts(css("#branch-1 .way")) == ["When B2 is at most $50,000"]
  expect tab.texts(css(".unreachable > .arm > .outcome-number")) == ["3"]

  open_section(tab, "Problems")
  title = "Outcome 3 can never be reached"
  reason =
    "It comes after the catch-all TRUE, which always passes, and so takes everything that's left."
  expect tab.texts(css(".problems h3")) == [title] and tab.texts(css(".problems p")) == [reason]
  expect tab.texts(css(".problems code")) == ["TRUE"]
  expect note_of(tab).contains("[Unreachable]\n\nPROBLEMS\n{title}. {reason}\n\n")
}

test "a whole choice after a catch-all is one problem" {
  tab = open_with("=IFS(B2>5,1,TRUE,IF(C2>1,2,3),D2>1,IF(E2,4,5))")
  expect tab.count(css(".outcome")) == 5
  expect tab.texts(css(".unreachable > .arm > .outcome-number")) == ["4", "5"]
  expect tab.texts(css(".outcome > .badge.danger")) == ["Unreachable", "Unreachable"]
  open_section(tab, "Problems")
  expect tab.texts(css(".problems h3")) == ["Outcomes 4 to 5 can never be reached"]
  expect tab.has_text(css(".problems p"), "It comes after the catch-all TRUE,")
}
