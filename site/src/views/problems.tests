import test_tabs { css, open_tab }

import ./visitor { open_section, open_with }

with test_tabs

test "the example's problems are listed with the worst first, and lead back to the tree" {
  tab = open_tab("/")
  tab.click("Problems 4")
  expect tab.texts(css(".problems h3")) == [
    "Outcome 4 can never be reached",
    "Outcome 11 can never be reached",
    "Outcome 8 gets what slips between two tests",
    "The threshold of $500,000 is hidden by an earlier test",
  ]
  expect tab.texts(css(".problems li:first-child code")) == ["B7>100000", "B7>250000"]
  tab.click("Show in the tree: Outcome 4 can never be reached")
  expect tab.is_focused(css("#branch-4"))
  expect tab.texts(css("#branch-4 .remark")) == [
    "By the time the formula gets here, Direct cost is at most $100,000. So it's impossible that Direct cost is over $250,000.",
  ]
}

test "putting the tests in order clears the problem" {
  tab = open_with("=IF(B2>5,1,IF(B2>9,2,3))")
  open_section(tab, "Problems")
  expect tab.count(css(".problems li")) == 1
  tab.type("Formula", "=IF(B2>9,2,IF(B2>5,1,3))")
  expect tab.is_visible("No problems were found in its tests")
}
