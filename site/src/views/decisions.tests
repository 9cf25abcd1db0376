import test_tabs { css }

import ./visitor { open_with }

with test_tabs

const tiers = `=IF(C2="State",IF(B2>50,B2*0.1,IF(B2>100,7,8)))`

test "nested conditions become sentences, with the values that lead to each" {
  tab = open_with(tiers)
  expect tab.texts(css(".sentence")) == [
    "If C2 is “State”:",
    "If B2 is over 50, use 10% of B2.",
    "Otherwise, if B2 is over 100, use 7.",
    "Otherwise, use 8.",
    "Otherwise, the formula doesn't say, so the spreadsheet uses FALSE.",
  ]
  expect tab.texts(css(".requirement"))
    == ["C2 is “State”", "B2 is over 50", "C2 is “State”", "B2 is at most 50", "C2 is not “State”"]
  expect tab.texts(css(".unreachable .outcome-number")) == ["2"]
}

test "pointing at a branch marks its part of the formula" {
  tab = open_with(tiers)
  tab.hover(css("#branch-2"))
  expect tab.texts(css(".pointed-at")) == ["B2", ">", "100", "7"]
  tab.hover(css("h1"))
  expect tab.count(css(".pointed-at")) == 0
}

test "choices inside a calculation get a tree each" {
  tab = open_with("=IF(B2>5,1,2)+IF(C2>5,3,4)")
  expect tab.texts(css(".overall")) == ["The result is Part A plus Part B."]
  expect tab.texts(css(".part")) == ["Part A is decided like this", "Part B is decided like this"]
}
