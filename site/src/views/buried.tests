import test_tabs { css }

import ./visitor { marked_by_keys, open_with }

test "constants are listed by size, and pointing at one finds all its places" with test_tabs {
  tab = open_with("=IF(B2>500,(B2-500)*0.2,0)")
  tab.click("Constants 2")
  expect tab.texts(css(".listing td")) == [
    "20%",
    "Rate on B2 minus 500",
    "1 place",
    "500",
    "Threshold for B2 · Taken off B2",
    "2 places",
  ]
  tab.hover(css("strong", text: "500"))
  expect tab.texts(css(".pointed-at")) == ["500", "500"]
  tab.type("Formula", "=B2*C2")
  expect tab.is_visible("There are no buried constants.")
}

test "the keyboard can find a constant's places too" with test_tabs {
  tab = open_with("=IF(B2>500,(B2-500)*0.2,0)")
  tab.click("Constants 2")
  expect marked_by_keys(tab).has("500 500")
}
