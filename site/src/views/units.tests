// A figure is shown in the unit of those that it was worked out from.
import test_tabs { css }

import ./visitor {
  lookup, open_with, open_with_table, result, result_for, set_setting, type_values,
}

with test_tabs

const with_fte = "Mileage\t$0.655\nFringe\t28.5%\nFTE\t0.625"
const with_cap = "Fringe\t28.5%\nMileage\t$0.655\nCap\t$5,000"

test "a lookup's result is in the unit of the row that it found" {
  tab = open_with_table("={lookup}", with_fte)
  expect ["Mileage", "Fringe", "FTE"].map(it => result_for(tab, "C2", it))
    == ["$0.66", "28.5%", "0.625"]
  expect tab.texts(css(".sentence"))[2]
    == "Otherwise, if C2 is “FTE”, use 0.625, from row 3 of M2:N4."

  tab.type("Table for M2:N4", "US\t$100\nUK\t£80")
  expect result_for(tab, "C2", "UK") == "£80"
  tab.type("Table for M2:N4", with_cap)
  expect result_for(tab, "C2", "Cap") == "$5,000"
  tab.type("Formula", "=B2*{lookup}")
  tab.type("Value of B2", "123")
  expect result_for(tab, "C2", "Mileage") == "$80.57"
}

test "a threshold that's looked up is in the unit of the row that was found" {
  tab = open_with_table(`=IF(B2>VLOOKUP("Cap",$M$2:$N$4,2,FALSE),1,0)`, with_cap)
  expect tab.texts(css("#branch-0 .way")) == ["When B2 is over $5,000"]
}

test "Try it types an amount in the unit of its own branch's threshold" {
  tab = open_with(`=IF(C2="UK",IF(B2>M1,1,2),IF(B2>M2,3,4))`)
  set_setting(tab, "M1", "£80")
  set_setting(tab, "M2", "$100")
  tab.click("Try outcome 3")
  expect tab.value("Value of B2").starts_with("$")
  expect tab.texts(css(".taken > .outcome .requirement")) == ["C2 is not “UK”", "B2 is over $100"]
}

test "a result is in the unit of the branch that was taken" {
  tab = open_with(`=IF(C2="UK",B2,D2)*0.12`)
  tab.type("Value of B2", "£100")
  tab.type("Value of D2", "$333.33")
  expect ["US", "UK"].map(it => result_for(tab, "C2", it)) == ["$40.00", "£12"]

  tab.type("Formula", `=IF(C2="Rate",D2,B2*D2)`)
  tab.type("Value of B2", "$33,333.33")
  tab.type("Value of D2", "12%")
  expect ["Rate", "Amount"].map(it => result_for(tab, "C2", it)) == ["12%", "$4,000.00"]
}

test "a flat fee takes the unit of the outcomes beside it" {
  tab = open_with("=IF(B2>25000,B2*0.1,500)")
  expect result_for(tab, "B2", "$1,000") == "$500"
  expect result_for(tab, "B2", "$30,000") == "$3,000"
  expect tab.texts(css(".sentence"))[1] == "Otherwise, use $500."
}

test "an empty cell borrows the unit of the outcomes beside it, and a typed number keeps its own" {
  tab = open_with("=IF(B2>25000,B2*0.1,C2)")
  expect result_for(tab, "B2", "$1,000") == "$0"
  expect result_for(tab, "C2", "500") == "500"
}

test "money that's prorated by the days between two dates is still money" {
  tab = open_with("=B2*(D2-C2+1)/365")
  type_values(tab, [("B2", "$1,000"), ("C2", "1/1/2025"), ("D2", "6/30/2025")])
  expect result(tab) == "$495.89"
}

test "a share of a sum of money is money, however it's written" {
  (formula, shown) = each(
    ("=B2*C2/D2", "$3,333.33"),
    ("=B2/D2*C2", "$3,333.33"),
    ("=B2*(C2/D2)", "$3,333.33"),
    ("=C2/D2", "0.333333333333333"),
  )
  tab = open_with("=B2*C2/D2")
  tab.type("Value of B2", "$10,000")
  tab.type("Value of C2", "$20,000")
  tab.type("Value of D2", "$60,000")
  tab.type("Formula", formula)
  expect result(tab) == shown
}

test "a share of a range's sum of money is money" {
  tab = open_with("=$M$2*B2/SUM($B$2:$B$9)")
  tab.type("Value of M2", "$9,000")
  tab.type("Value of B2", "$1,234")
  expect result_for(tab, "SUM($B$2:$B$9)", "$70,000") == "$158.66"
}

test "a threshold that's a share of a sum of money is money" {
  tab = open_with("=IF(B2>$M$2*$M$3/$M$4,1,0)")
  for (cell, typed) in [("M2", "$10,000"), ("M3", "$20,000"), ("M4", "$60,000")] {
    set_setting(tab, cell, typed)
  }

  expect tab.texts(css("#branch-0 .way")) == ["When B2 is over $3,333.33 (rounded)"]
}
