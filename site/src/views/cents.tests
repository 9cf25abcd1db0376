// Money is shown to the cent, and figures that someone gave keep their digits.
import test_tabs { BrowserTab, css }

import ./visitor { note_of, open_section, open_with, result, set_setting }

with test_tabs

test "a result is shown to the cent, and what was typed stays as it is" {
  (formula, typed, shown) = each(
    ("=B2*0.12", "$33,333.33", "$4,000.00"),
    ("=B2*0.12", "$771.60", "$92.59"),
    ("=B2*0.12", "$100,000", "$12,000"),
    ("=B2*0.12", "$1,255", "$150.60"),
    ("=B2*0.1", "$10.05", "$1.01"),
    ("=B2*0.1", "$10.04", "$1.00"),
    ("=B2*0.1", "-$10.05", "-$1.01"),
    ("=B2*0.1", "-$0.04", "$0.00"),
    ("=B2/3", "$100", "$33.33"),
    ("=B2/3", "€200", "€66.67"),
    ("=B2/3", "100", "33.3333333333333"),
    ("=B2/3*3", "$100", "$100"),
    ("=B2", "$0.655", "$0.66"),
  )
  tab = open_with(formula)
  tab.type("Value of B2", typed)
  expect result(tab) == shown and tab.value("Value of B2") == typed
}

test "a setting keeps its digits, also after a reload" {
  tab = open_with("=B2*$M$2")
  set_setting(tab, "M2", "$0.655")
  tab.type("Value of B2", "123")
  for _ in 0..2 {
    expect result(tab) == "$80.57" and tab.value("Value of M2") == "$0.655"
    expect tab.texts(css(".overall")) == ["The result is B2 times M2 ($0.655)."]
    expect note_of(tab).contains("ITS SETTINGS\nM2: $0.655\n")
    tab.reload()
  }
}

test "a table's cell keeps its digits, except as the result" {
  pasted = "Staff\t$0.655\nVolunteer\t$0.14"
  tab = open_with("=B2*VLOOKUP(C2,$M$2:$N$3,2,FALSE)")
  tab.paste("Table for M2:N3", pasted)
  tab.type("Value of B2", "123")
  for (role, shown) in [("Volunteer", "$17.22"), ("Staff", "$80.57")] {
    tab.type("Value of C2", role)
    expect result(tab) == shown
  }

  first_branch = "If C2 is “Staff”, use $0.655, from row 1 of M2:N3."
  expect tab.texts(css(".sentence"))[0] == first_branch
  tab.type("Formula", "=VLOOKUP(C2,$M$2:$N$3,2,FALSE)")
  expect result(tab) == "$0.66" and tab.texts(css(".sentence"))[0] == first_branch
  expect tab.value("Table for M2:N3") == pasted and note_of(tab).contains("Staff\t$0.655\n")
}

test "a threshold in whole cents, and a rate, need no rounding" {
  tab = open_with("=IF(B2>$M$2*0.5,B2*0.075,0)")
  set_setting(tab, "M2", "$25,000.50")
  tab.type("Value of B2", "$20,000.10")
  expect tab.texts(css(".way"))[0] == "When B2 is over $12,500.25"
  expect tab.texts(css(".verdict")) == ["With these values $1,500.01 by outcome 1"]
  expect tab.texts(css(".sentence"))[0] == "If B2 is over 50% of M2 ($25,000.50), use 7.5% of B2."
}

test "the note gives a close call's result to the cent, and its values as they were typed" {
  tab = open_with("=IF(B2-C2>=500,0,B2-C2)")
  tab.type("Value of B2", "$33,000.201")
  tab.type("Value of C2", "$32,500.2010001")
  expect note_of(tab).contains("B2: $33,000.201\nC2: $32,500.2010001\nResult: $500.00\n")
}

fn open_twelfth(formula: Str) -> BrowserTab {
  tab = open_with(formula)
  set_setting(tab, "M2", "$100,000")
  tab
}

test "a twelfth of a setting is shown to the cent everywhere" {
  tab = open_twelfth("=IF(B2<$M$2/12,1,IF(B2>$M$2/12,IF(C2>5,2,3),4))")
  expect tab.texts(css("#branch-0 .way")) == ["When B2 is under $8,333.33 (rounded)"]
  slip = "Neither test covers the case where B2 is exactly $8,333.33 (rounded), so that ends up here. That depends on M2."
  note = note_of(tab)
  expect note.contains(slip) and not note.contains("333.333")
  open_section(tab, "Problems")
  expect tab.texts(css(".problems p")) == [slip]

  open_section(tab, "Amounts")
  expect tab.texts(css(".tick")) == ["≈$8,333.33"]
  expect tab.texts(css(".bar .amount")) == List.filled(4, Text("≈$8,333.33"))
  tab.click(css(".subjects button", text: "C2"))
  expect tab.texts(css(".caption small"))[0] == "B2 is over $8,333.33 (rounded)"
  for title in ["Decision tree", "Amounts", "Problems", "Constants", "Copying"] {
    open_section(tab, title)
    expect not tab.screen().contains("333.333")
  }
}

test "a click, the slider and Try it land exactly on a threshold that's shown rounded" {
  tab = open_twelfth("=IF(B2<$M$2/12,0,IF(B2>$M$2/12,1,B2))")
  match each(0..3) {
    0 => tab.click("Try outcome 3")
    1 => {
      open_section(tab, "Amounts")
      tab.click("Try B2 at exactly ≈$8,333.33")
    }
    else => {
      open_section(tab, "Amounts")
      tab.type("Slide B2", "1")
    }
  }

  expect tab.value("Value of B2") == "$8,333.33333333333" and tab.value("Value of M2") == "$100,000"
  expect tab.texts(css(".verdict")) == ["With these values $8,333.33 by outcome 3"]
  tab.type("Value of B2", "$8,333.33")
  expect tab.texts(css(".verdict")) == ["With these values $0 by outcome 1"]
}
