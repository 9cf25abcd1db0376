import test_tabs { BrowserTab, css, open_tab }

import ./visitor { note_of, open_section, open_with, set_setting, shut_off }

with test_tabs

fn first_sentence(tab: BrowserTab) -> Text { tab.texts(css(".sentence"))[0] }

test "a sentence gives a setting's value, until it's unmarked" {
  tab = open_with("=IF(B2<=$M$2,B2*m2,0)")
  tab.type("Name for M2", "Small grant limit")
  set_setting(tab, "M2", "$25,000")
  tab.reload()
  said = "Small grant limit ($25,000)"
  expect first_sentence(tab) == "If B2 is at most {said}, use B2 times {said}."
  expect note_of(tab).contains("ITS SETTINGS\nM2 (Small grant limit): $25,000\n")

  tab.click("M2 is a setting")
  expect first_sentence(tab)
    == "If B2 is at most Small grant limit, use B2 times Small grant limit."
  expect not note_of(tab).contains("SETTINGS")
}

test "a setting that's empty or holds an error counts as unmarked, and the page says so" {
  (typed, reason) = each((" ", "has no value"), ("#n/a", "holds an error"))
  tab = open_with("=IF(B2<=$M$2,1,0)")
  set_setting(tab, "M2", "5")
  expect tab.count(css(".ignored-mark")) == 0
  tab.type("Value of M2", typed)
  why = "M2 {reason}, so it isn't used as a setting."
  expect tab.texts(css(".ignored-mark")) == [why] and note_of(tab).contains(why)
  expect first_sentence(tab) == "If B2 is at most M2, use 1."
}

test "a defined name is a setting only while it's taken for one cell" {
  tab = open_with("=IF(Cap>B2,1,SUM(C2:C9))")
  expect tab.count(css(".cells [type=checkbox]")) == 2
  set_setting(tab, "Cap", "5")
  expect first_sentence(tab) == "If Cap (5) is over B2, use 1."

  tab.type("Formula", "=IF(OR(Cap>B2),1,0)")
  for answer in ["Several", "One cell"] {
    expect tab.texts(css(".ignored-mark"))
      == ["Cap isn't taken for one cell, so it isn't used as a setting."]
    expect not first_sentence(tab).contains("5")
    tab.click("{answer}: Cap")
  }

  expect first_sentence(tab) == "If Cap (5) is over B2, use 1."
}

test "a setting's mark goes wherever a friendly name does" {
  tab = open_with("=B2*M2")
  set_setting(tab, "M2", "5%")
  tab.type("Formula", "=C9")
  tab.click("Show the example")
  tab.click("Back to my earlier formula")
  tab.type("Formula", "=M2+1")
  expect tab.texts(css(".overall")) == ["The result is M2 (5%) plus 100%."]
  tab.click("Explain my own")
  tab.paste("Formula", "=M2+1")
  expect not tab.is_checked("M2 is a setting")
}

test "a mark that's made on the example is someone's own work, but the example's name isn't" {
  tab = open_tab("/")
  tab.click("K3 is a setting")
  tab.click("Show the example")
  expect not tab.is_checked("K3 is a setting")
  tab.click("Back to my earlier formula")
  tab.type("Formula", "=K2*K3")
  expect tab.texts(css(".overall")) == ["The result is K2 times K3 ($40,000)."]
  expect tab.value("Value of K2") == ""
}

test "trying an outcome types in the other cell, even if the setting is empty" {
  typed = each("100", "")
  tab = open_with("=IF($M$2<B2,1,2)")
  set_setting(tab, "M2", typed)
  for outcome in [1, 2] {
    tab.click("Try outcome {outcome}")
    expect tab.texts(css(".taken .outcome-number")) == ["{outcome}"]
    expect tab.value("Value of M2") == typed
  }
}

test "a marked cell has no slider, and no threshold to click" {
  tab = open_with("=IF(M2>5,1,2)")
  open_section(tab, "Amounts")
  expect tab.is_visible("Slide M2") and tab.is_visible("Try M2 at exactly 5")
  tab.click("M2 is a setting")
  expect not tab.is_visible("Slide M2") and not tab.is_visible("Try M2 at exactly 5")
}

fn open_with_settings(formula: Str, values: [(Str, Str)]) -> BrowserTab {
  tab = open_with(formula)
  for (cell, typed) in values { set_setting(tab, cell, typed) }

  tab
}

fn open_grant_tiers() -> BrowserTab {
  open_with_settings("=IF(B2<=$M$2,B2*0.15,IF(B2>$M$3,B2*0.1,IF(B2>$M$4,B2*0.08,B2*0.12)))", [
    ("M2", "$25,000"), ("M3", "$100,000"), ("M4", "$250,000"),
  ])
}

fn ways(tab: BrowserTab, branch: Int) -> List<Text> { tab.texts(css("#branch-{branch} .way")) }

test "branches list the settings' amounts, which are charted on one line" {
  tab = open_grant_tiers()
  open_section(tab, "Amounts")
  expect tab.count(css(".subjects")) == 0
  expect tab.texts(css(".tick")) == ["$25,000", "$100,000", "$250,000"]
  expect tab.texts(css(".track .badge")) == ["Not reached with these settings"]
  tab.click("Try B2 at exactly $100,000")

  tab.reload()
  expect tab.value("Value of B2") == "$100,000"
  expect tab.texts(css(".verdict")) == ["With these values $12,000 by outcome 4"]
  expect ways(tab, 3) == ["When B2 is over $25,000 and at most $100,000"]
  expect shut_off(tab) == ["3"] and not tab.screen().contains("Unreachable")
  expect tab.has_text(css(".lead"), "has 4 outcomes. 1 outcome is not reached with these settings.")
  note = note_of(tab)
  expect note.contains("ITS SETTINGS\nM2: $25,000\nM3: $100,000\nM4: $250,000\n")
  expect note.contains("use 8% of B2. [Not reached with these settings]\n")
}

test "the branches follow each edit of a setting, and trying one leaves the settings alone" {
  tab = open_grant_tiers()
  tab.type("Value of B2", "$100,000")
  tab.type("Value of M4", "$50,000")
  expect ways(tab, 2) == ["When B2 is over $50,000 and at most $100,000"]
  expect tab.texts(css(".verdict")) == ["With these values $8,000 by outcome 3"]
  tab.click("Try outcome 4")
  expect ["B2", "M2", "M3", "M4"].map(cell => tab.value("Value of {cell}"))
    == ["$40,000", "$25,000", "$100,000", "$50,000"]

  tab.type("Value of M4", "$250,000")
  expect shut_off(tab) == ["3"]
  tab.type("Value of M4", "")
  expect shut_off(tab).is_empty()
    and tab.is_visible("M4 has no value, so it isn't used as a setting.")
}

test "a contradiction is unreachable whatever a setting holds, and is counted apart" {
  tab = open_with_settings("=IF(B2>$M$2,1,IF(B2>$M$2,2,IF(B2>$M$2*0.5,3,IF(B2>60,4,5))))", [
    ("M2", "100"),
  ])
  expect tab.texts(css(".unreachable .outcome-number")) == ["2"] and shut_off(tab) == ["4"]
  expect ways(tab, 2) == ["When B2 is over 50 and at most 100"]
  expect tab.has_text(
    css(".lead"),
    "and 1 of them can never be reached. 1 outcome is not reached with",
  )
  tab.type("Value of M2", "200")
  expect tab.texts(css(".unreachable .outcome-number")) == ["2"] and shut_off(tab).is_empty()
  expect ways(tab, 3) == ["When B2 is over 60 and at most 100"]
}

fn open_switched_tiers() -> BrowserTab {
  open_with_settings(`=IF($M$1="Y",1,IF(B2<=$M$2,2,IF(B2>=$M$3,3,4)))`, [
    ("M1", "N"), ("M2", "49"), ("M3", "50"),
  ])
}

test "a test of settings alone goes just one way" {
  tab = open_switched_tiers()
  expect shut_off(tab) == ["1"]
  tab.type("Value of M1", "y")
  expect shut_off(tab) == ["2", "3", "4"] and tab.count(css(".unreachable")) == 0
  expect ways(tab, 0) == ["Always, with these settings"]
}

test "Problems and the note name just the settings that shut a branch off" {
  tab = open_grant_tiers()
  tab.click("Problems 1 not reached")
  title = "Outcome 3 is not reached with these settings"
  reason = "By the time the formula gets here, B2 is at most M3 ($100,000). So it's impossible that B2 is over M4 ($250,000). That depends on M3 and M4."
  expect tab.texts(css(".problems h3")) == [title] and tab.texts(css(".problems p")) == [reason]
  expect note_of(tab).contains("PROBLEMS\n{title}. {reason}\n\n")
  tab.type("Value of M4", "$50,000")
  expect tab.is_visible("No problems were found in its tests")
}

test "amounts that slip between two settings are found" {
  tab = open_switched_tiers()
  tab.click("Problems 1 1 not reached")
  expect tab.texts(css(".problems h3")) == [
    "Outcome 1 is not reached with these settings",
    "Outcome 4 gets what slips between two tests, with these settings",
  ]
  expect tab.texts(css(".problems p"))[1]
    == "Neither test covers the case where B2 is over 49 and under 50, so that ends up here. That depends on M2 and M3."
}
