import test_tabs { BrowserTab, css, open_tab }

import ./visitor { note_of, open_section, open_with, result, set_setting }

with test_tabs

const costs = `=IF(AND(Costs>5000,C2="Y"),1,IF(AND(Costs<=5000,C2="Y"),2,IF(C2="Y",3,4)))`

fn unreachable(tab: BrowserTab) -> List<Text> { tab.texts(css(".unreachable .outcome-number")) }

test "until a name is answered for, an outcome that depends on it only would be unreachable" {
  tab = open_with(costs)
  expect tab.texts(css(".question p")) == ["Is Costs one cell or several?"]
  expect unreachable(tab).is_empty() and not tab.screen().contains("never")
  expect tab.texts(css("#branch-2 .doubt")) == ["Would be unreachable if Costs is one cell."]
  open_section(tab, "Amounts")
  expect tab.texts(css(".track .badge")) == ["Would be unreachable if Costs is one cell"]
  open_section(tab, "Problems")
  expect tab.texts(css(".problems h3")) == ["Outcome 3 would be unreachable if Costs is one cell"]

  note = note_of(tab)
  expect note.contains("Nobody has said whether Costs is one cell or several.")
  expect note.contains("use 3. [Would be unreachable if Costs is one cell]")
  expect not note.contains("[Unreachable]") and not note.contains("never")
}

test "an outcome that a setting may shut off has the same words in the tree, Amounts and the note" {
  tab = open_with("=IF(OR(Fee>M2),IF(OR(Fee<3),1,2),3)")
  set_setting(tab, "M2", "5")
  words = "Would not be reached with these settings if Fee is one cell"
  expect tab.texts(css("#branch-1 .doubt")) == ["{words}."]
    and tab.count(css(".arm .badge.not-reached")) == 0
  expect not tab.is_visible("Try outcome 1") and tab.is_visible("Try outcome 2")
  open_section(tab, "Amounts")
  expect tab.texts(css(".track .badge.warning")) == [words]
  expect note_of(tab).contains("use 1. [{words}]\n")
}

test "an answer about a defined name is kept, and can be changed" {
  tab = open_with(costs)
  tab.click("One cell: Costs")
  expect unreachable(tab) == ["3"]
  tab.reload()
  expect unreachable(tab) == ["3"] and tab.count(css(".doubt")) == 0
  expect tab.texts(css(".question [aria-pressed=true]")) == ["One cell"]
  expect tab.texts(css(".sentence"))[0] == "If Costs is over 5,000 and C2 is “Y”, use 1."
  expect note_of(tab).contains("\nCosts is one cell.") and note_of(tab).contains("3. [Unreachable]")

  tab.click("Several: Costs")
  first = "If Costs is over 5,000 (for all of them) and C2 is “Y”, use 1."
  expect unreachable(tab).is_empty() and tab.count(css(".doubt")) == 0
  expect tab.texts(css(".sentence"))[0] == first
  note = note_of(tab)
  expect note.contains(first) and note.contains("Costs is several cells.")
  expect not note.contains("nreachable")
}

test "only a name in an AND or an OR is asked about, and its answer counts only then" {
  (bare, wrapped) = ("=IF(Cost>5,IF(Cost<3,1,2),3)", "=IF(OR(Cost>5),IF(OR(cost<3),1,2),3)")
  tab = open_with(bare)
  expect tab.count(css(".question")) == 0 and unreachable(tab) == ["1"]
  tab.type("Formula", wrapped)
  expect tab.count(css(".question")) == 1 and unreachable(tab).is_empty()
  tab.click("One cell: Cost")
  expect unreachable(tab) == ["1"]
  tab.click("Several: Cost")
  expect unreachable(tab).is_empty()
  tab.type("Formula", bare)
  expect tab.count(css(".question")) == 0 and unreachable(tab) == ["1"]
}

test "an answer about a defined name goes wherever a friendly name does" {
  tab = open_with(costs)
  tab.click("One cell: Costs")
  tab.type("Formula", "=B2")
  tab.click("Show the example")
  tab.click("Back to my earlier formula")
  tab.type("Formula", costs)
  tab.click("Try outcome 1")
  expect unreachable(tab) == ["3"]
  tab.click("Explain my own")
  tab.paste("Formula", costs)
  expect tab.count(css(".question.unanswered")) == 1 and unreachable(tab).is_empty()
}

test "work that was saved before there were answers still opens" {
  saved = `{"formula":"=IF(AND(Cost>5,C2=1),Cost*H1,2)","glossary":{"notes":{"COST":{"name":"Direct","typed":"$9"},"C2":{"name":"","typed":"1"},"H1":{"name":"","typed":"2"}}},"may_have_example_notes":false}`
  was_set_aside = each(false, true)
  tab = open_tab("/")
  if was_set_aside {
    tab.store(:local, "set_aside", "[{saved}]")
  } else {
    tab.store(:local, "work", saved)
  }

  tab.reload()
  if was_set_aside { tab.click("Back to my earlier formula") }
  expect tab.value("Formula") == "=IF(AND(Cost>5,C2=1),Cost*H1,2)"
  expect tab.value("Name for Cost") == "Direct" and tab.value("Value of Cost") == "$9"
  expect result(tab) == "$18" and tab.count(css(".unanswered")) == 1
}
