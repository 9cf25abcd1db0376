// Steps that the page tests share.
import test_tabs { BrowserTab, css, open_tab }

pub fn open_with(formula: Str) -> BrowserTab {
  tab = open_tab("/")
  tab.type("Formula", "")
  tab.paste("Formula", formula)
  tab
}

pub const lookup = "VLOOKUP(C2,$M$2:$N$4,2,FALSE)"

pub fn open_with_table(formula: Str, pasted: Str) -> BrowserTab {
  tab = open_with(formula)
  tab.paste("Table for M2:N4", pasted)
  tab
}

// The formula's result, such as "$500".
pub fn result(tab: BrowserTab) -> Text {
  [shown] = tab.texts(css(".verdict strong")) else panic("the page shows one result")
  shown
}

pub fn result_for(tab: BrowserTab, cell: Str, typed: Str) -> Text {
  tab.type("Value of {cell}", typed)
  result(tab)
}

pub fn type_values(tab: BrowserTab, values: [(Str, Str)]) {
  for (cell, typed) in values { tab.type("Value of {cell}", typed) }
}

pub fn set_setting(tab: BrowserTab, cell: Str, typed: Str) {
  tab.type("Value of {cell}", typed)
  tab.click("{cell} is a setting")
}

// The numbers of the outcomes that are marked as not reached with these settings.
pub fn shut_off(tab: BrowserTab) -> List<Text> {
  tab.texts(css(".shut-off > .arm > .outcome-number"))
}

pub fn open_section(tab: BrowserTab, title: Str) {
  label = tab.texts(css("[role=tab]")).first_where(it => it.starts_with(title)) else title
  tab.click(css("[role=tab]", text: label))
}

// What's marked in the formula now.
pub fn marked(tab: BrowserTab) -> Text { tab.texts(css(".pointed-at")).join(" ") }

// What's marked at each press of Tab, starting from the section's title.
pub fn marked_by_keys(tab: BrowserTab) -> List<Text> {
  tab.hover(css("h1"))
  tab.focus(css("[role=tab][aria-selected=true]"))
  var marks = List<Text>()
  for _ in 0..12 {
    tab.press("tab")
    marks.push(marked(tab))
  }

  marks
}

pub fn note_of(tab: BrowserTab) -> Text {
  tab.click("Save a handover note")
  tab.downloads().last()?.text() else panic("a note was saved")
}
