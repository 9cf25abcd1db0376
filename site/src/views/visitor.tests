// Steps that the page tests share.
import test_tabs { BrowserTab, open_tab }

pub fn open_with(formula: Str) -> BrowserTab {
  tab = open_tab("/")
  tab.type("Formula", formula)
  tab
}
