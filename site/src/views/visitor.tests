// Steps that the page tests share.
import test_tabs { BrowserTab, css, open_tab }

pub fn open_with(formula: Str) -> BrowserTab {
  tab = open_tab("/")
  tab.type("Formula", "")
  tab.paste("Formula", formula)
  tab
}

pub fn open_section(tab: BrowserTab, title: Str) {
  label = tab.texts(css("[role=tab]")).first_where(it => it.starts_with(title)) else title
  tab.click(css("[role=tab]", text: label))
}
