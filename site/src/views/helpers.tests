import test_tabs { BrowserTab, open_tab }

// Pastes over what's in a field, which is much quicker than typing it.
pub fn enter(tab: BrowserTab, field: Str, text: Str) {
  tab.type(field, "")
  tab.paste(field, text)
}

pub fn open_with(formula: Str, rows: Str) -> BrowserTab {
  tab = open_tab("/")
  enter(tab, "Model formula", formula)
  enter(tab, "Sample rows", rows)
  tab
}
