import test_tabs { BrowserTab, css, open_tab }

// Opens the guide on a steady night, with 12 minutes a tray, 4 bakers, 8 °C and seed 1.
pub fn open_steady_night() -> BrowserTab {
  tab = open_tab("/")
  tab.click("Pause")
  tab.click("Let in the frost")
  tab.click("Send for more hands")
  tab
}

pub fn text_of(tab: BrowserTab, selector: Str) -> Text { tab.texts(css(selector)).join(" | ") }
