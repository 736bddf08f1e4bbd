import test_tabs { BrowserTab, css, open_blank_tab }

// Opens the page with few frames and no gliding, which makes waiting cheap.
pub fn open_game() -> BrowserTab {
  tab = open_blank_tab()
  tab.set_frame_rate(4)
  tab.set_reduced_motion(true)
  tab.visit("/")
  tab
}

// The text of the one element that a selector matches.
pub fn figure(tab: BrowserTab, selector: Str) -> Text { tab.texts(css(selector)).join(" | ") }
