import json
import test_tabs { BrowserTab, css, open_blank_tab, wait }
import ./rules/game { Game }

// When a page test begins, in milliseconds since 1970.
pub const test_start = 1_803_891_600_000

// Opens the page with few frames and no gliding, which makes waiting cheap.
pub fn open_game(saved: Game? = none) -> BrowserTab { start(open_blank_tab(), saved) }

fn start(tab: BrowserTab, saved: Game?) -> BrowserTab {
  tab.set_frame_rate(4)
  tab.set_reduced_motion(true)
  if saved is some(game) { tab.store(:local, "game", json.encode(game)) }
  tab.visit("/")
  wait(250ms)
  tab
}

// The text of the one element that a selector matches.
pub fn figure(tab: BrowserTab, selector: Str) -> Text { tab.texts(css(selector)).join(" | ") }

// Opens it on a phone's screen, with touch.
pub fn open_on_phone(width: Int, height: Int, saved: Game? = none) -> BrowserTab {
  tab = open_blank_tab()
  tab.add_touch_screen()
  tab.resize(width, height)
  start(tab, saved)
}
