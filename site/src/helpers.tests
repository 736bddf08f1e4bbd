// What page tests share. rules/firms.tests makes the firms that they open.
import json
import test_tabs { BrowserTab, css, open_blank_tab, wait }
import ./rules/firm { Firm }
import ./rules/firms { off_duty }
import ./rules/game { Game }
import ./rules/geometry { Point }
import ./rules/island { Stretch }

// When a page test begins, in milliseconds since 1970.
pub const test_start = 1_803_891_600_000

// Opens the page with few frames and no gliding, which makes waiting cheap. Tabs in one `browser`
// share their storage. A `touch_screen` is a width and a height.
pub fn open_game(
  saved: Game? = none,
  browser: Str = "tab",
  touch_screen: (Int, Int)? = none,
  frame_rate: Int = 4,
) -> BrowserTab {
  tab = open_blank_tab(browser: browser)
  if touch_screen is some((width, height)) {
    tab.add_touch_screen()
    tab.resize(width, height)
  }

  tab.set_frame_rate(frame_rate)
  tab.set_reduced_motion(true)
  if saved is some(game) { tab.store(:local, "game", json.encode(game)) }
  tab.visit("/")
  wait(250ms)
  tab
}

// Opens a firm whose clerk gives no orders. With `at`, that stretch is then chosen in the list.
pub fn open_firm(firm: Firm, at: Stretch? = none) -> BrowserTab {
  tab = open_game(saved: off_duty(firm, test_start))
  if at is some(stretch) { tab.click(stretch.title) }
  tab
}

// The text of the one element that a selector matches.
pub fn figure(tab: BrowserTab, selector: Str) -> Text { tab.texts(css(selector)).join(" | ") }

// Presses and lets go, at so many pixels from the target's top left corner.
pub fn press_at(tab: BrowserTab, target: Str, pixel: Point, by_finger: Bool = false) {
  if by_finger {
    tab.finger_down(target, pixel.x, pixel.y)
    tab.finger_up()
  } else {
    tab.point_at(target, pixel.x, pixel.y)
    tab.pointer_down()
    tab.pointer_up()
  }
}
