import test_tabs { css, wait }
import ../helpers { figure, open_game }

with test_tabs

test "the graph plots each length against its rod, and carries the line on" {
  tab = open_game()
  expect tab.count(css(".measured")) == 1 and tab.count(css(".guessed")) == 0
  tab.click("Survey it")
  wait(8s)
  expect figure(tab, "figure .length") == "4 mi | 6 mi | 10 mi | 15 mi"
  expect figure(tab, "figure .rod") == "3 mi | 1 mi | ½ mi"

  // Across, the mile rod is at ln 3 / ln 6 of 244. Down, 6.54 miles is at ln(15 / 6.54) / ln(15
  // / 4) of 150, and likewise for 9.92. The slope, of 0.379, gives 12.90 for the half-mile rod.
  expect tab.attribute(css("figure .line"), "points") == "40,104.2 189.6,57"
  expect tab.attribute(css("figure .onward"), "points") == "189.6,57 284,27.1"
  expect tab.attribute(css("#row-teeth .line"), "points") == "3,21.8 23.8,12.4"
  expect figure(tab, "figcaption") == "Ragged: halving the rod adds about 30%."
  expect figure(tab, "#ware-rod p") == "½ mi long. The graphs suggest £196."
  tab.hover(css(".guessed"))
  wait(1s)
  expect tab.is_visible("half-mile rod: perhaps 12.90 mi")
}

test "a beach's graph is flat" {
  tab = open_game()
  tab.click("Send to Long Strand")
  wait(8s)
  expect figure(tab, "figcaption") == "Smooth: halving the rod adds about 1%."
}

test "the keyboard can read the length that the graph guesses" {
  tab = open_game()
  tab.click("Survey it")
  wait(8s)
  tab.press_in("Rod", "shift+tab")
  wait(1s)
  expect tab.is_visible("half-mile rod: perhaps 12.90 mi")
}
