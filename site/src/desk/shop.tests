import test_tabs { BrowserTab, wait }
import ../helpers { figure, open_game }

with test_tabs

// These two pay £222 and £220 to the mile rod.
fn earn_443_pounds(tab: BrowserTab) {
  tab.click("Send to The Teeth")
  wait(8s)
  tab.click("Send to Wreckers' Bight")
  wait(9s)
}

test "nothing can be bought with an empty purse" {
  tab = open_game()
  expect tab.is_disabled("Buy half-mile rod for £250")
    and tab.is_disabled("Hire Miss Anning for £90")
  expect figure(tab, "#ware-clerk small") == "Needs the furlong rod"
}

test "a shorter rod makes the same stretch longer" {
  tab = open_game()
  earn_443_pounds(tab)
  expect figure(tab, "#purse") == "£443 2s 5¾d"
  tab.click("Buy half-mile rod for £250")
  expect figure(tab, "#purse") == "£193 2s 5¾d"
  expect figure(tab, "#row-teeth small") == "About £196 in 18 sec"

  // A quarter-mile rod would find 16.77 and 17.43 miles, where this one finds 12.90 and 13.91.
  expect figure(tab, "#ware-rod p") == "¼ mi long. The graphs suggest £487."
  tab.click("Send to The Teeth")
  wait(6s)
  expect figure(tab, ".legend li") == "half-mile rod | mile rod"

  // The graph suggests 12.90 miles, or 25 steps, of which 9 have been taken.
  expect figure(tab, "#outlook") == "Expect about £196 in 12 sec."
  wait(10s)
  expect figure(tab, "#row-teeth .record") == "9.92 mi"
  wait(1s)

  // That's 141,414 inches more, which is £147 6s 1½d.
  expect figure(tab, "#row-teeth .record") == "12.15 mi" and figure(tab, "#purse") == "£340 8s 7¼d"
}

test "two surveyors work at once, and boots speed up both" {
  tab = open_game()
  earn_443_pounds(tab)
  tab.click("Hire Miss Anning for £90")
  tab.click("Buy Stout boots for £120")
  tab.click("Send to Loch Dreich")
  tab.click("Send to Devil's Stair")
  wait(2800ms)
  expect figure(tab, "#row-loch small") == "Mr Pym, step 5"
  expect figure(tab, "#row-stair small") == "Miss Anning, step 5"
  expect figure(tab, "#idle") == "0 of 2"
}

test "a double click doesn't also buy the next thing on the shelf" {
  tab = open_game()
  earn_443_pounds(tab)
  for stretch in ["Gannet Cliffs", "Devil's Stair"] {
    tab.click("Send to {stretch}")
    wait(5s)
  }

  tab.double_click("Buy half-mile rod for £250")
  expect tab.is_enabled("Buy quarter-mile rod for £350")
}
