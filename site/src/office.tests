import test_tabs { becomes_true, css, wait }
import ./helpers { figure, open_game, test_start }
import ./rules/firms { firm_with, firm_with_four_left }

with test_tabs

test "work goes on while the tab is hidden" {
  tab = open_game()
  tab.click("Send to The Teeth")
  tab.hide()
  wait(10m)
  tab.show()
  wait(1s)
  expect tab.is_visible("While you were away, 1 survey brought in £222 18s 5½d.")
}

test "a clerk keeps everyone busy while the page is closed" {
  set_time_limit(120s)
  tab = open_game(saved: Game { firm: firm_with(:perch), clock: test_start - 86_400_000 })
  expect tab.is_visible(css(".catching-up"))
  expect becomes_true(10s, () => not tab.is_visible(css(".catching-up")))
  expect figure(tab, "#coast") == "234.09 mi" and figure(tab, "#idle") == "7 of 7"
  expect tab.has_text(css(".toast"), "10 surveys brought in £2,343 6s")
}

test "a clerk makes up parties while the page is closed" {
  set_time_limit(120s)
  tab = open_game(saved: Game { firm: firm_with_four_left(), clock: test_start - 900_000 })
  expect becomes_true(10s, () => not tab.is_visible(css(".catching-up")))
  for row in ["teeth", "wreckers"] { expect tab.has_text(css("#row-{row} small"), " + 3, step") }
  expect figure(tab, "#row-stair small") == "Called off, step 0"
  expect figure(tab, "#ware-clerk p")
    == "Sends idle hands to the steepest graphs, then to the smallest parties."
}

test "starting afresh asks first" {
  tab = open_game()
  tab.click("Send to The Teeth")
  wait(8s)
  tab.click("Start afresh")
  tab.press("escape")
  expect figure(tab, "#purse") == "£222 18s 5½d"
  tab.click("Start afresh")
  tab.click("Wind up the firm")
  tab.reload()
  wait(1s)
  expect figure(tab, "#purse") == "£0" and figure(tab, "#coast") == "56.86 mi"
}

test "starting afresh goes back to The Teeth, and shows no pay of the old firm's" {
  tab = open_game()
  tab.click("Send to Long Strand")
  wait(4s)
  expect tab.count(css(".windfall")) == 1 and figure(tab, "h2") == "Long Strand"
  tab.click("Start afresh")
  tab.click("Wind up the firm")
  expect tab.count(css(".windfall")) == 0 and figure(tab, "h2") == "The Teeth"
}
