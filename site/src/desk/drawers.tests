import test_tabs { css, role, wait }
import ../helpers { figure, open_game }

with test_tabs

test "on a phone, everything fits and can be reached by the tabs" {
  tab = open_game()
  tab.resize(360, 740)
  wait(1s)
  tab.click("Send to The Teeth")
  wait(8s)
  expect not tab.overflows_horizontally(css("html"))
  tab.click(role(:tab, "The Teeth"))
  expect figure(tab, "#report dd.pay") == "£222 18s 5½d"
  tab.click("Shop (2)")
  tab.click("Hire Miss Anning for £90")
  expect figure(tab, "#idle") == "2 of 2" and not tab.overflows_horizontally(css("html"))
  tab.resize(1280, 800)
  wait(1s)
  expect tab.count(role(:tab)) == 0 and tab.is_visible("Send to Rattle Bank")
}

test "going back to the list doesn't announce an old payment again" {
  tab = open_game()
  tab.resize(360, 740)
  tab.click("Send to The Teeth")
  wait(8s)
  expect figure(tab, ".windfall") == "+£222 18s 5½d"
  tab.click(role(:tab, "The Teeth"))
  wait(4s)
  tab.click(role(:tab, "All shores"))
  expect figure(tab, ".windfall") == ""
}
