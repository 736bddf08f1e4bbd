import test_tabs { css, wait }
import ../helpers { figure, open_game }

with test_tabs

test "the field book lists each report, and a longer rod after a shorter one earns nothing" {
  tab = open_game()
  tab.click("Field book")
  expect tab.is_visible("No survey has been finished yet.")
  tab.click("Close")
  for stretch in ["The Teeth", "Gannet Cliffs"] {
    tab.click("Send to {stretch}")
    wait(8s)
  }

  tab.click("Buy half-mile rod for £250")
  tab.click("Send to Loch Dreich")
  wait(14s)
  tab.type("Rod", "mile rod")
  tab.click("Survey it")
  wait(6s)
  expect tab.texts(css("#report dd"))[3..] == ["− 9 mi 2,509 ft 7 in", "none", "£0"]
  expect figure(tab, "#row-loch .record") == "9.48 mi"

  tab.click("Field book")
  expect tab.texts(css("tbody td")).chunks(6).map(cells => cells.join("; ")) == [
    "The Teeth; 1 mi; 9; 4,844 ft 8 in; 9 mi 4,844 ft 8 in; £222 18s 5½d",
    "Gannet Cliffs; 1 mi; 6; 4,280 ft 1 in; 6 mi 4,280 ft 1 in; £83 15s ½d",
    "Loch Dreich; ½ mi; 18; 2,509 ft 7 in; 9 mi 2,509 ft 7 in; £162 7s 2½d",
    "Loch Dreich; 1 mi; 7; 2,028 ft 10 in; 7 mi 2,028 ft 10 in; £0",
  ]
  expect figure(tab, "#book-total") == "Earned £469 8½d, and spent £250."
}
