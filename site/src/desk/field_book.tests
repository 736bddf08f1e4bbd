import test_tabs { css, wait }
import ../helpers { figure, open_firm, open_game }
import ../rules/firms { firm_with }

with test_tabs

test "the field book lists each report, and a longer rod after a shorter one earns nothing" {
  set_time_limit(120s)
  tab = open_game()
  tab.click("Field book")
  expect tab.is_visible("No survey has been finished yet.")
  tab.click("Close")
  for stretch in ["The Teeth", "Gannet Cliffs"] {
    tab.click("Send to {stretch}")
    wait(8s)
  }

  tab.click("Buy half-mile rod for £250")
  tab.click("Send to Loch Dreich")
  wait(14s)
  tab.type("Rod", "mile rod")
  tab.click("Survey it")
  wait(6s)
  expect tab.texts(css("#report dd"))[3..] == ["− 9 mi 2,509 ft 7 in", "none", "£0"]
  expect figure(tab, "#row-loch .record") == "9.48 mi"

  tab.click("Field book")
  expect tab.texts(css("tbody td")).chunks(6).map(cells => cells.join("; ")) == [
    "The Teeth; 1 mi; 9; 4,844 ft 8 in; 9 mi 4,844 ft 8 in; £222 18s 5½d",
    "Gannet Cliffs; 1 mi; 6; 4,280 ft 1 in; 6 mi 4,280 ft 1 in; £83 15s ½d",
    "Loch Dreich; ½ mi; 18; 2,509 ft 7 in; 9 mi 2,509 ft 7 in; £162 7s 2½d",
    "Loch Dreich; 1 mi; 7; 2,028 ft 10 in; 7 mi 2,028 ft 10 in; £0",
  ]
  expect figure(tab, "#book-total") == "Earned £469 8½d, and spent £250."
}

test "a report of thousands of steps reads the same in the panel, the graph and the field book" {
  set_time_limit(120s)
  tab = open_firm(firm_with(:perch))

  // The half-chain rod finds 3,058,405 inches of The Teeth, where the chain found 2,455,116.
  expect tab.texts(css("#report dt"))[0] == "7,723 steps × 33 ft"
  expect tab.texts(css("#report dd")) == [
    "48 mi 1,419 ft",
    "+ 8 ft 1 in",
    "48 mi 1,427 ft 1 in",
    "− 38 mi 3,953 ft",
    "9 mi 2,754 ft 1 in",
    "£628 8s 6¼d",
  ]
  expect tab.attribute(css(".measured:nth-of-type(8)"), "data-tip") == "chain rod: 38.75 mi"

  tab.click("Field book")
  expect tab.texts(css("tbody td")).chunks(6).list()[7].join("; ")
    == "The Teeth; 33 ft; 7,723; 8 ft 1 in; 48 mi 1,427 ft 1 in; £628 8s 6¼d"
}

test "after a longer rod, the legend goes back to the shortest, and the book sorts by length" {
  set_time_limit(120s)
  tab = open_game()
  tab.resize(1366, 657)
  for stretch in ["Wreckers' Bight", "Gannet Cliffs"] {
    tab.click("Send to {stretch}")
    wait(9s)
  }

  tab.click("Buy half-mile rod for £250")
  tab.click("Send to The Teeth")
  wait(17s)
  tab.type("Rod", "mile rod")
  tab.click("Survey it")
  (red, blue) = (".legend li[style*='196, 40, 28']", ".legend li[style*='29, 79, 138']")
  expect figure(tab, red) == "mile rod" and figure(tab, blue) == "half-mile rod"
  wait(7s)
  expect figure(tab, red) == "half-mile rod" and figure(tab, blue) == "mile rod"
  expect tab.texts(css("#report dt"))[0] == "9 steps × 1 mi"
  expect figure(tab, "#report dd.pay") == "£0"

  shortest_first: List<Text> = [
    "Gannet Cliffs at 6 mi 4,280 ft 1 in",
    "The Teeth at 9 mi 4,844 ft 8 in",
    "Wreckers' Bight at 11 mi 553 ft 7 in",
    "The Teeth at 12 mi 789 ft 2 in",
  ]

  tab.click("Field book")
  for rows in [shortest_first, shortest_first.reversed()] {
    tab.click("Length")
    expect tab.texts(css("tbody td")).chunks(6).map(cells => "{cells[0]} at {cells[4]}") == rows
  }
}
