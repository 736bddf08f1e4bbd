import test_tabs { css, wait }
import ../helpers { figure, open_game, test_start }
import ../rules/firms { firm_with }
import ../rules/game { Game }

with test_tabs

test "the report sets out whole steps, the gap, and the excess over the record" {
  tab = open_game()
  tab.click("Gannet Cliffs")
  tab.click("Survey it")
  wait(3s)
  expect figure(tab, "#under-way h3") == "Mr Pym, with the mile rod"
  expect figure(tab, ".tally") == "4 steps × 1 mi = 4.00 mi so far"
  wait(2s)

  // The gap is 51,361 inches, and the old chart had 351,119.
  expect tab.texts(css("#report dt"))[0] == "6 steps × 1 mi"
  expect tab.texts(css("#report dd")) == [
    "6 mi",
    "+ 4,280 ft 1 in",
    "6 mi 4,280 ft 1 in",
    "− 5 mi 2,859 ft 11 in",
    "1 mi 1,420 ft 2 in",
    "£83 15s ½d",
  ]
  expect tab.is_disabled("Survey it")
  expect figure(tab, "#advice") == "This rod has found all that it can here."
}

test "a recalled surveyor is free for other work, and the pegs wait" {
  tab = open_game()
  tab.click("Survey it")
  wait(3s)
  tab.click("Recall")
  tab.click("Send to Picnic Sands")
  tab.click("The Teeth")
  expect tab.is_disabled("Carry on")
  expect tab.is_visible("Everyone is out. Wait, recall someone or hire another.")
  wait(20s)
  expect figure(tab, "#row-teeth small") == "Called off, step 4"
  expect figure(tab, "#purse") == "£3 15s 4½d"
  tab.click("Carry on")
  wait(4s)
  expect figure(tab, "#purse") == "£226 13s 10d"
}

test "a double click on Send orders one survey" {
  tab = open_game()
  tab.double_click("Send to The Teeth")
  wait(30s)
  expect figure(tab, "#purse") == "£222 18s 5½d"
}

test "changing rods on an unfinished survey warns first, and starts from the beginning" {
  firm = firm_with(:half_mile)
  var game = Game { firm, clock: test_start }
  expect game.firm.send(:teeth, :half_mile)
  _ = game.firm.work(4000)
  game.firm.recall(:teeth)
  expect game.firm.send(:gannet, :half_mile) and game.firm.send(:loch, :half_mile)
  expect game.firm.send(:stair, :half_mile)
  _ = game.firm.work(60_000)
  tab = open_game(saved: game)
  tab.click("Buy quarter-mile rod for £350")
  expect tab.value("Rod") == "half_mile" and tab.count(css("#caution")) == 0
  tab.type("Rod", "quarter-mile rod")
  expect figure(tab, "#caution") == "This pulls up the pegs of the unfinished half-mile survey."
  tab.click("Survey it")
  expect figure(tab, ".tally") == "0 steps × ¼ mi = 0.00 mi so far"
}
