import test_tabs { css, wait }
import ./helpers { figure, open_game, test_start }
import ./rules/firms { firm_with }
import ./rules/game { Game }

with test_tabs

test "a first survey pays for its excess when it ends, and frees the surveyor" {
  tab = open_game()
  expect figure(tab, "#coast") == "56.86 mi" and figure(tab, "#purse") == "£0"
  tab.click("Send to The Teeth")
  wait(5s)
  expect figure(tab, "#row-teeth small") == "Mr Pym, step 7"
  expect figure(tab, "#idle") == "0 of 1" and figure(tab, "#purse") == "£0"
  expect tab.is_disabled("Send to Long Strand")
  wait(2s)

  // The stretch has grown from 414,370 inches to 628,376, at a farthing each.
  expect figure(tab, "#purse") == "£222 18s 5½d" and figure(tab, "#coast") == "60.24 mi"
  expect figure(tab, "#row-teeth .record") == "9.92 mi" and figure(tab, "#idle") == "1 of 1"
  expect figure(tab, "#row-teeth small") == "Needs a shorter rod"
  expect tab.is_disabled("Send to The Teeth") and tab.is_enabled("Send to Long Strand")
}

test "a busy firm survives being played at random" {
  set_time_limit(120s)
  tab = open_game(saved: Game { firm: firm_with(:furlong), clock: test_start })
  tab.run_random_steps(80)
}

test "a stretch's bar shows how far along the shore its surveyor has come" {
  tab = open_game()
  tab.click("Send to Long Strand")
  wait(2200ms)

  // The beach is nearly straight, and three of its 4.83 miles are done.
  done = tab.bounding_box(css(".progress")).width / tab.bounding_box(css("#row-strand")).width
  expect done.is_near(3.0 / 4.83, 0.1)
}
