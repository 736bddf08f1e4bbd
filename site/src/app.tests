import test_tabs { becomes_true, css, wait }
import ./helpers { figure, open_game, press_at, test_start }
import ./rules/firms { firm_with, off_duty }
import ./rules/game { Game }
import ./rules/geometry { Point }
import ./rules/island { Stretch }

with test_tabs

test "a first survey pays for its excess when it ends, and frees the surveyor" {
  tab = open_game()
  expect figure(tab, "#coast") == "56.86 mi" and figure(tab, "#purse") == "£0"
  tab.click("Send to The Teeth")
  wait(5s)
  expect figure(tab, "#row-teeth small") == "Mr Pym, step 7"
  expect figure(tab, "#idle") == "0 of 1" and figure(tab, "#purse") == "£0"
  expect tab.is_disabled("Send to Long Strand")
  wait(2s)

  // The stretch has grown from 414,370 inches to 628,376, at a farthing each.
  expect figure(tab, "#purse") == "£222 18s 5½d" and figure(tab, "#coast") == "60.24 mi"
  expect figure(tab, "#row-teeth .record") == "9.92 mi" and figure(tab, "#idle") == "1 of 1"
  expect figure(tab, "#row-teeth small") == "Needs a shorter rod"
  expect tab.is_disabled("Send to The Teeth") and tab.is_enabled("Send to Long Strand")
}

test "the README's first survey goes just as it's shown" {
  tab = open_game()
  expect tab.texts(css("header dd")) == ["56.86 mi", "1 of 1", "£0"]
  expect figure(tab, "#row-teeth .record") == "6.54 mi"
  tab.click("Send to The Teeth")
  expect figure(tab, "#under-way h3") == "Mr Pym, with the mile rod"
  wait(7s)
  expect tab.texts(css("#report dt"))[0] == "9 steps × 1 mi"
  report = tab.texts(css("#report dd"))
  expect report[1] == "+ 4,844 ft 8 in" and report[4] == "3 mi 1,993 ft 10 in"
  expect tab.texts(css("header dd")) == ["60.24 mi", "1 of 1", "£222 18s 5½d"]
  tab.click("Send to Gannet Cliffs")
  wait(5s)
  expect tab.is_enabled("Buy half-mile rod for £250")
}

test "a busy firm survives being played at random" {
  set_time_limit(120s)
  tab = open_game(saved: Game { firm: firm_with(:furlong), clock: test_start })
  tab.run_random_steps(80)
}

test "a stretch's bar shows how far along the shore its surveyor has come" {
  tab = open_game()
  tab.click("Send to Long Strand")
  wait(2200ms)

  // The beach is nearly straight, and three of its 4.83 miles are done.
  done = tab.bounding_box(css(".progress")).width / tab.bounding_box(css("#row-strand")).width
  expect done.is_near(3.0 / 4.83, 0.1)
}

test "no order can be given until the time away has been added up" {
  set_time_limit(120s)
  var away = off_duty(firm_with(:fathom), test_start - 86_400_000)
  for stretch in [Stretch.teeth, :gannet, :wreckers, :stair] {
    expect away.firm.send(stretch, :fathom)
  }

  tab = open_game(saved: away)

  // A click would wait for the button to listen, so this presses the page where it is.
  box = tab.bounding_box(css("#row-loch .send"))
  send = Point { x: box.x + box.width / 2.0, y: box.y + box.height / 2.0 }
  press_at(tab, css("body"), send)
  expect tab.is_visible(css(".catching-up"))
  expect becomes_true(10s, () => not tab.is_visible(css(".catching-up")))
  expect figure(tab, "#idle") == "8 of 8" and figure(tab, "#row-loch small").starts_with("About")
  press_at(tab, css("body"), send)
  expect figure(tab, "#idle") == "7 of 8" and figure(tab, "#row-loch small") == "Mr Pym, step 0"
}

test "Tab reaches every tooltip on the desk" {
  set_time_limit(120s)
  tab = open_game(saved: Game { firm: firm_with(:half_mile), clock: test_start })
  var tips = Set<Text>()
  for _ in 0..45 {
    tab.press("tab")
    focused = css("[data-tip]:focus")
    if tab.count(focused) == 0 { continue }
    wait(500ms)
    tip = tab.attribute(focused, "data-tip") else panic("it has no tip")
    expect figure(tab, "[role=tooltip]") == tip
    _ = tips.add(tip)
  }

  expect tips.size == tab.count(css("[data-tip]"))
}
