import test_tabs { BrowserTab, TestColor, css, wait }
import ../helpers { open_firm, open_game, test_start }
import ../rules/firms { firm_of_twelve, firm_with }
import ../rules/game { Game }

with test_tabs

// Whose coat is in each place, if the leader is in the middle of the chart.
fn coats_seen(tab: BrowserTab) -> List<Surveyor> {
  box = tab.bounding_box(css("canvas"))
  middle = Point { x: box.width / 2.0, y: box.height / 2.0 }
  pixels = List.filled_by(Surveyor.all.size, member => middle.plus(chest(member)))
  pixels.filter_map(pixel => wearer(tab.color_at(css("canvas"), pixel.x, pixel.y)))
}

fn wearer(color: TestColor) -> Surveyor? {
  Surveyor.all.first_where(who => coat(who) == "#{color.r.hex(2)}{color.g.hex(2)}{color.b.hex(2)}")
}

test "each member of a party is drawn in a place of their own" {
  set_time_limit(120s)
  tab = open_firm(firm_with(:fathom))
  tab.click("Survey it")
  for _ in 0..7 { tab.click("Add a helper") }
  wait(250ms)
  expect coats_seen(tab) == Surveyor.all[..8]
  tab.click("Release a helper")
  wait(250ms)
  expect coats_seen(tab) == Surveyor.all[..7]
  tab.click("Recall")
  wait(250ms)
  expect coats_seen(tab).is_empty()
}

// A figure is 17 pixels wide and 30 tall.
test "no two of the whole staff overlap, or wear the same coat" {
  for i, one in Surveyor.all {
    for j, other in Surveyor.all[..i] {
      apart = place(i).minus(place(j))
      expect (apart.x.abs() > 17.0 or apart.y.abs() > 30.0) and coat(one) != coat(other)
    }
  }
}

// A coat is wider and taller than the gaps between these pixels.
fn coats_anywhere(tab: BrowserTab) -> Set<Surveyor> {
  box = tab.bounding_box(css("canvas"))
  var seen = Set<Surveyor>()
  for x in 60..box.width.to_int_clamped() - 60 by 6 {
    for y in 60..box.height.to_int_clamped() - 60 by 8 {
      if wearer(tab.color_at(css("canvas"), F64(x), F64(y))) is some(who) { _ = seen.add(who) }
    }
  }

  seen
}

test "all twelve show on a phone, as the camera glides after them along a beach" {
  set_time_limit(180s)
  var firm = firm_of_twelve()
  expect firm.send(:strand, :foot)
  while firm.add_helper(:strand) {}
  tab = open_game(saved: Game { firm, clock: test_start })
  tab.set_reduced_motion(false)
  tab.resize(360, 740)
  tab.click("Long Strand")
  wait(6s)
  expect coats_anywhere(tab).size == 12
}
