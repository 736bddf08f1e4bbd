import test_tabs { BrowserTab, TestColor, css, wait }
import ../helpers { open_game, test_start }
import ../rules/firms { firm_with }
import ../rules/game { Game }

with test_tabs

// Whose coat is in each place, if the leader is in the middle of the chart.
fn coats_seen(tab: BrowserTab) -> List<Surveyor> {
  box = tab.bounding_box(css("canvas"))
  chest = Point { x: box.width / 2.0, y: box.height / 2.0 - 11.0 }
  pixels = List.filled_by(Surveyor.all.size, member => chest.plus(place(member)))
  pixels.filter_map(pixel => wearer(tab.color_at(css("canvas"), pixel.x, pixel.y)))
}

fn wearer(color: TestColor) -> Surveyor? {
  Surveyor.all.first_where(who => coat(who) == "#{color.r.hex(2)}{color.g.hex(2)}{color.b.hex(2)}")
}

test "each member of a party is drawn in a place of their own" {
  set_time_limit(120s)
  tab = open_game(saved: Game {
    firm: firm_with(:fathom),
    clock: test_start,
    is_clerk_on_duty: false,
  })

  tab.click("Survey it")
  for _ in 0..7 { tab.click("Add a helper") }
  wait(250ms)
  expect coats_seen(tab) == Surveyor.all[..8]
  tab.click("Release a helper")
  wait(250ms)
  expect coats_seen(tab) == Surveyor.all[..7]
  tab.click("Recall")
  wait(250ms)
  expect coats_seen(tab).is_empty()
}

// A figure is 17 pixels wide and 30 tall.
test "no two of the whole staff overlap, or wear the same coat" {
  for i, one in Surveyor.all {
    for j, other in Surveyor.all[..i] {
      apart = place(i).minus(place(j))
      expect (apart.x.abs() > 17.0 or apart.y.abs() > 30.0) and coat(one) != coat(other)
    }
  }
}
