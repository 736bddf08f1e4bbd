import test_tabs { TestColor, css, wait }
import ../helpers { open_firm }
import ../rules/firms { firm_of_twelve, firm_with }

with test_tabs

test "with a short rod the camera keeps the surveyor in the middle, until it's moved by hand" {
  tab = open_firm(firm_with(:chain))
  canvas = css("canvas")
  box = tab.bounding_box(canvas)
  (x, y) = (box.width / 2.0, box.height / 2.0 - 11.0)
  coat = TestColor { r: 0xb3, g: 0x30, b: 0x1f, a: 255 }
  tab.click("Send to The Teeth")
  wait(3s)
  expect tab.color_at(canvas, x, y) == coat
  tab.press_in(canvas, "left")
  wait(2s)
  expect tab.color_at(canvas, x, y) != coat
  tab.click("Watch")
  wait(1s)
  expect tab.color_at(canvas, x, y) == coat
}

// Follows a survey for so many frames, and sees that the whole party shows in each.
fn expect_in_view(edit seen_by: Camera, edit firm: Firm, stretch: Stretch, frames: Int, ms: u32) {
  for _ in 0..frames {
    _ = firm.work(ms)
    job = firm.plot(stretch).job else return
    seen_by.glide(shot_of(seen_by, firm, stretch), F64(min(ms, 250)) / 1000.0)
    expect keep_up(edit seen_by, firm.plot(stretch), true)
    leader = seen_by.to_screen(Stride(stretch, job).position())
    for member in 0..job.party.size {
      expect seen_by.shows(leader.plus(surveyor.chest(member)), margin: -19.0)
    }
  }
}

test "the camera catches up with twelve at the best pace, and keeps them all in view" {
  set_time_limit(120s)
  twelve = firm_of_twelve()
  for stretch in Stretch.all[1..] {
    for (width, height, ms) in [(616.0, 544.0, u32(16)), (360.0, 200.0, 16), (360.0, 200.0, 400)] {
      var firm = copy twelve
      var seen_by = Camera { center: Point { x: 0.0, y: 0.0 }, scale: widest_scale, width, height }
      expect firm.send(stretch, :foot)
      expect_in_view(edit seen_by, edit firm, stretch, 6000 / ms, ms)

      // The clerk may send eleven helpers at once.
      while firm.add_helper(stretch) {}
      expect_in_view(edit seen_by, edit firm, stretch, 4000 / ms, ms)

      // This is Watch, from a rock in the middle of the island.
      seen_by.jump(Shot { center: Point { x: 0.0, y: 0.0 }, scale: closest_scale })
      var waited = 0
      while not keep_up(edit seen_by, firm.plot(stretch), false) {
        _ = firm.work(ms)
        seen_by.glide(shot_of(seen_by, firm, stretch), F64(min(ms, 250)) / 1000.0)
        waited += min(ms, 250)
        expect waited < 4000
      }
    }
  }
}

test "a party with a long rod is kept in view at the edge of its stretch, on a small chart" {
  stretch = each(Stretch.all)
  var firm = firm_with(:half_furlong)
  var seen_by = Camera { center: Point { x: 0.0, y: 0.0 }, scale: 1.0, width: 360.0, height: 200.0 }
  seen_by.jump(shot_of(seen_by, firm, stretch))
  expect firm.send(stretch, :half_furlong)
  while firm.add_helper(stretch) {}
  expect_in_view(edit seen_by, edit firm, stretch, 400, 100)
}
