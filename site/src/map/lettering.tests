import test_tabs { BoundingBox, TestColor, css, wait }
import ../helpers { open_game, test_start }
import ../rules/firms { firm_with, off_duty }
import ../rules/rods { Rod }
import ./chart_helpers { camera_on, room_for }

with test_tabs

test "the scale bar is as long as a mile of the chart" {
  tab = open_game()
  tab.click("The Teeth")
  wait(1s)
  framed = camera_on(tab, :teeth)
  (end, y) = (16.0 + 63_360.0 * framed.scale, framed.height - 16.0)
  expect tab.color_at(css("canvas"), end - 2.0, y)
    == TestColor { r: 0x3b, g: 0x30, b: 0x24, a: 255 }
  expect tab.color_at(css("canvas"), end + 2.0, y).g > 150
}

// The bar, and the length that's written over it.
fn scale_bar_boxes(chart: BoundingBox, camera: Camera) -> List<BoundingBox> {
  inches = bar_length(camera.scale)
  (length, text) = (F64(inches) * camera.scale, 8.0 * F64(words.exact_length(inches).size))
  (left, bottom) = (chart.x + 16.0, chart.y + camera.height)
  [
    BoundingBox { x: left, y: bottom - 19.0, width: length, height: 6.0 },
    BoundingBox { x: left + (length - text) / 2.0, y: bottom - 36.0, width: text, height: 14.0 },
  ]
}

// A browser gives a button the touches that land close to it.
fn within_reach_of(box: BoundingBox) -> BoundingBox {
  BoundingBox { x: box.x - 8.0, y: box.y - 8.0, width: box.width + 16.0, height: box.height + 16.0 }
}

// The legend grows with the names of the rods, and the chart shrinks under a longer letter. The
// lowest window leaves it as little room as a letter of three lines does.
test "on a phone, the names are clear of each other and of all that's over the chart" {
  set_time_limit(120s)
  (width, height) = each((390, 664), (360, 640), (360, 622))
  rod = each(Rod.mile, Rod.quarter_mile, Rod.half_furlong, Rod.chain)
  var firm = firm_with(rod)
  expect firm.send(:teeth, rod)
  firm.recall(:teeth)
  tab = open_game(saved: off_duty(firm, test_start), touch_screen: (width, height))
  (camera, chart) = (camera_on(tab, none), tab.bounding_box(css("canvas")))
  expect tab.count(css(".legend li")) == 2
  var taken = scale_bar_boxes(chart, camera)
  taken.push(tab.bounding_box(css(".legend")))
  taken.push(within_reach_of(tab.bounding_box(css(".zoomable-buttons"))))
  var hidden = List<Stretch>()
  for stretch in Stretch.all {
    room = room_for(tab, camera, stretch)
    is_on_chart = camera.shows(name_pixel(stretch, camera), margin: -room.height / 2.0)
      and room.x >= chart.x
      and room.x + room.width <= chart.x + chart.width

    if not is_on_chart or taken.any(it => it.overlaps(room)) { hidden.push(stretch) }
    taken.push(room)
  }

  expect hidden == []
}
