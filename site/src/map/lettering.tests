import test_tabs { BoundingBox, BrowserTab, css, wait }
import ../helpers { figure, open_game, press_at, test_start }
import ../rules/firms { firm_with, off_duty }
import ../rules/rods { Rod }
import ./coast { may_select }
import ./lens { camera_on }

with test_tabs

// Where a name may be on the page. This has room for a wider face than the one here, in bold.
// test/names.mjs goes by the lettering that's really drawn.
fn room_for(tab: BrowserTab, camera: Camera, stretch: Stretch) -> BoundingBox {
  size = (camera.scale * F64(mile) * 0.5).clamp(10.0, 18.0).round()
  (width, height) = (0.5 * size * F64(stretch.title.size) + 4.0, size + 4.0)
  (chart, middle) = (tab.bounding_box(css("canvas")), name_pixel(stretch, camera))
  x = chart.x + middle.x - width / 2.0
  BoundingBox { x, y: chart.y + middle.y - height / 2.0, width, height }
}

// Returns the stretch that's then selected.
fn select_at(tab: BrowserTab, pixel: Point) -> Stretch {
  press_at(tab, css("canvas"), pixel)
  title = figure(tab, "li.selected strong")
  Stretch.all.first_where(it => it.title == title) else panic("nothing is selected")
}

// Corners of every stretch's shore in turn, so that each tap has to change what's selected.
fn round_the_island(camera: Camera) -> List<Point> {
  shores = Stretch.all.map(it => coast.shoreline(it, camera, 8.0).filter(at => camera.shows(at)))
  var pixels = List<Point>()
  for i in 0..10 {
    for shore in shores {
      if not shore.is_empty() { pixels.push(shore[(2 * i + 1) * shore.size / 20]) }
    }
  }

  pixels
}

test "at any size, a tap on a shore or near it, clear of the names, selects the nearest" {
  set_time_limit(120s)
  (width, height, watched) =
    each((390, 664, none), (360, 640, none), (1366, 657, none), (360, 640, some(Stretch.stair)))

  reach = each(0.0, 20.0)
  tab = open_game(touch_screen: (width, height))
  if watched is some(stretch) { tab.click(stretch.title) }
  wait(250ms)
  (camera, chart) = (camera_on(tab, watched), tab.bounding_box(css("canvas")))
  obstacles =
    Stretch.all.map(it => room_for(tab, camera, it)) + [tab.bounding_box(css(".zoomable-buttons"))]

  var taps = 0
  for i, on_shore in round_the_island(camera) {
    turn = 2.4 * F64(i)
    pixel = on_shore.plus(Point { x: turn.cos(), y: turn.sin() }.times(reach))
    spot = BoundingBox { x: chart.x + pixel.x, y: chart.y + pixel.y, width: 0.1, height: 0.1 }
    if not camera.shows(pixel, margin: -2.0) or obstacles.any(it => it.overlaps(spot)) { continue }
    expect may_select(camera, pixel, select_at(tab, pixel))
    taps += 1
  }

  expect taps >= 20
}

test "with no shore near, a tap just beside a name selects it, and one further off doesn't" {
  tab = open_game(touch_screen: (1920, 1200))
  name = name_pixel(:saltings, camera_on(tab, none))
  expect select_at(tab, name.plus(Point { x: 0.0, y: 40.0 })) == :teeth
  expect select_at(tab, name.plus(Point { x: 90.0, y: 0.0 })) == :teeth
  expect select_at(tab, name.plus(Point { x: 0.0, y: 13.0 })) == :saltings
}

// The bar, and the length that's written over it.
fn scale_bar_boxes(chart: BoundingBox, camera: Camera) -> List<BoundingBox> {
  inches = bar_length(camera.scale)
  (length, text) = (F64(inches) * camera.scale, 8.0 * F64(words.exact_length(inches).size))
  (left, bottom) = (chart.x + 16.0, chart.y + camera.height)
  [
    BoundingBox { x: left, y: bottom - 19.0, width: length, height: 6.0 },
    BoundingBox { x: left + (length - text) / 2.0, y: bottom - 36.0, width: text, height: 14.0 },
  ]
}

// A browser gives a button the touches that land close to it.
fn within_reach_of(box: BoundingBox) -> BoundingBox {
  BoundingBox { x: box.x - 8.0, y: box.y - 8.0, width: box.width + 16.0, height: box.height + 16.0 }
}

// The legend grows with the names of the rods, and the chart shrinks under a longer letter. The
// lowest window leaves it as little room as a letter of three lines does.
test "on a phone, the names are clear of each other and of all that's over the chart" {
  set_time_limit(120s)
  (width, height) = each((390, 664), (360, 640), (360, 622))
  rod = each(Rod.mile, Rod.quarter_mile, Rod.half_furlong, Rod.chain)
  var firm = firm_with(rod)
  expect firm.send(:teeth, rod)
  firm.recall(:teeth)
  tab = open_game(saved: off_duty(firm, test_start), touch_screen: (width, height))
  (camera, chart) = (camera_on(tab, none), tab.bounding_box(css("canvas")))
  expect tab.count(css(".legend li")) == 2
  var taken = scale_bar_boxes(chart, camera)
  taken.push(tab.bounding_box(css(".legend")))
  taken.push(within_reach_of(tab.bounding_box(css(".zoomable-buttons"))))
  var hidden = List<Stretch>()
  for stretch in Stretch.all {
    room = room_for(tab, camera, stretch)
    is_on_chart = camera.shows(name_pixel(stretch, camera), margin: -room.height / 2.0)
      and room.x >= chart.x
      and room.x + room.width <= chart.x + chart.width

    if not is_on_chart or taken.any(it => it.overlaps(room)) { hidden.push(stretch) }
    taken.push(room)
  }

  expect hidden == []
}
