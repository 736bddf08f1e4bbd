import test_tabs { BoundingBox, BrowserTab, css, wait }
import ../helpers { figure, open_game, press_at }
import ./camera { closest_scale, widest_scale }
import ./chart_helpers { camera_on, room_for }
import ./lettering { name_pixel }

// How many pixels each stretch is from a pixel, going by dots a quarter of a pixel apart. It's at
// least 40 for any that's further off than that.
fn distances_from(camera: Camera, pixel: Point) -> List<F64> {
  around = Disc { center: camera.to_island(pixel), radius: 40.0 / camera.scale }
  Stretch.all.map(stretch => {
    shore = stretch.shore()
    corners = shore.outline(around, 0.25 / camera.scale).map(it => it.point) + [shore.to]
    var least = 40.0
    for i in 1..corners.size {
      (from, to) = (camera.to_screen(corners[i - 1]), camera.to_screen(corners[i]))
      dots = (4.0 * from.distance_to(to)).ceil().to_int_clamped(1, 80)
      for dot in 0..=dots {
        least = min(least, from.toward(to, F64(dot) / F64(dots)).distance_to(pixel))
      }
    }

    least
  })
}

// Whether a tap at this pixel may select that shore, or none, if no name is in the way. The limit
// of 30 pixels is allowed half a pixel's error.
fn may_select(camera: Camera, pixel: Point, chosen: Stretch?) -> Bool {
  distances = distances_from(camera, pixel)
  least = distances.min() else panic("there are no stretches")
  stretch = chosen else return least > 29.5
  distances[Int(stretch)] <= min(least + 4.0, 30.5)
}

test "at every zoom, the shore that's found is the nearest within 30 pixels, even where two meet" {
  set_time_limit(120s)
  center = each(Stretch.all).shore().from
  for scale in [widest_scale, 0.002, 0.03, 0.4, 1.5, closest_scale] {
    camera = Camera { center, scale, width: 400.0, height: 300.0 }
    for i in 0..150 {
      // These spiral out from where the stretches meet.
      (turn, radius) = (2.4 * F64(i), 0.4 * F64(i))
      pixel = camera.middle().plus(Point { x: turn.cos(), y: turn.sin() }.times(radius))
      expect may_select(camera, pixel, shore_near(camera, pixel))
    }
  }
}

// Returns the stretch that's then selected.
fn select_at(tab: BrowserTab, pixel: Point) -> Stretch {
  press_at(tab, css("canvas"), pixel)
  title = figure(tab, "li.selected strong")
  Stretch.all.first_where(it => it.title == title) else panic("nothing is selected")
}

// Corners of every stretch's shore in turn, so that each tap has to change what's selected.
fn round_the_island(camera: Camera) -> List<Point> {
  shores = Stretch.all.map(it => coast.shoreline(it, camera, 8.0).filter(at => camera.shows(at)))
  var pixels = List<Point>()
  for i in 0..10 {
    for shore in shores {
      if not shore.is_empty() { pixels.push(shore[(2 * i + 1) * shore.size / 20]) }
    }
  }

  pixels
}

test "at any size, a tap on a shore or near it, clear of the names, selects the nearest"
    with test_tabs {
  set_time_limit(120s)
  (width, height, watched) =
    each((390, 664, none), (360, 640, none), (1366, 657, none), (360, 640, some(Stretch.stair)))

  reach = each(0.0, 20.0)
  tab = open_game(touch_screen: (width, height))
  if watched is some(stretch) { tab.click(stretch.title) }
  wait(250ms)
  (camera, chart) = (camera_on(tab, watched), tab.bounding_box(css("canvas")))
  obstacles =
    Stretch.all.map(it => room_for(tab, camera, it)) + [tab.bounding_box(css(".zoomable-buttons"))]

  var taps = 0
  for i, on_shore in round_the_island(camera) {
    turn = 2.4 * F64(i)
    pixel = on_shore.plus(Point { x: turn.cos(), y: turn.sin() }.times(reach))
    spot = BoundingBox { x: chart.x + pixel.x, y: chart.y + pixel.y, width: 0.1, height: 0.1 }
    if not camera.shows(pixel, margin: -2.0) or obstacles.any(it => it.overlaps(spot)) { continue }
    expect may_select(camera, pixel, select_at(tab, pixel))
    taps += 1
  }

  expect taps >= 20
}

test "with no shore near, a tap just beside a name selects it, and one further off doesn't"
    with test_tabs {
  tab = open_game(touch_screen: (1920, 1200))
  name = name_pixel(:saltings, camera_on(tab, none))
  expect select_at(tab, name.plus(Point { x: 0.0, y: 40.0 })) == :teeth
  expect select_at(tab, name.plus(Point { x: 90.0, y: 0.0 })) == :teeth
  expect select_at(tab, name.plus(Point { x: 0.0, y: 13.0 })) == :saltings
}

test "a click on a shore or a name selects its stretch, and a click on open sea doesn't"
    with test_tabs {
  tab = open_game()
  tab.click("Rattle Bank")
  wait(1s)
  (teeth, framed) = (Stretch.teeth.shore(), camera_on(tab, :rattle))
  press_at(tab, css("canvas"), framed.to_screen(teeth.outline(teeth.bounds(), 20_000.0)[2].point))
  expect figure(tab, "h2") == "The Teeth"
  press_at(tab, css("canvas"), Point { x: 20.0, y: 400.0 })
  expect figure(tab, "h2") == "The Teeth"
  press_at(tab, css("canvas"), framed.to_screen(Point { x: -7.4, y: 4.8 }.times(63_360.0)))
  expect figure(tab, "h2") == "Rattle Bank"
}

test "on a phone, a tap on a shore selects it though another's name is near" with test_tabs {
  tab = open_game(touch_screen: (390, 664))
  chart = tab.bounding_box(css("canvas"))

  // These are positions on the page. The last is open sea.
  for (x, y, title) in [
    (137.0, 348.0, "Devil's Stair"),
    (296.0, 265.0, "Long Strand"),
    (197.0, 183.0, "Loch Dreich"),
    (20.0, 250.0, "Loch Dreich"),
  ] {
    press_at(tab, css("canvas"), Point { x: x - chart.x, y: y - chart.y }, by_finger: true)
    expect figure(tab, "li.selected strong") == title
  }
}
