import test_tabs { BrowserTab, TestColor, css, wait }
import ../helpers { figure, open_firm, open_game, test_start }
import ../rules/firms { firm_with, off_duty }
import ../rules/shore { Corner }
import ../rules/survey { Walk }
import ./camera { Shot }
import ./chart_helpers { camera_on }
import ./coast
import ./stride { Stride }

with test_tabs

fn color_on(tab: BrowserTab, seen_by: Camera, point: Point) -> TestColor {
  pixel = seen_by.to_screen(point)
  tab.color_at(css("canvas"), pixel.x, pixel.y)
}

// The color that's drawn in the middle of a step, where the first step is 1.
fn color_of_step(tab: BrowserTab, stretch: Stretch, rod: Rod, step: Int) -> TestColor {
  var walk = Walk(stretch.shore(), rod)
  for _ in 1..step { _ = walk.step(stretch.shore()) }
  from = walk.peg.point
  _ = walk.step(stretch.shore())
  color_on(tab, camera_on(tab, stretch), from.toward(walk.peg.point, 0.5))
}

fn is_red(color: TestColor) -> Bool { color.r > color.g + 80 }
fn is_blue(color: TestColor) -> Bool { color.b > color.r + 40 and color.g < 150 }

test "the steps taken so far are drawn in red, over the old chart's in blue" {
  tab = open_game()
  tab.click("Send to The Teeth")
  wait(3s)
  expect is_red(color_of_step(tab, :teeth, :mile, 2))
  expect not is_red(color_of_step(tab, :teeth, :mile, 8))
  wait(5s)
  expect is_red(color_of_step(tab, :teeth, :mile, 8))
  expect is_blue(color_of_step(tab, :teeth, :league, 2))
}

test "the final gap is dotted, from the last peg to the end" {
  tab = open_game()
  tab.click("Send to The Teeth")
  wait(8s)
  (shore, framed) = (Stretch.teeth.shore(), camera_on(tab, :teeth))
  var walk = Walk(shore, :mile)
  while walk.step(shore) is none {}
  pixels =
    List.filled_by(30, i => framed.to_screen(walk.peg.point.toward(shore.to, 0.3 + F64(i) / 75.0)))
  expect 0 < pixels.count(pixel => is_red(tab.color_at(css("canvas"), pixel.x, pixel.y))) < 20
}

// A thin line is shared between pixels, so this looks for its ink on either side as well.
fn is_inked(tab: BrowserTab, seen_by: Camera, point: Point) -> Bool {
  [(0.0, 0.0), (-1.0, 0.0), (1.0, 0.0), (0.0, -1.0), (0.0, 1.0)].any(((x, y)) => {
    color = color_on(tab, seen_by, point.plus(Point { x, y }.times(1.0 / seen_by.scale)))
    color.r < 130 and color.g < 130 and color.b < 130
  })
}

// So many of these corners, evenly spread.
fn sample(corners: [Corner], count: Int) -> List<Point> {
  List.filled_by(count, i => corners[i * corners.size / count].point)
}

test "far into a short rod's survey, its pegs are drawn on the shore, and so is what lies ahead" {
  set_time_limit(120s)
  var game = off_duty(firm_with(:fathom), test_start)
  expect game.firm.send(:gannet, :fathom)
  _ = game.firm.work(600_000)
  tab = open_game(saved: game)
  tab.click("Gannet Cliffs")
  wait(1750ms)
  _ = game.run_until(test_start + 2000)
  job = game.firm.plot(:gannet).job else panic("the survey has ended")
  expect figure(tab, "#row-gannet small") == "Mr Pym, step {Int(job.walk.steps).with_commas()}"
  expect job.walk.steps > 6000

  // At 720 steps a minute, the rod is drawn 22 pixels long.
  seen_by = Camera {
    ..camera_on(tab, :gannet),
    center: Stride(:gannet, job).position(),
    scale: 16_000.0 / 720.0 / 72.0,
  }

  shore = Stretch.gannet.shore()
  var walk = Walk(shore, :fathom)
  while walk.steps < job.walk.steps - 30 { _ = walk.step(shore) }
  var pegs_seen = 0
  while walk.steps < job.walk.steps {
    from = walk.peg.point
    _ = walk.step(shore)
    if not is_clear_of_surveyor(seen_by, walk.peg.point) { continue }
    expect color_on(tab, seen_by, walk.peg.point).b > 150
    expect is_red(color_on(tab, seen_by, from.toward(walk.peg.point, 0.5)))
    pegs_seen += 1
  }

  expect pegs_seen >= 10

  // The perch rod's blue line is drawn over the shore, so this looks in the coves that it skipped.
  blue_line = points_along(:gannet, :perch).filter(it => seen_by.shows(seen_by.to_screen(it)))
  ahead = shore.outline(seen_by.window(), 0.0).filter(it => {
    it.mark > job.walk.peg.mark
      and is_clear_of_surveyor(seen_by, it.point)
      and coast.distance_to_corners(blue_line, it.point) * seen_by.scale > 5.0
  })

  for corner in sample(ahead, 30) { expect is_inked(tab, seen_by, corner) }
}

// Twenty points on each step of a whole survey.
fn points_along(stretch: Stretch, rod: Rod) -> List<Point> {
  var walk = Walk(stretch.shore(), rod), points = List<Point>()
  loop {
    from = walk.peg.point
    if walk.step(stretch.shore()) is not none { return points }
    for i in 0..20 { points.push(from.toward(walk.peg.point, F64(i) / 20.0)) }
  }
}

// The surveyor is in the middle of the chart, and hides what's near there.
fn is_clear_of_surveyor(seen_by: Camera, point: Point) -> Bool {
  45.0 < seen_by.to_screen(point).distance_to(seen_by.middle()) < 200.0
}

test "steps that are too small to see redden the shore behind the last peg, and none ahead" {
  set_time_limit(120s)
  var game = off_duty(firm_with(:chain), test_start)
  expect game.firm.send(:gannet, :chain)
  _ = game.firm.work(60_000)
  game.firm.recall(:gannet)
  job = game.firm.plot(:gannet).job else panic("the survey has ended")
  expect 0.25 < job.progress() < 0.75
  tab = open_game(saved: game)
  tab.click("Gannet Cliffs")
  wait(1s)

  (shore, framed) = (Stretch.gannet.shore(), camera_on(tab, :gannet))
  corners = shore.outline(shore.bounds(), 10_000.0)[1..].list()
  (mark, leeway) = (job.walk.peg.mark, last_mark / 50)
  for point in sample(corners.filter(it => it.mark < mark - leeway), 10) {
    expect is_red(color_on(tab, framed, point))
  }

  for point in sample(corners.filter(it => it.mark > mark + leeway), 10) {
    expect not is_red(color_on(tab, framed, point)) and is_inked(tab, framed, point)
  }
}

test "a finished survey is red to its end, from afar and from close enough to see its steps" {
  set_time_limit(120s)
  tab = open_firm(firm_with(:fathom), at: :gannet)
  wait(1s)
  (shore, framed) = (Stretch.gannet.shore(), camera_on(tab, :gannet))
  for point in sample(shore.outline(shore.bounds(), 10_000.0)[1..].list(), 20) {
    expect is_red(color_on(tab, framed, point))
  }

  // Each press comes four times as close to the shore, until each perch step can be seen.
  var close = copy framed
  for _ in 0..4 {
    tab.click("Zoom in")
    close.jump(Shot { center: coast.nearest_shore(close, :gannet), scale: 4.0 * close.scale })
  }

  wait(2s)
  points = points_along(:gannet, :perch)
  var steps_seen = 0
  for step in 3001..points.size / 20 {
    middle = points[20 * step + 10]
    if close.to_screen(middle).distance_to(close.middle()) > 220.0 { continue }
    expect is_red(color_on(tab, close, middle))
    steps_seen += 1
  }

  expect steps_seen >= 5
}
