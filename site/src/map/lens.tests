import test_tabs { BrowserTab, TestColor, css, wait }
import ../helpers { figure, open_game, test_start }
import ../rules/firms { firm_with }
import ../rules/game { Game }
import ../rules/rods { Rod }
import ../rules/survey { Walk }

with test_tabs

fn camera_on(tab: BrowserTab, stretch: Stretch) -> Camera {
  box = tab.bounding_box(css("canvas"))
  origin = Point { x: 0.0, y: 0.0 }
  var framed = Camera {
    center: origin,
    scale: 1.0,
    width: box.width.round(),
    height: box.height.round(),
  }

  framed.jump(framed.framing(sketch(stretch)))
  framed
}

// The color that's drawn in the middle of a step, where the first step is 1.
fn color_of_step(tab: BrowserTab, stretch: Stretch, rod: Rod, step: Int) -> TestColor {
  var walk = Walk(stretch.shore(), rod)
  for _ in 1..step { _ = walk.step(stretch.shore()) }
  from = walk.peg.point
  _ = walk.step(stretch.shore())
  pixel = camera_on(tab, stretch).to_screen(from.toward(walk.peg.point, 0.5))
  tab.color_at(css("canvas"), pixel.x, pixel.y)
}

fn is_red(color: TestColor) -> Bool { color.r > color.g + 80 }
fn is_blue(color: TestColor) -> Bool { color.b > color.r + 40 and color.g < 150 }

test "the steps taken so far are drawn in red, over the old chart's in blue" {
  tab = open_game()
  tab.click("Send to The Teeth")
  wait(3s)
  expect is_red(color_of_step(tab, :teeth, :mile, 2))
  expect not is_red(color_of_step(tab, :teeth, :mile, 8))
  wait(5s)
  expect is_red(color_of_step(tab, :teeth, :mile, 8))
  expect is_blue(color_of_step(tab, :teeth, :league, 2))
}

fn click_at(tab: BrowserTab, pixel: Point) {
  tab.point_at(css("canvas"), pixel.x, pixel.y)
  tab.pointer_down()
  tab.pointer_up()
}

test "a click on a shore or a name selects its stretch, and a click on open sea doesn't" {
  tab = open_game()
  tab.click("Rattle Bank")
  wait(1s)
  (teeth, framed) = (Stretch.teeth.shore(), camera_on(tab, :rattle))
  click_at(tab, framed.to_screen(teeth.outline(teeth.bounds(), 20_000.0)[2].point))
  expect figure(tab, "h2") == "The Teeth"
  click_at(tab, Point { x: 20.0, y: 400.0 })
  expect figure(tab, "h2") == "The Teeth"
  click_at(tab, framed.to_screen(Point { x: -7.4, y: 4.8 }.times(63_360.0)))
  expect figure(tab, "h2") == "Rattle Bank"
}

test "with a short rod the camera keeps the surveyor in the middle, until it's moved by hand" {
  tab = open_game(saved: Game {
    firm: firm_with(:chain),
    clock: test_start,
    is_clerk_on_duty: false,
  })

  canvas = css("canvas")
  box = tab.bounding_box(canvas)
  (x, y) = (box.width / 2.0, box.height / 2.0 - 11.0)
  coat = TestColor { r: 0xb3, g: 0x30, b: 0x1f, a: 255 }
  tab.click("Send to The Teeth")
  wait(3s)
  expect tab.color_at(canvas, x, y) == coat
  tab.press_in(canvas, "left")
  wait(2s)
  expect tab.color_at(canvas, x, y) != coat
  tab.click("Watch")
  wait(1s)
  expect tab.color_at(canvas, x, y) == coat
}

test "the final gap is dotted, from the last peg to the end" {
  tab = open_game()
  tab.click("Send to The Teeth")
  wait(8s)
  (shore, framed) = (Stretch.teeth.shore(), camera_on(tab, :teeth))
  var walk = Walk(shore, :mile)
  while walk.step(shore) is none {}
  pixels =
    List.filled_by(30, i => framed.to_screen(walk.peg.point.toward(shore.to, 0.3 + F64(i) / 75.0)))
  expect 0 < pixels.count(pixel => is_red(tab.color_at(css("canvas"), pixel.x, pixel.y))) < 20
}

test "the scale bar is as long as a mile of the chart" {
  tab = open_game()
  tab.click("The Teeth")
  wait(1s)
  framed = camera_on(tab, :teeth)
  (end, y) = (16.0 + 63_360.0 * framed.scale, framed.height - 16.0)
  expect tab.color_at(css("canvas"), end - 2.0, y)
    == TestColor { r: 0x3b, g: 0x30, b: 0x24, a: 255 }
  expect tab.color_at(css("canvas"), end + 2.0, y).g > 150
}
