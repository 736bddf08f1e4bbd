import test_tabs { BrowserTab, TestColor, css, wait }
import ../helpers { open_game }
import ../rules/rods { Rod }
import ../rules/survey { Walk }

with test_tabs

fn camera_on(tab: BrowserTab, stretch: Stretch) -> Camera {
  box = tab.bounding_box(css("canvas"))
  origin = Point { x: 0.0, y: 0.0 }
  var framed = Camera {
    center: origin,
    scale: 1.0,
    width: box.width.round(),
    height: box.height.round(),
  }

  framed.jump(framed.framing(sketch(stretch)))
  framed
}

// The color that's drawn in the middle of a step, where the first step is 1.
fn color_of_step(tab: BrowserTab, stretch: Stretch, rod: Rod, step: Int) -> TestColor {
  var walk = Walk(stretch.shore(), rod)
  for _ in 1..step { _ = walk.step(stretch.shore()) }
  from = walk.peg.point
  _ = walk.step(stretch.shore())
  pixel = camera_on(tab, stretch).to_screen(from.toward(walk.peg.point, 0.5))
  tab.color_at(css("canvas"), pixel.x, pixel.y)
}

fn is_red(color: TestColor) -> Bool { color.r > color.g + 80 }
fn is_blue(color: TestColor) -> Bool { color.b > color.r + 40 and color.g < 150 }

test "the steps taken so far are drawn in red, over the old chart's in blue" {
  tab = open_game()
  tab.click("Send to The Teeth")
  wait(3s)
  expect is_red(color_of_step(tab, :teeth, :mile, 2))
  expect not is_red(color_of_step(tab, :teeth, :mile, 8))
  wait(5s)
  expect is_red(color_of_step(tab, :teeth, :mile, 8))
  expect is_blue(color_of_step(tab, :teeth, :league, 2))
}
