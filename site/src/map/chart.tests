import test_tabs { BrowserTab, TestColor, css, open_tab, wait }
import ../helpers { open_game }

with test_tabs

const paper = TestColor { r: 241, g: 230, b: 198, a: 255 }
const sea = TestColor { r: 169, g: 201, b: 198, a: 255 }

test "the chart opens on land with sea around it, and can be dragged" {
  tab = open_game()
  wait(1s)
  canvas = css("canvas")
  box = tab.bounding_box(canvas)
  (x, y) = (box.width / 2.0, box.height / 2.0)
  expect tab.color_at(canvas, x, y) == paper and tab.color_at(canvas, 20.0, y - 20.0) == sea
  tab.point_at(canvas, x, y)
  tab.pointer_down()
  tab.point_at(canvas, x - 230.0, y - 220.0)
  tab.pointer_up()
  wait(1s)
  expect tab.color_at(canvas, x, y) == sea and tab.color_at(canvas, x - 230.0, y - 220.0) == paper
}
