import test_tabs { BrowserTab, TestColor, css, open_blank_tab, wait }
import ../helpers { figure, open_game }

with test_tabs

const paper = TestColor { r: 241, g: 230, b: 198, a: 255 }
const sea = TestColor { r: 169, g: 201, b: 198, a: 255 }

test "the chart opens on land with sea around it, and can be dragged" {
  tab = open_game()
  wait(1s)
  canvas = css("canvas")
  box = tab.bounding_box(canvas)
  (x, y) = (box.width / 2.0, box.height / 2.0)
  expect tab.color_at(canvas, x, y) == paper and tab.color_at(canvas, 20.0, y - 20.0) == sea
  tab.point_at(canvas, x, y)
  tab.pointer_down()
  tab.point_at(canvas, x - 230.0, y - 220.0)
  tab.pointer_up()
  wait(1s)
  expect tab.color_at(canvas, x, y) == sea and tab.color_at(canvas, x - 230.0, y - 220.0) == paper
}

test "a drag that's interrupted lets go of the chart, and selects nothing" {
  tab = open_blank_tab()
  tab.add_touch_screen()
  tab.set_reduced_motion(true)
  tab.visit("/")
  canvas = css("canvas")
  tab.finger_down(canvas, 300.0, 300.0)
  tab.finger_move(canvas, 310.0, 320.0)
  tab.cancel_touch()
  wait(200ms)
  before = colors_across(tab)
  tab.point_at(canvas, 100.0, 100.0)
  wait(200ms)
  expect colors_across(tab) == before and figure(tab, "h2") == "The Teeth"
}

fn colors_across(tab: BrowserTab) -> List<TestColor> {
  List.filled_by(30, i => tab.color_at(css("canvas"), F64(20 * i), 250.0))
}

test "the chart is the same after a zoom to the rocks and back, and after a reload" {
  set_time_limit(120s)
  tab = open_game()
  first = colors_across(tab)
  while tab.is_enabled("Zoom in") {
    tab.click("Zoom in")
    wait(250ms)
  }

  expect colors_across(tab) != first
  tab.click("Show all")
  wait(1s)
  expect colors_across(tab) == first
  tab.reload()
  wait(1s)
  expect colors_across(tab) == first
}

// Where the menu opens as the button goes down, the page never hears that button come up.
test "the chart doesn't follow the mouse after a right click" {
  tab = open_game()
  canvas = css("canvas")
  before = colors_across(tab)
  tab.point_at(canvas, 300.0, 300.0)
  tab.pointer_down()
  tab.fire_event(canvas, "contextmenu")
  tab.point_at(canvas, 100.0, 100.0)
  wait(1s)
  expect colors_across(tab) == before
}
