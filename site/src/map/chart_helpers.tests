// Where the chart's tests should look, in a tab that's open.
import test_tabs { BoundingBox, BrowserTab, css }
import ../rules/geometry { Point }
import ../rules/island { Stretch }
import ../rules/units { mile }
import ./camera { Camera }
import ./coast
import ./lettering { name_pixel }

// The camera once it has settled on a stretch, or with none, on the whole island.
pub fn camera_on(tab: BrowserTab, stretch: Stretch?) -> Camera {
  box = tab.bounding_box(css("canvas"))
  origin = Point { x: 0.0, y: 0.0 }
  var framed = Camera {
    center: origin,
    scale: 1.0,
    width: box.width.round(),
    height: box.height.round(),
  }

  framed.jump(
    framed.framing(if stretch is some(it) { coast.sketches[Int(it)] } else { coast.island_sketch })
  )
  framed
}

// Where a name may be on the page. This has room for a wider face than the one here, in bold.
// test/names.mjs goes by the lettering that's really drawn.
pub fn room_for(tab: BrowserTab, camera: Camera, stretch: Stretch) -> BoundingBox {
  size = (camera.scale * F64(mile) * 0.5).clamp(10.0, 18.0).round()
  (width, height) = (0.5 * size * F64(stretch.title.size) + 4.0, size + 4.0)
  (chart, middle) = (tab.bounding_box(css("canvas")), name_pixel(stretch, camera))
  x = chart.x + middle.x - width / 2.0
  BoundingBox { x, y: chart.y + middle.y - height / 2.0, width, height }
}
