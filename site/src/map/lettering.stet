// The names of the stretches, the beacons between them, and the scale bar.
import browser
import ../rules/geometry { Point }
import ../rules/island { Stretch }
import ../rules/units { foot, mile }
import ../words
import ./camera { Camera }
import ./ink { Pen, path_through }

// In miles east and south of the island's middle.
table name_place(stretch: Stretch) -> (F64, F64) {
  :teeth    => (-3.0, -0.2)
  :gannet   => (-3.4, -4.1)
  :loch     => (-0.4, -8.2)
  :marbles  => (3.9, -6.2)
  :wreckers => (4.6, -0.5)
  :strand   => (4.4, 1.6)
  :saltings => (7.2, 6.1)
  :sands    => (1.0, 7.1)
  :stair    => (-1.8, 2.8)
  :rattle   => (-7.4, 4.8)
}

// The middle of a name.
pub fn name_pixel(stretch: Stretch, camera: Camera) -> Point {
  (east, south) = name_place(stretch)
  camera.to_screen(Point { x: east, y: south }.times(F64(mile)))
}

fn name_style(camera: Camera, is_selected: Bool) -> Text {
  size = (camera.scale * F64(mile) * 0.5).clamp(10.0, 18.0).round()
  if is_selected { "bold italic {size}px" } else { "italic {size}px" }
}

// How many pixels it is to the lettering of a name, which is 0 on it.
pub fn distance_to_name(
  pen: Pen,
  camera: Camera,
  stretch: Stretch,
  is_selected: Bool,
  pixel: Point,
) -> F64 {
  style = name_style(camera, is_selected)
  ink.distance_to_text(pen, stretch.title, name_pixel(stretch, camera), style, pixel)
}

pub fn paint_names(pen: Pen, camera: Camera, selected: Stretch) {
  for stretch in Stretch.all {
    paint_beacon(pen, camera, stretch.shore().from)
    pixel = name_pixel(stretch, camera)
    if not camera.shows(pixel, margin: 80.0) { continue }
    color = if stretch == selected { ink.red } else { ink.sepia }
    ink.write(pen, stretch.title, pixel, name_style(camera, stretch == selected), color)
  }
}

fn paint_beacon(pen: Pen, camera: Camera, at: Point) {
  pixel = camera.to_screen(at)
  if not camera.shows(pixel, margin: 20.0) { return }
  flag = Path2D("M{pixel.x} {pixel.y} v-16 l10 3.5 l-10 3.5")
  ink.fill(pen, flag, "#ecc86f")
  ink.stroke(pen, flag, ink.sepia, 1.2)
}

const bar_lengths = [10 * mile, 5 * mile, 2 * mile, mile]
  + [2000, 1000, 500, 200, 100, 50, 20, 10, 5, 2, 1].map(feet => feet * foot)

// The longest round length, in inches, whose bar is at most 140 pixels.
fn bar_length(scale: F64) -> Int {
  bar_lengths.first_where(inches => F64(inches) * scale <= 140.0) else foot
}

expect bar_length(100.0 / F64(mile)) == mile and bar_length(1.0) == 10 * foot

pub fn paint_scale_bar(pen: Pen, camera: Camera) {
  inches = bar_length(camera.scale)
  left = Point { x: 16.0, y: camera.height - 16.0 }
  right = left.plus(Point { x: F64(inches) * camera.scale, y: 0.0 })
  pen.line_cap = :butt
  ink.stroke(pen, path_through([left, right]), ink.sepia, 6.0)
  for share in [0.2, 0.6] {
    ink.stroke(
      pen,
      path_through([left.toward(right, share), left.toward(right, share + 0.2)]),
      ink.white,
      4.0,
    )
  }

  pen.line_cap = :round
  above = left.toward(right, 0.5).minus(Point { x: 0.0, y: 13.0 })
  ink.write(pen, words.exact_length(inches), above, "14px", ink.sepia)
}
