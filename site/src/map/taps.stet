// Which stretch a tap or a click on the chart selects.
import browser
import ../rules/geometry { Disc, Point }
import ../rules/island { Stretch }
import ./camera { Camera }
import ./coast
import ./lettering

// These are in pixels. A shore is a thin line, so a finger is allowed to miss it by some way.
const shore_reach = 30.0

// A tap is beside a name if it's this near the lettering, or in a box of this size about the name's
// middle, which keeps a small name easy to hit.
const name_reach = 8.0
const name_box_width = 100.0
const name_box_height = 28.0

// A name's lettering comes first, then the nearest shore, and only then the space beside a name.
// The name that's `selected` is in bold, and so is wider.
pub fn stretch_at(camera: Camera, selected: Stretch, pixel: Point) -> Stretch? {
  (named, distance) = try nearest_name(camera, selected, pixel)
  if distance == 0.0 { return named }
  if shore_near(camera, pixel) is some(stretch) { return stretch }
  if distance <= name_reach or is_in_name_box(named, camera, pixel) { named } else { none }
}

// The name whose lettering is nearest to a pixel, and how many pixels away that is.
fn nearest_name(camera: Camera, selected: Stretch, pixel: Point) -> (Stretch, F64)? {
  // Only a canvas can measure lettering, and the chart's own pen lasts just for a frame. Nothing is
  // drawn on this one.
  pen = try document.create_element("canvas").get_context("2d")
  distances =
    Stretch.all.map(it => (it, lettering.distance_to_name(pen, camera, it, it == selected, pixel)))

  distances.min_by(pair => pair.1)
}

fn is_in_name_box(stretch: Stretch, camera: Camera, pixel: Point) -> Bool {
  offset = lettering.name_pixel(stretch, camera).minus(pixel)
  offset.x.abs() < name_box_width / 2.0 and offset.y.abs() < name_box_height / 2.0
}

// The stretch that passes nearest to a pixel, if one is within reach. The shore is followed to half
// a pixel.
fn shore_near(camera: Camera, pixel: Point) -> Stretch? {
  around = Disc { center: camera.to_island(pixel), radius: shore_reach / camera.scale }
  distances = Stretch.all.map(it => (distance_to_shore(it, around, 0.5 / camera.scale), it))
  (distance, stretch) = try distances.min_by(pair => pair.0)
  if distance <= around.radius { stretch } else { none }
}

// In inches from the middle of a disc. Close up, the corners are too far apart to go by alone.
fn distance_to_shore(stretch: Stretch, around: Disc, detail: F64) -> F64 {
  corners = coast.corners_of(stretch, around, detail)
  var nearest = F64.infinity()
  for i in 1..corners.size {
    (from, to) = (corners[i - 1], corners[i])
    along = to.minus(from)
    share = (around.center.minus(from).dot(along) / along.dot(along)).clamp(0.0, 1.0)
    nearest = min(nearest, from.toward(to, share).distance_to(around.center))
  }

  nearest
}
