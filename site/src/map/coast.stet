// The coast as lines of points, on the island or as a camera sees them.
import ../rules/geometry { Disc, Point }
import ../rules/island { Stretch }
import ./camera { Camera }

// Wide strokes reach the screen from shore that's this many pixels outside it.
const margin = 90.0

// One stretch from end to end, in inches. Inside `window`, its corners are at most `detail` apart.
pub fn corners_of(stretch: Stretch, window: Disc, detail: F64) -> List<Point> {
  shore = stretch.shore()
  var points = shore.outline(window, detail).map(corner => corner.point)
  points.push(shore.to)
  points
}

// Enough of a stretch's corners to frame it by.
fn sketch(stretch: Stretch) -> List<Point> {
  corners_of(stretch, stretch.shore().bounds(), stretch.shore().size / 8.0)
}

pub const sketches = Stretch.all.map(sketch)
pub const island_sketch = sketches.flat_map(points => points)

// One stretch in pixels, with corners at most `detail` pixels apart where it shows.
pub fn shoreline(stretch: Stretch, camera: Camera, detail: F64) -> List<Point> {
  points = corners_of(stretch, camera.window(margin: margin), detail / camera.scale)
  points.map(point => camera.to_screen(point))
}

// The whole way round.
pub fn coastline(camera: Camera, detail: F64) -> List<Point> {
  Stretch.all.flat_map(stretch => shoreline(stretch, camera, detail))
}

// The line between two corners may pass nearer than either, so this suits only corners that are
// close together.
pub fn distance_to_corners(corners: [Point], from: Point) -> F64 {
  var nearest = F64.infinity()
  for corner in corners { nearest = min(nearest, corner.distance_to(from)) }
  nearest
}

// The corner of the shore that's nearest the middle of the screen, as a point on the island. It's
// on the favored stretch if any of that shows.
pub fn nearest_shore(camera: Camera, favored: Stretch) -> Point {
  showing = shoreline(favored, camera, 8.0).filter(pixel => camera.shows(pixel))
  corners = if showing.is_empty() { coastline(camera, 8.0) } else { showing }
  nearest = corners.min_by(pixel => pixel.distance_to(camera.middle()))
  camera.to_island(nearest else panic("the coast has no corners"))
}
