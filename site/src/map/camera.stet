// Which part of the island is on the screen.
import ../rules/geometry { Disc, Point }
import ../rules/units { mile }

// A scale is in pixels to the inch.
pub const widest_scale = 0.00018
pub const closest_scale = 8.0

// The middle of the screen stays within this many inches of the middle of the island, each way.
const roaming = F64(10 * mile)

// Where a camera is wanted.
pub data Shot { center: Point, scale: F64 }

pub data Camera { center: Point, scale: F64, width: F64, height: F64 }

pub fn Camera.middle(self) -> Point { Point { x: @width / 2.0, y: @height / 2.0 } }

pub fn Camera.to_screen(self, point: Point) -> Point {
  point.minus(@center).times(@scale).plus(@middle())
}

pub fn Camera.to_island(self, pixel: Point) -> Point {
  pixel.minus(@middle()).times(1.0 / @scale).plus(@center)
}

// A disc of the island that holds all that shows, and `margin` pixels more.
pub fn Camera.window(self, margin: F64 = 0.0) -> Disc {
  Disc { center: @center, radius: (@width.hypot(@height) / 2.0 + margin) / @scale }
}

pub fn Camera.shows(self, pixel: Point, margin: F64 = 0.0) -> Bool {
  -margin <= pixel.x <= @width + margin and -margin <= pixel.y <= @height + margin
}

// The shot that holds all of these points, with room around them.
pub fn Camera.framing(self, points: [Point]) -> Shot {
  var low = points[0], high = points[0]
  for point in points {
    low = Point { x: min(low.x, point.x), y: min(low.y, point.y) }
    high = Point { x: max(high.x, point.x), y: max(high.y, point.y) }
  }

  scale = 0.78 * min(@width / (high.x - low.x), @height / (high.y - low.y))
  Shot { center: low.toward(high, 0.5), scale: scale.clamp(widest_scale, closest_scale) }
}

// Slides the map by `shift` pixels, and then grows it about the pixel `about`.
pub fn Camera.drag(edit self, shift: Point, about: Point, growth: F64) {
  held = @to_island(about.minus(shift))
  @scale = (@scale * growth).clamp(widest_scale, closest_scale)
  center = held.minus(about.minus(@middle()).times(1.0 / @scale))
  @center = Point { x: center.x.clamp(-roaming, roaming), y: center.y.clamp(-roaming, roaming) }
}

// Slides the map just far enough that `pixel` comes to be `margin` pixels inside its edges.
pub fn Camera.bring_in(edit self, pixel: Point, margin: F64) {
  inside = Point {
    x: max(margin, min(pixel.x, @width - margin)),
    y: max(margin, min(pixel.y, @height - margin)),
  }

  @center = @center.plus(pixel.minus(inside).times(1.0 / @scale))
}

pub fn Camera.jump(edit self, shot: Shot) {
  @center = shot.center
  @scale = shot.scale
}

// Eases toward a shot. If that's off the screen, it climbs first, so that the way there can be
// seen.
pub fn Camera.glide(edit self, shot: Shot, seconds: F64) {
  side = min(@width, @height)
  away = @center.distance_to(shot.center)
  scale = max(widest_scale, min(shot.scale, 0.5 * side / (away + 1.0)))
  doublings = (scale / @scale).log2()
  ease = 1.0 - (-4.0 * seconds).exp()
  @scale = if doublings.abs() < 0.01 {
    scale
  } else {
    @scale * (doublings.clamp(-2.0, 1.5) * ease).exp2()
  }

  pixels_away = away * @scale
  share = ease * min(1.0, 0.6 * side / (pixels_away + 1.0))
  @center = if pixels_away < 0.5 { shot.center } else { @center.toward(shot.center, share) }
}
