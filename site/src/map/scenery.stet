// Where the hills, trees, waves and rocks are. None of it is coast, so none of it is measured, but
// like the coast it comes from seeds and is always in the same place.
import ../rules/chance { fractions, scramble }
import ../rules/geometry { Point }
import ../rules/island { Stretch }
import ../rules/shore { Span, Terrain }
import ../rules/units { foot, mile }
import ./camera { Camera }
import ./coast { distance_to_corners }

pub type Feature = mountain | hill | tree | tuft | wave

// Positions and sizes are in pixels.
pub data Symbol { feature: Feature, at: Point, size: F64, opacity: F64 }
pub data Rock { at: Point, radius: F64, seed: u32, is_ashore: Bool }

// Symbols are scattered over grids whose cells double in size. Each grid fades in and out again as
// the camera comes down, so the map is about equally busy at every scale.
pub fn symbols(camera: Camera, coast: [Point]) -> List<Symbol> {
  finest = (48.0 / camera.scale).log2().ceil().to_int_clamped(0, 40)
  found = symbols_in_grid(camera, coast, finest) + symbols_in_grid(camera, coast, finest + 1)
  found.sorted_by(symbol => symbol.at.y)
}

fn symbols_in_grid(camera: Camera, coast: [Point], level: Int) -> List<Symbol> {
  cell = F64(level).exp2()
  pixels = cell * camera.scale
  opacity = (4.0 * min((pixels / 48.0).log2(), (192.0 / pixels).log2())).clamp(0.0, 1.0)
  first = camera.to_island(Point { x: -pixels, y: -pixels }).times(1.0 / cell)
  (left, top) = (first.x.floor().to_int_clamped(), first.y.floor().to_int_clamped())
  var found = List<Symbol>()
  for row in top..top + 4 + (camera.height / pixels).to_int_clamped() {
    for column in left..left + 4 + (camera.width / pixels).to_int_clamped() {
      seed = scramble(scramble(scramble(u32(level)) +% u32.wrap(row)) +% u32.wrap(column))
      (across, down, luck) = fractions(seed)
      place = Point { x: F64(column) + 0.15 + 0.7 * across, y: F64(row) + 0.15 + 0.7 * down }
      (at, size) = (camera.to_screen(place.times(cell)), pixels * 0.16)
      if luck > 0.7 or distance_to_corners(coast, at) < size + 16.0 { continue }
      feature = if is_inside(coast, at) { land_feature(cell, luck) } else { Feature.wave }
      if feature != :wave or luck < 0.25 { found.push(Symbol { feature, at, size, opacity }) }
    }
  }

  found
}

fn land_feature(cell: F64, luck: F64) -> Feature {
  if cell > F64(mile) {
    return if luck < 0.45 { :mountain } else { :hill }
  }

  if cell > F64(400 * foot) {
    return if luck < 0.3 { :hill } else { :tree }
  }

  if cell > F64(40 * foot) and luck < 0.45 { :tree } else { :tuft }
}

// A line going east from a point on land crosses the coast an odd number of times.
fn is_inside(coast: [Point], point: Point) -> Bool {
  var is_land = false
  for i in 1..coast.size {
    (from, to) = (coast[i - 1], coast[i])
    if (from.y > point.y) == (to.y > point.y) { continue }
    if from.toward(to, (point.y - from.y) / (to.y - from.y)).x > point.x { is_land = not is_land }
  }

  is_land
}

// The chance that a span has a rock beside it, and the largest span that can, in inches.
table rockiness(terrain: Terrain) -> (F64, Int) {
  :beach    => (0.12, 2 * foot)
  :marsh    => (0.1, 4 * foot)
  :loch     => (0.12, 100 * foot)
  :shingle  => (0.95, 6 * foot)
  :boulders => (0.6, 90 * foot)
  :cliffs   => (0.3, mile / 4)
  :crags    => (0.42, mile)
}

pub fn rocks(camera: Camera) -> List<Rock> {
  var found = List<Rock>()
  for stretch in Stretch.all { add_rocks(stretch.shore(), camera, edit found) }
  found.sorted_by(rock => rock.radius)
}

// Rocks of any size lie offshore, and those that a person could climb on also lie on the land.
fn add_rocks(span: Span, camera: Camera, edit found: List<Rock>) {
  pixels = span.size * camera.scale
  if pixels < 16.0 or span.is_straight() or not span.bounds().overlaps(camera.window()) { return }
  (before, after) = span.halves()
  add_rocks(before, camera, edit found)
  add_rocks(after, camera, edit found)

  seed = scramble(span.seed +% 3)
  (luck, size, distance) = fractions(seed)
  (chance, largest) = rockiness(span.terrain)
  is_ashore = span.size < F64(40 * foot) and seed >> 30 != 0
  if span.size > F64(largest) or luck > (if is_ashore { chance } else { chance / 2.0 }) { return }

  seaward = span.to.minus(span.from).turned_left()
  offset = seaward.times((0.25 + 0.5 * distance) * (if is_ashore { -1.0 } else { 1.0 }))
  radius = pixels * (0.04 + size * (if is_ashore { 0.14 } else { 0.05 }))
  found.push(Rock { at: camera.to_screen(before.to.plus(offset)), radius, seed, is_ashore })
}
