// Paints the sea and the island, which change only when the camera moves.
import browser
import ../rules/geometry { Point }
import ../rules/island { Stretch }
import ../rules/shore { Terrain }
import ./camera { Camera }
import ./coast { coastline, shoreline }
import ./ink { Pen, path_through }
import ./lettering
import ./ornaments
import ./scenery { Symbol }

// An engraver showed shallow water by lines that echo the shore, at these distances in pixels.
const waterlines = [(34.0, "#b1cfca"), (20.0, "#bdd7cf"), (11.0, "#c9dfd5"), (5.0, "#d8e9dd")]

table tint(terrain: Terrain) -> Str {
  :beach    => "#f3cf74"
  :shingle  => "#cdbfa6"
  :marsh    => "#9db874"
  :loch     => "#b3a6b4"
  :boulders => "#d3a88b"
  :cliffs   => "#bfa27a"
  :crags    => "#9c917f"
}

pub fn paint(pen: Pen, camera: Camera) {
  pen.fill_style = ink.sea
  pen.fill_rect(0, 0, camera.width, camera.height)
  ornaments.paint_rose(pen, camera)
  paint_shallows(pen, camera)
  symbols = scenery.symbols(camera, coastline(camera, 10.0))
  paint_symbols(pen, camera, symbols.filter(it => it.feature == :wave))
  rocks = scenery.rocks(camera)
  for rock in rocks.filter(it => not it.is_ashore) { ornaments.paint_rock(pen, rock) }

  coast = path_through(coastline(camera, 2.5))
  ink.fill(pen, coast, ink.paper)
  pen.save()
  pen.clip(coast)
  for stretch in Stretch.all { paint_foreshore(pen, camera, stretch) }
  paint_symbols(pen, camera, symbols.filter(it => it.feature != :wave))
  for rock in rocks.filter(it => it.is_ashore) { ornaments.paint_rock(pen, rock) }
  pen.restore()
  ink.stroke(pen, coast, ink.sepia, 1.2)
}

fn paint_symbols(pen: Pen, camera: Camera, symbols: [Symbol]) {
  for symbol in symbols {
    if not is_in_clearing(camera, symbol.at) { ornaments.paint_symbol(pen, symbol) }
  }
}

// The scenery leaves a clearing round each name, so that it can be read.
fn is_in_clearing(camera: Camera, pixel: Point) -> Bool {
  Stretch.all.any(stretch => {
    offset = lettering.name_pixel(stretch, camera).minus(pixel)
    offset.x.abs() < 50.0 and offset.y.abs() < 14.0
  })
}

// Each stroke covers all but the rim of the one before, and the land covers their inner halves.
fn paint_shallows(pen: Pen, camera: Camera) {
  for (distance, color) in waterlines {
    coast = path_through(coastline(camera, 4.0 + distance / 3.0))
    ink.stroke(pen, coast, "rgb(62 112 118 / {0.36 - distance / 160.0})", 2.0 * distance + 1.6)
    ink.stroke(pen, coast, color, 2.0 * distance)
  }
}

// A wash of color inside the shore says what it's made of, and spreads as the camera comes down.
fn paint_foreshore(pen: Pen, camera: Camera, stretch: Stretch) {
  shore = path_through(shoreline(stretch, camera, 9.0))
  width = (40.0 + 11.0 * (camera.scale * 1000.0).log2()).clamp(24.0, 170.0)
  pen.global_alpha = 0.3
  for share in [1.0, 0.6, 0.28] { ink.stroke(pen, shore, tint(stretch.terrain), width * share) }
  pen.global_alpha = 1.0
}
