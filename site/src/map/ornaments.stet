// Paints the scenery, and the compass rose.
import browser
import math { tau }
import ../rules/chance { fractions, scramble }
import ../rules/geometry { Point }
import ../rules/units { mile }
import ./camera { Camera }
import ./ink { Pen, path_through }
import ./scenery { Feature, Rock, Symbol }

// A feature's outline and its shaded part, drawn to be about 20 units across, and their colors.
table drawing(feature: Feature) -> (Str, Str, Str, Str) {
  :mountain => ("M-14 6 L-6 -4 L-4 -2 L1 -11 L7 -1 L9 -3 L15 6", "M1 -11 L7 -1 L9 -3 L15 6 L4 6 L0 -1 L2 -4 Z", "#eadbb2", "#bda77a")
  :hill     => ("M-11 3 Q-5 -6 0 -5 Q5 -5 11 3", "M0 -5 Q5 -5 11 3 L4 3 Q4 -2 0 -5", "#ebe0b6", "#cdbd8c")
  :tree     => ("M0 6 V1 C-8 2 -7 -5 -3.5 -5 C-3 -10 3 -10 3.5 -5 C7 -5 8 2 0 1", "M0 1 Q4 -1 3.5 -5 C7 -5 8 2 0 1", "#bcc78e", "#93a56c")
  :tuft     => ("M-2 2 Q-2 -1 -5 -3 M0 2 Q0 -2 -1 -6 M1.5 2 Q2 -2 4 -4", "", "transparent", "transparent")
  :wave     => ("M-9 0 q3 3 6 0 q3 3 6 0 q3 3 6 0", "", "transparent", "transparent")
}

pub fn paint_symbol(pen: Pen, symbol: Symbol) {
  (outline, shade, color, shade_color) = drawing(symbol.feature)
  line_color = match symbol.feature {
    :wave => "#7fa8a9"
    :tuft => "#8a9a5b"
    else => "#85734f"
  }

  growth = symbol.size / 11.0
  pen.save()
  pen.global_alpha = symbol.opacity
  pen.translate(symbol.at.x, symbol.at.y)
  pen.scale(growth, growth)
  ink.fill(pen, Path2D(outline), color)
  ink.fill(pen, Path2D(shade), shade_color)
  ink.stroke(pen, Path2D(outline), line_color, 1.1 / growth)
  pen.restore()
}

// A lump with seven sides, lit from the north west.
pub fn paint_rock(pen: Pen, rock: Rock) {
  if rock.radius < 1.0 { return }
  corners = List.filled_by(8, i => rock_corner(rock, i % 7))
  outline = path_through(corners)
  if not rock.is_ashore {
    ink.stroke(pen, outline, "rgb(240 248 238 / 0.7)", min(8.0, 2.0 + rock.radius))
  }

  shade = 58 + rock.seed % 12
  ink.fill(pen, outline, "hsl(36 13% {shade - 12}%)")
  light = rock.at.minus(Point { x: 0.6, y: 0.8 }.times(rock.radius * 0.7))
  ink.fill(
    pen,
    path_through(corners.map(corner => corner.toward(light, 0.3))),
    "hsl(40 19% {shade + 8}%)",
  )
  ink.stroke(pen, outline, "#5b5040", min(1.0, rock.radius / 4.0))
}

fn rock_corner(rock: Rock, index: Int) -> Point {
  (turn, bulge, _) = fractions(scramble(rock.seed +% u32(index)))
  rock.at.plus(heading((F64(index) + 0.7 * turn) / 7.0).times(rock.radius * (0.75 + 0.35 * bulge)))
}

// One unit in the direction that's so many turns clockwise from north.
fn heading(turns: F64) -> Point { Point { x: (turns * tau).sin(), y: -(turns * tau).cos() } }

const rose_place = Point { x: 8.6, y: -8.0 }.times(F64(mile))

pub fn paint_rose(pen: Pen, camera: Camera) {
  (center, radius) = (camera.to_screen(rose_place), 1.3 * F64(mile) * camera.scale)
  if radius > 400.0 { return }
  for i in 0..32 {
    far = center.plus(heading(F64(i) / 32.0).times(radius * 40.0))
    ink.stroke(
      pen,
      path_through([center, far]),
      "rgb(59 48 36 / {0.13 * (1.0 - radius / 400.0)})",
      0.7,
    )
  }

  ink.stroke(pen, ink.dots([center], radius * 0.72), ink.sepia, 0.8)
  for i in [1, 3, 5, 7, 2, 4, 6, 0] {
    turns = F64(i) / 8.0
    tip = center.plus(heading(turns).times(radius * (if i % 2 == 0 { 1.0 } else { 0.64 })))
    for (side, color) in [(-0.125, ink.white), (0.125, if i == 0 { ink.red } else { ink.sepia })] {
      blade =
        path_through([center, tip, center.plus(heading(turns + side).times(radius * 0.2)), center])
      ink.fill(pen, blade, color)
      ink.stroke(pen, blade, ink.sepia, 0.7)
    }
  }
}
