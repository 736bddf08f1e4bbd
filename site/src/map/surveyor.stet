// Paints a party at work.
import browser
import math { pi, tau }
import ../rules/catalogue { Surveyor }
import ../rules/geometry { Point }
import ../rules/island { Stretch }
import ../rules/plot { Job }
import ./camera { Camera }
import ./ink { Pen, path_through }
import ./stride { Stride }
import ./surveys

table coat(who: Surveyor) -> Str {
  :pym      => "#b3301f"
  :anning   => "#2c6238"
  :okoro    => "#1d4f8a"
  :fry      => "#6a3d7d"
  :lal      => "#d9822b"
  :koch     => "#2f7f86"
  :tallow   => "#2b2b33"
  :benoit   => "#b8436f"
  :peano    => "#e0b92e"
  :julia    => "#7fb03f"
  :cantor   => "#5f9fdc"
  :mercator => "#8a5a33"
}

table skin(who: Surveyor) -> Str {
  :okoro => "#7a4a2b"
  :lal   => "#b57a4e"
  else   => "#f0c9a0"
}

// Where a member's feet are, in pixels from the leader's. They walk in ranks of four, with room
// enough that nobody hides anybody.
pub fn place(member: Int) -> Point {
  Point { x: [0.0, -19.0, 19.0, -38.0][member % 4], y: 31.0 * F64(member / 4) }
}

// The middle of a member's figure, likewise.
pub fn chest(member: Int) -> Point { place(member).minus(Point { x: 0.0, y: 11.0 }) }

pub fn paint(pen: Pen, camera: Camera, stretch: Stretch, job: Job) {
  if job.party.is_empty() { return }
  stride = Stride(stretch, job)
  if stride.is_final_gap {
    surveys.paint_gap(pen, camera, stride.from, stride.position(), ink.red)
  } else {
    paint_rod(pen, camera.to_screen(stride.from), camera.to_screen(stride.to), stride.share)
  }

  for member, who in job.party {
    feet = camera.to_screen(stride.position()).plus(place(member))
    if camera.shows(feet, margin: 40.0) { paint_person(pen, feet, who, stride.share) }
  }
}

// The rod swings in from the sea, about the last peg, until its far end meets the shore.
fn paint_rod(pen: Pen, peg: Point, next: Point, share: F64) {
  length = peg.distance_to(next)
  if length < 6.0 { return }
  angle = (next.y - peg.y).atan2(next.x - peg.x) - 0.5 * pi * (1.0 - min(1.0, share * 1.6)).powi(2)
  tip = peg.plus(Point { x: angle.cos(), y: angle.sin() }.times(length))
  ink.stroke(pen, path_through([peg, tip]), ink.sepia, 5.5)
  for band in 0..4 {
    ends = [peg.toward(tip, F64(band) / 4.0), peg.toward(tip, F64(band + 1) / 4.0)]
    ink.stroke(pen, path_through(ends), if band % 2 == 0 { ink.white } else { ink.red }, 3.2)
  }
}

fn paint_person(pen: Pen, feet: Point, who: Surveyor, share: F64) {
  swing = 3.5 * (share * tau).sin()
  body = Path2D("M-4 -18 Q0 -20 4 -18 L6 -6 L-6 -6 Z")
  head = ink.dots([Point { x: 0.0, y: -22.0 }], 3.6)
  pen.save()
  pen.translate(feet.x, feet.y)
  ink.stroke(pen, Path2D("M-1.5 -7 L{swing - 1.0} 0 M1.5 -7 L{1.0 - swing} 0"), ink.sepia, 2.4)
  ink.stroke(pen, body, ink.white, 3.5)
  ink.fill(pen, body, coat(who))
  ink.stroke(pen, body, ink.sepia, 1.0)
  ink.fill(pen, head, skin(who))
  ink.stroke(pen, head, ink.sepia, 1.0)
  ink.fill(pen, Path2D("M-8 -23 Q0 -34 8 -23 Q0 -25 -8 -23"), "#1c1a22")
  pen.restore()
}
