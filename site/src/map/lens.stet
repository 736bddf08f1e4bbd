// The camera that the page is looking through, and what it has been asked to look at.
import extra/gestures { Motion }
import ../office
import ../rules/geometry { Point }
import ../rules/island { Stretch }
import ./camera { Camera, Shot, closest_scale, widest_scale }
import ./coast
import ./stride { Stride }

// With `by_hand`, the camera stays wherever it's put.
pub type Subject = whole_island | stretch(Stretch) | spot(Shot) | by_hand

pub var subject = Subject.whole_island

pub var camera = Camera {
  center: Point { x: 0.0, y: 0.0 },
  scale: widest_scale,
  width: 800.0,
  height: 600.0,
}

const sketches = Stretch.all.map(sketch)
const island_sketch = sketches.flat_map(points => points)

// Enough of a stretch's corners to frame it by.
fn sketch(stretch: Stretch) -> List<Point> {
  shore = stretch.shore()
  shore.outline(shore.bounds(), shore.size / 8.0).map(corner => corner.point) + [shore.to]
}

pub fn look_at(wanted: Subject) { @subject = wanted }

pub fn resize(width: F64, height: F64) {
  if width == @camera.width and height == @camera.height { return }
  @camera = Camera { ..@camera, width, height }
}

fn wanted_shot() -> Shot? {
  match @subject {
    :whole_island => @camera.framing(island_sketch)
    :stretch(stretch) => shot_of(stretch)
    :spot(shot) => shot
    :by_hand => none
  }
}

// All of a stretch, unless its surveyor's steps would then be too small to see. So each shorter
// rod brings the camera further down. A quick surveyor is watched from higher up.
fn shot_of(stretch: Stretch) -> Shot {
  whole = @camera.framing(sketches[Int(stretch)])
  job = office.firm.plot(stretch).job else return whole
  rod_pixels = (16_000.0 / F64(office.firm.outfit.kit.pace)).clamp(16.0, 44.0)
  scale = rod_pixels / F64(job.walk.rod.inches)
  if job.party.is_empty() or scale < 1.4 * whole.scale { return whole }
  Shot { center: Stride(stretch, job).position(), scale }
}

pub fn advance(seconds: F64) {
  shot = wanted_shot() else return
  if Window.matches_media("(prefers-reduced-motion: reduce)") {
    @camera.jump(shot)
  } else {
    @camera.glide(shot, seconds)
  }
}

pub fn follow(motion: Motion) {
  if motion.scale == 0.0 { return look_at(:whole_island) }
  @subject = :by_hand
  @camera.drag(
    Point { x: motion.dx, y: motion.dy },
    Point { x: motion.x, y: motion.y },
    motion.scale,
  )
}

// Zooms smoothly, and toward the shore so as not to end up staring at grass.
pub fn zoom(growth: F64) {
  if growth == 0.0 { return look_at(:whole_island) }

  // A press that comes during a zoom goes on from where that was heading.
  var from = copy @camera
  if @subject is :spot(shot) { from.jump(shot) }
  center = if growth > 1.0 { coast.nearest_shore(from, office.selected) } else { from.center }
  scale = (from.scale * growth * growth).clamp(widest_scale, closest_scale)
  @subject = :spot(Shot { center, scale })
}
