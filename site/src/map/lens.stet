// The camera that the page is looking through, and what it has been asked to look at.
import extra/gestures { Motion }
import ../rules/geometry { Point }
import ../rules/island { Stretch }
import ./camera { Camera, Shot, closest_scale, widest_scale }
import ./coast

// With `by_hand`, the camera stays wherever it's put.
pub type Subject = whole_island | stretch(Stretch) | spot(Shot) | by_hand

pub var subject = Subject.whole_island

pub var camera = Camera {
  center: Point { x: 0.0, y: 0.0 },
  scale: widest_scale,
  width: 800.0,
  height: 600.0,
}

const sketches = Stretch.all.map(sketch)
const island_sketch = sketches.flat_map(points => points)

// Enough of a stretch's corners to frame it by.
fn sketch(stretch: Stretch) -> List<Point> {
  shore = stretch.shore()
  shore.outline(shore.bounds(), shore.size / 8.0).map(corner => corner.point) + [shore.to]
}

pub fn look_at(wanted: Subject) { @subject = wanted }

pub fn resize(width: F64, height: F64) {
  if width == @camera.width and height == @camera.height { return }
  @camera = Camera { ..@camera, width, height }
}

fn wanted_shot() -> Shot? {
  match @subject {
    :whole_island => @camera.framing(island_sketch)
    :stretch(stretch) => @camera.framing(sketches[Int(stretch)])
    :spot(shot) => shot
    :by_hand => none
  }
}

pub fn advance(seconds: F64) {
  shot = wanted_shot() else return
  if Window.matches_media("(prefers-reduced-motion: reduce)") {
    @camera.jump(shot)
  } else {
    @camera.glide(shot, seconds)
  }
}

pub fn follow(motion: Motion) {
  if motion.scale == 0.0 { return look_at(:whole_island) }
  @subject = :by_hand
  @camera.drag(
    Point { x: motion.dx, y: motion.dy },
    Point { x: motion.x, y: motion.y },
    motion.scale,
  )
}

// Zooms smoothly, toward the nearest shore so as not to end up staring at grass.
pub fn zoom(growth: F64) {
  if growth == 0.0 { return look_at(:whole_island) }
  from = if @subject is :spot(shot) {
    shot
  } else {
    Shot { center: @camera.center, scale: @camera.scale }
  }

  scale = (from.scale * growth * growth).clamp(widest_scale, closest_scale)
  center = if growth > 1.0 {
    coast.nearest_shore(Camera { ..@camera, center: from.center, scale })
  } else {
    from.center
  }

  @subject = :spot(Shot { center, scale })
}
