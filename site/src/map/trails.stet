// Where each survey's pegs went. A game keeps only the last peg, so the map walks the shore again
// to find the rest, a little in each frame, and remembers them.
import ../rules/geometry { Disc, Point }
import ../rules/island { Stretch }
import ../rules/rods { Rod }
import ../rules/survey { Walk }

const steps_per_look = 3000

// Pegs are passed over in batches of this many when they're out of sight.
const batch = 32

// Plain lists of numbers take far less memory than a list of points.
type Trail { walk: Walk, xs: List<F64>, ys: List<F64> }

fn Trail.new(stretch: Stretch, rod: Rod) -> Trail {
  walk = Walk(stretch.shore(), rod)
  Trail { walk, xs: [walk.peg.point.x], ys: [walk.peg.point.y] }
}

fn Trail.peg(self, step: Int) -> Point { Point { x: @xs[step], y: @ys[step] } }

fn Trail.lengthen(edit self, stretch: Stretch, steps: Int) {
  shore = stretch.shore()
  for _ in 0..min(steps_per_look, steps - Int(@walk.steps)) {
    if @walk.step(shore) is not none { return }
    @xs.push(@walk.peg.point.x)
    @ys.push(@walk.peg.point.y)
  }
}

pub type Trails { known: Map<(Stretch, Rod), Trail> = Map() }

pub fn Trails.new() -> Trails { Trails {} }

// The pegs of a survey's first so many steps that may show in `window`, in unbroken runs.
pub fn Trails.runs(
  edit self,
  stretch: Stretch,
  rod: Rod,
  steps: Int,
  window: Disc,
) -> List<List<Point>> {
  edit trail = @known.get_or_insert((stretch, rod), Trail(stretch, rod))
  trail.lengthen(stretch, steps)
  last = min(steps, Int(trail.walk.steps))
  var runs = List<List<Point>>(), run_end = -1
  for first in 0..=last by batch {
    if not window.overlaps(Disc { center: trail.peg(first), radius: F64(batch * rod.inches) }) {
      continue
    }

    if first != run_end { runs.push([trail.peg(first)]) }
    run_end = min(first + batch, last)
    for step in first + 1..=run_end { runs[runs.size - 1].push(trail.peg(step)) }
  }

  runs
}
