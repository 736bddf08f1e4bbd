// The camera that the page is looking through, and what it has been asked to look at.
import extra/gestures { Motion }
import ../office
import ../rules/firm { Firm }
import ../rules/geometry { Point }
import ../rules/island { Stretch }
import ../rules/plot { Plot }
import ../selection
import ./camera { Camera, Shot, closest_scale, widest_scale }
import ./coast
import ./stride { Stride }
import ./surveyor

// With `by_hand`, the camera stays wherever it's put.
pub type Subject = whole_island | stretch(Stretch) | spot(Shot) | by_hand

// Stet's zoom buttons and gestures report Show all, and the 0 key, as a zoom by this factor.
const show_all = 0.0

pub var subject = Subject.whole_island

pub var camera = Camera {
  center: Point { x: 0.0, y: 0.0 },
  scale: widest_scale,
  width: 800.0,
  height: 600.0,
}

// Whether the camera has caught up with the party that it was asked to watch.
var has_party = false

pub fn look_at(wanted: Subject) {
  if wanted != @subject { @has_party = false }
  @subject = wanted
}

pub fn resize(width: F64, height: F64) {
  if width == @camera.width and height == @camera.height { return }
  @camera = Camera { ..@camera, width, height }
}

fn wanted_shot() -> Shot? {
  match @subject {
    :whole_island => @camera.framing(coast.island_sketch)
    :stretch(stretch) => shot_of(@camera, office.firm, stretch)
    :spot(shot) => shot
    :by_hand => none
  }
}

// All of a stretch, unless its party's steps would then be too small to see. So each shorter rod
// brings the camera further down. A quick party is watched from higher up, so that the shore never
// goes by at more than 960 pixels a second.
fn shot_of(seen_by: Camera, watched: Firm, stretch: Stretch) -> Shot {
  whole = seen_by.framing(coast.sketches[Int(stretch)])
  job = watched.plot(stretch).job else return whole
  if job.party.is_empty() { return whole }
  pace = F64(watched.party_pace(stretch))
  rod_pixels = min((16_000.0 / pace).clamp(16.0, 44.0), 960.0 * 60.0 / pace)
  scale = rod_pixels / F64(job.walk.rod.inches)
  if scale < 1.4 * whole.scale { return whole }
  Shot { center: Stride(stretch, job).position(), scale }
}

// A glide lags behind, so once the camera has caught up with a party it's pulled along too. Returns
// whether it has caught up.
fn keep_up(edit seen_by: Camera, plot: Plot, has_caught_up: Bool) -> Bool {
  job = plot.job else return false
  if job.party.is_empty() { return false }
  position = Stride(plot.stretch, job).position()
  if not has_caught_up and not seen_by.shows(seen_by.to_screen(position)) { return false }

  // People who have to be counted are kept clear of the legend and the buttons.
  margin = if plot.has_helper() { 72.0 } else { 20.0 }
  for member in reverse 0..job.party.size {
    seen_by.bring_in(seen_by.to_screen(position).plus(surveyor.chest(member)), margin)
  }

  true
}

pub fn advance(seconds: F64) {
  shot = wanted_shot() else return
  is_instant = Window.matches_media("(prefers-reduced-motion: reduce)")
  if is_instant { @camera.jump(shot) } else { @camera.glide(shot, seconds) }
  if @subject is :stretch(stretch) {
    @has_party = keep_up(edit @camera, office.firm.plot(stretch), @has_party or is_instant)
  }
}

pub fn follow(motion: Motion) {
  if motion.scale == show_all { return look_at(:whole_island) }
  @subject = :by_hand
  @camera.drag(
    Point { x: motion.dx, y: motion.dy },
    Point { x: motion.x, y: motion.y },
    motion.scale,
  )
}

// Zooms smoothly, and toward the shore so as not to end up staring at grass.
pub fn zoom(growth: F64) {
  if growth == show_all { return look_at(:whole_island) }

  // A press that comes during a zoom goes on from where that was heading.
  var from = copy @camera
  if @subject is :spot(shot) { from.jump(shot) }
  center = if growth > 1.0 { coast.nearest_shore(from, selection.stretch) } else { from.center }
  scale = (from.scale * growth * growth).clamp(widest_scale, closest_scale)
  @subject = :spot(Shot { center, scale })
}
