// Paints each stretch's newest survey in red, over the one before it in blue, so that the coves
// which only the shorter rod has found show between them.
import browser
import ../rules/geometry { Point }
import ../rules/island { Stretch }
import ../rules/plot { Job, Plot }
import ../rules/rods { Rod }
import ../rules/shore { Mark, last_mark }
import ../rules/survey { Report }
import ./camera { Camera }
import ./ink { Pen, path_through }
import ./trails { Trails }

// A rod that's fewer pixels long than this can't be told from the shore itself.
const least_rod = 3.0

// The report to draw in blue, and the one to draw in red unless a job takes its place.
pub fn reports_shown(plot: Plot) -> (Report, Report?) {
  var reports = plot.account.reports()
  newest = if plot.job is none and reports.size > 1 { reports.pop() } else { none }
  (reports[reports.size - 1], newest)
}

pub fn paint(pen: Pen, camera: Camera, plot: Plot, is_selected: Bool, edit trails: Trails) {
  stretch = plot.stretch
  if not stretch.shore().bounds().overlaps(camera.window()) { return }

  (earlier, newest) = reports_shown(plot)
  if is_selected or newest is none {
    paint_report(pen, camera, stretch, earlier, ink.blue, edit trails)
  }

  if newest is some(report) {
    paint_report(pen, camera, stretch, report, ink.red, edit trails)
    if is_selected and is_too_short(report.rod, camera) {
      paint_shore(pen, camera, stretch, last_mark)
    }
  }

  if plot.job is some(job) { paint_job(pen, camera, stretch, job, edit trails) }
}

fn is_too_short(rod: Rod, camera: Camera) -> Bool { F64(rod.inches) * camera.scale < least_rod }

fn paint_report(
  pen: Pen,
  camera: Camera,
  stretch: Stretch,
  report: Report,
  color: Str,
  edit trails: Trails,
) {
  if is_too_short(report.rod, camera) { return }
  runs = trails.runs(stretch, report.rod, report.steps, camera.window())
  paint_steps(pen, camera, runs, report.rod, color)

  // The final gap is dotted. The last peg that shows is the last of all if it's the gap from the
  // end.
  end = stretch.shore().to
  peg = runs.last()?.last() else return
  if peg.distance_to(end).floor() != F64(report.gap) { return }
  paint_gap(pen, camera, peg, end, color)
}

fn paint_job(pen: Pen, camera: Camera, stretch: Stretch, job: Job, edit trails: Trails) {
  walk = job.walk
  if is_too_short(walk.rod, camera) { return paint_shore(pen, camera, stretch, walk.peg.mark) }
  runs = trails.runs(stretch, walk.rod, walk.steps, camera.window())
  paint_steps(pen, camera, runs, walk.rod, ink.red)
}

// Steps that are too small to see are shown by reddening the shore that they've covered.
fn paint_shore(pen: Pen, camera: Camera, stretch: Stretch, until: Mark) {
  corners = stretch.shore().outline(camera.window(), least_rod / camera.scale)
  passed = corners.filter(corner => corner.mark <= until)
  ink.stroke(pen, path_through(passed.map(corner => camera.to_screen(corner.point))), ink.red, 2.0)
}

fn paint_steps(pen: Pen, camera: Camera, runs: [List<Point>], rod: Rod, color: Str) {
  rod_pixels = F64(rod.inches) * camera.scale
  for run in runs {
    pixels = run.map(peg => camera.to_screen(peg))
    ink.stroke(pen, path_through(pixels), color, if color == ink.red { 2.0 } else { 1.4 })
    if rod_pixels < 12.0 { continue }
    pegs =
      ink.dots(pixels.filter(pixel => camera.shows(pixel, margin: 5.0)), min(3.0, rod_pixels / 9.0))
    ink.fill(pen, pegs, ink.white)
    ink.stroke(pen, pegs, color, 1.2)
  }
}

pub fn paint_gap(pen: Pen, camera: Camera, from: Point, to: Point, color: Str) {
  pixels = [camera.to_screen(from), camera.to_screen(to)]

  // Dotting a line that runs far off the screen is very slow.
  if pixels[0].distance_to(pixels[1]) < 5000.0 { pen.set_line_dash([1, 5]) }
  ink.stroke(pen, path_through(pixels), color, 1.8)
  pen.set_line_dash(List<F64>())
}
