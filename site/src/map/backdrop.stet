// The land is slow to paint, so it's painted off the screen, with a margin. While the camera
// moves, that picture is slid and stretched into place for as long as it will do.
import browser
import ../rules/geometry { Point }
import ./camera { Camera }
import ./ink { Pen }
import ./land

const margin = 130.0

pub type Backdrop {
  canvas: HTMLCanvasElement,
  painted: Camera? = none,
  density: F64 = 1.0,
  last_scale: F64 = 0.0,
}

// When the browser's graphics are reset, it gives the canvas back blank.
var is_wiped = false

fn note_wipe() { @is_wiped = true }
fn take_wipe() -> Bool { replace(edit @is_wiped, false) }

pub fn Backdrop.new() -> Backdrop {
  canvas = document.create_element("canvas")
  canvas.on_contextrestored(_ => note_wipe())
  Backdrop { canvas }
}

pub fn Backdrop.draw(edit self, pen: Pen, camera: Camera, density: F64) {
  if take_wipe() { @painted = none }
  if density != @density or not @will_do_for(camera) { @repaint(camera, density) }
  @last_scale = camera.scale
  painted = @painted else return
  (corner, growth) = placement(painted, camera)

  // A picture that lands between pixels is blurred.
  (x, y) = ((corner.x * density).round() / density, (corner.y * density).round() / density)
  pen.draw_image(@canvas, x, y, painted.width * growth, painted.height * growth)
}

// Where a picture's top left corner belongs on the screen, and how much it has to grow.
fn placement(painted: Camera, camera: Camera) -> (Point, F64) {
  (camera.to_screen(painted.to_island(Point { x: 0.0, y: 0.0 })), camera.scale / painted.scale)
}

fn Backdrop.will_do_for(self, camera: Camera) -> Bool {
  painted = @painted else return false
  (corner, growth) = placement(painted, camera)
  is_zooming = camera.scale != @last_scale
  is_sharp_enough = growth == 1.0 or (is_zooming and growth < 1.6)
  is_sharp_enough
    and corner.x <= 0.0
    and corner.y <= 0.0
    and corner.x + painted.width * growth >= camera.width
    and corner.y + painted.height * growth >= camera.height
}

fn Backdrop.repaint(edit self, camera: Camera, density: F64) {
  wider = Camera {
    ..camera,
    width: camera.width + 2.0 * margin,
    height: camera.height + 2.0 * margin,
  }

  pen = ink.fresh_pen(@canvas, wider.width, wider.height, density) else return
  land.paint(pen, wider)
  @painted = wider
  @density = density
}
