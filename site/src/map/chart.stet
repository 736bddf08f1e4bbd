// The map: its canvas, its gestures and its frames.
import browser
import extra/gestures
import extra/zoomable/buttons { Buttons }
import ../office
import ../rules/geometry { Point }
import ../rules/plot { Plot }
import ../selection
import ./backdrop { Backdrop }
import ./camera { closest_scale, widest_scale }
import ./ink
import ./lens
import ./lettering
import ./surveyor
import ./surveys
import ./taps
import ./trails { Trails }

pub view Chart() {
  var pointers = gestures.Pointers.new()

  <section class="chart" aria-label="Chart">
    <canvas
      tabindex="0"
      role="img"
      aria-label="Chart of the island. The arrow keys move it, and plus and minus zoom."
      on.mount={await animate(element)}
      on.pointerdown={@pointers.press(event)}
      on.pointermove={if @pointers.move(event) is some(motion) { lens.follow(motion) }}
      on.pointerup={if @pointers.lift(event) { choose_at(Point { x: event.x, y: event.y }) }}
      on.pointercancel={@pointers.cancel(event)}
      // The browser's menu may swallow the release of the button that opened it.
      on.contextmenu={if not event.touch { @pointers = gestures.Pointers.new() }}
      on.wheel.prevent={lens.follow(gestures.wheel(event, always_zooms: true))}
      on.keydown={press_key(event)}
    ></canvas>
    <Legend plot={office.firm.plot(selection.stretch)}/>
    <Buttons
      can_zoom_in={lens.camera.scale < closest_scale}
      can_zoom_out={lens.camera.scale > widest_scale}
      on.zoom={lens.zoom(value)}
    />
  </section>
}

view Legend(plot: Plot) {
  live shown = surveys.reports_shown(plot)

  <ul class="legend" aria-label="Lines on {plot.stretch.title}">
    if plot.job is some(job) {
      <li style.color={ink.red}>"{job.walk.rod.title} rod"</li>
    } else if @shown.1 is some(newest) {
      <li style.color={ink.red}>"{newest.rod.title} rod"</li>
    }
    <li style.color={ink.blue}>
      if @shown.0.rod == :league { "old chart" } else { "{@shown.0.rod.title} rod" }
    </li>
  </ul>
}

fn choose_at(pixel: Point) {
  if taps.stretch_at(lens.camera, selection.stretch, pixel) is some(chosen) {
    selection.select(chosen)
  }
}

fn press_key(event: KeyEvent) {
  motion = gestures.key(event, lens.camera.width, lens.camera.height) else return
  event.prevent_default()
  lens.follow(motion)
}

fn animate(canvas: HTMLCanvasElement) {
  var backdrop = Backdrop(), trails = Trails()
  var last_frame = await Window.next_frame()
  loop {
    now = await Window.next_frame()
    lens.resize(F64(max(1, canvas.client_width)), F64(max(1, canvas.client_height)))
    lens.advance(min(now - last_frame, 250.0) / 1000.0)
    last_frame = now
    draw(canvas, edit backdrop, edit trails)
  }
}

fn draw(canvas: HTMLCanvasElement, edit backdrop: Backdrop, edit trails: Trails) {
  camera = lens.camera
  density = min(window.device_pixel_ratio, 2.0)
  pen = ink.fresh_pen(canvas, camera.width, camera.height, density) else return
  backdrop.draw(pen, camera, density)
  for plot in office.firm.plots {
    surveys.paint(pen, camera, plot, plot.stretch == selection.stretch, edit trails)
  }

  lettering.paint_names(pen, camera, selection.stretch)
  for plot in office.firm.plots {
    if plot.job is some(job) { surveyor.paint(pen, camera, plot.stretch, job) }
  }

  lettering.paint_scale_bar(pen, camera)
}
