import ./camera { closest_scale, widest_scale }

test "at every zoom, the shore that shows is the true one, in the detail that was asked for" {
  stretch = each(Stretch.all)
  shore = stretch.shore()
  center = shore.halves().0.halves().1.halves().0.to
  for scale in [widest_scale, 0.002, 0.03, 0.4, 1.5, closest_scale] {
    camera = Camera { center, scale, width: 400.0, height: 300.0 }
    pixels = shoreline(stretch, camera, 2.5)
    expect pixels[0] == camera.to_screen(shore.from) and pixels.has(camera.middle())
    expect pixels.last() == camera.to_screen(shore.to)

    // The shore has no more detail than its straight pieces, which are up to two inches long.
    for i in 1..pixels.size {
      if not camera.shows(pixels[i - 1]) and not camera.shows(pixels[i]) { continue }
      expect pixels[i - 1].distance_to(pixels[i]) <= max(2.5, 2.0 * scale) + 1e-6
    }
  }
}

// How many pixels each stretch is from a pixel, going by dots a quarter of a pixel apart. It's at
// least 40 for any that's further off than that.
fn distances_from(camera: Camera, pixel: Point) -> List<F64> {
  around = Disc { center: camera.to_island(pixel), radius: 40.0 / camera.scale }
  Stretch.all.map(stretch => {
    shore = stretch.shore()
    corners = shore.outline(around, 0.25 / camera.scale).map(it => it.point) + [shore.to]
    var least = 40.0
    for i in 1..corners.size {
      (from, to) = (camera.to_screen(corners[i - 1]), camera.to_screen(corners[i]))
      dots = (4.0 * from.distance_to(to)).ceil().to_int_clamped(1, 80)
      for dot in 0..=dots {
        least = min(least, from.toward(to, F64(dot) / F64(dots)).distance_to(pixel))
      }
    }

    least
  })
}

// Whether a tap at this pixel may select that shore, or none, if no name is in the way. The limit
// of 30 pixels is allowed half a pixel's error.
pub fn may_select(camera: Camera, pixel: Point, chosen: Stretch?) -> Bool {
  distances = distances_from(camera, pixel)
  least = distances.min() else panic("there are no stretches")
  stretch = chosen else return least > 29.5
  distances[Int(stretch)] <= min(least + 4.0, 30.5)
}

test "at every zoom, the shore that's found is the nearest within 30 pixels, even where two meet" {
  set_time_limit(120s)
  center = each(Stretch.all).shore().from
  for scale in [widest_scale, 0.002, 0.03, 0.4, 1.5, closest_scale] {
    camera = Camera { center, scale, width: 400.0, height: 300.0 }
    for i in 0..150 {
      // These spiral out from where the stretches meet.
      (turn, radius) = (2.4 * F64(i), 0.4 * F64(i))
      pixel = camera.middle().plus(Point { x: turn.cos(), y: turn.sin() }.times(radius))
      expect may_select(camera, pixel, stretch_near(camera, pixel, 30.0))
    }
  }
}
