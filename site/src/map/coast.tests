import ./camera { closest_scale, widest_scale }

test "at every zoom, the shore that shows is the true one, in the detail that was asked for" {
  stretch = each(Stretch.all)
  shore = stretch.shore()
  center = shore.halves().0.halves().1.halves().0.to
  for scale in [widest_scale, 0.002, 0.03, 0.4, 1.5, closest_scale] {
    camera = Camera { center, scale, width: 400.0, height: 300.0 }
    pixels = shoreline(stretch, camera, 2.5)
    expect pixels[0] == camera.to_screen(shore.from) and pixels.has(camera.middle())
    expect pixels.last() == camera.to_screen(shore.to)

    // The shore has no more detail than its straight pieces, which are up to two inches long.
    for i in 1..pixels.size {
      if not camera.shows(pixels[i - 1]) and not camera.shows(pixels[i]) { continue }
      expect pixels[i - 1].distance_to(pixels[i]) <= max(2.5, 2.0 * scale) + 1e-6
    }
  }
}
