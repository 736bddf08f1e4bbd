fn looking_at(x: F64, scale: F64) -> Camera {
  Camera { center: Point { x, y: 0.0 }, scale, width: 800.0, height: 600.0 }
}

expect looking_at(100.0, 2.0).to_screen(Point { x: 110.0, y: -5.0 }) == Point { x: 420.0, y: 290.0 }

test "what's under the pointer stays under it, even at the limit of the zoom" {
  growth = each(0.5, 3.0, 1000.0)
  var camera = looking_at(5000.0, 0.1)
  held = camera.to_island(Point { x: 100.0, y: 50.0 })
  camera.drag(Point { x: 30.0, y: 20.0 }, Point { x: 130.0, y: 70.0 }, growth)
  expect camera.to_screen(held).distance_to(Point { x: 130.0, y: 70.0 }) < 1e-6
  expect camera.scale == min(0.1 * growth, closest_scale)
}

test "the island can't be dragged out of reach" {
  var camera = looking_at(0.0, 0.001)
  camera.drag(Point { x: -1e9, y: 0.0 }, Point { x: 0.0, y: 0.0 }, 0.0)
  expect camera.center.x == roaming and camera.scale == widest_scale
}

test "a glide from a rock to one across the island climbs, and has landed in eight seconds" {
  var camera = looking_at(-400_000.0, 2.0), highest = 2.0
  shot = Shot { center: Point { x: 400_000.0, y: 0.0 }, scale: 2.0 }
  for _ in 0..8 * 60 {
    camera.glide(shot, 1.0 / 60.0)
    highest = min(highest, camera.scale)
  }

  expect highest < 0.002 and camera == looking_at(400_000.0, 2.0)
}
