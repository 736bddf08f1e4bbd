import ./coast { coastline }

fn looking_at(center: Point, scale: F64) -> Camera {
  Camera { center, scale, width: 600.0, height: 400.0 }
}

test "a rock stays where it is when the camera comes closer" {
  center = Stretch.marbles.shore().halves().0.to
  (far, near) = (looking_at(center, 0.5), looking_at(center, 1.5))
  showing = rocks(far).filter(rock => near.shows(near.to_screen(far.to_island(rock.at))))
  expect showing.size > 5
  for rock in showing {
    same = rocks(near).first_where(other => other.seed == rock.seed) else panic("a rock has gone")
    expect near.to_island(same.at).distance_to(far.to_island(rock.at)) < 1e-6
  }
}

test "there are no waves inland, and nothing else far out at sea" {
  (inland, offshore) = (Point { x: 0.0, y: 0.0 }, Point { x: F64(-10 * mile), y: F64(9 * mile) })
  center = each(inland, offshore)
  camera = looking_at(center, each(0.01, 3.0))
  found = symbols(camera, coastline(camera, 8.0))
  expect not found.is_empty() and found.all(it => (it.feature == :wave) == (center == offshore))
}
