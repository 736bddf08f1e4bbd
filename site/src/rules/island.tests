import ./geometry { Disc }

const everywhere = Disc { center: Point { x: 0.0, y: 0.0 }, radius: F64(100 * mile) }

test "zooming in keeps every corner that's still in view" (stretch: Stretch, pick: u16) {
  var window = everywhere, detail = F64(mile)
  var shown = stretch.shore().outline(window, detail)
  while detail > 1.0 {
    detail /= 4.0
    center = shown[Int(pick) % shown.size].point
    window = Disc { center, radius: detail * 8.0 }
    closer = stretch.shore().outline(window, detail)
    for corner in shown {
      if corner.point.distance_to(center) < window.radius { expect closer.has(corner) }
    }

    shown = closer.filter(corner => corner.point.distance_to(center) < window.radius)
  }
}

test "an outline goes along the shore in order, with the detail that was asked for" {
  stretch = each(Stretch.all)
  corners = stretch.shore().outline(everywhere, 900.0)
  for i in 1..corners.size {
    expect corners[i - 1].mark < corners[i].mark
    expect corners[i - 1].point.distance_to(corners[i].point) <= 900.0
  }
}

test "a span's bounds surround its halves' bounds" (stretch: Stretch, turns: u32) {
  var span = stretch.shore(), depth = 0
  while not span.is_straight() {
    (before, after) = span.halves()
    expect span.bounds().surrounds(before.bounds()) and span.bounds().surrounds(after.bounds())
    span = if (turns >> (depth % 32)) & 1 == 0 { before } else { after }
    depth += 1
  }

  expect span.size <= 2.0
}

fn are_either_side(from: Point, to: Point, one: Point, other: Point) -> Bool {
  left = to.minus(from).turned_left()
  one.minus(from).dot(left) * other.minus(from).dot(left) < 0.0
}

test "seen whole, the coast doesn't cross itself" {
  var coast = List<Point>()
  for stretch in Stretch.all {
    for corner in stretch.shore().outline(everywhere, 6000.0) { coast.push(corner.point) }
  }

  for i in 1..coast.size {
    for j in i + 2..coast.size {
      (a, b, c, d) = (coast[i - 1], coast[i], coast[j - 1], coast[j])
      expect not (are_either_side(a, b, c, d) and are_either_side(c, d, a, b))
    }
  }
}
