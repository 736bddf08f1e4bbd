import ./island { Stretch }
import ./shore { Terrain }

fn short_shore(terrain: Terrain, seed: u32, feet: Int) -> Span {
  Span(Point { x: 100.0, y: -50.0 }, Point { x: 100.0 + F64(feet * 12), y: -50.0 }, terrain, seed)
}

fn every_corner(shore: Span) -> List<Point> {
  shore.outline(shore.bounds(), 0.0).map(corner => corner.point) + [shore.to]
}

// A slow model. It visits every corner, and finds each peg by halving the piece that it's on.
fn measure_plainly(shore: Span, rod: Rod) -> Report {
  corners = every_corner(shore)
  var peg = shore.from, steps: u32 = 0
  for i in 1..corners.size {
    if peg.distance_to(corners[i]) < F64(rod.inches) { continue }
    var inside = corners[i - 1], outside = corners[i]
    for _ in 0..50 {
      middle = inside.toward(outside, 0.5)
      if peg.distance_to(middle) < F64(rod.inches) { inside = middle } else { outside = middle }
    }

    peg = outside
    steps += 1
  }

  Report { rod, steps, gap: peg.distance_to(shore.to).floor().to_int_clamped() }
}

test "a survey agrees with a model that visits every corner" (terrain: Terrain, seed: u32) {
  shore = short_shore(terrain, seed, 90)
  for rod in [Rod.bolt, Rod.half_chain, Rod.fathom, Rod.foot] {
    expect measure(shore, rod) == measure_plainly(shore, rod)
  }
}

test "each step is one rod long, goes forward, and ends on the shore that the map draws" {
  shore = each(Stretch.all).shore()
  rod = each(Rod.mile, Rod.furlong, Rod.foot)
  var walk = Walk(shore, rod)
  for _ in 0..40 {
    from = walk.peg
    if walk.step(shore) is not none { break }
    expect from.point.distance_to(walk.peg.point).is_near(F64(rod.inches), 1e-6)
    expect from.mark < walk.peg.mark

    drawn = shore.outline(Disc { center: walk.peg.point, radius: 4.0 }, 0.0)
    at = drawn.find_where(corner => corner.mark == walk.peg.mark) else panic("no such corner")
    (start, end) = (drawn[at].point, drawn.get(at + 1)?.point else shore.to)
    by_peg = start.distance_to(walk.peg.point) + walk.peg.point.distance_to(end)
    expect by_peg.is_near(start.distance_to(end), 1e-6)
  }
}

// Goes past every corner of `span`. Each walk has to step just when the shore gets a rod away from
// its peg, and onto that very piece.
fn follow_every_corner(shore: Span, span: Span, edit walks: List<Walk>) {
  if not span.is_straight() {
    (before, after) = span.halves()
    follow_every_corner(shore, before, edit walks)
    return follow_every_corner(shore, after, edit walks)
  }

  expect span.from.distance_to(span.to) <= 2.0
  for edit walk in walks {
    if walk.peg.point.distance_to(span.to) < F64(walk.rod.inches) { continue }
    from = walk.peg
    expect walk.step(shore) is none and walk.peg.mark == span.first and from.mark < span.first
    expect from.point.distance_to(walk.peg.point).is_near(F64(walk.rod.inches), 1e-6)
    by_peg = span.from.distance_to(walk.peg.point) + walk.peg.point.distance_to(span.to)
    expect by_peg.is_near(span.size, 1e-6)
  }
}

// There's only one island, so these are all of the steps that any game can take.
test "every step of every survey goes one rod forward, to the first shore that the rod meets" {
  set_time_limit(180s)
  shore = each(Stretch.all).shore()
  var walks = Rod.all.map(rod => Walk(shore, rod))
  follow_every_corner(shore, shore, edit walks)
  for edit walk in walks { expect walk.step(shore) is not none }
}

test "a shore that's shorter than the rod is all gap" {
  expect measure(short_shore(:beach, 7, 50), :chain) == Report { rod: :chain, steps: 0, gap: 600 }
}

expect Report { rod: :chain, steps: 3, gap: 100 }.inches() == 2476

// These steps and gaps came from a separate program, which visited every corner of the island.
// Saved games hold records and pegs, so the shore must never change from one release to the next.
table by_chain(stretch: Stretch) -> (u32, Int) {
  :teeth    => (3099, 708)
  :gannet   => (1536, 52)
  :loch     => (1331, 71)
  :marbles  => (550, 615)
  :wreckers => (3173, 181)
  :strand   => (394, 298)
  :saltings => (1044, 21)
  :sands    => (364, 418)
  :stair    => (1540, 583)
  :rattle   => (497, 364)
}

test "the island measures the same on every visit" {
  stretch = each(Stretch.all)
  (steps, gap) = by_chain(stretch)
  expect measure(stretch.shore(), :chain) == Report { rod: :chain, steps, gap }
}

test "shorter rods keep lengthening a cliff, but not a beach" {
  (cliff, beach) = (Stretch.gannet.shore(), Stretch.sands.shore())
  expect measure(cliff, :perch).inches() > 2 * measure(cliff, :furlong).inches()
  expect measure(beach, :perch).inches() < measure(beach, :furlong).inches() * 101 / 100
}
