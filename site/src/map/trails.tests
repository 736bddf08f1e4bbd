fn pegs_of(stretch: Stretch, rod: Rod, steps: Int) -> List<Point> {
  var walk = Walk(stretch.shore(), rod)
  var pegs: List<Point> = [walk.peg.point]
  while pegs.size <= steps and walk.step(stretch.shore()) is none { pegs.push(walk.peg.point) }
  pegs
}

test "a trail has the pegs that have been driven so far, and no more" {
  var trails = Trails()
  for steps in [0, 1, 32, 100, 64, 5] {
    runs = trails.runs(:teeth, :furlong, steps, Stretch.teeth.shore().bounds())
    expect runs == [pegs_of(:teeth, :furlong, steps)]
  }
}

test "a close look leaves out distant pegs, and never joins two that aren't neighbors" {
  pegs = pegs_of(:teeth, :chain, 2900)
  window = Disc { center: pegs[each(0, 777, 2900)], radius: 9000.0 }
  var trails = Trails()
  runs = trails.runs(:teeth, :chain, 2900, window)
  expect runs.sum(run => run.size) < 600
  for peg in pegs {
    if peg.distance_to(window.center) < window.radius { expect runs.any(run => run.has(peg)) }
  }

  for run in runs {
    for i in 1..run.size { expect run[i - 1].distance_to(run[i]).is_near(792.0, 1e-6) }
  }
}

test "a long trail is made up over several looks, and then has every peg" {
  pegs = pegs_of(:teeth, :perch, 19_246)
  var trails = Trails()
  everywhere = Stretch.teeth.shore().bounds()
  for look in 1..=7 {
    known = min(look * steps_per_look, 19_246)
    expect trails.runs(:teeth, :perch, 19_246, everywhere) == [pegs[..=known].list()]
  }
}
