// Measuring a stretch. A surveyor holds one end of the rod at a peg, swings the other end to the
// first bit of shore that it meets further on, and drives in the next peg there.
import json { Json }
import ./geometry { Disc, Point }
import ./rods { Rod }
import ./shore { Mark, Span, piece_at }

// What a finished survey hands in. The gap is from the last peg to the end, in whole inches.
pub data Report { rod: Rod, steps: u32, gap: Int } where 0 <= gap < rod.inches
pub Report is Json

pub fn Report.inches(self) -> Int {
  claim result == @steps * @rod.inches + @gap

  Int(@steps) * @rod.inches + @gap
}

// A peg is on the straight piece of shore that starts at `mark`.
pub data Peg { mark: Mark, point: Point }
pub Peg is Json

// A survey that's under way.
pub type Walk { pub readonly rod: Rod, pub readonly peg: Peg, pub readonly steps: u32 }
pub Walk is Json

spec fn is_on(shore: Span, peg: Peg) -> Bool { piece_at(shore, peg.mark).first == peg.mark }

// Where the rod has got to when it's been laid so many times from the start, if there's room for
// that.
spec fn peg_after(shore: Span, rod: Rod, steps: Int) -> Peg? {
  decreases steps

  claim if result is some(peg) { peg.mark < shore.last }

  if steps <= 0 { return Peg { mark: shore.first, point: shore.from } }
  peg = try peg_after(shore, rod, steps - 1)
  first_exit(shore, peg.mark, Disc { center: peg.point, radius: F64(rod.inches) })
}

// Its steps have really been taken, and they lead to its peg.
pub spec fn Walk.is_true(self, shore: Span) -> Bool {
  identical(peg_after(shore, @rod, @steps), some(@peg))
}

// Its steps are all that there's room for, and its gap is what's left after them.
pub spec fn Report.is_true(self, shore: Span) -> Bool {
  peg_after(shore, @rod, @steps) is some(peg)
    and peg_after(shore, @rod, @steps + 1) is none
    and F64(@gap) == peg.point.distance_to(shore.to).floor()
}

// A rod finds the same length on every visit.
pub proof fn true_reports_agree(shore: Span, one: Report, other: Report) {
  require one.is_true(shore), other.is_true(shore), one.rod == other.rod

  claim one == other

  no_room_stays(shore, one.rod, one.steps + 1, other.steps)
  no_room_stays(shore, one.rod, other.steps + 1, one.steps)
}

proof fn no_room_stays(shore: Span, rod: Rod, steps: Int, later: Int) {
  require steps >= 0, peg_after(shore, rod, steps) is none
  decreases later

  claim if later >= steps { peg_after(shore, rod, later) is none }

  if later > steps { no_room_stays(shore, rod, steps, later - 1) }
}

pub fn Walk.new(shore: Span, rod: Rod) -> Walk {
  claim result.rod == rod and result.steps == 0
  claim identical(result.peg.point, shore.from) and result.peg.mark == shore.first
  claim is_on(shore, result.peg) and result.is_true(shore)

  Walk { rod, peg: Peg { mark: shore.first, point: shore.from }, steps: 0 }
}

// Lays the rod once more. If there's no room for that, it measures the gap and reports instead.
pub fn Walk.step(edit self, shore: Span) -> Report? {
  require @peg.mark < shore.last

  claim @rod == old @rod
  claim if result is none { @steps == old @steps + 1 and @peg.mark < shore.last }
  claim if result is some(report) {
    report.rod == @rod
      and report.steps == old @steps
      and identical(self, old self)
      and F64(report.gap) == @peg.point.distance_to(shore.to).floor()
  }

  claim if (old self).is_true(shore) {
    if result is some(report) { report.is_true(shore) } else { @is_true(shore) }
  }

  // A step never goes back. It leaves the piece that it started on, unless that piece reaches a
  // whole rod from the peg, as none on the island does.
  claim if result is none and is_on(shore, old @peg) {
    is_on(shore, @peg)
      and @peg.mark >= old @peg.mark
      and (@peg.mark > old @peg.mark
        or not ((old @peg.point).distance_to(piece_at(shore, old @peg.mark).to) < F64(@rod.inches)))
  }

  swing = Disc { center: @peg.point, radius: F64(@rod.inches) }
  if first_exit(shore, @peg.mark, swing) is some(peg) {
    @peg = peg
    @steps += 1
    return none
  }

  Report {
    rod: @rod,
    steps: @steps,
    gap: @peg.point.distance_to(shore.to).floor().to_int_clamped(),
  }
}

// Whether this is where a survey gets to, if it was at `peg` after so many steps.
pub fn Walk.is_reached_from(self, shore: Span, peg: Peg, steps: u32) -> Bool {
  require peg.mark < shore.last

  var again = Walk { rod: @rod, peg, steps }
  while again.steps < @steps {
    if again.step(shore) is not none { return false }
  }

  again == self
}

// Where the shore first leaves `swing`, from `start` on.
fn first_exit(span: Span, start: Mark, swing: Disc) -> Peg? {
  require start < span.last
  decreases span.last - span.first

  claim if result is some(peg) {
    span.first <= peg.mark < span.last
      and is_on(span, peg)
      and peg.mark >= piece_at(span, start).first
      and not (swing.center.distance_to(piece_at(span, peg.mark).to) < swing.radius)
  }

  claim if result is none { swing.center.distance_to(span.to) < swing.radius }

  ends_inside = swing.center.distance_to(span.to) < swing.radius
  if ends_inside and (span.is_straight() or swing.surrounds(span.bounds())) { return none }
  if span.is_straight() {
    return Peg { mark: span.first, point: crossing(span, swing) }
  }

  (before, after) = span.halves()
  if start < before.last and first_exit(before, start, swing) is some(peg) { return peg }
  first_exit(after, start, swing)
}

// Where a straight piece that starts inside `swing` meets its edge. This solves a quadratic.
fn crossing(piece: Span, swing: Disc) -> Point {
  along = piece.to.minus(piece.from)
  out = piece.from.minus(swing.center)
  (a, b, c) = (along.dot(along), along.dot(out), out.dot(out) - swing.radius * swing.radius)
  piece.from.toward(piece.to, ((b * b - a * c).sqrt() - b) / a)
}

// A whole survey at once.
pub fn measure(shore: Span, rod: Rod) -> Report {
  claim result.rod == rod and result.is_true(shore)

  var walk = Walk(shore, rod)
  loop {
    if walk.step(shore) is some(report) { return report }
  }
}
