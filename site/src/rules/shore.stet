// The shape of the shore.
//
// A stretch of shore is one Span, which is bent in the middle into two more, and so on until the
// pieces are an inch or two long. That makes millions of pieces, so they're never stored. The map
// and the surveyors both work out the ones that they need, by calling `halves`.
import ./chance
import ./geometry { Disc, Point }
import ./units { foot, mile, yard }

// How sharply each kind of shore bends, at four scales.
pub table Terrain | miles: F64 | furlongs: F64 | chains: F64 | feet: F64 {
  beach           | 0.25       | 0.06          | 0.02        | 0.02
  shingle         | 0.3        | 0.22          | 0.16        | 0.2
  marsh           | 0.2        | 0.85          | 0.75        | 0.12
  loch            | 0.9        | 0.7           | 0.15        | 0.05
  boulders        | 0.3        | 0.2           | 0.7         | 0.9
  cliffs          | 0.7        | 0.72          | 0.72        | 0.72
  crags           | 0.85       | 0.9           | 0.9         | 0.9
}

fn Terrain.roughness(self, size: F64) -> F64 {
  if size > F64(mile * 3 / 4) { return @miles }
  if size > F64(250 * foot) { return @furlongs }
  if size > F64(10 * yard) { return @chains }
  @feet
}

// A span that's no longer than this, in inches, is straight.
const grain = 2.0

// How far the shore may swing round at a corner. This keeps it from curling up, though the roughest
// shores still cross themselves here and there.
const most_lean = 1.25

// All of a span's shore is within this many times its size of its middle. A half is at most 0.791
// of the size, and its middle is at most 0.286 away, so 0.286 / (1 - 0.791) would be enough.
const reach = 1.4

// Marks number the corners of a stretch, in order along it. Most numbers go unused.
pub const last_mark = 1 << 48
pub type Mark = Int where 0 <= it <= last_mark

pub data Corner { mark: Mark, point: Point }

pub type Span {
  pub readonly first: Mark,
  pub readonly last: Mark,
  pub readonly from: Point,
  pub readonly to: Point,
  pub readonly size: F64,  // From end to end, in a straight line.
  pub readonly terrain: Terrain,
  pub readonly seed: u32,
  // How far earlier bends have swung each end toward the sea.
  from_lean: F64,
  to_lean: F64,
}
  claim @first < @last

// A whole stretch, which has the sea on its left.
pub fn Span.new(from: Point, to: Point, terrain: Terrain, seed: u32) -> Span {
  Span {
    first: 0,
    last: last_mark,
    from,
    to,
    size: from.distance_to(to),
    terrain,
    seed: chance.scramble(seed),
    from_lean: 0.0,
    to_lean: 0.0,
  }
}

pub fn Span.is_straight(self) -> Bool { @size <= grain or @last - @first < 2 }

pub fn Span.bounds(self) -> Disc {
  Disc { center: @from.toward(@to, 0.5), radius: @size * reach }
}

pub fn Span.halves(self) -> (Span, Span) {
  require not @is_straight()

  // Bending a span adds one corner, and moves neither of its ends.
  claim result.0.first == @first and identical(result.0.from, @from)
  claim result.1.last == @last and identical(result.1.to, @to)
  claim result.0.last == result.1.first and identical(result.0.to, result.1.from)

  (where_along, how_far, _) = chance.fractions(@seed)
  bend = @bend(@terrain.roughness(@size) * (0.5 + 0.5 * how_far))
  offset = @to.minus(@from).turned_left().times(bend / 2.0)
  corner = @from.toward(@to, 0.35 + 0.3 * where_along).plus(offset)
  middle = @first + (@last - @first) / 2
  before = Span {
    first: @first,
    last: middle,
    from: @from,
    to: corner,
    size: @from.distance_to(corner),
    terrain: @terrain,
    seed: chance.scramble(@seed +% 1),
    from_lean: @from_lean + bend,
    to_lean: -bend,
  }

  after = Span {
    first: middle,
    last: @last,
    from: corner,
    to: @to,
    size: corner.distance_to(@to),
    terrain: @terrain,
    seed: chance.scramble(@seed +% 2),
    from_lean: -bend,
    to_lean: @to_lean + bend,
  }

  (before, after)
}

// Makes a headland, which is positive, or a cove. The seed chooses, unless only one has room.
fn Span.bend(self, amount: F64) -> F64 {
  least = -most_lean - min(@from_lean, @to_lean)
  most = most_lean - max(@from_lean, @to_lean)
  wanted = if (@seed >> 20) & 1 == 1 { amount } else { -amount }
  if least <= wanted <= most { wanted } else { max(least, min(most, -wanted)) }
}

// Where the shore truly is at a mark, which has nothing to do with how closely anyone looks.
spec fn point_at(span: Span, mark: Int) -> Point {
  decreases span.last - span.first

  if mark == span.first or span.is_straight() { return span.from }
  (before, after) = span.halves()
  if mark < after.first { point_at(before, mark) } else { point_at(after, mark) }
}

// The straight piece of shore that a mark is on.
pub spec fn piece_at(span: Span, mark: Int) -> Span {
  decreases span.last - span.first

  claim result.is_straight() and span.first <= result.first and result.last <= span.last
  claim if span.first <= mark < span.last { result.first <= mark < result.last }

  if span.is_straight() { return span }
  (before, after) = span.halves()
  if mark < after.first { piece_at(before, mark) } else { piece_at(after, mark) }
}

// Surveyors go by pieces and the map goes by corners, and those are one and the same shore.
pub proof fn pieces_start_at_corners(span: Span, mark: Int) {
  require span.first <= mark < span.last

  claim identical(piece_at(span, mark).from, point_at(span, mark))
}

// The corners to draw, in order, leaving out the span's far end. Inside `window`, they're at most
// `detail` apart, or else they're the ends of a straight piece.
pub fn Span.outline(self, window: Disc, detail: F64) -> List<Corner> {
  // Zooming and panning choose which corners are shown, and never where one is.
  claim every corner in result { identical(corner.point, point_at(self, corner.mark)) }

  // They run along the shore from its start, and never double back.
  claim result.size > 0 and result[0].mark == @first
  claim every i in 1..result.size { result[i - 1].mark < result[i].mark }

  var corners = List<Corner>()
  @add_corners(window, detail, edit corners)
  corners
}

fn Span.add_corners(self, window: Disc, detail: F64, edit corners: List<Corner>) {
  claim corners.size > old corners.size and corners[old corners.size].mark == @first
  claim every i in old corners.size + 1..corners.size { corners[i - 1].mark < corners[i].mark }
  claim every i in 0..old corners.size { identical(corners[i], (old corners)[i]) }
  claim every i in old corners.size..corners.size {
    @first <= corners[i].mark < @last
      and identical(corners[i].point, point_at(self, corners[i].mark))
  }

  if @is_straight() or @size <= detail or not @bounds().overlaps(window) {
    corners.push(Corner { mark: @first, point: @from })
    return
  }

  (before, after) = @halves()
  before.add_corners(window, detail, edit corners)
  after.add_corners(window, detail, edit corners)
}
