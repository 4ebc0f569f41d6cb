// Proofs that the quick tests on segments mean what their names say.
part of geometry

// `is_within` misses nothing. If it says no, then the place that's `share / whole` of the way along
// the segment is at least `reach` from the point, whatever that fraction is.
pub proof fn out_of_reach_all_along(
  line: Segment,
  reach: Distance,
  point: Point,
  share: Int,
  whole: Int,
) {
  require 0 <= share <= whole and whole > 0 and not line.is_within(reach, point)

  spec dx = blend(line.from.x - point.x, line.to.x - point.x, share, whole)
  spec dy = blend(line.from.y - point.y, line.to.y - point.y, share, whole)
  claim square(dx, dy) >= reach * reach * whole * whole

  (ax, ay) = (line.from.x - point.x, line.from.y - point.y)
  (bx, by) = (line.to.x - point.x, line.to.y - point.y)
  if line.is_far_from(point, reach) {
    far_on_one_axis(ax, bx, dy, reach, share, whole)
    far_on_one_axis(ay, by, dx, reach, share, whole)
  } else if advance(line.from, line.to, point) <= 0 {
    nearest_at_start(ax, ay, bx - ax, by - ay, reach, share, whole)
  } else if advance(line.from, line.to, point) >= distance_squared(line.from, line.to) {
    nearest_at_start(bx, by, ax - bx, ay - by, reach, whole - share, whole)
  } else {
    nearest_on_line(ax, ay, bx - ax, by - ay, reach, share, whole)
  }
}

// Nor does it say yes without cause: this place on the segment really is within reach.
pub proof fn in_reach_somewhere(line: Segment, reach: Distance, point: Point) {
  require line.is_within(reach, point) and distance_squared(line.from, line.to) > 0

  spec whole = distance_squared(line.from, line.to)
  spec share = min(max(advance(line.from, line.to, point), 0), whole)
  spec dx = blend(line.from.x - point.x, line.to.x - point.x, share, whole)
  spec dy = blend(line.from.y - point.y, line.to.y - point.y, share, whole)
  claim square(dx, dy) < reach * reach * whole * whole

  (ax, ay) = (line.from.x - point.x, line.from.y - point.y)
  (bx, by) = (line.to.x - point.x, line.to.y - point.y)
  if share == 0 {
    near_when_scaled(ax, ay, reach, whole)
  } else if share == whole {
    near_when_scaled(bx, by, reach, whole)
  } else {
    near_at_foot(ax, ay, bx - ax, by - ay, reach, share, whole)
  }
}

// `crosses` misses nothing. If two segments aren't parallel, and meet anywhere between their ends,
// it says yes.
pub proof fn meeting_is_crossing(a: Segment, b: Segment, on_a: Int, on_b: Int, whole: Int) {
  require 0 < on_a < whole and 0 < on_b < whole
  require turn(a.from, a.to, b.from) != turn(a.from, a.to, b.to)
  require blend(a.from.x, a.to.x, on_a, whole) == blend(b.from.x, b.to.x, on_b, whole)
  require blend(a.from.y, a.to.y, on_a, whole) == blend(b.from.y, b.to.y, on_b, whole)
  claim a.crosses(b)

  meeting_divides(a, b, on_a, on_b, whole)
  meeting_divides(b, a, on_b, on_a, whole)
}

// The number that's `share / whole` of the way from a to b, times `whole`.
pub spec fn blend(a: Int, b: Int, share: Int, whole: Int) -> Int { a * whole + (b - a) * share }

pub spec fn square(x: Int, y: Int) -> Int { x * x + y * y }

proof fn far_on_one_axis(a: Int, b: Int, other: Int, reach: Int, share: Int, whole: Int) {
  require 0 <= share <= whole and reach >= 0
  claim if min(a, b) >= reach or max(a, b) <= -reach {
    square(blend(a, b, share, whole), other) >= reach * reach * whole * whole
  }

  larger_square(blend(a, b, share, whole), reach * whole)
}

proof fn larger_square(large: Int, small: Int) {
  claim if small >= 0 and (large >= small or -large >= small) { large * large >= small * small }
}

// In these three, the segment starts at (x, y) and runs along (u, v), and the point is at (0, 0).
proof fn nearest_at_start(x: Int, y: Int, u: Int, v: Int, reach: Int, share: Int, whole: Int) {
  require share >= 0 and whole >= 0 and x * u + y * v >= 0 and square(x, y) >= reach * reach
  claim square(x * whole + u * share, y * whole + v * share) >= reach * reach * whole * whole
}

proof fn nearest_on_line(x: Int, y: Int, u: Int, v: Int, reach: Int, share: Int, whole: Int) {
  spec aside = x * v - y * u

  require square(u, v) > 0 and aside * aside >= reach * reach * square(u, v)

  claim square(x * whole + u * share, y * whole + v * share) >= reach * reach * whole * whole

  (dx, dy) = (x * whole + u * share, y * whole + v * share)
  larger_square(dx * u + dy * v, 0)
  product_of_positives(whole * whole, aside * aside - reach * reach * square(u, v))
  positive_factor(square(u, v), square(dx, dy) - reach * reach * whole * whole)
}

proof fn near_at_foot(x: Int, y: Int, u: Int, v: Int, reach: Int, share: Int, whole: Int) {
  spec aside = x * v - y * u

  require whole == square(u, v) and whole > 0 and share == -(x * u + y * v)
  require aside * aside < reach * reach * whole

  claim square(x * whole + u * share, y * whole + v * share) < reach * reach * whole * whole

  prove square(x * whole + u * share, y * whole + v * share) == aside * aside * whole
}

proof fn near_when_scaled(x: Int, y: Int, reach: Int, whole: Int) {
  require whole > 0 and square(x, y) < reach * reach
  claim square(x * whole, y * whole) < reach * reach * whole * whole
}

proof fn product_of_positives(a: Int, b: Int) {
  require a >= 0 and b >= 0
  claim a * b >= 0
}

proof fn positive_factor(a: Int, b: Int) {
  require a > 0 and a * b >= 0
  claim b >= 0
}

proof fn meeting_divides(a: Segment, b: Segment, on_a: Int, on_b: Int, whole: Int) {
  require 0 < on_b < whole and turn(a.from, a.to, b.from) != turn(a.from, a.to, b.to)
  require blend(a.from.x, a.to.x, on_a, whole) == blend(b.from.x, b.to.x, on_b, whole)
  require blend(a.from.y, a.to.y, on_a, whole) == blend(b.from.y, b.to.y, on_b, whole)
  claim a.divides(b)

  // The meeting place is on a's line, so the turns to b's ends cancel out there.
  prove blend(turn(a.from, a.to, b.from), turn(a.from, a.to, b.to), on_b, whole) == 0

  opposite_signs(turn(a.from, a.to, b.from), turn(a.from, a.to, b.to), on_b, whole)
}

proof fn opposite_signs(a: Int, b: Int, share: Int, whole: Int) {
  require 0 < share < whole and a != b and blend(a, b, share, whole) == 0
  claim (a < 0 and b > 0) or (a > 0 and b < 0)
}
