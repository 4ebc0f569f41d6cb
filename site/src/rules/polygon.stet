// Convex polygons, which are the shapes of lots and roadways.
import shading { Vec2 }
import ./geometry { Coordinate, Point, Segment, Spot, turn, turn_to_spot }

part lemmas/polygon

data Bounds { left: Coordinate, top: Coordinate, right: Coordinate, bottom: Coordinate }

fn Bounds.holds(self, point: Point) -> Bool {
  @left <= point.x <= @right and @top <= point.y <= @bottom
}

fn Bounds.misses(self, other: Bounds) -> Bool {
  @right < other.left or other.right < @left or @bottom < other.top or other.bottom < @top
}

// The corners run clockwise, so the inside is on the right of each edge.
pub type Polygon { pub readonly corners: List<Point>, bounds: Bounds } where corners.size >= 3
  claim every corner in @corners { @bounds.holds(corner) }
  claim run_clockwise_and_convex(@corners)

spec fn run_clockwise_and_convex(corners: [Point]) -> Bool {
  every edge in 0..corners.size { are_right_of(corners, edge) }
}

// Whether every corner but the edge's own two is strictly on its right.
spec fn are_right_of(corners: [Point], edge: Int) -> Bool {
  require 0 <= edge < corners.size

  end = after(corners, edge)
  every k, corner in corners {
    k == edge or k == end or turn(corners[edge], corners[end], corner) > 0
  }
}

spec fn after(corners: [Point], k: Int) -> Int {
  if k + 1 == corners.size { 0 } else { k + 1 }
}

// Returns none unless the corners run clockwise around a convex shape.
pub fn Polygon.convex(corners: List<Point>) -> Polygon? {
  claim if result is some(shape) { shape.corners == corners }
  claim (result is not none) == (corners.size >= 3 and run_clockwise_and_convex(corners))

  if corners.size < 3 or not is_convex(corners) { return none }
  Polygon { corners, bounds: bounds_of(corners) }
}

pub fn Polygon.nearest(meters: [Vec2]) -> Polygon? { Polygon.convex(meters.map(Point.nearest)) }

// The rectangle that reaches this many meters to each side of a line.
pub fn Polygon.band(line: Segment, half_width: F32) -> Polygon? {
  (from, to) = (line.from.meters(), line.to.meters())
  right = line.span().normalize_or_zero().perpendicular() * half_width
  Polygon.nearest([from - right, to - right, to + right, from + right])
}

pub fn Polygon.meters(self) -> List<Vec2> { @corners.map(corner => corner.meters()) }

fn bounds_of(corners: [Point]) -> Bounds {
  require corners.size > 0
  claim every corner in corners { result.holds(corner) }

  first = corners[0]
  var bounds = Bounds { left: first.x, top: first.y, right: first.x, bottom: first.y }
  for corner in corners {
    bounds = Bounds {
      left: min(bounds.left, corner.x),
      top: min(bounds.top, corner.y),
      right: max(bounds.right, corner.x),
      bottom: max(bounds.bottom, corner.y),
    }
  }

  bounds
}

// It's positive on the inner side of the edge that starts at this corner.
fn Polygon.side_of(self, edge: Size, point: Point) -> Int {
  require edge < @corners.size

  turn(@corners[edge], @corners[if edge + 1 == @corners.size { 0 } else { edge + 1 }], point)
}

fn is_convex(corners: [Point]) -> Bool {
  claim result == run_clockwise_and_convex(corners)

  every edge in 0..corners.size { has_the_rest_inside(corners, edge) }
}

fn has_the_rest_inside(corners: [Point], edge: Size) -> Bool {
  require edge < corners.size
  claim result == are_right_of(corners, edge)

  end = if edge + 1 == corners.size { 0 } else { edge + 1 }
  every k, corner in corners {
    k == edge or k == end or turn(corners[edge], corners[end], corner) > 0
  }
}

// Whether the spot is inside, and not just on the boundary.
pub spec fn Polygon.surrounds(self, spot: Spot) -> Bool {
  spot.scale > 0 and every edge in 0..@corners.size {
    turn_to_spot(@corners[edge], @corners[after(@corners, edge)], spot) > 0
  }
}

// A point on the boundary doesn't count, since neighbors share theirs.
pub fn Polygon.contains(self, point: Point) -> Bool {
  claim result == @surrounds(Spot { x: point.x, y: point.y, scale: 1 })

  every edge in 0..@corners.size { @side_of(edge, point) > 0 }
}

// Whether a straight line can be drawn between the two. They may touch.
pub fn are_apart(a: Polygon, b: Polygon) -> Bool {
  claim never panics

  a.bounds.misses(b.bounds) or a.fences_out(b) or b.fences_out(a)
}

fn Polygon.fences_out(self, other: Polygon) -> Bool {
  any edge in 0..@corners.size { other.corners.all(corner => @side_of(edge, corner) <= 0) }
}
