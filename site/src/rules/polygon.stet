// Convex polygons, which are the shapes of lots and roadways.
import shading { Vec2 }
import ./geometry { Coordinate, Point, Segment, turn }

part lemmas/polygon

data Bounds { left: Coordinate, top: Coordinate, right: Coordinate, bottom: Coordinate }

fn Bounds.holds(self, point: Point) -> Bool {
  @left <= point.x <= @right and @top <= point.y <= @bottom
}

fn Bounds.misses(self, other: Bounds) -> Bool {
  @right < other.left or other.right < @left or @bottom < other.top or other.bottom < @top
}

// The corners run clockwise, so the inside is on the right of each edge.
pub type Polygon { pub readonly corners: List<Point>, bounds: Bounds } where corners.size >= 3
  claim every corner in @corners { @bounds.holds(corner) }

// Returns none unless the corners run clockwise around a convex shape.
pub fn Polygon.convex(corners: List<Point>) -> Polygon? {
  claim if result is some(shape) { shape.corners == corners and shape.is_convex() }

  if corners.size < 3 { return none }
  polygon = Polygon { corners, bounds: bounds_of(corners) }
  if polygon.is_convex() { polygon } else { none }
}

pub fn Polygon.nearest(meters: [Vec2]) -> Polygon? { Polygon.convex(meters.map(Point.nearest)) }

// The rectangle that reaches this many meters to each side of a line.
pub fn Polygon.band(line: Segment, half_width: F32) -> Polygon? {
  (from, to) = (line.from.meters(), line.to.meters())
  right = line.span().normalize_or_zero().perpendicular() * half_width
  Polygon.nearest([from - right, to - right, to + right, from + right])
}

pub fn Polygon.meters(self) -> List<Vec2> { @corners.map(corner => corner.meters()) }

fn bounds_of(corners: [Point]) -> Bounds {
  require corners.size > 0
  claim every corner in corners { result.holds(corner) }

  first = corners[0]
  var bounds = Bounds { left: first.x, top: first.y, right: first.x, bottom: first.y }
  for corner in corners {
    bounds = Bounds {
      left: min(bounds.left, corner.x),
      top: min(bounds.top, corner.y),
      right: max(bounds.right, corner.x),
      bottom: max(bounds.bottom, corner.y),
    }
  }

  bounds
}

// It's positive on the inner side of the edge that starts at this corner.
fn Polygon.side_of(self, edge: Size, point: Point) -> Int {
  require edge < @corners.size

  turn(@corners[edge], @corners[if edge + 1 == @corners.size { 0 } else { edge + 1 }], point)
}

// Every corner is inside each edge, apart from the edge's own two.
fn Polygon.is_convex(self) -> Bool {
  every edge in 0..@corners.size {
    @corners.count(corner => @side_of(edge, corner) > 0) == @corners.size - 2
  }
}

// A point on the boundary doesn't count, since neighbors share theirs.
pub fn Polygon.contains(self, point: Point) -> Bool {
  every edge in 0..@corners.size { @side_of(edge, point) > 0 }
}

// Whether a straight line can be drawn between the two. They may touch.
pub fn are_apart(a: Polygon, b: Polygon) -> Bool {
  claim never panics

  a.bounds.misses(b.bounds) or a.fences_out(b) or b.fences_out(a)
}

fn Polygon.fences_out(self, other: Polygon) -> Bool {
  any edge in 0..@corners.size { other.corners.all(corner => @side_of(edge, corner) <= 0) }
}
