// A proof that polygons that are apart really don't overlap.
part of polygon

pub proof fn apart_share_no_point(a: Polygon, b: Polygon, point: Point) {
  require are_apart(a, b)
  claim not (a.contains(point) and b.contains(point))

  if a.contains(point) and b.contains(point) {
    inside_is_in_bounds(a, point)
    inside_is_in_bounds(b, point)
    no_fence(a, b, point)
    no_fence(b, a, point)
  }
}

proof fn no_fence(a: Polygon, b: Polygon, point: Point) {
  require a.contains(point) and b.contains(point)
  claim not a.fences_out(b)

  prove every edge in 0..a.corners.size {
    any corner in b.corners { a.side_of(edge, corner) > 0 }
  } by {
    corner_inside_edge(a, b, edge, point)
  }
}

proof fn corner_inside_edge(a: Polygon, b: Polygon, edge: Size, point: Point) {
  require edge < a.corners.size and a.side_of(edge, point) > 0 and b.contains(point)
  claim any corner in b.corners { a.side_of(edge, corner) > 0 }

  (from, to) = (a.corners[edge], a.corners[if edge + 1 == a.corners.size { 0 } else { edge + 1 }])
  corner_in_direction(b, point, from.y - to.y, to.x - from.x)
}

proof fn inside_is_in_bounds(shape: Polygon, point: Point) {
  require shape.contains(point)
  claim shape.bounds.holds(point)

  corner_in_direction(shape, point, 1, 0)
  corner_in_direction(shape, point, -1, 0)
  corner_in_direction(shape, point, 0, 1)
  corner_in_direction(shape, point, 0, -1)
}

// How far the corner is behind the point, for someone who faces along (u, v).
spec fn behind(corner: Point, point: Point, u: Int, v: Int) -> Int {
  (point.x - corner.x) * u + (point.y - corner.y) * v
}

// Whichever way one faces from inside a polygon, its corners aren't all behind. If they were, each
// would be further clockwise than the first, and the last edge couldn't get back to that one.
proof fn corner_in_direction(shape: Polygon, point: Point, u: Int, v: Int) {
  require shape.contains(point)
  claim any corner in shape.corners { behind(corner, point, u, v) <= 0 }

  if shape.corners.all(corner => behind(corner, point, u, v) > 0) {
    keeps_turning(shape, point, u, v, shape.corners.size - 1)
  }
}

proof fn keeps_turning(shape: Polygon, point: Point, u: Int, v: Int, k: Size) {
  require shape.contains(point) and 1 <= k < shape.corners.size
  require every corner in shape.corners { behind(corner, point, u, v) > 0 }
  claim turn(shape.corners[0], shape.corners[k], point) > 0

  if k > 1 {
    keeps_turning(shape, point, u, v, k - 1)
    turns_add_up(shape.corners[0], shape.corners[k - 1], shape.corners[k], point, u, v)
  }
}

proof fn turns_add_up(a: Point, b: Point, c: Point, point: Point, u: Int, v: Int) {
  require behind(a, point, u, v) > 0 and behind(b, point, u, v) > 0 and behind(c, point, u, v) > 0
  require turn(a, b, point) > 0 and turn(b, c, point) > 0
  claim turn(a, c, point) > 0

  positive_by_sum(
    behind(b, point, u, v),
    turn(a, c, point),
    behind(c, point, u, v),
    turn(a, b, point),
    behind(a, point, u, v),
    turn(b, c, point),
  )
}

proof fn positive_by_sum(factor: Int, x: Int, a: Int, b: Int, c: Int, d: Int) {
  require factor > 0 and a > 0 and b > 0 and c > 0 and d > 0 and factor * x == a * b + c * d
  claim x > 0
}
