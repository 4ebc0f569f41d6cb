// Proofs that every polygon has an inside, and that those that are apart really don't overlap.
part of polygon

// The middle of the first three corners.
pub spec fn Polygon.inner_spot(self) -> Spot {
  (a, b, c) = (@corners[0], @corners[1], @corners[2])
  Spot { x: a.x + b.x + c.x, y: a.y + b.y + c.y, scale: 3 }
}

pub proof fn has_an_inside(shape: Polygon) { claim shape.surrounds(shape.inner_spot()) }

pub proof fn apart_share_no_spot(a: Polygon, b: Polygon, spot: Spot) {
  require are_apart(a, b)
  claim not (a.surrounds(spot) and b.surrounds(spot))

  if a.surrounds(spot) and b.surrounds(spot) {
    inside_is_in_bounds(a, spot)
    inside_is_in_bounds(b, spot)
    no_fence(a, b, spot)
    no_fence(b, a, spot)
  }
}

proof fn no_fence(a: Polygon, b: Polygon, spot: Spot) {
  require a.surrounds(spot) and b.surrounds(spot)
  claim not a.fences_out(b)

  prove every edge in 0..a.corners.size {
    any corner in b.corners { a.side_of(edge, corner) > 0 }
  } by {
    corner_inside_edge(a, b, edge, spot)
  }
}

proof fn corner_inside_edge(a: Polygon, b: Polygon, edge: Size, spot: Spot) {
  require edge < a.corners.size and a.surrounds(spot) and b.surrounds(spot)
  claim any corner in b.corners { a.side_of(edge, corner) > 0 }

  (from, to) = (a.corners[edge], a.corners[if edge + 1 == a.corners.size { 0 } else { edge + 1 }])
  corner_in_direction(b, spot, from.y - to.y, to.x - from.x)
  prove every corner in b.corners {
    if behind(corner, spot, from.y - to.y, to.x - from.x) <= 0 { turn(from, to, corner) > 0 }
  }
}

proof fn inside_is_in_bounds(shape: Polygon, spot: Spot) {
  require shape.surrounds(spot)
  claim shape.bounds.left * spot.scale <= spot.x <= shape.bounds.right * spot.scale
  claim shape.bounds.top * spot.scale <= spot.y <= shape.bounds.bottom * spot.scale

  corner_in_direction(shape, spot, 1, 0)
  corner_in_direction(shape, spot, -1, 0)
  corner_in_direction(shape, spot, 0, 1)
  corner_in_direction(shape, spot, 0, -1)
}

// How far the corner is behind the spot, for someone who faces along (u, v).
spec fn behind(corner: Point, spot: Spot, u: Int, v: Int) -> Int {
  (spot.x - corner.x * spot.scale) * u + (spot.y - corner.y * spot.scale) * v
}

// Whichever way one faces from inside a polygon, its corners aren't all behind. If they were, each
// would be further clockwise than the first, and the last edge couldn't get back to that one.
proof fn corner_in_direction(shape: Polygon, spot: Spot, u: Int, v: Int) {
  require shape.surrounds(spot)
  claim any corner in shape.corners { behind(corner, spot, u, v) <= 0 }

  if shape.corners.all(corner => behind(corner, spot, u, v) > 0) {
    keeps_turning(shape, spot, u, v, shape.corners.size - 1)
  }
}

proof fn keeps_turning(shape: Polygon, spot: Spot, u: Int, v: Int, k: Size) {
  require shape.surrounds(spot) and 1 <= k < shape.corners.size
  require every corner in shape.corners { behind(corner, spot, u, v) > 0 }
  claim turn_to_spot(shape.corners[0], shape.corners[k], spot) > 0

  if k > 1 {
    keeps_turning(shape, spot, u, v, k - 1)
    turns_add_up(shape.corners[0], shape.corners[k - 1], shape.corners[k], spot, u, v)
  }
}

proof fn turns_add_up(a: Point, b: Point, c: Point, spot: Spot, u: Int, v: Int) {
  require behind(a, spot, u, v) > 0 and behind(b, spot, u, v) > 0 and behind(c, spot, u, v) > 0
  require turn_to_spot(a, b, spot) > 0 and turn_to_spot(b, c, spot) > 0
  claim turn_to_spot(a, c, spot) > 0

  positive_by_sum(
    behind(b, spot, u, v),
    turn_to_spot(a, c, spot),
    behind(c, spot, u, v),
    turn_to_spot(a, b, spot),
    behind(a, spot, u, v),
    turn_to_spot(b, c, spot),
  )
}

proof fn positive_by_sum(factor: Int, x: Int, a: Int, b: Int, c: Int, d: Int) {
  require factor > 0 and a > 0 and b > 0 and c > 0 and d > 0 and factor * x == a * b + c * d
  claim x > 0
}
