import ../helpers/shapes { box, point }

test "corners have to run clockwise around a convex shape" {
  expect Polygon.convex([point(0, 0), point(9, 0), point(0, 9)]) is not none
  expect Polygon.convex([point(0, 0), point(0, 9), point(9, 0)]) is none
  expect Polygon.convex([point(0, 0), point(9, 0), point(2, 2), point(0, 9)]) is none
  expect Polygon.convex([point(0, 0), point(4, 0), point(9, 0)]) is none
  expect Polygon.convex([]) is none
}

test "a star, a shape that goes round twice, and a corner on an edge or on another are refused" {
  (a, b, c, d, e) = (point(0, 0), point(10, 0), point(13, 9), point(5, 15), point(-3, 9))
  expect Polygon.convex([a, b, c, d, e]) is not none
  expect Polygon.convex([a, c, e, b, d]) is none
  expect Polygon.convex([a, b, c, a, b, c]) is none
  expect Polygon.convex([a, point(5, 0), b, c]) is none
  expect Polygon.convex([a, b, b, c]) is none
}

test "an overlap counts even if it's too thin to hold a point of the grid" {
  sliver = Polygon.convex([point(0, 0), point(90, 0), point(0, 1)]) else panic("it's convex")
  expect not are_apart(sliver, sliver) and not are_apart(sliver, box(80, 0, 99, 50))
}

test "neighbors may share an edge, but no more" {
  expect are_apart(box(0, 0, 10, 10), box(10, 0, 20, 10))
  expect not are_apart(box(0, 0, 10, 10), box(9, 0, 20, 10))
  expect not are_apart(box(0, 0, 10, 10), box(0, 0, 10, 10))
  expect not are_apart(box(0, 0, 10, 10), box(4, 4, 6, 6))
  expect not are_apart(box(0, 4, 10, 6), box(4, 0, 6, 10))
}

test "a slanted edge keeps two shapes apart, whichever of them has it" {
  wedge = Polygon.convex([point(0, 0), point(10, 0), point(0, 10)]) else panic("it's convex")
  expect are_apart(wedge, box(5, 5, 9, 9)) and are_apart(box(5, 5, 9, 9), wedge)
}

test "a box contains just the points between its edges" (x: i8, y: i8) {
  expect box(-20, -5, 30, 60).contains(point(x, y)) == (-20 < x < 30 and -5 < y < 60)
}
