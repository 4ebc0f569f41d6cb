import ./helpers { box, point }

test "corners have to run clockwise around a convex shape" {
  expect Polygon.convex([point(0, 0), point(9, 0), point(0, 9)]) is not none
  expect Polygon.convex([point(0, 0), point(0, 9), point(9, 0)]) is none
  expect Polygon.convex([point(0, 0), point(9, 0), point(2, 2), point(0, 9)]) is none
  expect Polygon.convex([point(0, 0), point(4, 0), point(9, 0)]) is none
  expect Polygon.convex([]) is none
}

test "neighbors may share an edge, but no more" {
  expect are_apart(box(0, 0, 10, 10), box(10, 0, 20, 10))
  expect not are_apart(box(0, 0, 10, 10), box(9, 0, 20, 10))
  expect not are_apart(box(0, 0, 10, 10), box(0, 0, 10, 10))
  expect not are_apart(box(0, 0, 10, 10), box(4, 4, 6, 6))
  expect not are_apart(box(0, 4, 10, 6), box(4, 0, 6, 10))
}

test "a slanted edge keeps two shapes apart, whichever of them has it" {
  wedge = Polygon.convex([point(0, 0), point(10, 0), point(0, 10)]) else panic("it's convex")
  expect are_apart(wedge, box(5, 5, 9, 9)) and are_apart(box(5, 5, 9, 9), wedge)
}

test "a box contains just the points between its edges" (x: i8, y: i8) {
  expect box(-20, -5, 30, 60).contains(point(x, y)) == (-20 < x < 30 and -5 < y < 60)
}
