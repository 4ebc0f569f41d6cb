import ../helpers/shapes { point, segment }

expect Point.nearest(vec2(1.26, -0.34)) == point(13, -3)

test "reach is measured square to a segment, and in a circle around its ends" {
  line = segment(0, 0, 400, 300)
  expect line.is_within(51, point(170, 190)) and not line.is_within(50, point(170, 190))
  expect line.is_within(51, point(-30, -40)) and not line.is_within(50, point(-30, -40))
  expect line.is_within(51, point(430, 340)) and not line.is_within(50, point(430, 340))
}

test "segments cross only if each passes through the other" {
  line = segment(0, 0, 100, 0)
  expect line.crosses(segment(50, -10, 50, 10))
  expect not line.crosses(segment(50, 0, 50, 10))
  expect not line.crosses(segment(150, -10, 150, 10))
}
