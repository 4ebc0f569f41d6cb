import ./helpers { box, segment }

const high_street = Segment { from: Point { x: 0, y: 0 }, to: Point { x: 400, y: 0 } }

fn is_allowed(line: Segment) -> Bool {
  expect join_or_keep_clear(line, high_street) == join_or_keep_clear(high_street, line.reversed())
  join_or_keep_clear(line, high_street)
}

test "a street may end twelve meters from another, but no nearer" {
  expect is_allowed(segment(200, 400, 200, 120))
  expect not is_allowed(segment(200, 400, 200, 119))
}

test "a street joins another at one of its ends, and not by touching or crossing it" {
  expect is_allowed(segment(400, 400, 400, 0))
  expect not is_allowed(segment(400, 400, 400, 1))
  expect not is_allowed(segment(200, 400, 200, 0))
  expect not is_allowed(segment(200, 400, 200, -400))
}

test "a street can't lie along another" {
  expect not is_allowed(high_street)
  expect not is_allowed(segment(0, 0, 200, 0))
  expect not is_allowed(segment(0, 0, 300, 50))
}

test "the roadway is as wide as its era likes" {
  expect Street.along(high_street, 0, 0)?.roadway == box(0, -24, 400, 24)
  expect Street.along(high_street, 400 * 12, 0)?.roadway == box(0, -50, 400, 50)
  expect Street.along(segment(0, 0, 119, 0), 0, 0) is none
}
