import ./geometry { Coordinate }
import ../helpers/shapes { box, segment }

const high_street = Segment { from: Point { x: 0, y: 0 }, to: Point { x: 400, y: 0 } }

fn is_allowed(line: Segment) -> Bool {
  expect join_or_keep_clear(line, high_street) == join_or_keep_clear(high_street, line.reversed())
  join_or_keep_clear(line, high_street)
}

test "a street may end twelve meters from another, but no nearer" {
  expect is_allowed(segment(200, 400, 200, 120))
  expect not is_allowed(segment(200, 400, 200, 119))
}

test "a street joins another at one of its ends, and not by touching or crossing it" {
  expect is_allowed(segment(400, 400, 400, 0))
  expect not is_allowed(segment(400, 400, 400, 1))
  expect not is_allowed(segment(200, 400, 200, 0))
  expect not is_allowed(segment(200, 400, 200, -400))
}

test "a street can't lie along another" {
  expect not is_allowed(high_street)
  expect not is_allowed(segment(0, 0, 200, 0))
  expect not is_allowed(segment(0, 0, 300, 50))
}

test "the roadway is as wide as its era likes" {
  expect Street.along(high_street, 0, 0)?.roadway == box(0, -24, 400, 24)
  expect Street.along(high_street, 400 * 12, 0)?.roadway == box(0, -50, 400, 50)
  expect Street.along(segment(0, 0, 119, 0), 0, 0) is none
}

fn expect_street_if_long_enough(line: Segment) {
  (dx, dy) = (line.to.x - line.from.x, line.to.y - line.from.y)
  for year in [0, 200, 370, 530, 700] {
    expect (Street.along(line, year * 12, 0) is not none) == (dx * dx + dy * dy >= 120 * 120)
  }
}

// The widest roadway needs five meters to each side. The map ends 450 meters short of these limits.
fn has_room_around(at: Point) -> Bool { min(at.x, at.y) >= -4950 and max(at.x, at.y) <= 24_950 }

test "any line of twelve meters makes a street, in every era" (line: Segment) {
  if has_room_around(line.from) and has_room_around(line.to) { expect_street_if_long_enough(line) }
}

test "there's no street whose roadway would be squeezed by the limit of the coordinates" {
  expect Street.along(segment(1483, 24_998, 0, 297), 370 * 12, 0) is none
  expect Street.along(segment(0, 24_977, 400, 24_977), 0, 0) is none
  expect Street.along(segment(0, 24_976, 400, 24_976), 0, 0) is not none
}

// Floats are coarsest in the far corner, and rounding matters most to a short line.
test "a short line makes a street at any angle" {
  start: Coordinate = each(0, 24_800)
  for dx in -130..=130 by 2 {
    for dy in -130..=130 by 2 {
      expect_street_if_long_enough(segment(start, start, start + dx, start + dy))
    }
  }
}

test "a roadway that's a decimeter too wide, narrow, long or short would be noticed" {
  expect is_roadway(box(0, -24, 400, 24).corners, high_street, 24)
  for wrong in [
    box(0, -25, 400, 24), box(0, -24, 400, 23), box(-1, -24, 400, 24), box(0, -24, 399, 24),
  ] {
    expect not is_roadway(wrong.corners, high_street, 24)
  }
}
