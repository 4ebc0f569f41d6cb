import ./geometry { Point }
import ../helpers/shapes { box, point, segment }

// It runs east from the origin, and has its curbs at y = -24 and y = 24.
fn lane(is_bridge: Bool = false) -> Street {
  line = segment(0, 0, 400, 0)
  Street.along(each(line, line.reversed()), 0, 0, is_bridge: is_bridge) else panic("it's too short")
}

fn lot_on(outline: Polygon) -> Lot { Lot { outline, street: 0, built: 0, tax: 1 } }

fn lot_within(corners: List<Point>) -> Lot {
  lot_on(Polygon.convex(corners) else panic("it isn't convex"))
}

test "a lot can front either side of a street, whichever way that runs" {
  street = lane()
  expect lot_on(box(0, 24, 80, 200)).fronts(street)
  expect lot_within([point(80, -33), point(0, -24), point(40, -200)]).fronts(street)
}

test "no lot fronts a bridge" {
  expect not lot_on(box(0, 26, 80, 200)).fronts(lane(is_bridge: true))
}

test "a lot across a dead end doesn't front the street, though it's near enough" {
  street = lane()
  expect not lot_within([point(402, 22), point(402, -22), point(600, 0)]).fronts(street)
  expect not lot_within([point(420, -22), point(420, 22), point(402, 0)]).fronts(street)
}

test "a lot whose front is turned away doesn't front the street" {
  expect not lot_within([point(80, 33), point(0, 33), point(40, 25)]).fronts(lane())
}

test "each end of a front is behind the curb, by less than a meter" {
  street = lane()
  for y in [23, 34] {
    expect not lot_within([point(0, y), point(80, 26), point(40, 200)]).fronts(street)
    expect not lot_within([point(0, 26), point(80, y), point(40, 200)]).fronts(street)
  }
}
