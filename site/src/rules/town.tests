import ./geometry { Segment }
import ../helpers/shapes { box, point, segment }
import ./polygon { Polygon }

fn lane(line: Segment, price: Crowns = 10) -> Street {
  Street.along(line, 0, price) else panic("the lane is too short")
}

fn lot_on_first_street(outline: Polygon, tax: Crowns = 1) -> Lot {
  Lot { outline, street: 0, built: 0, tax }
}

// Its one lane runs east from the origin, and has its southern curb at y = 24.
fn hamlet() -> Town {
  var town = Town(100)
  expect town.build_street(lane(segment(0, 0, 400, 0), price: 30)) == :built
  town
}

test "a street that stops just short isn't built or paid for, and one that joins is" {
  var town = hamlet()
  expect town.build_street(lane(segment(400, 300, 400, 50))) == :in_the_way
  expect town.treasury.balance == 70
  expect town.build_street(lane(segment(400, 300, 400, 0))) == :built
  expect town.treasury.balance == 60
  expect town.streets_at(point(400, 0)) == [0, 1] and town.streets_at(point(400, 50)) == []
}

test "a street that's too dear is built once the lots have paid for it" {
  var town = hamlet()
  dear = lane(segment(400, 0, 800, 0), price: 75)
  expect town.build_street(dear) == :too_dear
  expect town.add_lot(lot_on_first_street(box(0, 26, 80, 200), tax: 3))
  expect town.add_lot(lot_on_first_street(box(80, 26, 160, 200), tax: 4))
  town.collect_taxes()
  expect town.build_street(dear) == :built
  expect (town.treasury.taxes, town.treasury.construction, town.treasury.balance) == (7, 105, 2)
}

test "a lot needs four meters of front beside its street" {
  var town = hamlet()
  expect not town.add_lot(lot_on_first_street(box(0, 34, 80, 200)))
  expect not town.add_lot(lot_on_first_street(box(0, 26, 39, 200)))
  expect not town.add_lot(lot_on_first_street(box(380, 26, 460, 200)))
  expect not town.add_lot(Lot { outline: box(0, 26, 80, 200), street: 1, built: 0, tax: 1 })
  expect town.add_lot(lot_on_first_street(box(0, 33, 40, 200)))
}

test "nothing is built over a lot, and no lot over a street" {
  var town = hamlet()
  expect not town.add_lot(lot_on_first_street(box(0, 23, 80, 200)))
  expect town.add_lot(lot_on_first_street(box(0, 26, 80, 200)))
  expect not town.add_lot(lot_on_first_street(box(79, 26, 160, 200)))
  expect town.build_street(lane(segment(0, 0, 0, 300))) == :in_the_way
}

fn wall_on(footing: Polygon, price: Crowns) -> Wall {
  Wall {
    line: Segment { from: footing.corners[0], to: footing.corners[1] },
    footing,
    built: 0,
    price,
  }
}

test "a wall is built if it can be paid for, and may cross a street but not a lot" {
  var town = hamlet()
  expect town.add_lot(lot_on_first_street(box(0, 26, 80, 200)))
  (before, gate) = (copy town, wall_on(box(80, -200, 180, 200), 50))
  expect town.build_wall(wall_on(box(79, -200, 180, 200), 500)) == :in_the_way
  expect town.build_wall(gate, reserved: 21) == :too_dear
  expect town == before

  expect town.build_wall(gate, reserved: 20) == :built
  expect town.walls == [gate] and town.treasury.balance == 20
  expect not town.add_lot(lot_on_first_street(box(179, 26, 260, 200)))
  expect town.add_lot(lot_on_first_street(box(180, 26, 260, 200)))
}
