import shading { vec2 }
import ../helpers/towns { grow_to, grown, many_sites }

test "every block that's small enough has lots as soon as it's closed" {
  var world = World(each(1, 2), Land.flat())
  world.found_market(vec2(1000, 600))
  grow_to(edit world, 1350)
  for index, street in world.town.streets {
    closed = Block.beside(world.town, block.Side { street: index, line: street.line })
    if closed.area() < 600 or closed.area() > 9000 or world.is_market_square(closed) { continue }
    expect world.town.lots.any(
      lot => closed.sides.any(
        side => side.street == lot.street and side.line.span().dot(lot.front().span()) > 0
      )
    )
  }
}

test "no house is built on a market square, even if its streets were never finished" {
  set_time_limit(5m)
  var world = grown(1, 1300, sites: many_sites)
  well = vec2(1440, 650)
  world.found_market(well)
  ring = copy world.crews[world.crews.size - 1].route

  // Unlike a brush, this makes the ground too steep for them.
  world.country.dig_river(vec2(1440, 560), vec2(1440, 560), 17)
  grow_to(edit world, 2000)
  expect not ring.stretches.all(line => stands(world, line))

  corners = world.town.lots.flat_map(lot => lot.outline.meters())
  expect corners.count(corner => (corner - well).length() < 16) == 0
  expect corners.count(corner => (corner - well).length() < 40) > 10
}
