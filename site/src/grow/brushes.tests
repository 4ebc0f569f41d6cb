import shading { vec2 }
import ../helpers/towns { bare, grow_to, grown, many_sites }

test "no stroke floods a street or a lot, or takes the river from under a bridge" {
  var world = grown(4, 1320, sites: many_sites)
  brush = each(Brush.river, Brush.level)
  for k in 0..30 {
    world.paint(brush, vec2(600, 200 + F32(k) * 30), vec2(1400, 200 + F32(k) * 30))
  }

  expect world.journal.size() > 101 and world.country != bare(4).country

  (town, country) = (world.town, world.country)
  expect town.streets.any(street => street.is_bridge)
  expect town.streets.all(
    street => price.quote(country, street.line, 1)?.is_bridge == street.is_bridge
  )
  expect town.lots.all(lot => lot.outline.meters().all(at => country.ground(at).shore > 0))
}

test "no stroke raises or sinks a street, whether it's built or only pegged out" (
  years: u8,
  strokes: [(Brush, (u8, u8), (u8, u8)); 3],
) {
  set_time_limit(5m)
  var world = World(1, Land.shaped_by(at => 20 + at.x / 50))
  world.found_market(vec2(1000, 600))
  grow_to(edit world, 1200 + Int(years % 32))
  lines = world.town.streets.map(street => street.line)
    + world.crews.flat_map(crew => crew.route.stretches)
  places = lines.flat_map(line => [line.from.meters(), line.middle(), line.to.meters()])
  before = copy world.country
  for (brush, from, to) in strokes { world.paint(brush, scattered(from), scattered(to)) }
  for at in places {
    expect (world.country.ground(at).height() - before.ground(at).height()).abs() < 0.001
  }
}

test "a river that's painted near a new market doesn't stop its square from being built" {
  var world = World(1, Land.shaped_by(_ => 40))
  world.found_market(vec2(1000, 600))
  ring = copy world.crews[0].route
  world.paint(:river, vec2(1090, 100), vec2(1090, 1100))
  grow_to(edit world, 1240)
  expect not world.country.is_dry(vec2(1090, 600))
  expect ring.stretches.all(line => stands(world, line)) and not world.is_stranded()
}

test "a market can be founded wherever a river has been filled in" {
  var world = World(1, Land.flat())
  world.paint(:river, vec2(1000, 300), vec2(1000, 900))
  world.paint(:level, vec2(1040, 200), vec2(1040, 1000))
  expect world.country.heights_and_shores().all(cell => cell.y > 0)
  world.found_market(vec2(each(940, 970, 1000), 600))
}

test "a market at the edge of filled ground is refused as too wet, and not as too steep" {
  var world = World(1, Land.flat())
  for x in 880..1120 by 20 { world.paint(:river, vec2(F32(x), 400), vec2(F32(x), 800)) }
  world.paint(:level, vec2(1000, 600), vec2(1000, 600))
  expect world.found_market(vec2(1048, 600)) fails Refusal.wet
}
