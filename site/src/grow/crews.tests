import shading { vec2 }
import ../helpers/measures { expect_sound }
import ../helpers/towns { grow_to, grown, many_sites, overspent_in, usual_site }

test "each street of a grown town was charged for its slope, and as a bridge if it's over water" {
  set_time_limit(5m)
  var world = grown(4, 2000, sites: many_sites)
  (town, country) = (world.town, world.country)
  for street in town.streets {
    (from, to) = (street.line.from.meters(), street.line.to.meters())
    shores = List.filled_by(101, k => country.ground(from.mix(to, F32(k) / 100)).shore)

    // The surveyors only sound every three meters or so, and could miss the very edge of a river.
    expect if street.is_bridge {
      shores.any(shore => shore < 0)
    } else {
      shores.all(shore => shore > -2)
    }

    length = (to - from).length()
    twelfths = (country.ground(to).height() - country.ground(from).height()) / length * 12
    level_meters = length * (1 + twelfths * twelfths) * (if street.is_bridge { 6 } else { 1 })

    // Wages go by the number of lots, which may have risen that month. A highway pays a third.
    expect any lots in world.lot_count_in(street.built - 1)..=world.lot_count_in(street.built) {
      wage = Era.at(street.built).street_price * (170 + lots) / 170
      [wage, wage / 3].any(rate => (F32(street.price) - level_meters * F32(rate)).abs() < 1)
    }
  }
}

// ## Saving up for a bridge

fn watched_until_2000(seed: Int, site: Vec2) -> World {
  var world = grown(seed, 1200, sites: [site]), waits: Waits = Map()
  watch_years(edit world, edit waits, 800)
  expect_sound(world)
  world
}

fn bridges_in(world: World, year: Int) -> Int {
  world.town.streets.count(street => street.is_bridge and street.built <= (year - 1200) * 12)
}

test "a young town on two banks builds its second bridge" {
  set_time_limit(5m)
  world = watched_until_2000(7, usual_site)
  expect bridges_in(world, 1450) >= 2 and bridges_in(world, 2000) >= 5
}

test "a bridge doesn't wait for centuries while its town spends on other things" {
  set_time_limit(5m)
  (seed, site) = each((11, vec2(1024, 605.2)), (23, usual_site), (29, usual_site))
  expect bridges_in(watched_until_2000(seed, site), 2000) >= 5
}

test "a town that builds its bridges still grows large, and finishes its work" {
  set_time_limit(5m)
  world = watched_until_2000(4, usual_site)
  expect world.town.lots.size >= 4500 and bridges_in(world, 2000) >= 5
  expect Era.all.all(age => world.town.lots.any(lot => Era.at(lot.built) == age))
  expect world.crews.is_empty()
}

// Two centuries take in the wall, and a new era's wages.
test "on any land, a town builds the bridges that it pegs out" (seed: u16, moves: [Move; 4]) {
  set_time_limit(10m)
  var world = grown(seed, 1200, sites: many_sites), waits: Waits = Map()
  play(edit world, edit waits, moves)
  watch_years(edit world, edit waits, 220)
  expect_sound(world)
}

// A town in 1380, with a route pegged out over rivers far to its north. Each river adds some ten
// years' taxes to the price, so the town would never have taken on many by itself.
fn with_causeway(rivers: Int) -> (World, Route) {
  var country = Land.flat()
  for k in 0..rivers {
    x = 165 + F32(k) * 130
    country.dig_river(vec2(x, 0), vec2(x, 60), 40)
  }

  var world = World(1, country)
  world.found_market(vec2(1000, 900))
  grow_to(edit world, 1380)
  chord = Segment {
    from: Point.nearest(vec2(100, 30)),
    to: Point.nearest(vec2(100 + F32(rivers) * 130, 30)),
  }

  route = Route.peg_out(country, chord, 0, world.street_rate(), false) else panic("it's too wet")
  world.hire(Bud { at: chord.from, heading: 0, market: 0, road: world.new_road() }, route)
  (world, route)
}

test "streets, the wall and new squares all wait for a bridge that needs most of 40 years' taxes" {
  var (world, causeway) = with_causeway(3)
  expect 30 <= causeway.price / world.town.yearly_taxes() <= 36
  for k in 0..10 { world.found_market(vec2(1950, 100 + F32(k) * 120)) }
  grow_to(edit world, 1420)
  expect causeway.stretches.all(line => stands(world, line))

  // They get their turn afterward.
  grow_to(edit world, 1480)
  expect world.town.walls.size > 40
  expect world.markets.all(
    square => square.outline.corners.all(at => world.town.streets_at(at).size >= 2)
  )
}

test "nothing that's under way waits for a bridge that can't be paid for in time" {
  var (world, causeway) = with_causeway(6)
  others = world.pegged_lines().filter(line => not causeway.stretches.has(line))
  grow_to(edit world, 1390)
  expect not others.is_empty() and others.all(line => stands(world, line))
  expect not world.town.walls.is_empty()
}

// ## Giving up

test "a town with no money gives up its pegged streets for good, and keeps what it has built" {
  var world = overspent_in(1200), waits: Waits = Map()
  watch_years(edit world, edit waits, 30)
  before = copy world
  expect before.town.lots.is_empty() and before.crews.any(crew => crew.done > 0)

  watch_years(edit world, edit waits, 20)
  expect world.crews.is_empty() and world.is_stranded()
  expect world.town.streets == before.town.streets and world.town.treasury == before.town.treasury
  watch_years(edit world, edit waits, 750)
}

test "a route that's given up after 40 years holds up no other street or bridge" {
  set_time_limit(5m)
  var (world, causeway) = with_causeway(6)
  world.paint(:river, vec2(0, 300), vec2(2048, 300))
  for _ in 0..40 * 12 {
    expect world.crews.any(crew => crew.route == causeway)
    world.pass_month()
  }

  expect not world.crews.any(crew => crew.route == causeway)
  ruin = causeway.stretches.filter(line => stands(world, line))
  expect 0 < ruin.size < causeway.stretches.size

  lots = world.town.lots.size
  grow_to(edit world, 1770)
  expect world.town.lots.size > lots + 500 and bridges_in(world, 1770) > bridges_in(world, 1420)
  expect causeway.stretches.filter(line => stands(world, line)) == ruin
  expect_sound(world)
}

// ## Market squares

test "a square is never given up for want of money" {
  var world = World(1, Land.flat())
  for k in 0..19 {
    world.found_market(vec2(100, 500) + vec2(F32(k), F32(k % 2)) * 100)
  }

  grow_to(edit world, 2000)
  expect world.crews.count(crew => is_around_a_square(world, crew.route)) == 19
}

test "squares that have waited over 40 years are finished once the taxes come in" {
  var world = World(1, Land.flat())
  world.found_market(vec2(1000, 1000))
  grow_to(edit world, 1230)
  for k in 0..60 {
    world.found_market(vec2(100, 100) + vec2(F32(k % 15), F32(k / 15)) * 130)
  }

  rings = world.crews.map(crew => crew.route).filter(route => is_around_a_square(world, route))
  grow_to(edit world, 1271)
  expect rings.count(ring => not ring.stretches.all(line => stands(world, line))) > 30
  grow_to(edit world, 1571)
  expect rings.size == 60 and rings.all(ring => ring.stretches.all(line => stands(world, line)))
}

test "a square that's blocked gets its highways from the ordinary crew that carries its road on" {
  var world = World(1, Land.flat())
  world.found_market(vec2(1000, 600))
  ring = copy world.crews[0].route

  // A lane that ends inside the square is in the way of its ring.
  middle = ring.stretches[4].middle()
  inward = (vec2(1000, 600) - middle).normalize_or_zero()
  line = Segment {
    from: Point.nearest(middle - inward * 8),
    to: Point.nearest(middle + inward * 8),
  }

  lane = Street.along(line, 0, 0, road: 99) else panic("it's too short")
  expect world.town.build_street(lane) == :built

  var has_carried_on = false
  for _ in 0..20 * 12 {
    world.pass_month()
    if world.crews.any(crew => crew.bud.road == world.markets[0].road and not crew.is_square) {
      has_carried_on = true
    }

    if world.crews.any(crew => crew.bud.purpose == :highway) { break }
  }

  expect has_carried_on and not ring.stretches.all(stretch => stands(world, stretch))
  expect world.crews.any(crew => crew.bud.purpose == :highway)
}
