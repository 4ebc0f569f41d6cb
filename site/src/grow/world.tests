import shading { vec2 }
import ../helpers/measures { expect_balanced, expect_sound }
import ../helpers/reading { Names, expect_kept, expect_well_named, names_in }
import ../helpers/towns { bare, grow_to, grown, many_sites, overspent_in, penden, usual_site }
import ../land/landscape

test "nothing happens until there's a market" {
  var world = World(1, Land.flat())
  grow_to(edit world, 1205)
  expect world.month == 0 and world.town.treasury.balance == 25_000
}

test "a market becomes a square with no lots in it, and four roads out" {
  var world = World(1, Land.flat())
  world.found_market(vec2(1000, 600))
  grow_to(edit world, 1240)
  expect world.markets[0].outline.corners.all(corner => world.town.streets_at(corner).size >= 3)
  expect world.town.lots.size > 50
  expect world.town.lots.all(lot => (lot.front().middle() - vec2(1000, 600)).length() > 18)
}

test "a second market needs open ground, and a refusal changes nothing" {
  var world = World(1, Land.flat())
  world.found_market(vec2(1000, 600))
  before = copy world
  expect world.found_market(vec2(1060, 600)) fails Refusal.crowded
  expect world.markets == before.markets and world.crews == before.crews

  world.found_market(vec2(1400, 600))
  grow_to(edit world, 1300)
  expect world.town.lots.any(lot => lot.front().middle().x < 1100)
  expect world.town.lots.any(lot => lot.front().middle().x > 1300)
}

test "on any landscape, taxes soon pay for more streets than the purse did" {
  set_time_limit(120s)
  var world = grown(each(0..20), 1350, sites: many_sites)
  expect world.town.treasury.construction > 2 * founding_purse
}

test "every block that's small enough has lots as soon as it's closed" {
  var world = World(each(1, 2), Land.flat())
  world.found_market(vec2(1000, 600))
  grow_to(edit world, 1350)
  for index, street in world.town.streets {
    closed = Block.beside(world.town, block.Side { street: index, line: street.line })
    if closed.area() < 600 or closed.area() > 9000 or world.is_market_square(closed) { continue }
    expect world.town.lots.any(
      lot => closed.sides.any(
        side => side.street == lot.street and side.line.span().dot(lot.front().span()) > 0
      )
    )
  }
}

test "no stroke floods a street or a lot, or takes the river from under a bridge" {
  var world = grown(4, 1320, sites: many_sites)
  brush = each(Brush.river, Brush.level)
  for k in 0..30 {
    world.paint(brush, vec2(600, 200 + F32(k) * 30), vec2(1400, 200 + F32(k) * 30))
  }

  expect world.journal.size() > 101 and world.country != bare(4).country

  (town, country) = (world.town, world.country)
  expect town.streets.any(street => street.is_bridge)
  expect town.streets.all(
    street => price.quote(country, street.line, 1)?.is_bridge == street.is_bridge
  )
  expect town.lots.all(lot => lot.outline.meters().all(at => country.ground(at).shore > 0))
}

test "a river that's painted near a new market doesn't stop its square from being built" {
  var world = World(1, Land.shaped_by(_ => 40))
  world.found_market(vec2(1000, 600))
  ring = copy world.crews[0].route
  world.paint(:river, vec2(1090, 100), vec2(1090, 1100))
  grow_to(edit world, 1240)
  expect not world.country.is_dry(vec2(1090, 600))
  expect ring.stretches.all(line => stands(world, line)) and not world.is_stranded()
}

test "a market can be founded wherever a river has been filled in" {
  var world = World(1, Land.flat())
  world.paint(:river, vec2(1000, 300), vec2(1000, 900))
  world.paint(:level, vec2(1040, 200), vec2(1040, 1000))
  expect world.country.heights_and_shores().all(cell => cell.y > 0)
  world.found_market(vec2(each(940, 970, 1000), 600))
}

test "a market at the edge of filled ground is refused as too wet, and not as too steep" {
  var world = World(1, Land.flat())
  for x in 880..1120 by 20 { world.paint(:river, vec2(F32(x), 400), vec2(F32(x), 800)) }
  world.paint(:level, vec2(1000, 600), vec2(1000, 600))
  expect world.found_market(vec2(1048, 600)) fails Refusal.wet
}

test "looking back from 2000 finds each month's ledger just as it was then" {
  set_time_limit(5m)
  var world = grown(1, 1200, sites: many_sites), seen = List<Treasury>()
  for _ in 0..800 * 12 {
    seen.push(world.town.treasury)
    world.pass_month()
  }

  expect world.town.walls.size > 40
  for month, treasury in seen { expect world.treasury_in(month) == treasury }
  expect world.treasury_in(800 * 12) == world.town.treasury
  expect world.treasury_in(5000 * 12) == world.town.treasury
}

test "eight centuries make a sound town, with a quarter from every era" {
  set_time_limit(5m)
  var world = grown(each(1, 2, 3), 2000, sites: many_sites)
  expect_sound(world)
  for age in Era.all {
    expect world.town.lots.count(lot => Era.at(lot.built) == age) > 200
  }

  // Nobody has to watch an idle town for long.
  works = (
    world.town.streets.map(street => street.built) + world.town.walls.map(wall => wall.built)
  ).sorted()
  for k in 1..works.size { expect works[k] - works[k - 1] < 15 * 12 }

  // Most of the grid is square to the market, and few of the first lanes are.
  expect share_on_grid(world, :iron) > 0.5 and share_on_grid(world, :charter) < 0.2
  expect world.found_market(vec2(100, 100)) fails Refusal.too_late
}

test "each street of a grown town was charged for its slope, and as a bridge if it's over water" {
  set_time_limit(5m)
  var world = grown(4, 2000, sites: many_sites)
  (town, country) = (world.town, world.country)
  for street in town.streets {
    (from, to) = (street.line.from.meters(), street.line.to.meters())
    shores = List.filled_by(101, k => country.ground(from.mix(to, F32(k) / 100)).shore)

    // The surveyors only sound every three meters or so, and could miss the very edge of a river.
    expect if street.is_bridge {
      shores.any(shore => shore < 0)
    } else {
      shores.all(shore => shore > -2)
    }

    length = (to - from).length()
    twelfths = (country.ground(to).height() - country.ground(from).height()) / length * 12
    level_meters = length * (1 + twelfths * twelfths) * (if street.is_bridge { 6 } else { 1 })

    // Wages go by the number of lots, which may have risen that month. A highway pays a third.
    expect any lots in world.lot_count_in(street.built - 1)..=world.lot_count_in(street.built) {
      wage = Era.at(street.built).street_price * (170 + lots) / 170
      [wage, wage / 3].any(rate => (F32(street.price) - level_meters * F32(rate)).abs() < 1)
    }
  }
}

fn share_on_grid(world: World, age: Era) -> F64 {
  streets = world.town.streets.filter(street => Era.at(street.built) == age)
  bearing = world.markets[0].layout.bearing
  on_grid =
    streets.count(street => ((heading_of(street.line.span()) - bearing) * 2).sin().abs() < 0.05)
  F64(on_grid) / F64(streets.size)
}

type Move = found(u8, u8) | paint(Brush, u8, u8, u8, u8) | wait(u8)

// These reach a little beyond each edge of the map.
fn place(x: u8, y: u8) -> Vec2 { (vec2(F32(x), F32(y)) / 235 - 0.04) * land.size }

fn play(edit world: World, edit waits: Waits, moves: [Move]) {
  for move in moves {
    match move {
      :found(x, y) => world.found_market(place(x, y)) catch _ { continue }
      :paint(brush, x, y, to_x, to_y) => world.paint(brush, place(x, y), place(to_x, to_y))
      :wait(quarters) => watch_years(edit world, edit waits, quarters / 4)
    }
  }
}

test "whatever a person paints or founds, the town stays sound" (moves: [Move; 8]) {
  set_time_limit(5m)
  var world = World(1, Land.flat()), waits: Waits = Map()
  world.found_market(vec2(1000, 600))
  play(edit world, edit waits, moves)
  expect_sound(world)
}

// Every place has a name of its own, and those in `named` have kept theirs.
fn watch_names(world: World, edit named: Names) {
  today = names_in(world)
  expect_well_named(today)
  expect_kept(named, today)
  named = today
}

test "whatever a person paints or founds, no name is shared or changed" (
  seed: u16,
  moves: [Move; 8],
) {
  set_time_limit(10m)
  var world = grown(seed, 1200, sites: many_sites), waits: Waits = Map(), named: Names = Map()
  for move in moves {
    play(edit world, edit waits, [move])
    watch_names(world, edit named)
  }

  var twin = grown(seed, 1200, sites: many_sites), twin_waits: Waits = Map()
  play(edit twin, edit twin_waits, moves)
  expect names_in(twin) == named
}

// What a person does in one era: `when` is how far into it they tap a market and paint a stroke.
data Visit { when: u8, tap: (u8, u8), brush: Brush, from: (u8, u8), to: (u8, u8) }

// Drawn numbers are mostly small, so this spreads them over the map, starting from its middle.
fn scattered(at: (u8, u8)) -> Vec2 { place(at.0 *% 37 +% 128, at.1 *% 91 +% 128) }

test "on any land, a town stays sound to the end, though it's meddled with in every era" (
  seed: u16,
  visits: [Visit; 5],
) {
  set_time_limit(30m)
  var world = grown(seed, 1200, sites: many_sites), waits: Waits = Map(), named: Names = Map()
  for k, age in Era.all {
    visit = visits[k]
    years = age.years() * Int(visit.when) / 255
    watch_years(edit world, edit waits, years)
    world.paint(visit.brush, scattered(visit.from), scattered(visit.to))
    _ = world.found_market(scattered(visit.tap)) catch _ {}
    watch_years(edit world, edit waits, age.years() - years)
    watch_names(world, edit named)
  }

  expect world.month == 800 * 12
  expect_sound(world)
}

test "no stroke raises or sinks a street, whether it's built or only pegged out" (
  years: u8,
  strokes: [(Brush, (u8, u8), (u8, u8)); 3],
) {
  set_time_limit(5m)
  var world = World(1, Land.shaped_by(at => 20 + at.x / 50))
  world.found_market(vec2(1000, 600))
  grow_to(edit world, 1200 + Int(years % 32))
  lines = world.town.streets.map(street => street.line)
    + world.crews.flat_map(crew => crew.route.stretches)
  places = lines.flat_map(line => [line.from.meters(), line.middle(), line.to.meters()])
  before = copy world.country
  for (brush, from, to) in strokes { world.paint(brush, scattered(from), scattered(to)) }
  for at in places {
    expect (world.country.ground(at).height() - before.ground(at).height()).abs() < 0.001
  }
}

// ## Pegged routes

// How many months each stretch has been a dotted line. Pegging it out afresh, from either end,
// carries on the same count.
type Waits = Map<Segment, Int>

fn is_around_a_square(world: World, route: Route) -> Bool {
  ends = route.chord()
  ends.from == ends.to and world.markets.any(square => square.outline.corners.has(ends.from))
}

fn stands(world: World, line: Segment) -> Bool {
  world.town.streets.any(street => street.line == line)
}

// There are only two excuses for dropping a bridge: something is in its way, or all that the town
// has had since it was pegged out wouldn't pay for it.
fn expect_built_or_excused(world: World, crew: Crew, pegged: Month) {
  (town, then) = (world.town, world.treasury_in(pegged))
  if crew.route.stretches.all(line => stands(world, line)) { return }

  var cost = 0
  for line in crew.route.stretches {
    if town.streets.first_where(street => street.line == line) is some(built) {
      cost += built.price
    } else {
      street = world.street_for(crew.bud, line) else return
      if not town.has_room_for_street(street) { return }
      cost += street.price
    }
  }

  expect cost > then.balance + town.treasury.taxes - then.taxes
}

// Passes the years, and checks each month what has become of the routes that are pegged out.
fn watch_years(edit world: World, edit waits: Waits, years: Int) {
  for _ in 0..years * 12 {
    bridge_crews = world.crews.filter(crew => crew.route.has_bridge)
    world.pass_month()
    if world.month % 12 == 0 { expect_balanced(world) }
    for crew in bridge_crews {
      if world.crews.any(other => other.route == crew.route) { continue }
      waited = waits.get(crew.route.stretches[0]) else panic("it was never seen pegged out")
      expect_built_or_excused(world, crew, world.month - waited)
    }

    for crew in world.crews {
      if is_around_a_square(world, crew.route) { continue }
      for line in crew.route.stretches {
        waits.get_or_insert(line, 0) += 1
        waits.get_or_insert(line.reversed(), 0) += 1
        expect waits.get(line) is some(months) and months <= 40 * 12
      }
    }
  }
}

fn watched_until_2000(seed: Int, site: Vec2) -> World {
  var world = grown(seed, 1200, sites: [site]), waits: Waits = Map()
  watch_years(edit world, edit waits, 800)
  expect_sound(world)
  world
}

fn bridges_in(world: World, year: Int) -> Int {
  world.town.streets.count(street => street.is_bridge and street.built <= (year - 1200) * 12)
}

test "a young town on two banks builds its second bridge" {
  set_time_limit(5m)
  world = watched_until_2000(7, usual_site)
  expect bridges_in(world, 1450) >= 2 and bridges_in(world, 2000) >= 5
}

test "a bridge doesn't wait for centuries while its town spends on other things" {
  set_time_limit(5m)
  (seed, site) = each((11, vec2(1024, 605.2)), (23, usual_site), (29, usual_site))
  expect bridges_in(watched_until_2000(seed, site), 2000) >= 5
}

test "a town that builds its bridges still grows large, and finishes its work" {
  set_time_limit(5m)
  world = watched_until_2000(4, usual_site)
  expect world.town.lots.size >= 4500 and bridges_in(world, 2000) >= 5
  expect Era.all.all(age => world.town.lots.any(lot => Era.at(lot.built) == age))
  expect world.crews.is_empty()
}

// Two centuries take in the wall, and a new era's wages.
test "on any land, a town builds the bridges that it pegs out" (seed: u16, moves: [Move; 4]) {
  set_time_limit(10m)
  var world = grown(seed, 1200, sites: many_sites), waits: Waits = Map()
  play(edit world, edit waits, moves)
  watch_years(edit world, edit waits, 220)
  expect_sound(world)
}

// A town in 1380, with a route pegged out over rivers far to its north. Each river adds some ten
// years' taxes to the price, so the town would never have taken on many by itself.
fn with_causeway(rivers: Int) -> (World, Route) {
  var country = Land.flat()
  for k in 0..rivers {
    x = 165 + F32(k) * 130
    country.dig_river(vec2(x, 0), vec2(x, 60), 40)
  }

  var world = World(1, country)
  world.found_market(vec2(1000, 900))
  grow_to(edit world, 1380)
  chord = Segment {
    from: Point.nearest(vec2(100, 30)),
    to: Point.nearest(vec2(100 + F32(rivers) * 130, 30)),
  }

  route = Route.peg_out(country, chord, 0, world.street_rate(), false) else panic("it's too wet")
  world.hire(Bud { at: chord.from, heading: 0, market: 0, road: world.new_road() }, route)
  (world, route)
}

test "streets, the wall and new squares all wait for a bridge that needs most of 40 years' taxes" {
  var (world, causeway) = with_causeway(3)
  expect 30 <= causeway.price / world.town.yearly_taxes() <= 36
  for k in 0..10 { world.found_market(vec2(1950, 100 + F32(k) * 120)) }
  grow_to(edit world, 1420)
  expect causeway.stretches.all(line => stands(world, line))

  // They get their turn afterward.
  grow_to(edit world, 1480)
  expect world.town.walls.size > 40
  expect world.markets.all(
    square => square.outline.corners.all(at => world.town.streets_at(at).size >= 2)
  )
}

test "a town with no money gives up its pegged streets for good, and keeps what it has built" {
  var world = overspent_in(1200), waits: Waits = Map()
  watch_years(edit world, edit waits, 30)
  before = copy world
  expect before.town.lots.is_empty() and before.crews.any(crew => crew.done > 0)

  watch_years(edit world, edit waits, 20)
  expect world.crews.is_empty() and world.is_stranded()
  expect world.town.streets == before.town.streets and world.town.treasury == before.town.treasury
  watch_years(edit world, edit waits, 750)
}

// Five markets at once often leave a town short of money, with or without a block.
test "a town is stranded just when it's forty, and will get no lot from the streets that it has" {
  set_time_limit(10m)
  seed = each(0..12)
  country = landscape.generate(seed)
  for draw in 0..20 {
    var world = World(seed, country), rng = random.new(draw)
    while world.markets.size < 5 {
      world.found_market(vec2(F32(rng.below(2048)), F32(rng.below(1280)))) catch _ { continue }
    }

    var streets_when_stranded: Size? = none
    while world.month < 90 * 12 and world.town.lots.is_empty() {
      if world.is_stranded() { streets_when_stranded = world.town.streets.size }
      idle_months = world.month - (world.town.streets.last()?.built else 0)
      if world.month < 40 * 12 {
        expect not world.is_stranded()
      } else if idle_months >= 30 * 12 {
        expect world.is_stranded()
      }

      world.pass_month()
    }

    if not world.town.lots.is_empty() {
      expect not world.is_stranded() and streets_when_stranded != world.town.streets.size
    }
  }
}

test "a route that's given up after 40 years holds up no other street or bridge" {
  set_time_limit(5m)
  var (world, causeway) = with_causeway(6)
  world.paint(:river, vec2(0, 300), vec2(2048, 300))
  for _ in 0..40 * 12 {
    expect world.crews.any(crew => crew.route == causeway)
    world.pass_month()
  }

  expect not world.crews.any(crew => crew.route == causeway)
  ruin = causeway.stretches.filter(line => stands(world, line))
  expect 0 < ruin.size < causeway.stretches.size

  lots = world.town.lots.size
  grow_to(edit world, 1770)
  expect world.town.lots.size > lots + 500 and bridges_in(world, 1770) > bridges_in(world, 1420)
  expect causeway.stretches.filter(line => stands(world, line)) == ruin
  expect_sound(world)
}

test "a square is never given up for want of money" {
  var world = World(1, Land.flat())
  for k in 0..19 {
    world.found_market(vec2(100, 500) + vec2(F32(k), F32(k % 2)) * 100)
  }

  grow_to(edit world, 2000)
  expect world.crews.count(crew => is_around_a_square(world, crew.route)) == 19
}

test "squares that have waited over 40 years are finished once the taxes come in" {
  var world = World(1, Land.flat())
  world.found_market(vec2(1000, 1000))
  grow_to(edit world, 1230)
  for k in 0..60 {
    world.found_market(vec2(100, 100) + vec2(F32(k % 15), F32(k / 15)) * 130)
  }

  rings = world.crews.map(crew => crew.route).filter(route => is_around_a_square(world, route))
  grow_to(edit world, 1271)
  expect rings.count(ring => not ring.stretches.all(line => stands(world, line))) > 30
  grow_to(edit world, 1571)
  expect rings.size == 60 and rings.all(ring => ring.stretches.all(line => stands(world, line)))
}

test "nothing that's under way waits for a bridge that can't be paid for in time" {
  var (world, causeway) = with_causeway(6)
  others = world.pegged_lines().filter(line => not causeway.stretches.has(line))
  grow_to(edit world, 1390)
  expect not others.is_empty() and others.all(line => stands(world, line))
  expect not world.town.walls.is_empty()
}

// ## Ground that's spoken for

test "no house is built on a market square, even if its streets were never finished" {
  set_time_limit(5m)
  var world = grown(1, 1300, sites: many_sites)
  well = vec2(1440, 650)
  world.found_market(well)
  ring = copy world.crews[world.crews.size - 1].route

  // Unlike a brush, this makes the ground too steep for them.
  world.country.dig_river(vec2(1440, 560), vec2(1440, 560), 17)
  grow_to(edit world, 2000)
  expect not ring.stretches.all(line => stands(world, line))

  corners = world.town.lots.flat_map(lot => lot.outline.meters())
  expect corners.count(corner => (corner - well).length() < 16) == 0
  expect corners.count(corner => (corner - well).length() < 40) > 10
}

test "a church that's founded while the masons are at work leaves no hole in the wall" {
  var world = grown(8, 1385, sites: many_sites)
  planned = world.town.walls.size + world.wall_plan.size
  grow_to(edit world, 1445)
  expect world.town.lots.any(lot => lot.is_church and lot.built >= 185 * 12)
  expect world.town.walls.size == planned
}

// ## Growing a world again

fn expect_regrows(world: World) {
  twin = World.regrown(world.seed, world.journal, world.month) else panic("it was refused")
  expect_alike(twin, world)
}

// This compares every field but the journal, and not just the fingerprint.
fn expect_alike(twin: World, world: World) {
  expect (twin.seed, twin.month, twin.road_count) == (world.seed, world.month, world.road_count)
  expect twin.country == world.country and twin.town == world.town
  expect twin.markets == world.markets and twin.crews == world.crews
  expect twin.register == world.register and twin.past_treasuries == world.past_treasuries
  expect twin.frontier == world.frontier and twin.commons == world.commons
  expect twin.wall_plan == world.wall_plan and twin.rng.stand_in() == world.rng.stand_in()
  expect twin.fingerprint() == world.fingerprint()
}

test "whatever a person paints, founds or razes, the journal gives the same world again" (
  seed: u16,
  before: [Move; 5],
  after: [Move; 5],
) {
  set_time_limit(10m)
  var world = grown(seed, 1200, sites: many_sites), waits: Waits = Map()
  play(edit world, edit waits, before)
  expect_regrows(world)
  (world, waits) = (world.razed(), Map())
  expect_regrows(world)
  play(edit world, edit waits, after)
  expect_regrows(world)
}

test "a river that was narrowed by a town is as narrow when that town has been razed" {
  var world = grown(1, 1230, sites: many_sites), open_land = bare(1)
  world.paint(:river, vec2(700, 560), vec2(1300, 560))
  open_land.paint(:river, vec2(700, 560), vec2(1300, 560))
  expect world.razed().country != open_land.country
  expect_regrows(world.razed())
}

test "a journal that nobody could have written is refused" {
  site = vec2(1000, 512)
  founding = Deed { month: 0, act: :found(site) }
  flood = Dab { brush: :river, at: site, rise: 9, room: 2048 }
  second = journal.Act.found(vec2(1000, 300))
  (deeds, month): (List<Deed>, Month) = each(
    ([], 12),
    ([Deed { ..founding, month: 5 }], 12),
    ([founding, founding], 12),
    ([founding, Deed { month: 9, act: :paint(flood) }], 12),
    ([founding, Deed { month: 4_000_000_000, act: second }], 12),
    ([founding, Deed { month: 9, act: second }, Deed { month: 8, act: second }], 12),
  )

  var forged = Journal {}
  for deed in deeds { forged.add(deed) }
  expect World.regrown(1, forged, month) is none
}

test "the fingerprint notices a year's growth, a dab and a market" {
  var world = grown(1, 1200, sites: many_sites), seen = Set.of([world.fingerprint()])
  grow_to(edit world, 1201)
  seen.add(world.fingerprint())
  world.paint(:hill, vec2(200, 200), vec2(200, 200))
  seen.add(world.fingerprint())
  world.found_market(vec2(1000, 300))
  seen.add(world.fingerprint())
  expect seen.size == 4
}

// ## Taking paint back

// Returns the mark from before the stroke.
fn stroke(edit world: World, brush: Brush, from: Vec2, to: Vec2) -> Mark {
  mark = world.mark()
  world.paint(brush, from, to)
  mark
}

test "a stroke that's taken back at once leaves no trace, however near the town it was" (
  years: u8,
  brush: Brush,
  from: (u8, u8),
  to: (u8, u8),
) {
  set_time_limit(10m)
  var world = grown(penden, 1200 + Int(years), sites: many_sites)
  var twin = copy world
  mark = stroke(edit world, brush, scattered(from), scattered(to))
  expect world.take_back(mark)
  grow_to(edit world, 1230 + Int(years))
  grow_to(edit twin, 1230 + Int(years))
  expect_alike(twin, world)
}

test "a stroke that the town has kept away from is taken back, and every market and year stays" {
  var world = grown(penden, 1200, sites: many_sites)
  mark = stroke(edit world, :river, vec2(100, 100), vec2(300, 100))
  grow_to(edit world, 1220)
  world.found_market(vec2(1600, 640))
  grow_to(edit world, 1240)
  before = copy world
  expect world.take_back(mark) and world.country == landscape.generate(7)
  expect (world.month, world.markets.size) == (40 * 12, 2) and world.town == before.town
  expect_regrows(world)
  expect world.razed().is_untouched()
}

fn expect_refused(edit world: World, mark: Mark) {
  before = copy world
  expect not world.take_back(mark) and world.journal == before.journal
  expect_alike(before, world)
}

test "a river isn't let back over a market, even one that's only pegged out" {
  var world = World(1, Land.flat())
  world.paint(:river, vec2(1000, 100), vec2(1000, 1100))
  mark = stroke(edit world, :level, vec2(1000, 400), vec2(1000, 800))
  world.found_market(vec2(1000, 600))
  grow_to(edit world, each(1200, 1230))
  expect_refused(edit world, mark)
}

test "a hill isn't taken from under a street, nor a river from under a bridge" {
  var world = World(1, Land.flat())
  brush = each(Brush.hill, Brush.river)
  mark = stroke(edit world, brush, vec2(1200, 100), vec2(1200, 1100))
  world.found_market(vec2(1000, 600))
  expect world.can_take_back(mark)
  grow_to(edit world, 1350)
  expect world.town.streets.any(street => street.line.to.meters().x > 1200)
  expect_refused(edit world, mark)
}

test "a pond isn't let back under a lot, a wall or a well, though no street would notice" {
  set_time_limit(2m)
  var world = World(1, Land.flat())
  unbuilt = world.mark()
  world.found_market(vec2(1000, 600))
  grow_to(edit world, 1386)
  church = world.town.lots.first_where(lot => lot.is_church) else panic("there's no church")
  far = world.wall_plan.max_by(wall => world.distance_to_streets(wall.line.from.meters()))
    else panic("there's no wall")
  outside = far.footing.meters().max_by(at => world.distance_to_streets(at)) else panic("no corner")
  at = each(church.behind_door(18), outside, vec2(1000, 600))

  var wet = Land.flat()
  wet.dig_river(at, at, 1)
  expect world.town.streets.all(street => keeps_its_bed(street.line, world.country, wet))
  expect world.can_take_back(unbuilt)
  expect_refused(edit world, Mark { ..unbuilt, country: wet })
}

fn with_deeds(acts: [journal.Act]) -> World? {
  var forged = Journal {}
  for act in acts { forged.add(Deed { month: 0, act }) }
  World.regrown(1, forged, 0)
}

test "a journal is refused if it takes back what nobody could have" {
  site = vec2(1000, 512)
  hill = journal.Act.paint(Dab { brush: :hill, at: site, rise: 9, room: 2048 })
  expect with_deeds([hill, :take_back(0), :found(site)]) is not none
  expect with_deeds([hill, :found(site), :take_back(0)]) is none

  // These would bring back what had been taken back already.
  expect with_deeds([hill, :take_back(0), :take_back(0)]) is none
  expect with_deeds([hill, hill, :take_back(0), :take_back(1)]) is none

  // Each stroke that's still to be taken back costs memory.
  count = each(20, 21)
  acts = List.filled(count, hill) + List.filled_by(count, k => journal.Act.take_back(count - 1 - k))
  expect (with_deeds(acts) is none) == (count == 21)
}
