// Founding, the ledger and whole towns. Each part of the world has its own tests beside it, and
// those can use the helpers here.
import shading { vec2 }
import ../helpers/measures { expect_balanced, expect_sound }
import ../helpers/reading { Names, watch_names }
import ../helpers/towns { grow_to, grown, many_sites }

test "nothing happens until there's a market" {
  var world = World(1, Land.flat())
  grow_to(edit world, 1205)
  expect world.month == 0 and world.town.treasury.balance == 25_000
}

test "a market becomes a square with no lots in it, and four roads out" {
  var world = World(1, Land.flat())
  world.found_market(vec2(1000, 600))
  grow_to(edit world, 1240)
  expect world.markets[0].outline.corners.all(corner => world.town.streets_at(corner).size >= 3)
  expect world.town.lots.size > 50
  expect world.town.lots.all(lot => (lot.front().middle() - vec2(1000, 600)).length() > 18)
}

test "a second market needs open ground, and a refusal changes nothing" {
  var world = World(1, Land.flat())
  world.found_market(vec2(1000, 600))
  before = copy world
  expect world.found_market(vec2(1060, 600)) fails Refusal.crowded
  expect world.markets == before.markets and world.crews == before.crews

  world.found_market(vec2(1400, 600))
  grow_to(edit world, 1300)
  expect world.town.lots.any(lot => lot.front().middle().x < 1100)
  expect world.town.lots.any(lot => lot.front().middle().x > 1300)
}

test "on any landscape, taxes soon pay for more streets than the purse did" {
  set_time_limit(120s)
  var world = grown(each(0..20), 1350, sites: many_sites)
  expect world.town.treasury.construction > 2 * founding_purse
}

test "looking back from 2000 finds each month's ledger just as it was then" {
  set_time_limit(5m)
  var world = grown(1, 1200, sites: many_sites), seen = List<Treasury>()
  for _ in 0..800 * 12 {
    seen.push(world.town.treasury)
    world.pass_month()
  }

  expect world.town.walls.size > 40
  for month, treasury in seen { expect world.treasury_in(month) == treasury }
  expect world.treasury_in(800 * 12) == world.town.treasury
  expect world.treasury_in(5000 * 12) == world.town.treasury
}

test "eight centuries make a sound town, with a quarter from every era" {
  set_time_limit(5m)
  var world = grown(each(1, 2, 3), 2000, sites: many_sites)
  expect_sound(world)
  for age in Era.all {
    expect world.town.lots.count(lot => Era.at(lot.built) == age) > 200
  }

  // Nobody has to watch an idle town for long.
  works = (
    world.town.streets.map(street => street.built) + world.town.walls.map(wall => wall.built)
  ).sorted()
  for k in 1..works.size { expect works[k] - works[k - 1] < 15 * 12 }

  // Most of the grid is square to the market, and few of the first lanes are.
  expect share_on_grid(world, :iron) > 0.5 and share_on_grid(world, :charter) < 0.2
  expect world.found_market(vec2(100, 100)) fails Refusal.too_late
}

fn share_on_grid(world: World, age: Era) -> F64 {
  streets = world.town.streets.filter(street => Era.at(street.built) == age)
  bearing = world.markets[0].layout.bearing
  on_grid =
    streets.count(street => ((heading_of(street.line.span()) - bearing) * 2).sin().abs() < 0.05)
  F64(on_grid) / F64(streets.size)
}

// Five markets at once often leave a town short of money, with or without a block.
test "a town is stranded just when it's forty, and will get no lot from the streets that it has" {
  set_time_limit(10m)
  seed = each(0..12)
  country = landscape.generate(seed)
  for draw in 0..20 {
    var world = World(seed, country), rng = random.new(draw)
    while world.markets.size < 5 {
      world.found_market(vec2(F32(rng.below(2048)), F32(rng.below(1280)))) catch _ { continue }
    }

    var streets_when_stranded: Size? = none
    while world.month < 90 * 12 and world.town.lots.is_empty() {
      if world.is_stranded() { streets_when_stranded = world.town.streets.size }
      idle_months = world.month - (world.town.streets.last()?.built else 0)
      if world.month < 40 * 12 {
        expect not world.is_stranded()
      } else if idle_months >= 30 * 12 {
        expect world.is_stranded()
      }

      world.pass_month()
    }

    if not world.town.lots.is_empty() {
      expect not world.is_stranded() and streets_when_stranded != world.town.streets.size
    }
  }
}

// ## Whatever a person does

type Move = found(u8, u8) | paint(Brush, u8, u8, u8, u8) | wait(u8)

// These reach a little beyond each edge of the map.
fn place(x: u8, y: u8) -> Vec2 { (vec2(F32(x), F32(y)) / 235 - 0.04) * land.size }

// Drawn numbers are mostly small, so this spreads them over the map, starting from its middle.
fn scattered(at: (u8, u8)) -> Vec2 { place(at.0 *% 37 +% 128, at.1 *% 91 +% 128) }

fn play(edit world: World, edit waits: Waits, moves: [Move]) {
  for move in moves {
    match move {
      :found(x, y) => world.found_market(place(x, y)) catch _ { continue }
      :paint(brush, x, y, to_x, to_y) => world.paint(brush, place(x, y), place(to_x, to_y))
      :wait(quarters) => watch_years(edit world, edit waits, quarters / 4)
    }
  }
}

test "whatever a person paints or founds, the town stays sound" (moves: [Move; 8]) {
  set_time_limit(5m)
  var world = World(1, Land.flat()), waits: Waits = Map()
  world.found_market(vec2(1000, 600))
  play(edit world, edit waits, moves)
  expect_sound(world)
}

// What a person does in one era: `when` is how far into it they tap a market and paint a stroke.
data Visit { when: u8, tap: (u8, u8), brush: Brush, from: (u8, u8), to: (u8, u8) }

test "on any land, a town stays sound to the end, though it's meddled with in every era" (
  seed: u16,
  visits: [Visit; 5],
) {
  set_time_limit(30m)
  var world = grown(seed, 1200, sites: many_sites), waits: Waits = Map(), named: Names = Map()
  for k, age in Era.all {
    visit = visits[k]
    years = age.years() * Int(visit.when) / 255
    watch_years(edit world, edit waits, years)
    world.paint(visit.brush, scattered(visit.from), scattered(visit.to))
    _ = world.found_market(scattered(visit.tap)) catch _ {}
    watch_years(edit world, edit waits, age.years() - years)
    watch_names(world, edit named)
  }

  expect world.month == 800 * 12
  expect_sound(world)
}

// ## Watching the routes that are pegged out

// How many months each stretch has been a dotted line. Pegging it out afresh, from either end,
// carries on the same count.
type Waits = Map<Segment, Int>

fn is_around_a_square(world: World, route: Route) -> Bool {
  ends = route.chord()
  ends.from == ends.to and world.markets.any(square => square.outline.corners.has(ends.from))
}

fn stands(world: World, line: Segment) -> Bool {
  world.town.streets.any(street => street.line == line)
}

// There are only two excuses for dropping a bridge: something is in its way, or all that the town
// has had since it was pegged out wouldn't pay for it.
fn expect_built_or_excused(world: World, crew: Crew, pegged: Month) {
  (town, then) = (world.town, world.treasury_in(pegged))
  if crew.route.stretches.all(line => stands(world, line)) { return }

  var cost = 0
  for line in crew.route.stretches {
    if town.streets.first_where(street => street.line == line) is some(built) {
      cost += built.price
    } else {
      street = world.street_for(crew.bud, line) else return
      if not town.has_room_for_street(street) { return }
      cost += street.price
    }
  }

  expect cost > then.balance + town.treasury.taxes - then.taxes
}

// Passes the years, and checks each month what has become of the routes that are pegged out.
fn watch_years(edit world: World, edit waits: Waits, years: Int) {
  for _ in 0..years * 12 {
    bridge_crews = world.crews.filter(crew => crew.route.has_bridge)
    world.pass_month()
    if world.month % 12 == 0 { expect_balanced(world) }
    for crew in bridge_crews {
      if world.crews.any(other => other.route == crew.route) { continue }
      waited = waits.get(crew.route.stretches[0]) else panic("it was never seen pegged out")
      expect_built_or_excused(world, crew, world.month - waited)
    }

    for crew in world.crews {
      if is_around_a_square(world, crew.route) { continue }
      for line in crew.route.stretches {
        waits.get_or_insert(line, 0) += 1
        waits.get_or_insert(line.reversed(), 0) += 1
        expect waits.get(line) is some(months) and months <= 40 * 12
      }
    }
  }
}

// ## Comparing two worlds

fn expect_regrows(world: World) {
  twin = World.regrown(world.seed, world.journal, world.month) else panic("it was refused")
  expect_alike(twin, world)
}

// This compares every field but the journal, and not just the fingerprint.
fn expect_alike(twin: World, world: World) {
  expect (twin.seed, twin.month, twin.road_count) == (world.seed, world.month, world.road_count)
  expect twin.country == world.country and twin.town == world.town
  expect twin.markets == world.markets and twin.crews == world.crews
  expect twin.register == world.register and twin.past_treasuries == world.past_treasuries
  expect twin.frontier == world.frontier and twin.commons == world.commons
  expect twin.wall_plan == world.wall_plan and twin.rng.stand_in() == world.rng.stand_in()
  expect twin.fingerprint() == world.fingerprint()
}
