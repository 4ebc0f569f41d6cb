import shading { vec2 }
import ../helpers/towns { grow_to, grown, many_sites, penden }

// Returns the mark from before the stroke.
fn stroke(edit world: World, brush: Brush, from: Vec2, to: Vec2) -> Mark {
  mark = world.mark()
  world.paint(brush, from, to)
  mark
}

test "a stroke that's taken back at once leaves no trace, however near the town it was" (
  years: u8,
  brush: Brush,
  from: (u8, u8),
  to: (u8, u8),
) {
  set_time_limit(10m)
  var world = grown(penden, 1200 + Int(years), sites: many_sites)
  var twin = copy world
  mark = stroke(edit world, brush, scattered(from), scattered(to))
  expect world.take_back(mark)
  grow_to(edit world, 1230 + Int(years))
  grow_to(edit twin, 1230 + Int(years))
  expect_alike(twin, world)
}

test "a stroke that the town has kept away from is taken back, and every market and year stays" {
  var world = grown(penden, 1200, sites: many_sites)
  mark = stroke(edit world, :river, vec2(100, 100), vec2(300, 100))
  grow_to(edit world, 1220)
  world.found_market(vec2(1600, 640))
  grow_to(edit world, 1240)
  before = copy world
  expect world.take_back(mark) and world.country == landscape.generate(7)
  expect (world.month, world.markets.size) == (40 * 12, 2) and world.town == before.town
  expect_regrows(world)
  expect world.razed().is_untouched()
}

fn expect_refused(edit world: World, mark: Mark) {
  before = copy world
  expect not world.take_back(mark) and world.journal == before.journal
  expect_alike(before, world)
}

test "a river isn't let back over a market, even one that's only pegged out" {
  var world = World(1, Land.flat())
  world.paint(:river, vec2(1000, 100), vec2(1000, 1100))
  mark = stroke(edit world, :level, vec2(1000, 400), vec2(1000, 800))
  world.found_market(vec2(1000, 600))
  grow_to(edit world, each(1200, 1230))
  expect_refused(edit world, mark)
}

test "a hill isn't taken from under a street, nor a river from under a bridge" {
  var world = World(1, Land.flat())
  brush = each(Brush.hill, Brush.river)
  mark = stroke(edit world, brush, vec2(1200, 100), vec2(1200, 1100))
  world.found_market(vec2(1000, 600))
  expect world.can_take_back(mark)
  grow_to(edit world, 1350)
  expect world.town.streets.any(street => street.line.to.meters().x > 1200)
  expect_refused(edit world, mark)
}

test "a pond isn't let back under a lot, a wall or a well, though no street would notice" {
  set_time_limit(2m)
  var world = World(1, Land.flat())
  unbuilt = world.mark()
  world.found_market(vec2(1000, 600))
  grow_to(edit world, 1386)
  church = world.town.lots.first_where(lot => lot.is_church) else panic("there's no church")
  far = world.wall_plan.max_by(wall => world.distance_to_streets(wall.line.from.meters()))
    else panic("there's no wall")
  outside = far.footing.meters().max_by(at => world.distance_to_streets(at)) else panic("no corner")
  at = each(church.behind_door(18), outside, vec2(1000, 600))

  var wet = Land.flat()
  wet.dig_river(at, at, 1)
  expect world.town.streets.all(street => keeps_its_bed(street.line, world.country, wet))
  expect world.can_take_back(unbuilt)
  expect_refused(edit world, Mark { ..unbuilt, country: wet })
}

fn with_deeds(acts: [journal.Act]) -> World? {
  var forged = Journal {}
  for act in acts { forged.add(Deed { month: 0, act }) }
  World.regrown(1, forged, 0)
}

test "a journal is refused if it takes back what nobody could have" {
  site = vec2(1000, 512)
  hill = journal.Act.paint(Dab { brush: :hill, at: site, rise: 9, room: 2048 })
  expect with_deeds([hill, :take_back(0), :found(site)]) is not none
  expect with_deeds([hill, :found(site), :take_back(0)]) is none

  // These would bring back what had been taken back already.
  expect with_deeds([hill, :take_back(0), :take_back(0)]) is none
  expect with_deeds([hill, hill, :take_back(0), :take_back(1)]) is none

  // Each stroke that's still to be taken back costs memory.
  count = each(20, 21)
  acts = List.filled(count, hill) + List.filled_by(count, k => journal.Act.take_back(count - 1 - k))
  expect (with_deeds(acts) is none) == (count == 21)
}
