import shading { vec2 }
import ../helpers/reading { expect_kept, expect_well_named, names_in, of_kind }
import ../helpers/towns { grow_to, grown, penden, usual_site }
import ../land/land { Land }
import ./chronicle

test "Penden has a believable number of inns" {
  set_time_limit(5m)
  world = grown(penden, 2000)
  expect world.town.lots.size == 5122
  expect 40 <= of_kind(names_in(world), :inn).size <= 150
}

test "any town has 40 to 150 inns to each 5,000 lots, from its 500th lot on" (seed: u16) {
  set_time_limit(10m)
  var world = World(seed, Land.flat()), inns = 0
  world.found_market(usual_site)
  grow_to(edit world, 1450)
  expect world.town.lots.size > 500
  for k in 0..world.town.lots.size {
    if Place.lot(k).article(world).title.ends_with(", an inn") { inns += 1 }
    if k >= 500 { expect 40 * k <= inns * 5000 <= 150 * k }
  }
}

test "no two places in Penden share a name" {
  set_time_limit(5m)
  world = grown(penden, 2000)
  named = names_in(world)
  expect world.town.lots.size == 5122 and world.town.treasury.balance == 582_527
  expect of_kind(named, :market) == ["Penden"] and of_kind(named, :street).size == 486
  expect of_kind(named, :bridge).size == 10 and of_kind(named, :church).size == 16
  expect_well_named(named)
}

test "two bridges on one road have a name each" {
  set_time_limit(5m)
  world = grown(9, 2000)
  expect world.town.lots.size == 5232 and world.town.streets.size == 2140
  openings = chronicle.of(world)
    .filter(told => year_of(told.month) is 1842 | 1845 and told.text.contains(" opens, "))
  bridges = openings.map(told => told.text.cut_text(" opens, ").0)
  expect bridges.size == 2 and bridges[0] != bridges[1]
}

test "a second market doesn't take the first one's name" {
  set_time_limit(5m)
  var world = grown(10, 1300)
  world.found_market(vec2(1600, 900))
  grow_to(edit world, 2000)
  named = names_in(world)
  expect of_kind(named, :market) is ["Yargate", second] and second != "Yargate"
  expect_well_named(named)
}

test "a later market, a river and five centuries change no name" {
  set_time_limit(5m)
  var world = grown(penden, 1450)
  (named, entries, before) = (names_in(world), chronicle.of(world), copy world.country)
  world.found_market(vec2(1600, 900))
  world.paint(:river, vec2(300, 100), vec2(300, 1200))
  expect world.country != before
  grow_to(edit world, 2000)
  expect_kept(named, names_in(world))
  expect chronicle.of(world).filter(told => year_of(told.month) < 1450)
    == entries.filter(told => year_of(told.month) < 1450)
}

fn founded_on_level_land() -> World {
  var world = World(7, Land.flat())
  world.found_market(vec2(1024, 640))
  world
}

test "a town that covers level land doesn't run out of names" {
  set_time_limit(5m)
  var world = founded_on_level_land()
  grow_to(edit world, 2000)
  named = names_in(world)
  expect world.town.lots.size == 8499 and of_kind(named, :church).size == 26
  expect_well_named(named)
}

test "nor does one that gets a new market every five years, while there's room" {
  set_time_limit(10m)
  var world = founded_on_level_land()
  var sites = List.filled_by(63 * 37, k => vec2(90, 90) + vec2(F32(k % 63), F32(k / 63)) * 30)
  for year in 1300..2000 by 5 {
    grow_to(edit world, year)
    while sites.pop() is some(site) {
      world.found_market(site) catch _ { continue }
      break
    }
  }

  grow_to(edit world, 2000)
  expect world.markets.size > 50
  expect_well_named(names_in(world))
}

// Links to these lands have been shared.
test "a seed's first market has the name that it has always had" {
  (seed, name) = each((0, "Netherstow"), (3, "Osterminster"), (99_999, "Yarstow"), (-5, "Kingsden"))
  var world = World(seed, Land.flat())
  world.found_market(usual_site)
  expect of_kind(names_in(world), :market) == [name]
}
