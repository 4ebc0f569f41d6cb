import ../land/land { Land }
import ./helpers { finished, inns_of, run_to }

test "Penden has a believable number of inns" {
  set_time_limit(5m)
  world = finished(7)
  expect world.town.lots.size == 5122
  expect 40 <= inns_of(world).size <= 150
}

test "any town has 40 to 150 inns to each 5,000 lots, from its 500th lot on" (seed: u16) {
  set_time_limit(10m)
  var world = World(seed, Land.flat()), inns = 0
  world.found_market(helpers.usual_site)
  run_to(edit world, 1450)
  expect world.town.lots.size > 500
  for k in 0..world.town.lots.size {
    if Place.lot(k).article(world).title.ends_with(", an inn") { inns += 1 }
    if k >= 500 { expect 40 * k <= inns * 5000 <= 150 * k }
  }
}
