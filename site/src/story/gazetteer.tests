import ./helpers { finished, inns_of }

test "Penden has a believable number of inns" {
  set_time_limit(5m)
  world = finished(7)
  expect world.town.lots.size == 5122
  expect 40 <= inns_of(world).size <= 150
}
