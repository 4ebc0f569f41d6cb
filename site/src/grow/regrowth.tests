import shading { vec2 }
import ../helpers/towns { bare, grow_to, grown, many_sites }

test "whatever a person paints, founds or razes, the journal gives the same world again" (
  seed: u16,
  before: [Move; 5],
  after: [Move; 5],
) {
  set_time_limit(10m)
  var world = grown(seed, 1200, sites: many_sites), waits: Waits = Map()
  play(edit world, edit waits, before)
  expect_regrows(world)
  (world, waits) = (world.razed(), Map())
  expect_regrows(world)
  play(edit world, edit waits, after)
  expect_regrows(world)
}

test "a river that was narrowed by a town is as narrow when that town has been razed" {
  var world = grown(1, 1230, sites: many_sites), open_land = bare(1)
  world.paint(:river, vec2(700, 560), vec2(1300, 560))
  open_land.paint(:river, vec2(700, 560), vec2(1300, 560))
  expect world.razed().country != open_land.country
  expect_regrows(world.razed())
}

test "a journal that nobody could have written is refused" {
  site = vec2(1000, 512)
  founding = Deed { month: 0, act: :found(site) }
  flood = Dab { brush: :river, at: site, rise: 9, room: 2048 }
  second = journal.Act.found(vec2(1000, 300))
  (deeds, month): (List<Deed>, Month) = each(
    ([], 12),
    ([Deed { ..founding, month: 5 }], 12),
    ([founding, founding], 12),
    ([founding, Deed { month: 9, act: :paint(flood) }], 12),
    ([founding, Deed { month: 4_000_000_000, act: second }], 12),
    ([founding, Deed { month: 9, act: second }, Deed { month: 8, act: second }], 12),
  )

  var forged = Journal {}
  for deed in deeds { forged.add(deed) }
  expect World.regrown(1, forged, month) is none
}

test "the fingerprint notices a year's growth, a dab and a market" {
  var world = grown(1, 1200, sites: many_sites), seen = Set.of([world.fingerprint()])
  grow_to(edit world, 1201)
  seen.add(world.fingerprint())
  world.paint(:hill, vec2(200, 200), vec2(200, 200))
  seen.add(world.fingerprint())
  world.found_market(vec2(1000, 300))
  seen.add(world.fingerprint())
  expect seen.size == 4
}
