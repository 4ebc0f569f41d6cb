// Grows towns without the page. A page test grows the same town here, to learn what it should see.
import shading { Vec2, vec2 }
import ../grow/world { World }
import ../keep/record { Record }
import ../land/landscape

// A town's name comes from its seed alone, so these seeds go by their towns' names.
pub const penham = 1
pub const penden = 7

// In meters. The usual site is a little above the middle of the map.
pub const usual_site: Vec2 = vec2(1024, 555.2)
pub const penham_site: Vec2 = vec2(1000, 512)

// These run south from the middle of the map, and then further east, so any land has a good one.
pub const many_sites: List<Vec2> =
  List.filled_by(200, k => vec2(1000 + F32(k / 20) * 100, 560 + F32(k % 20) * 25))

// Seed 1730 has no site due south of the middle.
expect grown(1730, 1200, sites: many_sites).markets.size == 1

pub fn bare(seed: Int) -> World { World(seed, landscape.generate(seed)) }

pub fn grow_to(edit world: World, year: Int) {
  for _ in world.month..(year - 1200) * 12 { world.pass_month() }
}

// A town in that year, which was founded on the first of the sites that would take a market.
pub fn grown(seed: Int, year: Int, sites: [Vec2] = [usual_site]) -> World {
  var world = bare(seed)
  for site in sites {
    world.found_market(site) catch _ { continue }
    grow_to(edit world, year)
    return world
  }

  panic("there's nowhere for a market")
}

pub fn penham_in(year: Int) -> World { grown(penham, year, sites: [penham_site]) }

pub fn kept_penden(year: Int) -> Record {
  world = grown(penden, year)
  Record.of(world, world.month)
}

// It has so many squares to pay for that its purse runs out before any block is closed.
pub fn overspent_in(year: Int) -> World {
  var world = bare(penham)
  for k in 0..16 {
    world.found_market(vec2(600, 360) + vec2(F32(k % 6), F32(k / 6)) * 140) catch _ { continue }
  }

  grow_to(edit world, year)
  world
}
