// Grows towns, and reads their names as a person would, off the cards and the chronicle.
import shading { Vec2, vec2 }
import ../grow/world { World }
import ../land/landscape
import ./gazetteer { Place }

// Where a tap lands, a little above the middle of the window.
pub const usual_site: Vec2 = vec2(1024, 555.2)

pub fn founded(seed: Int, site: Vec2 = usual_site) -> World {
  var world = World(seed, landscape.generate(seed))
  world.found_market(site)
  world
}

pub fn run_to(edit world: World, year: Int) {
  while world.month < (year - 1200) * 12 { world.pass_month() }
}

pub fn finished(seed: Int, site: Vec2 = usual_site) -> World {
  var world = founded(seed, site: site)
  run_to(edit world, 2000)
  world
}

pub fn inns_of(world: World) -> List<Text> {
  List.filled_by(world.town.lots.size, k => Place.lot(k).article(world).title)
    .filter(title => title.ends_with(", an inn"))
}
