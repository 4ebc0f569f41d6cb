// The world that's on the table, and every way in which it changes.
import router
import shading { Vec2 }
import ../grow/strokes { Strokes }
import ../grow/world { Brush, World }
import ../land/landscape

pub var world = if router.query("seed")?.to_int() is some(seed) {
  world_from(seed)
} else {
  any_world()
}

// What has been painted since this world came to the table.
var painted = Strokes()

// This goes up whenever one world is swapped for another.
pub var edition = 0

pub live is_founded = not @world.markets.is_empty()

pub live can_undo_stroke = @painted.can_undo(@world)

pub fn world_from(seed: Int) -> World { World(seed, landscape.generate(seed)) }

pub fn any_world() -> World { world_from(Random.below(100_000)) }

// Returns the world that was on the table.
pub fn swap(take next: World) -> World {
  @painted = Strokes()
  @edition += 1
  replace(edit @world, next)
}

pub fn grow(months: Int) {
  for _ in 0..months { @world.pass_month() }
}

pub fn found_market(at: Vec2) { @world.found_market(at) }

pub fn begin_stroke() { @painted.begin() }

pub fn paint(brush: Brush, from: Vec2, to: Vec2) { @painted.paint(edit @world, brush, from, to) }

pub fn undo_stroke() { @painted.undo(edit @world) }
