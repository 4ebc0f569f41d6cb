// The world that's on the table, and what a person can do to it.
import router
import shading { Vec2 }
import widgets/toasts
import ../grow/world { Brush, World }
import ../land/landscape

const months_per_second = 36.0

pub var world = world_from(router.query("seed")?.to_int() else Random.below(100_000))

// How much of the next month has passed, from 0 to 1.
var month_share = 0.0

pub live shown_month = F64(@world.month) + @month_share

fn world_from(seed: Int) -> World { World(seed, landscape.generate(seed)) }

pub fn pass_time(seconds: F64) {
  if @world.markets.is_empty() { return }

  @month_share += seconds * months_per_second
  while @month_share >= 1 {
    @world.pass_month()
    @month_share -= 1
  }
}

pub fn found_market(at: Vec2) {
  @world.found_market(at) catch refusal { toasts.show(refusal.reason) }
}

pub fn paint(brush: Brush, from: Vec2, to: Vec2) { @world.paint(brush, from, to) }
