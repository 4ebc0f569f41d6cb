import shading { vec2 }
import ../helpers/measures { expect_sound }
import ../helpers/towns { bare, grown, penden, usual_site }
import ../land/land { Land }
import ../land/landscape
import ../plan/price

fn Strokes.drag(edit self, edit world: World, brush: Brush, path: [Vec2]) {
  @begin()
  for k in 1..path.size { @paint(edit world, brush, path[k - 1], path[k]) }
}

fn Strokes.tap(edit self, edit world: World, brush: Brush, at: Vec2) {
  @drag(edit world, brush, [at, at])
}

test "a stroke that changes no ground doesn't count, and goes with the one before it" {
  var world = grown(penden, 1200), strokes = Strokes()
  pond = vec2(200, 200)
  strokes.tap(edit world, :river, pond)
  for at in [pond, usual_site, vec2(-900, 0)] { strokes.tap(edit world, :river, at) }
  strokes.undo(edit world)
  expect world.country == landscape.generate(7) and world.razed().is_untouched()
  expect strokes.undo(edit world) fails Refusal.no_stroke
}

test "the last twenty strokes can be taken back, and that town opens again" {
  var world = bare(penden), strokes = Strokes(), lands = List<Land>()
  for k in 0..23 {
    lands.push(world.country)
    strokes.tap(edit world, :hill, vec2(200 + F32(k) * 20, 200))
  }

  strokes.tap(edit world, :hill, vec2(-900, 0))
  for earlier in reverse lands[3..] {
    strokes.undo(edit world)
    expect world.country == earlier
  }

  expect not strokes.can_undo(world)
  expect World.regrown(7, world.journal, 0)?.country == lands[3]
}

test "a stroke that's built on keeps those before it, but not those after it" {
  var world = World(1, Land.flat()), strokes = Strokes()
  for at in [vec2(200, 200), vec2(1000, 600)] { strokes.tap(edit world, :hill, at) }
  world.found_market(vec2(1000, 600))
  strokes.tap(edit world, :hill, vec2(1800, 200))
  strokes.undo(edit world)
  expect not strokes.can_undo(world)
  expect strokes.undo(edit world) fails Refusal.built_on
}

// ## Against a plain model

type Spot = (u8, u8)
type Step = drag(Brush, Spot, Spot, Spot) | undo | undo_twice | found(Spot) | wait(u8)

// These are spread around the town, near enough for it to reach them.
fn place(at: Spot) -> Vec2 {
  vec2(F32(at.0 *% 37 +% 40), F32(at.1 *% 91 +% 128)) * 3 + vec2(640, 170)
}

// Measures the ground under the town before and after, with none of the code that guards it.
fn expect_unharmed(world: World, before: Land) {
  lines =
    world.town.streets.map(street => street.line) + world.crews.flat_map(crew => crew.unbuilt())
  for line in lines {
    for at in [line.from.meters(), line.middle(), line.to.meters()] {
      expect (world.country.ground(at).height() - before.ground(at).height()).abs() < 0.002
    }

    expect price.quote(world.country, line, 1)?.is_bridge == price.quote(before, line, 1)?.is_bridge
  }

  places = world.town.lots.flat_map(lot => lot.outline.meters() + [lot.behind_door(4)])
    + world.town.walls.flat_map(wall => [wall.line.from.meters(), wall.line.to.meters()])
    + world.markets.map(square => square.center())
  for at in places {
    expect world.country.ground(at).shore > 0 or before.ground(at).shore <= 0
  }
}

// The land before a stroke, and whether the town has stood still since.
data Earlier { country: Land, month: Int, markets: Size }

fn expect_undo(edit world: World, edit strokes: Strokes, edit model: List<Earlier>) {
  (before, was_offered) = (copy world, strokes.can_undo(world))
  strokes.undo(edit world) catch refusal {
    expect not was_offered and world.country == before.country and world.journal == before.journal
    expect (refusal == :no_stroke) == model.is_empty()
    if model.last() is some(last) {
      expect (last.month, last.markets) != (world.month, world.markets.size)
    }

    return
  }

  expect was_offered and world.country == model.pop()?.country
  expect world.month == before.month and world.markets == before.markets
  expect world.town == before.town and world.crews == before.crews
  expect_unharmed(world, before.country)
}

test "whatever is painted, founded and undone, the town is unharmed, and opens or is razed as it is" (
  steps: [Step; 10],
) {
  set_time_limit(20m)
  var world = grown(penden, 1200), strokes = Strokes(), model = List<Earlier>()
  for step in steps[..] + [Step.undo_twice] {
    match step {
      :drag(brush, from, by, to) => {
        earlier = Earlier {
          country: world.country,
          month: world.month,
          markets: world.markets.size,
        }

        strokes.drag(edit world, brush, [place(from), place(by), place(to)])
        if world.country != earlier.country { model.push(earlier) }
      }
      :undo => expect_undo(edit world, edit strokes, edit model)
      :undo_twice => for _ in 0..2 { expect_undo(edit world, edit strokes, edit model) }
      :found(at) => world.found_market(place(at)) catch _ { continue }
      :wait(quarters) => for _ in 0..Int(quarters) * 3 { world.pass_month() }
    }
  }

  expect_sound(world)
  for kept in [copy world, world.razed()] {
    twin = World.regrown(7, kept.journal, kept.month) else panic("it was refused")
    expect twin.country == kept.country and twin.fingerprint() == kept.fingerprint()
  }
}
