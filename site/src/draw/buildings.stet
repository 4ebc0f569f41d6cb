// Decides what stands on a lot. A house is a main range along the street, and often a wing behind.
import random { Rng }
import shading { Vec2, fract, smoothstep, vec2 }
import ../dice { between }
import ../rules/era { Era }
import ./sheet { Sheet }

// A rectangle with a roof. It's measured from the middle of the lot's front, with x along the
// street and y away from it.
pub data Range { center: Vec2, half_size: Vec2 }

pub data Building { main: Range, wing: Range, is_hipped: Bool }

// These are in meters, apart from `unevenness` and `wing_chance`, which run from 0 to 1.
data Style {
  setback: F32,
  side_gap: F32,
  depth: F32,
  unevenness: F32,
  wing_chance: F64,
  is_hipped: Bool,
}

table style_of(era: Era) -> Style {
  :charter => style(0.1, 0.1, 10.5, 0.3, 0.5, false)
  :guild   => style(0.2, 0.1, 12, 0.25, 0.6, false)
  :crown   => style(0.6, 0, 10.5, 0.02, 0.35, true)
  :iron    => style(1.4, 0, 9, 0, 0.85, false)
  :garden  => style(5.5, 4, 9.5, 0.15, 0.6, true)
}

fn style(
  setback: F32,
  side_gap: F32,
  depth: F32,
  unevenness: F32,
  wing_chance: F64,
  is_hipped: Bool,
) -> Style {
  Style { setback, side_gap, depth, unevenness, wing_chance, is_hipped }
}

// Whatever sticks out of the lot is cut off when it's drawn.
pub fn house(era: Era, lot_width: F32, lot_depth: F32, edit rng: Rng) -> Building {
  fashion = style_of(era)
  front = min(fashion.setback, lot_depth * 0.2) + between(edit rng, 0, 2) * fashion.unevenness
  depth =
    min(fashion.depth * (1 + between(edit rng, -1, 1) * fashion.unevenness), lot_depth - front)
  half_width = lot_width / 2 - min(fashion.side_gap, lot_width * 0.2)
  main = Range { center: vec2(0, front + depth / 2), half_size: vec2(half_width, depth / 2) }

  wing_length = min(between(edit rng, 3.5, 6.5), lot_depth - front - depth - 1)
  has_wing = rng.chance(fashion.wing_chance) and wing_length > 2
  side: F32 = if rng.chance(0.5) { 0.45 } else { -0.45 }
  wing = Range {
    center: vec2(half_width * side, front + depth),
    half_size: vec2(half_width * 0.5, wing_length),
  }

  Building { main, wing: if has_wing { wing } else { main }, is_hipped: fashion.is_hipped }
}

// A nave and a transept make a cross.
pub fn church(yard: Range) -> Building {
  middle = vec2(yard.center.x / 2, yard.center.y)
  Building {
    main: Range { center: middle, half_size: vec2(5, yard.half_size.y - 3) },
    wing: Range { center: middle + vec2(0, 5), half_size: vec2(9.6, 4) },
    is_hipped: true,
  }
}

pub fn Range.distance_to(self, local: Vec2) -> F32 {
  outside = (local - @center).abs() - @half_size
  max(outside.x, outside.y)
}

// A hipped roof slopes down to whichever wall is nearest. A gabled one has its ridge along the
// street, unless the range is much deeper than it's wide.
pub fn Range.roof_light(self, is_hipped: Bool, local: Vec2, sun: Vec2, sheet: Sheet) -> F32 {
  offset = local - @center
  to_walls = @half_size - offset.abs()
  is_end_on = @half_size.y > @half_size.x * 1.35
  sideways = if is_hipped { sheet.fill(to_walls.x - to_walls.y) } else if is_end_on { 1 } else { 0 }
  facing =
    vec2((1 - 2 * sheet.fill(offset.x)) * sideways, (1 - 2 * sheet.fill(offset.y)) * (1 - sideways))

  // Courses of tiles only show from close up.
  tiles = (fract(shading.mix(to_walls.y, to_walls.x, sideways) / 0.8) - 0.5)
    * smoothstep(0.3, 0.12, sheet.pixel)
  0.95 + facing.dot(sun) * 0.36 - tiles * 0.14
}
