// A patchwork of hedged fields, which are plowed one by one as streets come near.
import graphics { Texture }
import shading { Rgb, Vec2, direction, floor, fract, random, smoothstep, srgb, vec2 }
import ../land/land
import ./settled
import ./sheet { Sheet }
import ./trees

const field_size: F32 = 62

const wheat: Rgb = srgb(0xecd48c)
const clover: Rgb = srgb(0xb9cb8c)
const furrow_ink: Rgb = srgb(0x8d7a45)
const hedge_green: Rgb = srgb(0x5c7a48)
const town_green: Rgb = srgb(0xc6d199)

data Field { center: Vec2, to_hedge: F32, luck: F32 }

pub fn over(meadow: Rgb, sheet: Sheet, at: Vec2, terrain: Texture, settlement: Texture) -> Rgb {
  field = field_at(at)
  ground = terrain.sample(field.center / land.size)
  (height, shore, slope) = (ground.r, ground.g, ground.ba().length())
  is_arable = shore > 25
    and height < 24
    and slope < 0.12
    and trees.woodland(sheet, field.center, height) < 0.1
  farmed = settled.at(settlement, field.center).farmed - fract(field.luck * 31) * 70
  plowed: F32 = if is_arable { smoothstep(1, 8, farmed) } else { 0 }

  // Fields stop short of the water, and give way to verges and greens beside the streets.
  inland = sheet.fill(10 - terrain.sample(at / land.size).g)
  verge = smoothstep(22, 40, settled.at(settlement, at).cleared)
  cover = plowed * inland * (1 - verge) * sheet.fill(-field.to_hedge)
  meadow.mix(town_green, verge * 0.6).mix(field.color_at(sheet, at), cover * 0.85)
}

fn Field.color_at(self, sheet: Sheet, at: Vec2) -> Rgb {
  spacing = 4 + fract(@luck * 7) * 3
  to_furrow = (fract(at.dot(direction(@luck * 40)) / spacing) - 0.5) * spacing
  crop = wheat
    .mix(clover, @luck)
    .mix(furrow_ink, sheet.stroke(to_furrow, 0.6) * smoothstep(0.85, 0.7, @luck) * 0.45)
  crop.mix(
    hedge_green,
    sheet.fill(@to_hedge - sheet.pixel * 0.5 - shading.noise(at / 2.5) * 1.1) * 0.9,
  )
}

// Each square of a grid has one field's center in it, and a place belongs to the nearest. Distance
// is measured by the longer of two slanted axes, which makes the fields more or less rectangular.
fn field_at(at: Vec2) -> Field {
  home = (at / field_size).map(floor)
  var center = at, luck: F32 = 0, nearest: F32 = 999, second: F32 = 999
  for k in 0..9 {
    square = home + vec2(F32(k % 3 - 1), F32(k / 3 - 1))
    dice = random((square.x + square.y * 64).to_int_clamped(-9999, 9999))
    other = (square + vec2(fract(dice * 13), fract(dice * 101)) * 0.7 + 0.15) * field_size
    distance =
      (other - at).rotate(vec2(0.92, 0.39)).max_abs_component() + (other - at).length() * 0.4
    second = min(second, max(distance, nearest))
    if distance < nearest { (center, luck, nearest) = (other, dice, distance) }
  }

  Field { center, to_hedge: (second - nearest) / 2.4, luck }
}
