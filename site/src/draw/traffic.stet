// Carts and boats. They have no state, since the clock alone says where each one is.
import gpu
import graphics { RenderPass, Texture }
import shading { Quad, Rgb, Rgba, Vec2, fract, random, sin, smoothstep, srgb, vec2 }
import ../land/land
import ./layer { Layer }
import ./settled
import ./sheet { Sheet, paper, sepia }
import ./streets { StreetMark }

const timber: Rgb = srgb(0x9a5f33)

// Half of the stretches have a cart, which fades in at one end and out at the other.
pub fn draw_carts(edit pass: RenderPass, sheet: Sheet, streets: Layer<StreetMark>) {
  for batch in streets.batches {
    pass.draw_quads(
      batch,
      :alpha,
      street => Quad.square(cart_on(street, sheet).at, 3),
      (pixel, street) => {
        cart = cart_on(street, sheet)
        offset = pixel.position_2d() - cart.at
        to_wagon = max(offset.dot(cart.forward).abs() - 1, offset.cross(cart.forward).abs() - 0.6)
        to_horse = (offset - cart.forward * 1.8).length() - 0.5
        street.ink.with_alpha(sheet.fill(min(to_wagon, to_horse)) * cart.opacity)
      },
    )
  }
}

data Cart { at: Vec2, forward: Vec2, opacity: F32 }

fn cart_on(street: StreetMark, sheet: Sheet) -> Cart {
  luck = fract(street.from.x * 0.731 + street.to.y * 0.377)
  span = (street.to - street.from) * shading.sign(luck - 0.25)
  share =
    fract(sheet.seconds * (2.5 + luck * 3) / (street.to - street.from).length() + luck * 40) - 0.5
  forward = span.normalize_or_zero()
  at = street.from.mix(street.to, 0.5)
    + span * share
    + forward.perpendicular() * (street.half_width * 0.4)
  is_open = luck < 0.5 and sheet.month > street.built + 24
  Cart { at, forward, opacity: if is_open { smoothstep(0.5, 0.35, share.abs()) * 0.9 } else { 0 } }
}

// Moorings are scattered all over the map. Only those on water near the town get a boat.
pub fn scatter_moorings() -> gpu.Buffer<Vec2> {
  gpu.Buffer.filled_by(2400, k => vec2(random(k *% 7 +% 3), random(k *% 7 +% 5)) * land.size)
}

pub fn draw_boats(
  edit pass: RenderPass,
  sheet: Sheet,
  moorings: gpu.Buffer<Vec2>,
  terrain: Texture,
  settlement: Texture,
) {
  pass.draw_quads(
    moorings,
    :alpha,
    mooring => boat_from(mooring, sheet, terrain, settlement),
    (pixel, _) => boat_color(sheet, (pixel.uv - 0.5) * 14),
  )
}

// A boat plies up and down, keeping its distance from the bank.
fn boat_from(mooring: Vec2, sheet: Sheet, terrain: Texture, settlement: Texture) -> Quad {
  stride = sin(sheet.seconds * 0.09 + mooring.x) * 7
  var at = mooring
  for _ in 0..5 { at += along_bank(terrain, at) * stride }

  is_afloat = -14 < shore_at(terrain, mooring) < -6 and shore_at(terrain, at) < -2
  scale: F32 = if is_afloat and land.margin(mooring) > 45 {
    smoothstep(90, 100, settled.at(settlement, mooring).farmed)
  } else {
    0
  }

  across = along_bank(terrain, at) * (7 * scale)
  Quad { center: at, across, down: across.perpendicular() }
}

fn shore_at(terrain: Texture, at: Vec2) -> F32 { terrain.sample(at / land.size).g }

fn along_bank(terrain: Texture, at: Vec2) -> Vec2 {
  across = shore_at(terrain, at + vec2(6, 0)) - shore_at(terrain, at - vec2(6, 0))
  down = shore_at(terrain, at + vec2(0, 6)) - shore_at(terrain, at - vec2(0, 6))
  vec2(across, down).normalize_or_zero().perpendicular()
}

fn boat_color(sheet: Sheet, local: Vec2) -> Rgba {
  to_hull = local.y.abs() - 1.9 + local.x * local.x * 0.062
  to_sail = max((local - vec2(-2.2, 0)).length() - 4, 5 - (local - vec2(-4.9, 0)).length())
  hull = sepia.mix(timber, sheet.fill(to_hull + 0.4))
  color = hull.mix(sepia, sheet.fill(to_sail - 0.25)).mix(paper, sheet.fill(to_sail))
  color.with_alpha(sheet.fill(min(to_hull, to_sail - 0.25)))
}
