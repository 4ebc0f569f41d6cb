// The land, drawn as a wash of color on paper, with contour lines and inked banks.
import gpu
import graphics { RenderPass, Texture }
import shading { Rgb, Vec2, fract, noise, rgb, rgba, smoothstep, srgb, vec2 }
import ../land/land { Land }
import ./fields
import ./sheet { Sheet, paper, sepia, toward_sun }

const desk: Rgb = srgb(0x3a2f27)
const meadow: Rgb = srgb(0xd3d8a0)
const upland: Rgb = srgb(0xdcb882)
const contour_ink: Rgb = srgb(0x8a5f33)
const shallows: Rgb = srgb(0xa9d2cf)
const deeps: Rgb = srgb(0x72aebb)
const water_ink: Rgb = srgb(0x27566b)

const contour_interval: F32 = 4
const border_width: F32 = 26

// Each pixel holds a height, a distance to water, and the slope across and down.
pub fn survey(country: Land, terrain: Texture) {
  var cells = graphics.Grid.filled(land.columns, land.rows, Vec2.zero())
  cells.cells = gpu.Buffer.of(country.heights_and_shores())
  terrain.fill((x, y) => {
    across = cells.at(x + 1, y).x - cells.at(x - 1, y).x
    down = cells.at(x, y + 1).x - cells.at(x, y - 1).x
    slope = vec2(across, down) / (2 * land.cell_size)
    rgba(cells.at(x, y).x, cells.at(x, y).y, slope.x, slope.y)
  })
}

pub fn draw(edit pass: RenderPass, sheet: Sheet, terrain: Texture, settlement: Texture) {
  pass.fill(pixel => {
    at = pixel.position_2d()
    here = terrain.sample(at / land.size)
    cover = fields.over(grass(at, here.r, here.g), sheet, at, terrain, settlement)
    dry = with_relief(sheet, cover, here.r, here.ba())
    framed(sheet, with_water(sheet, dry, at, here.g), at) * grain(at, vec2(pixel.x, pixel.y))
  })
}

fn grass(at: Vec2, height: F32, shore: F32) -> Rgb {
  lushness = 0.15 + noise(at / 170) * 0.45 + smoothstep(90, 0, shore) * 0.4
  paper.mix(meadow, lushness).mix(upland, smoothstep(10, 55, height))
}

fn with_relief(sheet: Sheet, color: Rgb, height: F32, slope: Vec2) -> Rgb {
  shade = slope.dot(toward_sun)
  lit = color
    .mix(
      color * rgb(0.5, 0.48, 0.56),
      smoothstep(0, 0.5, shade) * 0.7 + shading.saturate(shade) * 0.6,
    )
    .mix(paper, shading.saturate(-shade * 1.6))

  // Dividing by the slope turns a difference in height into a distance over the ground.
  steepness = max(slope.length(), 0.001)
  to_contour = (fract(height / contour_interval) - 0.5) * contour_interval / steepness
  strength = smoothstep(0.01, 0.09, steepness) * 0.5
  lit.mix(contour_ink, sheet.stroke(to_contour, 0.25 + sheet.pixel * 0.7) * strength)
}

fn with_water(sheet: Sheet, dry: Rgb, at: Vec2, shore: F32) -> Rgb {
  if shore > 8 { return dry }

  // Ripples run beside the banks, as on an engraved map, and creep toward them.
  to_ripple = (fract(shore / 4.5 - sheet.seconds * 0.18) - 0.5) * 4.5
  broken = smoothstep(0.3, 0.6, noise(at / 16 + vec2(sheet.seconds * 0.1, 0)))
  ripple = sheet.stroke(to_ripple, 0.45) * broken * smoothstep(-22, 0, shore)
  water = shallows.mix(deeps, smoothstep(0, -24, shore)).mix(water_ink, ripple * 0.6)
  dry.mix(water, sheet.fill(shore)).mix(water_ink, sheet.stroke(shore, 0.5 + sheet.pixel * 0.7))
}

// The map has a ruled border, whose bars are each a hundred meters long, and lies on a desk.
fn framed(sheet: Sheet, map: Rgb, at: Vec2) -> Rgb {
  outside = -land.margin(at)
  is_on_side = at.x < 0 or at.x > land.size.x
  bar = shading.step(0.5, fract((if is_on_side { at.y } else { at.x }) / 200))
  rules =
    sheet.stroke(outside, 1.4) + sheet.stroke(outside - 6, 1.4) + sheet.stroke(outside - 13, 2.6)
  ink = shading.saturate(rules + sheet.stroke(outside - 3, 6) * bar)
  map.mix(paper, sheet.fill(-outside)).mix(sepia, ink).mix(desk, sheet.fill(border_width - outside))
}

// Stains belong to the paper, and fibers to the screen, so that they're fine at any zoom.
fn grain(at: Vec2, on_screen: Vec2) -> F32 {
  0.93 + noise(at / 37) * 0.05 + noise(on_screen / 1.7) * 0.05
}
