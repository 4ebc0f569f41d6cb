// Woods. A tree is planted every few meters all over the map, and the GPU decides which to show.
import gpu
import graphics { RenderPass, Texture }
import shading { Quad, Rgb, Rgba, Vec2, noise, random, sin, smoothstep, srgb, vec2 }
import ../land/land
import ./settled
import ./sheet { Sheet, toward_sun }

const sunlit_leaves: Rgb = srgb(0xb4c27a)
const shaded_leaves: Rgb = srgb(0x5f8551)
const leaf_ink: Rgb = srgb(0x33472c)

const columns = 200
const rows = 125

// A wild tree only grows where the woods are at least as dense as it `needs`, from 0 to 1.
pub data Tree { at: Vec2, radius: F32, needs: F32 = 0 }

pub fn plant_woods() -> gpu.Buffer<Tree> {
  gpu.Buffer.filled_by(columns * rows, k => {
    cell = vec2(F32(k % columns) + random(k *% 4), F32(k / columns) + random(k *% 4 +% 1))
    at = cell * land.size / vec2(F32(columns), F32(rows))
    Tree { at, radius: 4.6 + random(k *% 4 +% 2) * 3, needs: random(k *% 4 +% 3) }
  })
}

pub fn draw_woods(
  edit pass: RenderPass,
  sheet: Sheet,
  woods: gpu.Buffer<Tree>,
  terrain: Texture,
  settlement: Texture,
) {
  pass.draw_quads(
    woods,
    :alpha,
    tree => tree.quad(tree.growth(sheet, terrain, settlement)),
    (pixel, tree) => tree.color_at(sheet, (pixel.uv * 2 - 1) * quad_radii),
  )
}

// How thickly wooded a place is, from 0 to 1. Woods come in patches, and leave the hilltops bare.
pub fn woodland(sheet: Sheet, at: Vec2, height: F32) -> F32 {
  patch = noise(at / 230 + height * 0.04 + sheet.variety * 5) * 0.75 + noise(at / 60) * 0.25
  smoothstep(0.58, 0.7, patch) * smoothstep(36, 22, height)
}

// A few trees also stand alone, or by the water. Any of them is felled when a street comes near.
fn Tree.growth(self, sheet: Sheet, terrain: Texture, settlement: Texture) -> F32 {
  ground = terrain.sample(@at / land.size)
  (height, shore) = (ground.r, ground.g)
  density = woodland(sheet, @at, height) + smoothstep(24, 6, shore) * 0.16 + 0.008
  if @needs > density or shore < 4 or land.margin(@at) < 9 { return 0 }
  smoothstep(23, 21, settled.at(settlement, @at).cleared)
}

// The quad is wider than the crown, to leave room for its shadow.
const quad_radii: F32 = 1.5

pub fn Tree.quad(self, growth: F32) -> Quad { Quad.square(@at, @radius * quad_radii * growth) }

// `offset` is from the trunk, in radii.
pub fn Tree.color_at(self, sheet: Sheet, offset: Vec2) -> Rgba {
  lobes = sin(offset.y.atan2(offset.x + 0.0001) * 3.5 + @at.x).abs() * 0.16
  to_crown = (offset.length() - 0.84 - lobes) * @radius
  to_shadow = ((offset + toward_sun * 0.4).length() - 0.95) * @radius

  light = smoothstep(-0.9, 1.1, offset.dot(toward_sun) + sin(@at.x * 7) * 0.35)
  leaves = shaded_leaves.mix(sunlit_leaves, light)
  crown = leaf_ink.mix(leaves, sheet.fill(to_crown + 0.25))
  crown.with_alpha(max(sheet.fill(to_crown - 0.15), sheet.fill(to_shadow) * 0.3))
}
