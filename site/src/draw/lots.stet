// Lots, each with its yard, its house and perhaps a tree.
import graphics { RenderPass }
import random
import shading { Quad, Rgb, Rgba, Vec2, smoothstep, srgb, vec2 }
import ../dice { between }
import ../plan/carve { most_corners }
import ../rules/era { Era }
import ../rules/lot { Lot }
import ./buildings { Building, Range }
import ./inks
import ./layer { Layer }
import ./sheet { Sheet, toward_sun }
import ./trees { Tree }

const garden_green: Rgb = srgb(0xa9c47f)

// A straight boundary, which is `offset` from the door in the direction `outward`.
data Fence { outward: Vec2, offset: F32 }

// `door` is the middle of the front, and `along` is the street's direction there. The rest is
// measured from those, as a Range is.
pub data LotMark {
  door: Vec2,
  along: Vec2,
  bounds: Range,
  fences: [Fence; most_corners],
  building: Building,
  tree: Tree,
  laid_out: F32,
  raised: F32,
  ink: Rgb,
  yard: Rgb,
  roof: Rgb,
}

pub fn LotMark.new(lot: Lot, seed: Int) -> LotMark {
  var rng = random.new(seed)
  (door, along) = (lot.front().middle(), lot.front().span().normalize_or_zero())
  corners = lot.outline.meters().map(corner => turned_back(corner - door, along))
  (bounds, age) = (bounds_of(corners), Era.at(lot.built))
  colors = if lot.is_church { inks.church } else { inks.of(age) }
  (width, depth) = (lot.front().span().length(), bounds.half_size.y * 2)
  LotMark {
    door,
    along,
    bounds,
    fences: fences_around(corners),
    building: if lot.is_church {
      buildings.church(bounds)
    } else {
      buildings.house(age, width, depth, edit rng)
    },
    tree: yard_tree(lot, depth, edit rng),
    laid_out: F32(lot.built) + between(edit rng, 4, 14),
    raised: F32(lot.built) + between(edit rng, 22, 60),
    ink: srgb(colors.line),
    yard: srgb(colors.yard).mix(garden_green, between(edit rng, 0, 0.75).powi(2)),
    roof: srgb(colors.roof).mix(srgb(colors.other_roof), between(edit rng, 0, 1)),
  }
}

// The wider a lot is, the likelier it is to have a tree at the back. One with no radius isn't
// drawn.
fn yard_tree(lot: Lot, depth: F32, edit rng: random.Rng) -> Tree {
  span = lot.front().span()
  has_tree = depth > 17 and not lot.is_church and rng.chance(F64(span.length()) / 20)
  at = lot.behind_door(depth - 3.2) + span * between(edit rng, -0.2, 0.2)
  Tree { at, radius: if has_tree { between(edit rng, 2.2, 3.4) } else { 0 } }
}

fn turned_back(offset: Vec2, along: Vec2) -> Vec2 { vec2(along.dot(offset), along.cross(offset)) }

fn bounds_of(corners: [Vec2]) -> Range {
  var low = Vec2.zero(), high = Vec2.zero()
  for corner in corners { (low, high) = (low.min(corner), high.max(corner)) }
  Range { center: (low + high) / 2, half_size: (high - low) / 2 }
}

// A lot that has fewer corners repeats some of its fences.
fn fences_around(corners: [Vec2]) -> [Fence; most_corners] {
  var fences = [Fence { outward: Vec2.zero(), offset: 0 }; most_corners]
  for k in 0..most_corners {
    (from, to) = (corners[k % corners.size], corners[(k + 1) % corners.size])
    outward = (from - to).normalize_or_zero().perpendicular()
    fences[k] = Fence { outward, offset: outward.dot(from) }
  }

  fences
}

// All the yards go down first, so that a house's shadow falls on its neighbors'.
pub fn draw(edit pass: RenderPass, sheet: Sheet, lots: Layer<LotMark>) {
  for batch in lots.batches {
    pass.draw_quads(
      batch,
      :alpha,
      lot => lot.quad(sheet.pixel),
      (pixel, lot) => lot.yard_at(sheet, pixel.position_2d()),
    )
  }

  for batch in lots.batches {
    pass.draw_quads(
      batch,
      :alpha,
      lot => lot.quad(3),
      (pixel, lot) => lot.house_at(sheet, pixel.position_2d()),
    )
  }
}

fn LotMark.quad(self, margin: F32) -> Quad {
  half = @bounds.half_size + margin
  Quad {
    center: @door + @bounds.center.rotate(@along),
    across: @along * half.x,
    down: @along.perpendicular() * half.y,
  }
}

fn LotMark.distance_to_fence(self, local: Vec2) -> F32 {
  var farthest: F32 = -99
  for k in 0..most_corners {
    farthest = max(farthest, @fences[k].outward.dot(local) - @fences[k].offset)
  }

  farthest
}

fn LotMark.yard_at(self, sheet: Sheet, at: Vec2) -> Rgba {
  outside = @distance_to_fence(turned_back(at - @door, @along)) - 0.1
  color = @yard.mix(@ink, sheet.stroke(outside, 0.25 + sheet.pixel * 0.3) * 0.8)
  color.with_alpha(sheet.fill(outside - sheet.pixel / 2) * sheet.progress(@laid_out, 8))
}

fn LotMark.house_at(self, sheet: Sheet, at: Vec2) -> Rgba {
  growth = smoothstep(0, 1, sheet.progress(@raised, 14))
  (local, sun) = (turned_back(at - @door, @along), turned_back(toward_sun, @along))

  // A new house swells from its ridge out to its walls.
  unbuilt = (1 - growth) * 5
  to_wall = @distance_to_house(local) + unbuilt
  shadow = sheet.fill(
    min(@distance_to_house(local + sun), @distance_to_house(local + sun * 1.9)) + unbuilt
  )
  if to_wall > sheet.pixel and (at - @tree.at).length() < @tree.radius * 1.4 {
    leaves = @tree.color_at(sheet, (at - @tree.at) / @tree.radius)
    return leaves.rgb().with_alpha(max(leaves.a, shadow * 0.4) * growth)
  }

  range = if @building.main.distance_to(local) < 0 { @building.main } else { @building.wing }
  to_eaves = max(range.distance_to(local), to_wall)
  roof = @roof * range.roof_light(@building.is_hipped, local, sun, sheet)
  @ink.mix(roof, 1 - sheet.stroke(max(-to_eaves, 0), 0.5 + sheet.pixel * 0.4))
    .with_alpha(max(sheet.fill(to_wall), shadow * 0.4) * growth)
}

fn LotMark.distance_to_house(self, local: Vec2) -> F32 {
  max(
    min(@building.main.distance_to(local), @building.wing.distance_to(local)),
    @distance_to_fence(local),
  )
}
