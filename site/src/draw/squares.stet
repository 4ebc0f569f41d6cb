// Market squares: cobbles, a well in the middle, and a ring of striped stalls.
import graphics { RenderPass }
import math { tau }
import shading { Quad, Rgb, Rgba, Vec2, direction, fract, round, srgb, step, vec2 }
import ../grow/market { Market }
import ../plane { heading_of }
import ../rules/era { Era }
import ./inks
import ./layer { Layer }
import ./sheet { Sheet, paper, sepia }

const well_water: Rgb = srgb(0x72aebb)
const red_awning: Rgb = srgb(0xc2412d)
const blue_awning: Rgb = srgb(0x2f6f9a)
const stall_angle: F32 = tau / 8

pub data SquareMark { center: Vec2, corners: [Vec2; 4], founded: F32, paving: Rgb }

pub fn SquareMark.new(square: Market) -> SquareMark {
  corners = square.outline.corners.map(corner => corner.meters())
  SquareMark {
    center: square.center(),
    corners: [corners[0], corners[1], corners[2], corners[3]],
    founded: F32(square.founded),
    paving: srgb(inks.of(Era.at(square.founded)).paving),
  }
}

pub fn draw(edit pass: RenderPass, sheet: Sheet, squares: Layer<SquareMark>) {
  for batch in squares.batches {
    pass.draw_quads(
      batch,
      :alpha,
      square => Quad.square(square.center, market.radius),
      (pixel, square) => square.color_at(sheet, pixel.position_2d()),
    )
  }
}

fn SquareMark.color_at(self, sheet: Sheet, at: Vec2) -> Rgba {
  from_center = (at - @center).length()
  cobbles = @paving.mix(
    sepia,
    sheet.stroke((fract(from_center / 2) - 0.5) * 2, 0.2) * step(from_center, 16) * 0.3,
  )
  well =
    cobbles.mix(sepia, sheet.fill(from_center - 3.4)).mix(well_water, sheet.fill(from_center - 2.6))
  with_stalls(well, sheet, at - @center)
    .with_alpha(sheet.fill(@distance_to_edge(at)) * sheet.progress(@founded - 2, 8))
}

fn SquareMark.distance_to_edge(self, at: Vec2) -> F32 {
  var farthest: F32 = -99
  for k in 0..4 {
    along = (@corners[(k + 1) % 4] - @corners[k]).normalize_or_zero()
    farthest = max(farthest, (at - @corners[k]).cross(along))
  }

  farthest
}

fn with_stalls(ground: Rgb, sheet: Sheet, offset: Vec2) -> Rgb {
  stall = round(heading_of(offset + 0.0001) / stall_angle)
  local = offset.rotate(direction(-stall * stall_angle)) - vec2(11, 0)
  outside = max(local.x.abs() - 1.7, local.y.abs() - 2.7)
  dye = red_awning.mix(blue_awning, fract(stall / 2) * 2)
  awning = dye.mix(paper, sheet.stroke((fract(local.y / 1.3) - 0.5) * 1.3, 0.5))
  ground.mix(sepia, sheet.fill(outside - 0.3)).mix(awning, sheet.fill(outside))
}
