// The town wall, with battlements and round towers. Streets are drawn over it, to make the gates.
import graphics { RenderPass }
import shading { Quad, Rgb, Rgba, Vec2, fract, srgb, step }
import ../plane { distance_to_segment }
import ../rules/wall { Wall }
import ./layer { Layer }
import ./sheet { Sheet, sepia, toward_sun }

const stone: Rgb = srgb(0x766a5e)
const coping: Rgb = srgb(0xc4b8a2)

pub data WallMark { from: Vec2, to: Vec2, built: F32, tower_radius: F32 }

pub fn WallMark.new(wall: Wall, position: Size) -> WallMark {
  WallMark {
    from: wall.line.from.meters(),
    to: wall.line.to.meters(),
    built: F32(wall.built),
    tower_radius: if position % 2 == 0 { 4.8 } else { 0 },
  }
}

pub fn draw(edit pass: RenderPass, sheet: Sheet, walls: Layer<WallMark>) {
  for batch in walls.batches {
    pass.draw_quads(
      batch,
      :alpha,
      wall => Quad.stroke(wall.from, wall.to, 9),
      (pixel, wall) => wall.color_at(sheet, pixel.position_2d()),
    )
  }
}

fn WallMark.color_at(self, sheet: Sheet, at: Vec2) -> Rgba {
  outside = @distance_to(at)
  merlon = step(0.45, fract((at - @from).length() / 2.4))
  is_tower = @distance_to_tower(at) < 0
  pale = if is_tower {
    sheet.fill(@distance_to_tower(at) + 2)
  } else {
    sheet.stroke(outside + 0.9, 0.9) * merlon
  }

  shadow = sheet.fill(@distance_to(at + toward_sun * 2.5))
  masonry = sepia.mix(stone.mix(coping, pale), sheet.fill(outside + 0.5))
  masonry.with_alpha(max(sheet.fill(outside), shadow * 0.35) * sheet.progress(@built, 6))
}

fn WallMark.distance_to(self, at: Vec2) -> F32 {
  min(distance_to_segment(at, @from, @to) - 2, @distance_to_tower(at))
}

// Streets leave from the wall's corners, so a tower is safe in the middle.
fn WallMark.distance_to_tower(self, at: Vec2) -> F32 {
  (at - @from.mix(@to, 0.5)).length() - @tower_radius
}
