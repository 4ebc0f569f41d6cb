// Streets and bridges, and the dashed lines where more are pegged out.
import gpu
import graphics { RenderPass }
import shading { Quad, Rgb, Rgba, Vec2, fract, srgb }
import ../plane { distance_to_segment }
import ../rules/era { Era }
import ../rules/geometry { Segment, per_meter }
import ../rules/street { Street }
import ./inks
import ./layer { Layer }
import ./sheet { Sheet, toward_sun }

pub data StreetMark {
  from: Vec2,
  to: Vec2,
  half_width: F32,
  built: F32,
  ink: Rgb,
  paving: Rgb,
  is_bridge: Bool,
}

pub fn StreetMark.new(street: Street) -> StreetMark {
  colors = inks.of(Era.at(street.built))
  StreetMark {
    from: street.line.from.meters(),
    to: street.line.to.meters(),
    half_width: F32(street.half_width) / per_meter,
    built: F32(street.built),
    ink: srgb(colors.line),
    paving: srgb(colors.paving),
    is_bridge: street.is_bridge,
  }
}

// A street is drawn from one end, at the pace of its crew, so a pen seems to run along the route.
fn StreetMark.pen(self, sheet: Sheet) -> Vec2 {
  @from.mix(@to, max(sheet.progress(@built, 7), 0.01))
}

pub fn StreetMark.quad(self, sheet: Sheet, reach: F32) -> Quad {
  Quad.stroke(@from, @pen(sheet), if sheet.month >= @built { reach } else { 0 })
}

pub fn StreetMark.distance_to(self, sheet: Sheet, at: Vec2) -> F32 {
  distance_to_segment(at, @from, @pen(sheet))
}

// All the ink goes down before any paving, so that no curb is drawn across a junction.
pub fn draw(edit pass: RenderPass, sheet: Sheet, streets: Layer<StreetMark>) {
  for batch in streets.batches {
    pass.draw_quads(
      batch,
      :alpha,
      street => street.quad(sheet, street.half_width + 4 + sheet.pixel),
      (pixel, street) => street.ink_at(sheet, pixel.position_2d()),
    )
  }

  for batch in streets.batches {
    pass.draw_quads(
      batch,
      :alpha,
      street => street.quad(sheet, street.half_width + sheet.pixel),
      (pixel, street) => street.paving_at(sheet, pixel.position_2d()),
    )
  }
}

fn StreetMark.paving_at(self, sheet: Sheet, at: Vec2) -> Rgba {
  @paving.with_alpha(sheet.fill(@distance_to(sheet, at) - @half_width + sheet.pixel * 0.3))
}

// A bridge has heavy parapets, piers that stick out, and a shadow on the water.
fn StreetMark.ink_at(self, sheet: Sheet, at: Vec2) -> Rgba {
  to_curb = @distance_to(sheet, at) - @half_width - 0.25 - sheet.pixel * 0.6
  if not @is_bridge { return @ink.with_alpha(sheet.fill(to_curb)) }

  along = (at - @from).dot((@to - @from).normalize_or_zero())
  is_on_span = 6 < along < (@to - @from).length() - 6
  pier = max(2 - (fract(along / 11) - 0.5).abs() * 11 * 1.3, 0)
  stonework = sheet.fill(to_curb - (if is_on_span { 0.8 + pier } else { 0 }))
  shadow = sheet.fill(@distance_to(sheet, at + toward_sun * 3.5) - @half_width)
  @ink.with_alpha(max(stonework, shadow * 0.35))
}

data Dashes { from: Vec2, to: Vec2 }

pub fn draw_pegged(edit pass: RenderPass, sheet: Sheet, lines: [Segment], era: Era) {
  ink = srgb(inks.of(era).line)
  pass.draw_quads(
    gpu.Buffer.of(lines.map(line => Dashes { from: line.from.meters(), to: line.to.meters() })),
    :alpha,
    line => Quad.stroke(line.from, line.to, 2 + sheet.pixel),
    (pixel, line) => {
      at = pixel.position_2d()
      dash = shading.step(0.45, fract((at - line.from).length() / 5 - sheet.seconds * 2))
      string = sheet.stroke(distance_to_segment(at, line.from, line.to), 0.3 + sheet.pixel) * dash
      ink.with_alpha(max(string, sheet.fill((at - line.to).length() - 1.3)) * 0.85)
    },
  )
}
