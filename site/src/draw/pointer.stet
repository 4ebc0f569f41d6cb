// A dashed ring, which shows the ground that a tool would touch.
import gpu
import graphics { RenderPass }
import shading { Quad, Vec2, sin, step }
import ./sheet { Sheet, paper, sepia }

pub data Ring { center: Vec2, radius: F32 }

pub fn draw(edit pass: RenderPass, sheet: Sheet, marked: Ring) {
  pass.draw_quads(
    gpu.Buffer.of([marked]),
    :alpha,
    ring => Quad.square(ring.center, ring.radius + sheet.pixel * 3),
    (pixel, ring) => {
      offset = pixel.position_2d() - ring.center
      dash = step(-0.5, sin(offset.y.atan2(offset.x + 0.0001) * 16 - sheet.seconds * 4))
      paper.mix(sepia, dash)
        .with_alpha(sheet.stroke(offset.length() - ring.radius, sheet.pixel * 2.5))
    },
  )
}
