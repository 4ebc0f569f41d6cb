// What every shader knows about the picture, and the pen strokes that they share.
import shading { Camera2d, Rgb, Vec2, saturate, srgb, vec2 }

pub const paper: Rgb = srgb(0xf3e7c8)
pub const sepia: Rgb = srgb(0x3d2c1e)

// The light comes from the top left, as it does on most maps.
pub const toward_sun: Vec2 = vec2(-0.6, -0.8)

// `pixel` is the size of one in meters, and `seconds` drives whatever moves by itself. The map
// shows the town as it was in `month`. `variety` is a number that differs from one land to the
// next.
pub data Sheet { view: Camera2d, pixel: F32, seconds: F32, month: F32, variety: F32 }

// Goes from 0 to 1 over the months that follow `start`.
pub fn Sheet.progress(self, start: F32, months: F32) -> F32 { saturate((@month - start) / months) }

// How much of a pixel a shape covers, given the distance to its outline, which is negative inside.
pub fn Sheet.fill(self, distance: F32) -> F32 { saturate(0.5 - distance / @pixel) }

// The same for a line, given the distance to its middle. One that's thinner than a pixel is faint.
pub fn Sheet.stroke(self, distance: F32, width: F32) -> F32 {
  @fill(distance.abs() - max(width, @pixel) / 2) * min(width / @pixel, 1)
}
