// Which part of the map the window shows.
import shading { Camera2d, Vec2, clamp, vec2 }
import extra/gestures { Motion }
import ../land/land

const closest_zoom: F32 = 9

// `window` is in CSS pixels, and `zoom` is how many of those a meter takes.
pub data Camera { center: Vec2 = land.size / 2, zoom: F32 = 1, window: Vec2 = vec2(1280, 800) }

// The widest view that the map fills.
pub fn Camera.filling(window: Vec2) -> Camera {
  Camera { zoom: (window / land.size).max_abs_component(), window }
}

pub fn Camera.view(self) -> Camera2d {
  Camera2d { top_left: @place_under(Vec2.zero()), size: @window / @zoom }
}

pub fn Camera.place_under(self, pixel: Vec2) -> Vec2 { @center + (pixel - @window / 2) / @zoom }

// What was under the gesture stays under it, unless that would lose the map.
pub fn Camera.follow(edit self, motion: Motion) {
  pixel = vec2(F32(motion.x), F32(motion.y))
  held = @place_under(pixel - vec2(F32(motion.dx), F32(motion.dy)))
  farthest_zoom = 0.8 / (land.size / @window).max_abs_component()
  @zoom = clamp(@zoom * F32(motion.scale), farthest_zoom, closest_zoom)
  @center = (@center + held - @place_under(pixel)).max(Vec2.zero()).min(land.size)
}
