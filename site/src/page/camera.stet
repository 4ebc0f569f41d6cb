// Which part of the map the window shows.
import shading { Camera2d, Vec2, clamp, vec2 }
import extra/gestures { Motion }
import ../land/land

const closest_zoom: F32 = 9
const elbow_room: F32 = 120

// `window` is in CSS pixels, and `zoom` is how many of those a meter takes.
pub data Camera { center: Vec2 = land.size / 2, zoom: F32 = 1, window: Vec2 = vec2(1280, 800) }

// The widest view that the map fills.
pub fn Camera.filling(window: Vec2) -> Camera {
  Camera { zoom: (window / land.size).max_abs_component(), window }
}

pub fn Camera.view(self) -> Camera2d {
  Camera2d { top_left: @place_under(Vec2.zero()), size: @window / @zoom }
}

pub fn Camera.place_under(self, pixel: Vec2) -> Vec2 { @center + (pixel - @window / 2) / @zoom }

// What was under the gesture stays under it, unless that would lose the map.
pub fn Camera.follow(edit self, motion: Motion) {
  pixel = vec2(F32(motion.x), F32(motion.y))
  held = @place_under(pixel - vec2(F32(motion.dx), F32(motion.dy)))
  farthest_zoom = 0.8 / (land.size / @window).max_abs_component()
  @zoom = clamp(@zoom * F32(motion.scale), farthest_zoom, closest_zoom)
  @center = (@center + held - @place_under(pixel)).max(Vec2.zero()).min(land.size)
}

// Eases toward a view that has all of these places in it, with room around them for the panels. It
// stops short of showing anything beyond the map.
pub fn Camera.glide(edit self, places: [Vec2], seconds: F32) {
  var low = places.first() else return, high = low
  for place in places { (low, high) = (low.min(place), high.max(place)) }

  snug_zoom = 0.85 / ((high - low + elbow_room * 2) / @window).max_abs_component()
  zoom = max(snug_zoom, Camera.filling(@window).zoom)
  half_view = @window / zoom / 2
  center = low.mix(high, 0.5).max(half_view).min(land.size - half_view)

  share = 1 - shading.exp(-seconds * 0.9)
  (@center, @zoom) = (@center.mix(center, share), 1 / shading.mix(1 / @zoom, 1 / zoom, share))
}
