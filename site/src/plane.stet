// Geometry in meters, for planning and drawing. No rule rests on it.
import math { pi, tau }
import shading { Vec2, modulo, saturate }

pub fn distance_to_segment(at: Vec2, from: Vec2, to: Vec2) -> F32 {
  span = to - from
  along = saturate((at - from).dot(span) / max(span.length_squared(), 0.0001))
  (at - from - span * along).length()
}

// A heading is an angle in radians, clockwise from east.
pub fn heading_of(span: Vec2) -> F32 { span.y.atan2(span.x) }

// The smallest turn from one heading to another. It's positive to the right.
pub fn turn_between(from: F32, to: F32) -> F32 { modulo(to - from + pi, tau) - pi }

// How far one can go from `at` along the unit vector `way` before meeting the segment.
pub fn distance_ahead(at: Vec2, way: Vec2, from: Vec2, to: Vec2) -> F32? {
  slant = way.cross(to - from)
  if slant.abs() < 0.001 { return none }
  (ahead, share) = ((from - at).cross(to - from) / slant, (from - at).cross(way) / slant)
  if ahead > 0 and 0 <= share <= 1 { ahead } else { none }
}

// It's positive if the corners run clockwise.
pub fn area(corners: [Vec2]) -> F32 {
  var doubled: F32 = 0
  for k in 2..corners.size {
    doubled += (corners[k - 1] - corners[0]).cross(corners[k] - corners[0])
  }

  doubled / 2
}

expect distance_to_segment(shading.vec2(5, 3), Vec2.zero(), shading.vec2(9, 0)) == 3
expect distance_to_segment(shading.vec2(4, 3), Vec2.zero(), Vec2.zero()) == 5
expect 0.28 < turn_between(3, -3) < 0.29
