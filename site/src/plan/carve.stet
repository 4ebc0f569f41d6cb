// Trims a proposed lot until it fits among what's already there.
import shading { Vec2 }
import ../plane
import ../rules/polygon { Polygon, are_apart }

pub const most_corners = 6

// These are in meters. The gap is enough that rounding a corner can't make an overlap.
const gap: F32 = 0.12
const narrowest_front: F32 = 4.2
const smallest_area: F32 = 26

// The first edge is the front, before and after. Returns none if too little is left for a house.
pub fn carve(proposed: Polygon, obstacles: [Polygon]) -> Polygon? {
  var shape = proposed
  for obstacle in obstacles {
    if not are_apart(shape, obstacle) { shape = try best_cut(shape.meters(), obstacle.meters()) }
  }

  if plane.area(shape.meters()) >= smallest_area { shape } else { none }
}

// A cut along any edge of the obstacle clears it, so this takes the one that leaves the most.
fn best_cut(shape: [Vec2], obstacle: [Vec2]) -> Polygon? {
  var pieces = List<Polygon>()
  for k, corner in obstacle {
    outward = (corner - obstacle[(k + 1) % obstacle.size]).normalize_or_zero().perpendicular()
    piece =
      front_first(clipped(shape, corner + outward * gap, outward), shape[0], shape[1]) else continue
    if Polygon.nearest(simplified(piece)) is some(outline) { pieces.push(outline) }
  }

  pieces.max_by(piece => plane.area(piece.meters()))
}

// The part of a convex shape that's ahead of `origin`, for someone who faces along `way`.
fn clipped(shape: [Vec2], origin: Vec2, way: Vec2) -> List<Vec2> {
  var kept = List<Vec2>()
  for k, corner in shape {
    next = shape[(k + 1) % shape.size]
    (here, there) = ((corner - origin).dot(way), (next - origin).dot(way))
    if here >= 0 { kept.push(corner) }
    if (here >= 0) != (there >= 0) { kept.push(corner.mix(next, here / (here - there))) }
  }

  kept
}

// Starts the corners at what's left of the old front, if that's wide enough.
fn front_first(corners: [Vec2], front_from: Vec2, front_to: Vec2) -> List<Vec2>? {
  for k, corner in corners {
    next = corners[(k + 1) % corners.size]
    is_on_front =
      [corner, next].all(end => plane.distance_to_segment(end, front_from, front_to) < 0.05)
    if is_on_front and (next - corner).length() >= narrowest_front {
      return corners[k..] + corners[..k]
    }
  }

  none
}

// Drops the back corners that matter least. That only ever shrinks a convex shape.
fn simplified(take corners: List<Vec2>) -> List<Vec2> {
  while corners.size > 3 {
    ears = List.filled_by(corners.size - 2, k => (k + 2, ear_area(corners, k + 2)))
    (least, area) = ears.min_by(ear => ear.1) else panic("there are two back corners or more")
    if area > 1.5 and corners.size <= most_corners { break }
    _ = corners.remove(least)
  }

  corners
}

fn ear_area(corners: [Vec2], k: Size) -> F32 {
  plane.area([corners[k - 1], corners[k], corners[(k + 1) % corners.size]])
}
