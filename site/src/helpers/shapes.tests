// Shapes and towns for tests, in decimeters.
import shading { vec2 }
import ../rules/geometry { Coordinate, Point, Segment }
import ../rules/polygon { Polygon }
import ../rules/street { Street }
import ../rules/town { Town }

pub fn point(x: Coordinate, y: Coordinate) -> Point { Point { x, y } }

pub fn segment(x: Coordinate, y: Coordinate, to_x: Coordinate, to_y: Coordinate) -> Segment {
  Segment { from: point(x, y), to: point(to_x, to_y) }
}

// Its first edge is the top one.
pub fn box(left: Coordinate, top: Coordinate, right: Coordinate, bottom: Coordinate) -> Polygon {
  corners = [point(left, top), point(right, top), point(right, bottom), point(left, bottom)]
  Polygon.convex(corners) else panic("the box is inside out")
}

// Builds lanes from each of these places to the next, in stretches of about twenty meters. Unlike
// the rest of this file, it takes meters.
pub fn lay_lanes(edit town: Town, places: [(F32, F32)]) {
  for k in 1..places.size {
    (from, to) = (vec2(places[k - 1].0, places[k - 1].1), vec2(places[k].0, places[k].1))
    count = ((to - from).length() / 20).round().to_int_clamped(1, 99)
    pegs = List.filled_by(count + 1, peg => Point.nearest(from.mix(to, F32(peg) / F32(count))))
    for peg in 0..count {
      lane =
        Street.along(Segment { from: pegs[peg], to: pegs[peg + 1] }, 0, 0) else panic("too short")
      expect town.build_street(lane) == :built
    }
  }
}

pub fn town_with_lanes(places: [(F32, F32)]) -> Town {
  var town = Town(0)
  lay_lanes(edit town, places)
  town
}
