// Shapes for the tests of the rules, in decimeters.
import ./geometry { Coordinate, Point, Segment }
import ./polygon { Polygon }

pub fn point(x: Coordinate, y: Coordinate) -> Point { Point { x, y } }

pub fn segment(x: Coordinate, y: Coordinate, to_x: Coordinate, to_y: Coordinate) -> Segment {
  Segment { from: point(x, y), to: point(to_x, to_y) }
}

// Its first edge is the top one.
pub fn box(left: Coordinate, top: Coordinate, right: Coordinate, bottom: Coordinate) -> Polygon {
  corners = [point(left, top), point(right, top), point(right, bottom), point(left, bottom)]
  Polygon.convex(corners) else panic("the box is inside out")
}
