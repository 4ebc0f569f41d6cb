// Points and segments in whole decimeters, so that the rules are exact and can be proved. The code
// that plans and draws the town works in meters, as floats. On the map, y runs down.
import shading { Vec2, vec2 }

part lemmas/geometry

pub const per_meter = 10

// These leave room around the map, and keep every product below from overflowing.
const lowest = -5000
const highest = 25_000

pub type Coordinate = Int where lowest <= it <= highest
pub type Distance = Int where 0 <= it <= 1000

pub data Point { x: Coordinate, y: Coordinate }

pub fn Point.nearest(meters: Vec2) -> Point {
  Point { x: to_coordinate(meters.x), y: to_coordinate(meters.y) }
}

fn to_coordinate(meters: F32) -> Coordinate {
  (meters * per_meter).round().to_int_clamped(lowest, highest)
}

pub fn Point.meters(self) -> Vec2 { vec2(F32(@x), F32(@y)) / per_meter }

// Twice the area of the triangle. It's positive if `point` is on the right of someone who walks
// from `from` to `to`, and negative if it's on their left.
pub fn turn(from: Point, to: Point, point: Point) -> Int {
  (to.x - from.x) * (point.y - from.y) - (to.y - from.y) * (point.x - from.x)
}

// A place that needn't be on the grid, at (x / scale, y / scale). Only proofs use it.
pub spec data Spot { x: Int, y: Int, scale: Int }

// As `turn`, times the spot's scale.
pub spec fn turn_to_spot(from: Point, to: Point, spot: Spot) -> Int {
  (to.x - from.x) * (spot.y - from.y * spot.scale)
    - (to.y - from.y) * (spot.x - from.x * spot.scale)
}

// How far `point` is ahead of `from` on the way to `to`, times the length of that way.
pub fn advance(from: Point, to: Point, point: Point) -> Int {
  (to.x - from.x) * (point.x - from.x) + (to.y - from.y) * (point.y - from.y)
}

pub fn distance_squared(a: Point, b: Point) -> Int {
  (b.x - a.x) * (b.x - a.x) + (b.y - a.y) * (b.y - a.y)
}

pub data Segment { from: Point, to: Point }

pub fn Segment.has_end(self, point: Point) -> Bool { point == @from or point == @to }

pub fn Segment.reversed(self) -> Segment { Segment { from: @to, to: @from } }

// The way from one end to the other, in meters.
pub fn Segment.span(self) -> Vec2 { @to.meters() - @from.meters() }

pub fn Segment.middle(self) -> Vec2 { @from.meters().mix(@to.meters(), 0.5) }

// Whether some part of the segment is less than `reach` from the point.
pub fn Segment.is_within(self, reach: Distance, point: Point) -> Bool {
  if @is_far_from(point, reach) { return false }

  (ahead, length_squared) = (advance(@from, @to, point), distance_squared(@from, @to))
  if ahead <= 0 { return distance_squared(@from, point) < reach * reach }
  if ahead >= length_squared { return distance_squared(@to, point) < reach * reach }
  aside = turn(@from, @to, point)
  aside * aside < reach * reach * length_squared
}

// A quick test that rules out nearly all of a town's streets.
fn Segment.is_far_from(self, point: Point, reach: Distance) -> Bool {
  point.x + reach <= min(@from.x, @to.x)
    or point.x - reach >= max(@from.x, @to.x)
    or point.y + reach <= min(@from.y, @to.y)
    or point.y - reach >= max(@from.y, @to.y)
}

// Whether each passes from one side of the other to its other side. Touching isn't crossing.
pub fn Segment.crosses(self, other: Segment) -> Bool { @divides(other) and other.divides(self) }

fn Segment.divides(self, other: Segment) -> Bool {
  (first, second) = (turn(@from, @to, other.from), turn(@from, @to, other.to))
  (first < 0 and second > 0) or (first > 0 and second < 0)
}
