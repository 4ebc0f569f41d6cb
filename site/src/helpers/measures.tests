// Measures a world against the rules, in floats, with none of the code that keeps them.
import shading { Vec2 }
import ../grow/world { World }
import ../plan/carve
import ../plane { distance_to_segment }
import ../rules/geometry { Point, Segment }
import ../rules/polygon { Polygon, are_apart }
import ../rules/street { Street }
import ../rules/town { Town }
import ./shapes

pub fn expect_balanced(world: World) {
  town = world.town
  taxes = town.lots.sum(lot => lot.tax * (world.month / 12 - lot.built / 12))
  spent = town.streets.sum(street => street.price) + town.walls.sum(wall => wall.price)
  expect town.treasury.balance == 25_000 + taxes - spent
}

pub fn expect_sound(world: World) {
  expect_balanced(world)
  expect_proper_junctions(world.town)
  expect_fronts(world.town)
  expect_no_overlap(world.town)
  for lot in world.town.lots {
    expect lot.outline.meters().all(at => world.country.ground(at).shore > 0)
    expect lot.outline.corners.size <= carve.most_corners
  }
}

fn expect_proper_junctions(town: Town) {
  for (k, j) in near_pairs(town.streets.map(street => strip(street.line, 1)), 130) {
    for (mine, other) in [(town.streets[k], town.streets[j]), (town.streets[j], town.streets[k])] {
      for end in [mine.line.from, mine.line.to] {
        is_joined = end == other.line.from or end == other.line.to
        expect is_joined or distance_to(other, end.meters()) > 11.99
      }

      expect mine.line.middle() != other.line.middle()
      expect not meet_between_ends(mine.line, other.line)
    }
  }
}

fn expect_fronts(town: Town) {
  for lot in town.lots {
    street = town.streets[lot.street]
    expect not street.is_bridge and street.built <= lot.built
    corners = lot.outline.meters()
    for at in [corners[0], lot.behind_door(0), corners[1]] {
      expect 0 < distance_to(street, at) - F32(street.half_width) / 10 < 1
    }

    expect distance_to(street, lot.behind_door(1)) > distance_to(street, lot.behind_door(0)) + 0.9

    // The brushes count on this.
    expect corners.all(at => distance_to(street, at) < 48)
  }
}

// Streets and walls are measured from their lines, as they're drawn, less a decimeter for rounding.
fn expect_no_overlap(town: Town) {
  grounds = town.lots.map(lot => lot.outline.corners.map(place))
    + town.streets.map(street => strip(street.line, F64(street.half_width) - 1))
    + town.walls.map(wall => strip(wall.line, 49))
  for (k, j) in near_pairs(grounds, 0) {
    if min(k, j) < town.lots.size { expect shared_area(grounds[k], grounds[j]) < 0.001 }
  }
}

// ## Measuring

fn distance_to(street: Street, at: Vec2) -> F32 {
  distance_to_segment(at, street.line.from.meters(), street.line.to.meters())
}

// The rest is in decimeters. An F32 would be too coarse to tell touching from overlapping.
data Place { x: F64, y: F64 }

fn place(point: Point) -> Place { Place { x: F64(point.x), y: F64(point.y) } }

fn cross(origin: Place, a: Place, b: Place) -> F64 {
  (a.x - origin.x) * (b.y - origin.y) - (a.y - origin.y) * (b.x - origin.x)
}

// A rectangle along the line, which stops a decimeter short of each end.
fn strip(line: Segment, half_width: F64) -> List<Place> {
  (from, to) = (place(line.from), place(line.to))
  length = (to.x - from.x).hypot(to.y - from.y)
  (east, south) = ((to.x - from.x) / length, (to.y - from.y) / length)
  offsets = [
    (1.0, -half_width),
    (length - 1, -half_width),
    (length - 1, half_width),
    (1.0, half_width),
  ]
  offsets.map(((ahead, right)) => Place {
    x: from.x + east * ahead - south * right,
    y: from.y + south * ahead + east * right,
  })
}

fn meet_between_ends(a: Segment, b: Segment) -> Bool {
  (p, q, r, s) = (place(a.from), place(a.to), place(b.from), place(b.to))
  slant = (q.x - p.x) * (s.y - r.y) - (q.y - p.y) * (s.x - r.x)
  slant != 0 and 0 < cross(p, r, s) / slant < 1 and 0 < cross(p, r, q) / slant < 1
}

// Cuts away all of one convex shape that's outside the other, and measures what's left.
fn shared_area(take shape: List<Place>, other: [Place]) -> F64 {
  for edge, from in other {
    to = other[(edge + 1) % other.size]
    var kept = List<Place>()
    for k, at in shape {
      next = shape[(k + 1) % shape.size]
      (here, there) = (cross(from, to, at), cross(from, to, next))
      if here > 0 { kept.push(at) }
      if (here > 0) != (there > 0) {
        share = here / (here - there)
        kept.push(Place { x: at.x + (next.x - at.x) * share, y: at.y + (next.y - at.y) * share })
      }
    }

    shape = kept
  }

  var doubled = 0.0
  for k in 2..shape.size { doubled += cross(shape[0], shape[k - 1], shape[k]) }
  doubled.abs() / 2
}

// The positions of the shapes that may be within `gap` of each other. Trying every pair would be
// too slow for a whole town.
fn near_pairs(grounds: [List<Place>], gap: F64) -> List<(Size, Size)> {
  boxes = grounds
    .map(ground => (ground.map(at => at.x).sorted(), ground.map(at => at.y).sorted()))
    .map(((xs, ys)) => (xs[0], xs[xs.size - 1] + gap, ys[0], ys[ys.size - 1] + gap))
  eastward = List.filled_by(boxes.size, k => k).sorted_by(k => boxes[k].0)
  var pairs = List<(Size, Size)>()
  for rank, k in eastward {
    (_, right, top, bottom) = boxes[k]
    for j in eastward[rank + 1..] {
      (other_left, _, other_top, other_bottom) = boxes[j]
      if other_left > right { break }
      if other_top <= bottom and top <= other_bottom { pairs.push((k, j)) }
    }
  }

  pairs
}

test "the measures notice an overlap, a crossing and a near neighbor" {
  boxes = [shapes.box(7, 8, 20, 20), shapes.box(0, 0, 10, 10), shapes.box(0, 25, 10, 30)]
  grounds = boxes.map(shape => shape.corners.map(place))
  expect (shared_area(grounds[0], grounds[1]) - 6).abs() < 0.001
  expect near_pairs(grounds, 4) == [(1, 0)] and near_pairs(grounds, 5) == [(1, 0), (2, 0)]
  expect meet_between_ends(shapes.segment(0, 0, 100, 0), shapes.segment(20, -30, 30, 1))
  expect not meet_between_ends(shapes.segment(0, 0, 100, 0), shapes.segment(20, -30, 100, 0))
}

// The proofs would pass if `are_apart` saw overlaps where there are none.
test "two triangles are apart just when they share no area" (corners: [(u8, u8); 6]) {
  points = corners.map(((x, y)) => shapes.point(x % 8, y % 8))
  triangles = [points[..3], points[3..]].filter_map(
    three => Polygon.convex(three) else Polygon.convex(three.reversed())
  )
  if triangles is [a, b] {
    area = shared_area(a.corners.map(place), b.corners.map(place))
    expect are_apart(a, b) == (area < 1e-9)
  }
}
