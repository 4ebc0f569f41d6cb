// Each era's taste in angles: where it would like a street to go, and how streets branch.
import math { pi }
import random { Rng }
import shading { Vec2, direction, noise, round }
import ../dice { between }
import ../plane { heading_of, turn_between }
import ../rules/era { Era }

const right_angle: F32 = pi / 2
const ring_spacing: F32 = 56

// Rings are drawn around the market, and avenues and grids are squared to `bearing`.
pub data Layout { market: Vec2, bearing: F32 }

// Somewhere that a street might go. It sets out `bow` radians to the right of its goal, and curves
// back. `distaste` multiplies its price when it's compared with others.
pub data Aim { goal: Vec2, bow: F32 = 0, distaste: F32 = 1 }

pub fn aims(era: Era, layout: Layout, from: Vec2, heading: F32, edit rng: Rng) -> List<Aim> {
  match era {
    :charter => wander(from, heading, between(edit rng, 46, 72), edit rng)
    :guild => [ring_or_spoke(layout.market, from, heading, between(edit rng, 70, 100))]
    :crown => layout.avenues().aims(from, heading)
    :iron => layout.grid().aims(from, heading)
    :garden => [crescent(from, heading)]
  }
}

// The headings on which streets may leave a junction that was reached on this one. The first of
// them carries on the same road.
pub fn branches(era: Era, layout: Layout, heading: F32, edit rng: Rng) -> List<F32> {
  match era {
    :charter => [
      heading,
      heading + between(edit rng, 1.15, 1.8),
      heading - between(edit rng, 1.15, 1.8),
    ]
    :guild | :garden => [heading, heading + right_angle, heading - right_angle]
    :crown => layout.avenues().branches(heading)
    :iron => layout.grid().branches(heading)
  }
}

// A lane has no plan, so it tries a fan of headings and lets the ground decide.
pub fn wander(from: Vec2, heading: F32, length: F32, edit rng: Rng) -> List<Aim> {
  bow = between(edit rng, -0.42, 0.42)
  swerves: [F32; _] = [0, -0.35, 0.35, -0.8, 0.8]
  swerves.map(swerve => Aim {
    goal: from + direction(heading + swerve - bow * 0.7) * length,
    bow,
    distaste: 1 + swerve * swerve * 1.5,
  })
}

fn ring_or_spoke(market: Vec2, from: Vec2, heading: F32, arc_length: F32) -> Aim {
  (radius, bearing) = (max((from - market).length(), 1), heading_of(from - market))
  off_spoke = direction(heading - bearing)
  if off_spoke.x.abs() > off_spoke.y.abs() {
    next_ring = round(radius / ring_spacing + shading.sign(off_spoke.x) * 1.2) * ring_spacing
    return Aim { goal: market + direction(bearing) * next_ring }
  }

  sweep = min(arc_length / radius, 1.2) * shading.sign(off_spoke.y)
  Aim { goal: market + direction(bearing + sweep) * radius, bow: -sweep / 2 }
}

// Crescents follow a grain that swirls over the map, and short cross streets cut across it.
fn crescent(from: Vec2, heading: F32) -> Aim {
  first_heading = nearest_axis(heading, grain_at(from), right_angle)
  step: F32 = if direction(first_heading - grain_at(from)).x.abs() > 0.5 { 19 } else { 12 }
  var at = from, onward = first_heading
  for _ in 0..6 {
    at += direction(onward) * step
    onward = nearest_axis(onward, grain_at(at), right_angle)
  }

  Aim { goal: at, bow: turn_between(heading_of(at - from), first_heading) * 1.2 }
}

fn grain_at(at: Vec2) -> F32 {
  noise(at / 400) * 3 + shading.sin((at.x + at.y * 0.6) / 55) * 0.5
}

fn nearest_axis(heading: F32, first_axis: F32, spacing: F32) -> F32 {
  first_axis + round((heading - first_axis) / spacing) * spacing
}

// A planned era builds between the points of one lattice, so districts that began apart line up
// when they meet. Its first axis is on `bearing`, and its second is `angle` further round.
data Lattice { origin: Vec2, bearing: F32, angle: F32, long_side: F32, short_side: F32 }

fn Layout.avenues(self) -> Lattice {
  Lattice {
    origin: @market,
    bearing: @bearing + 0.4,
    angle: pi / 3,
    long_side: 110,
    short_side: 110,
  }
}

fn Layout.grid(self) -> Lattice {
  Lattice { origin: @market, bearing: @bearing, angle: right_angle, long_side: 92, short_side: 58 }
}

fn Lattice.branches(self, heading: F32) -> List<F32> {
  ahead = nearest_axis(heading, @bearing, @angle)
  turns: [F32; _] = [0, 1, -1, 2, -2]
  turns.filter(turn => turn.abs() * @angle < 3).map(turn => ahead + turn * @angle)
}

// A street that starts off the lattice slants a little, to get onto it.
fn Lattice.aims(self, from: Vec2, heading: F32) -> List<Aim> {
  axis = direction(nearest_axis(heading, @bearing, @angle))
  ahead = @points_around(from).filter(point => (point - from).dot(axis) > 28)
  goal = ahead.min_by(point => (point - from).dot(axis) + (point - from).cross(axis).abs() * 3)
    else return []
  [Aim { goal }]
}

fn Lattice.points_around(self, at: Vec2) -> List<Vec2> {
  (long, short) = (direction(@bearing) * @long_side, direction(@bearing + @angle) * @short_side)
  longs = round((at - @origin).cross(short) / long.cross(short))
  shorts = round(long.cross(at - @origin) / long.cross(short))
  List.filled_by(
    9,
    k => @origin + long * (longs + F32(k % 3 - 1)) + short * (shorts + F32(k / 3 - 1)),
  )
}
