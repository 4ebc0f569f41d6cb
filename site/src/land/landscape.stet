// Makes up a countryside from a seed: rolling ground, a few hills, a river and a brook.
import math { pi, tau }
import random { Rng }
import shading { Vec2, direction, noise, sin, vec2 }
import ../dice { between }
import ./land { Land }

const step_length: F32 = 24

pub fn generate(seed: Int) -> Land {
  var rng = random.new(seed)
  offset = vec2(between(edit rng, 0, 99), between(edit rng, 0, 99))
  var country = Land.shaped_by(at => noise(at / 420 + offset) * 13 + noise(at / 150 - offset) * 3)

  first_bearing = between(edit rng, 0, tau)
  for k in 0..5 {
    outward = direction(first_bearing + F32(k) * 1.2) * between(edit rng, 0.26, 0.5)
    add_ridge(edit country, edit rng, land.size * (outward + 0.5))
  }

  add_rivers(edit country, edit rng)
  country
}

fn add_ridge(edit country: Land, edit rng: Rng, start: Vec2) {
  var at = start, heading = between(edit rng, 0, tau)
  for _ in 0..rng.between(1, 3) {
    country.raise_hill(at, between(edit rng, 190, 310), between(edit rng, 24, 44))
    heading += between(edit rng, -0.7, 0.7)
    at += direction(heading) * 140
  }
}

// The river is dug both ways from near the middle, so that it always passes a likely site.
fn add_rivers(edit country: Land, edit rng: Rng) {
  middle = land.size / 2 + direction(between(edit rng, 0, tau)) * 130
  downstream = between(edit rng, 0, tau)
  lower = course(edit rng, middle, downstream)
  upper = course(edit rng, middle, downstream + pi)
  brook = course(edit rng, upper[upper.size / 3], downstream + pi + 1.2)
  dig(edit country, lower, 23, 0.22)
  dig(edit country, upper, 23, -0.1)
  dig(edit country, brook, 12, -0.05)
}

// A winding line from `start` to beyond the edge of the map.
fn course(edit rng: Rng, start: Vec2, heading: F32) -> List<Vec2> {
  (phase, pace) = (between(edit rng, 0, 99), between(edit rng, 0.16, 0.24))
  var points: List<Vec2> = [start], at = start
  while land.margin(at) > -100 {
    steps = F32(points.size)
    bend = sin(steps * pace) * (0.2 + noise(vec2(steps * 0.07, phase)) * 1.2)
    at += direction(heading + bend) * step_length
    points.push(at)
  }

  points
}

fn dig(edit country: Land, points: [Vec2], radius: F32, widening: F32) {
  for k in 1..points.size {
    country.dig_river(points[k - 1], points[k], radius + F32(k) * widening)
  }
}
