// A market square, which is a ring of streets with a road leaving each corner.
import math { pi, tau }
import random { Rng }
import shading { Vec2, direction }
import ../dice { between }
import ../land/land { Land }
import ../plan/route { Route }
import ../plan/taste { Layout }
import ../rules/era { Era, Month }
import ../rules/geometry { Point, Segment }
import ../rules/polygon { Polygon }

pub const radius: F32 = 28

pub table Refusal | reason: Str {
  off_the_map     | "That's too near the edge of the map."
  wet             | "That's too near the water for a market."
  steep           | "That's too steep for a market."
  crowded         | "A new market needs open ground."
  too_late        | "This town's story is over, so it's too late for a new market."
}

// `road` is the one that runs around it. `handicap` is added to the distance of everything that
// grows from here, so that a late market shares the treasury with the first and doesn't take it
// all.
pub data Market { layout: Layout, outline: Polygon, founded: Month, road: Int, handicap: F32 = 0 }
  where outline.corners.size == 4

pub fn Market.new(center: Vec2, founded: Month, road: Int, edit rng: Rng) -> Market {
  bearing = between(edit rng, 0, tau)
  corners = List.filled_by(4, k => {
    outward = direction(bearing + F32(k) * pi / 2 + between(edit rng, -0.1, 0.1))
    Point.nearest(center + outward * radius * between(edit rng, 0.9, 1))
  })

  // Far off the map, the coordinates run out and the corners fall together.
  outline = Polygon.convex(corners) else fail Refusal.off_the_map
  Market { layout: Layout { market: center, bearing }, outline, founded, road }
}

pub fn Market.center(self) -> Vec2 { @layout.market }

// Whether the route leaves the first corner, and comes back to it.
pub spec fn Market.is_ringed_by(self, route: Route) -> Bool {
  route.chord() == Segment { from: @outline.corners[0], to: @outline.corners[0] }
}

// The route around the square. It fails if the ground won't do.
pub fn Market.peg_out(self, country: Land) -> Route {
  claim if succeeds { @is_ringed_by(result) }

  if land.margin(@center()) < 3 * radius { fail Refusal.off_the_map }
  if country.ground(@center()).shore < radius + 8 { fail Refusal.wet }

  var sides = List<Route>()
  for k in 0..4 {
    chord = Segment { from: @outline.corners[k], to: @outline.corners[(k + 1) % 4] }
    side =
      Route.peg_out(country, chord, 0, Era.at(@founded).street_price, true) else fail Refusal.steep
    sides.push(side)
  }

  stretches = sides.flat_map(side => side.stretches)
  Route { stretches, price: sides.sum(side => side.price), has_bridge: false, joins: true }
}

pub fn Market.is_crossed_by(self, route: Route) -> Bool {
  route.stretches.any(line => (line.middle() - @center()).length() < radius * 0.7)
}
