// The harms that a town's rules are there to prevent, in words that don't use the rules' checks.
part of town

import ../geometry { Segment, Spot, blend, square }

// No ground belongs to two people, or to someone and to a street or a wall, however thin a sliver.
pub proof fn no_ground_is_claimed_twice(town: Town, mine: Size, spot: Spot) {
  require mine < town.lots.size and town.lots[mine].outline.surrounds(spot)
  claim every other in 0..town.lots.size {
    other == mine or not town.lots[other].outline.surrounds(spot)
  } by {
    if other != mine {
      polygon.apart_share_no_spot(
        town.lots[min(mine, other)].outline,
        town.lots[max(mine, other)].outline,
        spot,
      )
    }
  }

  claim every street in town.streets { not street.roadway.surrounds(spot) } by {
    polygon.apart_share_no_spot(town.lots[mine].outline, street.roadway, spot)
  }

  claim every wall in town.walls { not wall.footing.surrounds(spot) } by {
    polygon.apart_share_no_spot(town.lots[mine].outline, wall.footing, spot)
  }
}

// Unless two streets share an end, it's 12 meters or more from the place that's `share / whole` of
// the way along the other, whatever that fraction is.
pub proof fn no_street_ends_just_short(
  town: Town,
  mine: Size,
  end: Point,
  other: Size,
  share: Int,
  whole: Int,
) {
  require mine < town.streets.size and other < town.streets.size
  require end == town.streets[mine].line.from or end == town.streets[mine].line.to
  require 0 <= share <= whole and whole > 0

  spec line = town.streets[other].line
  spec dx = blend(line.from.x - end.x, line.to.x - end.x, share, whole)
  spec dy = blend(line.from.y - end.y, line.to.y - end.y, share, whole)
  claim end == line.from or end == line.to or square(dx, dy) >= 120 * 120 * whole * whole

  if not line.has_end(end) {
    geometry.out_of_reach_all_along(line, 120, end, share, whole)
  }
}

pub proof fn no_street_is_crossed_or_built_twice(town: Town, mine: Size, other: Size) {
  require mine < town.streets.size and other < town.streets.size and mine != other

  spec (a, b) = (town.streets[mine].line, town.streets[other].line)
  claim not a.crosses(b)
  claim a != b and a != Segment { from: b.to, to: b.from }

  prove join_or_keep_clear(town.streets[min(mine, other)].line, town.streets[max(mine, other)].line)
}
