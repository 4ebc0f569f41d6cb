// The harms that a town's rules are there to prevent, in words that don't use the rules' checks.
part of town

import ../geometry { Spot }

// No ground belongs to two people, or to someone and to a street or a wall, however thin a sliver.
pub proof fn no_ground_is_claimed_twice(town: Town, mine: Size, spot: Spot) {
  require mine < town.lots.size and town.lots[mine].outline.surrounds(spot)
  claim every other in 0..town.lots.size {
    other == mine or not town.lots[other].outline.surrounds(spot)
  } by {
    if other != mine {
      polygon.apart_share_no_spot(
        town.lots[min(mine, other)].outline,
        town.lots[max(mine, other)].outline,
        spot,
      )
    }
  }

  claim every street in town.streets { not street.roadway.surrounds(spot) } by {
    polygon.apart_share_no_spot(town.lots[mine].outline, street.roadway, spot)
  }

  claim every wall in town.walls { not wall.footing.surrounds(spot) } by {
    polygon.apart_share_no_spot(town.lots[mine].outline, wall.footing, spot)
  }
}
