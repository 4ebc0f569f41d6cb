import random
import shading { vec2 }
import ../helpers/shapes { point }

fn markets() -> List<Market> {
  var rng = random.new(1)
  [Market(vec2(0, 0), 0, 0, edit rng)]
}

fn bud_at(x: i8) -> Bud {
  Bud { at: point(Int(x) * 10, 0), heading: 0, market: 0, road: 0 }
}

test "the nearest ripe bud comes first, though a highway jumps the queue" {
  var frontier = Frontier()
  (highway, unripe) = (Bud { ..bud_at(100), purpose: :highway }, Bud { ..bud_at(10), ripe: 9 })
  for bud in [bud_at(90), unripe, bud_at(50), highway] { frontier.add(bud, markets(), :charter) }
  for bud in [highway, bud_at(50), bud_at(90)] { expect frontier.take_next(8) == bud }
  expect frontier.take_next(8) is none
  expect frontier.take_next(9) == unripe
}

test "a bud that's set aside is tried again in the next era" {
  var frontier = Frontier()
  frontier.set_aside(bud_at(50))
  expect frontier.take_next(0) is none
  frontier.begin_era(markets(), :guild)
  expect frontier.take_next(0) == bud_at(50)
}
