// While there's money to spare, the most wanted bud is surveyed, and a crew is hired for its route.
part of world

import ../plan/survey { Commission }

// A new era tries hundreds of old buds again, and few of them lead anywhere.
const surveys_per_month = 10

const most_crews = 14

fn World.find_work(edit self) {
  for _ in 0..surveys_per_month {
    promised = @crews.sum(crew => @price_to_finish(crew))
    if @crews.size >= most_crews or promised > @town.treasury.balance { return }
    bud = @frontier.take_next(@month) else return
    if @survey(bud) is some(route) {
      @hire_or_postpone(bud, route)
    } else if @faces_open_ground(bud) {
      @frontier.set_aside(bud)
    }
  }
}

// A bud that points at a house, or along a street, will never come to anything.
fn World.faces_open_ground(self, bud: Bud) -> Bool {
  stub = Segment {
    from: bud.at,
    to: Point.nearest(bud.at.meters() + shading.direction(bud.heading) * 20),
  }

  Street.along(stub, @month, 0) is some(street) and @town.has_room_for_street(street)
}

fn World.survey(edit self, bud: Bud) -> Route? {
  (from, heading) = (bud.at.meters(), bud.heading)
  aims = if bud.purpose == :highway {
    taste.wander(from, heading, 62, edit @rng)
  } else {
    taste.aims(Era.at(@month), @markets[bud.market].layout, from, heading, edit @rng)
  }

  commission = Commission {
    from: bud.at,
    heading,
    aims,
    rate: @rate_for(bud),
    month: @month,
    is_highway: bud.purpose == :highway,
  }

  route = try survey.best_route(@town, @country, commission)
  if @markets.any(square => square.is_crossed_by(route)) { none } else { route }
}

// A route waits if another crew is in its way, or if the town is still too poor for it. Bridges
// are built one at a time, since a survey only keeps away from those that stand.
fn World.hire_or_postpone(edit self, bud: Bud, route: Route) {
  is_second_bridge = route.has_bridge and @crews.any(crew => crew.route.has_bridge)
  if is_second_bridge or not route.has_elbow_room(@pegged_lines()) {
    @add_bud(Bud { ..bud, ripe: @month + 2 * 12 })
  } else if route.price > @town.treasury.balance / 3 + 20 * @town.yearly_taxes() {
    @add_bud(Bud { ..bud, ripe: @month + 20 * 12 })
  } else {
    @hire(bud, route)
  }
}

fn World.hire(edit self, bud: Bud, route: Route, is_square: Bool = false) {
  proved require if is_square {
    bud.market < @markets.size and @markets[bud.market].is_ringed_by(route)
  }

  @crews.push(Crew { bud, route, is_square, pegged: @month, due: @month + months_per_stretch })
  @peggings = proof_only(@peggings + [(route, @month)])
}
