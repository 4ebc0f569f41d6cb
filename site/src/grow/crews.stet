// A crew builds one route, a stretch at a time, and leaves buds for more at its end.
part of world

import ../plan/price
import ../plan/taste
import ../rules/street { Street }

const months_per_stretch = 7
const lots_to_double_wages = 170
const years_to_finish = 40

// `done` is how many of the route's stretches are built, and the next can be when it's `due`.
// `is_square` is whether the route is the ring of a market that was tapped.
pub data Crew { bud: Bud, route: Route, is_square: Bool, pegged: Month, due: Month, done: Size = 0 }

pub fn Crew.unbuilt(self) -> [Segment] { @route.stretches[@done..] }

fn Crew.deadline(self) -> Month { @pegged + years_to_finish * 12 }

fn World.pegged_lines(self) -> List<Segment> { @crews.flat_map(crew => crew.unbuilt()) }

// Wages rise as the town grows. Otherwise its taxes would compound, and it would crawl for
// centuries and then cover the map in a moment.
fn World.street_rate(self) -> Int {
  @era().street_price * (@town.lots.size + lots_to_double_wages) / lots_to_double_wages
}

// A highway is only a dirt road, so it comes cheap.
fn World.rate_for(self, bud: Bud) -> Int {
  if bud.purpose == :highway { @street_rate() / 3 } else { @street_rate() }
}

// A stretch is paid for at the wages of the day that it's built, so a route's first price is soon
// out of date. One that the ground now forbids will never be paid for.
fn World.price_to_finish(self, crew: Crew) -> Crowns {
  rate = @rate_for(crew.bud)
  crew.unbuilt().filter_map(line => price.quote(@country, line, rate)).sum(quote => quote.price)
}

// A span is paid for all at once, so cheaper work would always get to the money first. Other crews
// and the masons have to leave this much in the treasury. There's only ever one bridge to save for.
fn World.bridge_fund(self) -> Crowns {
  bridge_crew = @crews.first_where(crew => crew.route.has_bridge) else return 0
  needed = @price_to_finish(bridge_crew)

  // Saving for one that's out of reach would only get the other routes given up with it.
  collections_left = (bridge_crew.deadline() - 1) / 12 - @month / 12
  if needed <= @town.treasury.balance + collections_left * @town.yearly_taxes() {
    needed
  } else {
    0
  }
}

// ## Building

// Only the crew whose turn it is leaves the list. So a bridge's fund is open to its own crew, and
// to no other.
fn World.work(edit self) {
  claim every crew in old @crews {
    not crew.is_square or is_seen_to(crew, @crews, @town, @country, @month)
  }

  for turn in 0..@crews.size {
    // Those still to have their turn are at the front, and those that have had it are behind them.
    invariant identical(@crews[..old @crews.size - turn], (old @crews)[turn..])

    // Each square that has had its turn is accounted for.
    invariant every crew in (old @crews)[..turn] {
      not crew.is_square
        or is_seen_to(crew, @crews[old @crews.size - turn..], @town, @country, @month)
    }

    spec left = old @crews.size - turn
    spec (worked, grown) = (@crews[left..], @town)
    crew = @crews.remove(0)
    if crew.due > @month { @crews.push(crew) } else { @build_next_stretch(crew) }
    proof stay_seen_to(
      (old @crews)[..turn],
      worked,
      @crews[left - 1..],
      grown,
      @town,
      @country,
      @month,
    )
  }
}

// The crew is put back on the list unless its work is over.
fn World.build_next_stretch(edit self, take crew: Crew) {
  proved require may_be_pegged_out(crew, @month) and has_true_record(crew, @peggings, @markets)
  claim if crew.is_square {
    is_seen_to(crew, @crews[old @crews.size..], @town, @country, @month)
  }

  // A stretch that's just been built is in its own way, but that's no excuse to drop the rest.
  claim if crew.is_square and @town.streets.size > old @town.streets.size {
    crew.unbuilt().size == 1 or is_waiting(crew.route, crew.done + 1, @crews)
  }

  line = crew.unbuilt()[0]
  verdict = if @street_for(crew.bud, line) is some(street) {
    @town.build_street(street, reserved: @bridge_fund())
  } else {
    :in_the_way
  }

  proof ledger.building_keeps_the_books(old @town, @town, @past_treasuries, @month)

  match verdict {
    :too_dear => @crews.push(Crew { ..crew, due: @month + 12 - @month % 12 })
    :in_the_way => @add_bud(Bud { ..crew.bud, at: line.from })
    :built => {
      name_stretch(edit @register, @town, @town.streets.size - 1, @seed)
      proof stay_named(old @town, @town, @markets.size, old @register, @register)
      for closed in block.just_closed(@town) { @enclose(closed, crew.bud.market) }
      (crew.done, crew.due) = (crew.done + 1, @month + months_per_stretch)
      if crew.unbuilt().is_empty() { @branch_out(crew.bud, line) } else { @crews.push(crew) }
    }
  }
}

fn World.street_for(self, bud: Bud, line: Segment) -> Street? {
  claim if result is some(street) { street.line == line and street.built == @month }
  claim (result is some(street) and @town.has_room_for_street(street))
    or is_blocked(line, @town, @country, @month)

  quote = try price.quote(@country, line, @rate_for(bud))
  Street.along(line, @month, quote.price, road: bud.road, is_bridge: quote.is_bridge)
}

// A route's bud goes with it, or the same route would only be pegged out again.
fn World.give_up_routes_overdue_in(edit self, month: Month) {
  @crews.retain(crew => crew.is_square or month < crew.deadline())
}

// ## Branching

fn World.branch_out(edit self, parent: Bud, last: Segment) {
  square = copy @markets[parent.market]

  // This goes by the road, and not by the crew's `is_square`. Once a ring has been blocked, an
  // ordinary crew carries its road on, and the market still needs its highways when that one is
  // done.
  if parent.road == square.road { return @open_highways(square, parent.market) }

  headings = taste.branches(Era.at(@month), square.layout, heading_of(last.span()), edit @rng)
  @add_bud(carried_on(parent, last, headings[0]))
  for heading in headings[1..] {
    @add_bud(Bud { at: last.to, heading, market: parent.market, road: @new_road() })
  }
}

// A highway keeps its bearing, however it has had to swerve.
fn carried_on(parent: Bud, last: Segment, heading: F32) -> Bud {
  if parent.purpose == :highway { return Bud { ..parent, at: last.to } }
  Bud { ..parent, at: last.to, heading, purpose: :street }
}

fn World.open_highways(edit self, square: Market, index: Size) {
  for at in square.outline.corners {
    heading = heading_of(at.meters() - square.center())
    @add_bud(Bud { at, heading, market: index, road: @new_road(), purpose: :highway })
  }
}
