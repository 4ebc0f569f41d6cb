// A landscape and the town on it, which grows a month at a time.
import random { Rng }
import shading { Vec2 }
import ../land/land { Land }
import ../plan/block { Block }
import ../plan/route { Route }
import ../plane { distance_to_segment, heading_of }
import ../rules/era { Era, Month }
import ../rules/geometry { Point, Segment }
import ../rules/ledger
import ../rules/lot { Lot }
import ../rules/polygon { Polygon, are_apart }
import ../rules/register { Register, Subject, keeps_names }
import ../rules/town { Town, extends }
import ../rules/treasury { Crowns, Treasury }
import ../rules/wall { Wall }
import ./frontier { Bud, Frontier }
import ./journal { Dab, Deed, Journal }
import ./market { Market, Refusal }

part brushes
part crews
part enclosures
part hiring
part lemmas/squares
part masons
part naming
part regrowth
part undoing

pub const founding_purse = 25_000

// No town is called stranded before this age. It has nothing to do with a route's
// `years_to_finish`.
const years_to_get_started = 40

// Each random choice comes from `seed`, so the same steps always give the same town. `peggings`
// is each route that has ever been pegged out, with the month when it was.
pub type World {
  pub readonly seed: Int,
  pub readonly country: Land,
  pub readonly town: Town = Town(founding_purse),
  pub readonly month: Month = 0,
  pub readonly markets: List<Market> = [],
  pub readonly crews: List<Crew> = [],
  pub readonly journal: Journal = Journal {},
  register: Register = Register(),
  frontier: Frontier = Frontier(),
  commons: List<Common> = [],
  past_treasuries: List<Treasury> = [],
  wall_plan: List<Wall> = [],
  road_count: Int = 0,
  rng: Rng,
  peggings: ProofOnly<List<(Route, Month)>> = proof_only([]),
}
  claim @town.treasury.purse == founding_purse
  // The accounts of every month so far are those that the dates on the map add up to.
  claim ledger.books_agree(@town, @past_treasuries, @month)
  // No lot is on a market square, even an unfinished one, or where the wall is still to be built.
  claim every lot in @town.lots {
    every square in @markets { are_apart(lot.outline, square.outline) }
  }
  claim every lot in @town.lots {
    every wall in @wall_plan { are_apart(lot.outline, wall.footing) }
  }
  claim every crew in @crews { may_be_pegged_out(crew, @month) }
  claim every crew in @crews { has_true_record(crew, @peggings, @markets) }
  // A pegging is dated on the day that it happens, and never changed.
  claim every method {
    (old @peggings).size <= @peggings.size
      and @peggings[..(old @peggings).size] == old @peggings
      and every k in (old @peggings).size..@peggings.size { @peggings[k].1 == @month }
  }
  claim every method { extends(old @town, @town) }
  // Every street, bridge, church, inn and market has a name, and keeps it.
  claim is_all_named(@town, @markets.size, @register)
  claim every method { keeps_names(old @register, @register) }
  // Only these change the land or the date, or take a crew off the list.
  claim every method except [
    paint,
    dab,
    dab_again,
    take_back,
    pass_month,
    turn_calendar,
    give_up_routes_overdue_in,
    work,
  ] {
    identical(@country, old @country) and @month == old @month and starts_with(@crews, old @crews)
  }
  // A square is never given up for want of money.
  claim every pub method {
    every crew in old @crews {
      not crew.is_square or is_seen_to(crew, @crews, @town, @country, @month)
    }
  }

// Nothing but a market square is still pegged out when 40 years have passed.
spec fn may_be_pegged_out(crew: Crew, month: Month) -> Bool {
  crew.is_square or crew.pegged <= month < crew.pegged + 40 * 12
}

// A crew can't put off its 40 years by changing its date, or by calling its route a square.
spec fn has_true_record(crew: Crew, peggings: [(Route, Month)], markets: [Market]) -> Bool {
  peggings.has((crew.route, crew.pegged))
    and if crew.is_square {
      crew.bud.market < markets.size and markets[crew.bud.market].is_ringed_by(crew.route)
    }
}

pub fn World.new(seed: Int, country: Land) -> World {
  World { seed, country, rng: random.new(seed) }
}

pub fn World.razed(self) -> World {
  World { ..World(@seed, @country), journal: @journal.paint_alone() }
}

// Whether nobody has painted or founded anything, so that the seed alone would give it again.
pub fn World.is_untouched(self) -> Bool { @journal.size() == 0 }

pub fn World.era(self) -> Era { Era.at(@month) }

// The ledger that the page shows. A month that's still to come has today's.
pub fn World.treasury_in(self, month: Month) -> Treasury {
  claim ledger.is_ledger(result, @town, min(month, @month))
  claim result.balance == founding_purse + result.taxes - result.construction

  @past_treasuries.get(month) else @town.treasury
}

pub fn World.lot_count_in(self, month: Month) -> Size {
  claim result <= @town.lots.size
  claim every k, lot in @town.lots { (k < result) == (lot.built <= month) }

  @town.lots.partition_point(lot => lot.built <= month)
}

// Turning the years back never leaves a lot on the map without its street.
pub proof fn no_lot_is_older_than_its_street(world: World) {
  claim every lot in world.town.lots { world.town.streets[lot.street].built <= lot.built }
}

// The first market founds the town. Later ones are paid for from the same treasury.
pub fn World.found_market(edit self, center: Vec2) {
  claim if fails { identical(self, old self) }
  claim if succeeds {
    @markets.size == old @markets.size + 1
      and @crews.last() is some(crew)
      and crew.is_square
      and crew.done == 0
      and crew.bud.market == old @markets.size
  }

  if @is_winding_up() { fail Refusal.too_late }
  if @distance_to_streets(center) < 3 * market.radius { fail Refusal.crowded }

  var rng = @rng
  square = Market {
    ..Market(center, @month, @road_count, edit rng),
    handicap: @frontier.reach * 0.7,
  }

  // No lot reaches this far from a street, but that's measured in floats, which no proof follows.
  if @town.lots.any(lot => not are_apart(lot.outline, square.outline)) { fail Refusal.crowded }
  route = square.peg_out(@country)
  @rng = rng
  @journal.add(Deed { month: @month, act: :found(center) })
  names.give(edit @register, :market(@markets.size), Era.at(@month), @seed)
  @markets.push(square)
  proof stay_named(@town, @town, old @markets.size, old @register, @register)
  prove is_all_named(@town, @markets.size, @register)
  @hire(
    Bud { at: square.outline.corners[0], heading: 0, market: @markets.size - 1, road: @new_road() },
    route,
    is_square: true,
  )
}

// On a hillside or an islet, or with too many markets to pay for, the purse or the room may run out
// before any lot can pay a tax. Enclosed ground that's waiting to be divided will still bring lots,
// so a town that has some isn't stranded.
pub fn World.is_stranded(self) -> Bool {
  @town.lots.is_empty()
    and @month >= years_to_get_started * 12
    and @commons.all(common => common.uncut(@town) is none)
}

// Streets that are only pegged out count too.
pub fn World.distance_to_streets(self, at: Vec2) -> F32 {
  lines = @town.streets.map(street => street.line) + @pegged_lines()
  lines.map(line => distance_to_segment(at, line.from.meters(), line.to.meters())).min()
    else land.size.x
}

// The calendar doesn't start until there's a market.
pub fn World.pass_month(edit self) {
  claim @month == old @month + (if old @markets.is_empty() { 0 } else { 1 })

  if @markets.is_empty() { return }

  last_era = @era()
  @turn_calendar()
  if @era() != last_era { @frontier.begin_era(@markets, Era.at(@month)) }
  @raise_walls()
  spec waiting = @crews
  @work()
  spec (worked, grown) = (@crews, @town)
  @divide_old_commons()
  if not @is_winding_up() { @find_work() }
  proof stay_seen_to(waiting, worked, @crews, grown, @town, @country, @month)
}

fn World.turn_calendar(edit self) {
  claim every crew in old @crews {
    not crew.is_square or any kept in @crews { identical(kept, crew) }
  }

  @give_up_routes_overdue_in(@month + 1)
  @past_treasuries.push(@town.treasury)
  @month += 1
  if @month % 12 == 0 { @town.collect_taxes() }
  proof ledger.new_month_keeps_the_books(old @town, @town, old @past_treasuries, old @month)
}

// Nothing is begun in the last years, so that the finished map has nothing half built.
fn World.is_winding_up(self) -> Bool { @month >= era.last_month - 12 * 12 }

fn World.new_road(edit self) -> Int {
  @road_count += 1
  @road_count - 1
}

fn World.add_bud(edit self, bud: Bud) { @frontier.add(bud, @markets, Era.at(@month)) }
