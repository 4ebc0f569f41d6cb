// How a street feels its way. Each place that it might aim for is fitted to the water and snapped
// to the junctions on the way, and the route that's the best value wins.
import shading { Vec2, direction }
import ../land/land { Land }
import ../plane { heading_of, turn_between }
import ../rules/era { Month }
import ../rules/geometry { Point, Segment }
import ../rules/street { Street }
import ../rules/town { Town }
import ./block
import ./price
import ./route { Route }
import ./taste { Aim }

// These are in meters. A street snaps to a point that's this far to one side, or beyond its goal.
const snap_aside: F32 = 30
const snap_beyond: F32 = 32
const shortest_route: F32 = 17
const quay_setback: F32 = 13
const bridge_spacing: F32 = 210

// `rate` is the price of a level meter. A highway crosses rivers and leaves the map, where a
// town's street would turn aside.
pub data Commission {
  from: Point,
  heading: F32,
  aims: List<Aim>,
  rate: Int,
  month: Month,
  is_highway: Bool = false,
}

data Candidate { route: Route, cost: F32 }

// Returns none if there's no way to go on from here.
pub fn best_route(town: Town, country: Land, commission: Commission) -> Route? {
  start = commission.from.meters()
  nearby = town.streets.filter(street => (street.line.middle() - start).length() < bridge_spacing)
  neighbors = nearby.map(street => street.line)
  may_bridge = not nearby.any(street => street.is_bridge)

  candidates = aims_on(country, commission)
    .flat_map(aim => routes_toward(town, country, neighbors, commission, aim))
  best = try candidates.sorted_by(candidate => candidate.cost).first_where(candidate => {
    (may_bridge or not candidate.route.has_bridge)
      and candidate.route.has_elbow_room(neighbors)
      and not leaves_sliver(town, candidate.route)
      and is_allowed(town, candidate.route, commission.month)
  })

  best.route
}

fn leaves_sliver(town: Town, route: Route) -> Bool {
  route.joins and block.would_close(town, route.stretches, 16).any(closed => closed.is_sliver())
}

fn is_allowed(town: Town, route: Route, month: Month) -> Bool {
  route.stretches.all(
    line => Street.along(line, month, 0) is some(street) and town.has_room_for_street(street)
  )
}

fn aims_on(country: Land, commission: Commission) -> List<Aim> {
  start = commission.from.meters()
  fitted = commission.aims.filter_map(aim => fitted_to_land(country, start, aim))
  if commission.is_highway { return fitted }
  (fitted + along_bank(country, start, commission.heading)).filter(
    aim => land.margin(aim.goal) > 25
  )
}

// A street stops where the land does. If it's on a bank already, it goes straight across.
fn fitted_to_land(country: Land, start: Vec2, aim: Aim) -> Aim? {
  if is_open(country, aim.goal) and not price.crosses_water(country, start, aim.goal) { return aim }

  (way, length) = ((aim.goal - start).normalize_or_zero(), (aim.goal - start).length())
  var reach: F32 = 0
  while reach < length and is_open(country, start + way * (reach + 2)) { reach += 2 }
  goal = if reach >= shortest_route {
    start + way * reach
  } else {
    try far_bank(country, start, way)
  }

  Aim { goal, distaste: aim.distaste }
}

fn far_bank(country: Land, start: Vec2, way: Vec2) -> Vec2? {
  across = -country.inland(start)
  if across.dot(way) < 0.4 { return none }

  slant = (across * 2 + way).normalize_or_zero()
  landings = List.filled_by(50, k => start + slant * (country.ground(start).shore + F32(2 * k)))
  landings.first_where(at => is_open(country, at))
}

fn is_open(country: Land, at: Vec2) -> Bool {
  country.ground(at).shore > quay_setback and land.margin(at) > 1
}

// In every era, a street that's beside the water likes to follow it.
fn along_bank(country: Land, start: Vec2, heading: F32) -> List<Aim> {
  downstream = country.inland(start).perpendicular()
  agreement = downstream.dot(direction(heading))
  if country.ground(start).shore > 2 * quay_setback or agreement.abs() < 0.65 { return [] }

  var at = start
  for _ in 0..6 {
    at += country.inland(at).perpendicular() * (10 * shading.sign(agreement))
    at += country.inland(at) * ((quay_setback - country.ground(at).shore) * 0.5)
  }

  bow = turn_between(heading_of(at - start), heading_of(downstream * agreement))
  [Aim { goal: at, bow, distaste: 0.8 }]
}

// A street that would pass or end near others has to join one of them.
fn routes_toward(
  town: Town,
  country: Land,
  neighbors: [Segment],
  commission: Commission,
  aim: Aim,
) -> List<Candidate> {
  snaps = snap_points(town, neighbors, commission.from.meters(), aim.goal)
  joins = not snaps.is_empty()
  ends: List<Point> = if joins { snaps } else { [Point.nearest(aim.goal)] }

  var candidates = List<Candidate>()
  for rank, to in ends {
    chord = Segment { from: commission.from, to }
    route = Route.peg_out(country, chord, aim.bow, commission.rate, joins) else continue
    cost = F32(route.price) / max(chord.span().length(), 1) * aim.distaste * F32(1 + rank)
    candidates.push(Candidate { route, cost })
  }

  candidates
}

// The three best places to join, on the way to a goal. The best are near, straight ahead, and
// already junctions or dead ends.
fn snap_points(town: Town, neighbors: [Segment], start: Vec2, goal: Vec2) -> List<Point> {
  (way, length) = ((goal - start).normalize_or_zero(), (goal - start).length())
  var detours = List<(Point, F32)>()
  for point in neighbors.flat_map(line => [line.from, line.to]) {
    (ahead, aside) = ((point.meters() - start).dot(way), (point.meters() - start).cross(way).abs())
    if ahead > length + snap_beyond or aside >= min(snap_aside, ahead * 0.6) { continue }
    if detours.any(seen => seen.0 == point) { continue }
    is_junction = town.streets_at(point).size != 2
    detours.push((point, ahead + aside * 1.5 - (if is_junction { 24 } else { 0 })))
  }

  detours.sort_by(detour => detour.1)
  detours.truncate(3)
  detours.map(detour => detour.0)
}
