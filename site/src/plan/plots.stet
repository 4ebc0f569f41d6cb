// Divides a block into lots. Each side is cut into fronts, and each front is given the ground
// behind it, as far as the middle of the block.
import random { Rng }
import shading { Vec2 }
import ../dice { between }
import ../land/land { Land }
import ../plane
import ../rules/era { Era, Month }
import ../rules/geometry { Point, per_meter }
import ../rules/ledger { grew_in }
import ../rules/lot { Lot }
import ../rules/polygon { Polygon, are_apart }
import ../rules/town { Town }
import ./block { Block, Side }
import ./carve { carve }

const shallowest_lot: F32 = 8
const churchyard_depth: F32 = 38
const smallest_churchyard: F32 = 760

// The usual width and depth of a lot, in meters.
table lot_size(era: Era) -> (F32, F32) {
  :charter => (6.8, 23)
  :guild   => (8, 24)
  :crown   => (11, 26)
  :iron    => (7.4, 26)
  :garden  => (18, 30)
}

// A place on the curb, and the direction in which a boundary runs back from it.
data Stake { at: Vec2, inward: Vec2 }
Stake is vector

data Curb { first: Stake, last: Stake }

fn Curb.stake(self, share: F32) -> Stake { @first + (@last - @first) * share }

fn Curb.piece(self, from: F32, to: F32) -> Curb { Curb { first: @stake(from), last: @stake(to) } }

fn Curb.length(self) -> F32 { (@last.at - @first.at).length() }

// The longest sides go first, and so get the corners. Lots keep off any ground that's `reserved`.
pub fn divide(
  edit town: Town,
  country: Land,
  block: Block,
  month: Month,
  edit rng: Rng,
  reserved: [Polygon] = [],
) {
  claim grew_in(month, old town, town)
  claim new_lots_keep_off(reserved, old town, town)

  (width, depth) = lot_size(Era.at(month))
  order =
    List.filled_by(block.sides.size, k => k).sorted_by(k => -block.sides[k].line.span().length())
  for k in order {
    side = block.sides[k]
    obstacles = obstacles_near(town, side) + reserved
    curb = free_part(curb_of(town, block, k), obstacles) else continue
    for front in fronts_along(curb, width, edit rng) {
      proposed = ground_behind(front, depth_for(block, front, depth), country) else continue
      outline = carve(proposed, obstacles) else continue
      if not keeps_off(reserved, outline) { continue }
      _ = town.add_lot(Lot {
        outline,
        street: side.street,
        built: month,
        tax: tax_on(outline, month),
      })
    }
  }
}

// A church takes the whole of one side, if any has room, and pays no tax.
pub fn found_church(
  edit town: Town,
  country: Land,
  block: Block,
  month: Month,
  reserved: [Polygon],
) {
  claim grew_in(month, old town, town)
  claim new_lots_keep_off(reserved, old town, town)

  for k, side in block.sides {
    curb = curb_of(town, block, k)
    outline = ground_behind(curb, churchyard_depth, country) else continue
    if plane.area(outline.meters()) < smallest_churchyard or curb.length() > churchyard_depth {
      continue
    }

    if not keeps_off(reserved, outline) { continue }
    if town.add_lot(Lot { outline, street: side.street, built: month, tax: 0, is_church: true }) {
      return
    }
  }
}

fn keeps_off(reserved: [Polygon], outline: Polygon) -> Bool {
  reserved.all(ground => are_apart(outline, ground))
}

spec fn new_lots_keep_off(reserved: [Polygon], was: Town, now: Town) -> Bool {
  every k in was.lots.size..now.lots.size {
    every ground in reserved { are_apart(now.lots[k].outline, ground) }
  }
}

// A lot's tax is fixed when it's laid out, so the old quarter pays little by later standards.
fn tax_on(outline: Polygon, month: Month) -> Size {
  frontage = (outline.corners[1].meters() - outline.corners[0].meters()).length()
  (frontage * Era.at(month).tax_rate).round().to_int_clamped(1, 1000)
}

fn obstacles_near(town: Town, side: Side) -> List<Polygon> {
  middle = Point.nearest(side.line.middle())
  var obstacles = List<Polygon>()
  for street in town.streets {
    if street.line.is_within(50 * per_meter, middle) { obstacles.push(street.roadway) }
  }

  for lot in town.lots {
    if lot.front().is_within(75 * per_meter, middle) { obstacles.push(lot.outline) }
  }

  obstacles
}

fn curb_of(town: Town, block: Block, k: Size) -> Curb {
  (side, count) = (block.sides[k], block.sides.size)
  setback = F32(town.streets[side.street].half_width) / per_meter + 0.25
  at_start = inward_between(side, block.sides[(k + count - 1) % count])
  at_end = inward_between(side, block.sides[(k + 1) % count])
  Curb {
    first: Stake { at: side.line.from.meters() + at_start * setback, inward: at_start },
    last: Stake { at: side.line.to.meters() + at_end * setback, inward: at_end },
  }
}

// At a gentle bend, the boundary halves the angle, so that lots fan out along a curve.
fn inward_between(side: Side, neighbor: Side) -> Vec2 {
  (own, other) = (side.inward(), neighbor.inward())
  if own.dot(other) > 0.8 { (own + other) / (1 + own.dot(other)) } else { own }
}

// The lots around a corner may already have taken either end of the curb.
fn free_part(curb: Curb, obstacles: [Polygon]) -> Curb? {
  shares = List.filled_by(41, k => F32(k) / 40)
  from = try shares.first_where(share => is_free(curb.stake(share), obstacles))
  to = try shares.last_where(share => is_free(curb.stake(share), obstacles))
  if from < to { curb.piece(from, to) } else { none }
}

fn is_free(stake: Stake, obstacles: [Polygon]) -> Bool {
  doorstep = Point.nearest(stake.at + stake.inward)
  not obstacles.any(obstacle => obstacle.contains(doorstep))
}

// Fronts differ a little in width, and have a hair's breadth between them to allow for rounding.
fn fronts_along(curb: Curb, width: F32, edit rng: Rng) -> List<Curb> {
  count = (curb.length() / width).round().to_int_clamped(1, 99)
  var shares: List<F32> = [0]
  for k in 1..count {
    shares.push((F32(k) + between(edit rng, -0.14, 0.14)) / F32(count))
  }

  shares.push(1)

  hair = 0.07 / max(curb.length(), 1)
  List.filled_by(count, k => curb.piece(shares[k] + hair, shares[k + 1] - hair))
}

// A lot leaves half of the block to those on the far side, whose street takes a few meters.
fn depth_for(block: Block, front: Curb, usual: F32) -> F32 {
  door = front.stake(0.5)
  across = block.sides.filter_map(
    side => plane.distance_ahead(
      door.at,
      door.inward,
      side.line.from.meters(),
      side.line.to.meters(),
    )
  )
  nearest = across.min() else return usual
  shading.clamp((nearest - 4) / 2, shallowest_lot, usual)
}

// A lot that backs onto water is shortened until it's dry.
fn ground_behind(front: Curb, depth: F32, country: Land) -> Polygon? {
  (first, last) = (front.first, front.last)
  var dry: F32 = 0
  while dry < depth + 1
      and [first, front.stake(0.5), last].all(
        stake => country.is_dry(stake.at + stake.inward * dry)
      ) {
    dry += 1
  }

  reach = min(depth, dry - 1)
  if reach < shallowest_lot { return none }
  Polygon.nearest([
    first.at,
    last.at,
    last.at + last.inward * reach,
    first.at + first.inward * reach,
  ])
}
