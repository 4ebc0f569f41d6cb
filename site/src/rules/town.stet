// Everything that has been built, and the money that paid for it. Other modules can only propose a
// street, a lot or a wall, so the claims here hold however those are planned.
import ./geometry { Point }
import ./lot { Lot }
import ./polygon { are_apart }
import ./street { Street, join_or_keep_clear }
import ./treasury { Crowns, Treasury }
import ./wall { Wall }

part lemmas/town

pub type Verdict = built | in_the_way | too_dear

// Things are only ever added, so each list is in order of age.
pub type Town {
  pub readonly treasury: Treasury,
  pub readonly streets: List<Street> = [],
  pub readonly lots: List<Lot> = [],
  pub readonly walls: List<Wall> = [],
  junctions: Map<Point, List<Size>> = Map(),
}
  // What has been spent on construction is exactly the price of what stands.
  claim @treasury.construction
    == @streets.sum(street => street.price) + @walls.sum(wall => wall.price)
  // No street ends just short of another, or crosses it without a junction.
  claim every later in 0..@streets.size {
    every earlier in 0..later {
      join_or_keep_clear(@streets[earlier].line, @streets[later].line)
    }
  }
  // Every lot fronts a street.
  claim every lot in @lots {
    lot.street < @streets.size and lot.fronts(@streets[lot.street])
  }
  // No two lots overlap.
  claim every later in 0..@lots.size {
    every earlier in 0..later { are_apart(@lots[earlier].outline, @lots[later].outline) }
  }
  // No street runs over a lot.
  claim every lot in @lots {
    every street in @streets { are_apart(lot.outline, street.roadway) }
  }
  // Nor does a wall.
  claim every lot in @lots {
    every wall in @walls { are_apart(lot.outline, wall.footing) }
  }
  // Nothing that stands is ever moved or pulled down, even by a method that's added later.
  claim every method { extends(old self, self) }

pub spec fn extends(was: Town, now: Town) -> Bool {
  now.treasury.purse == was.treasury.purse
    and was.streets.size <= now.streets.size
    and now.streets[..was.streets.size] == was.streets
    and was.lots.size <= now.lots.size
    and now.lots[..was.lots.size] == was.lots
    and was.walls.size <= now.walls.size
    and now.walls[..was.walls.size] == was.walls
}

pub fn Town.new(purse: Crowns) -> Town {
  claim result.treasury.purse == purse and result.treasury.balance == purse
  claim result.streets.is_empty() and result.lots.is_empty() and result.walls.is_empty()

  Town { treasury: Treasury(purse) }
}

// The positions in `streets` of those that end at this point.
pub fn Town.streets_at(self, point: Point) -> List<Size> { @junctions.get(point) else [] }

pub fn Town.has_room_for_street(self, street: Street) -> Bool {
  claim never panics
  claim result
    == (every other in @streets { join_or_keep_clear(other.line, street.line) }
      and every lot in @lots { are_apart(lot.outline, street.roadway) })

  @streets.all(other => join_or_keep_clear(other.line, street.line))
    and @lots.all(lot => are_apart(lot.outline, street.roadway))
}

// `reserved` is money that's being kept for something else, here and in build_wall.
pub fn Town.build_street(edit self, street: Street, reserved: Crowns = 0) -> Verdict {
  claim (result == :built)
    == (old @has_room_for_street(street) and street.price + reserved <= old @treasury.balance)
  claim (result == :in_the_way) == not old @has_room_for_street(street)
  claim if result == :built {
    @streets == old @streets + [street]
  } else {
    identical(self, old self)
  }

  claim @lots == old @lots and @walls == old @walls
  claim @treasury.purse == old @treasury.purse and @treasury.taxes == old @treasury.taxes

  if not @has_room_for_street(street) { return :in_the_way }
  if not @treasury.spend(street.price, reserved) { return :too_dear }
  @junctions.get_or_insert(street.line.from, []).push(@streets.size)
  @junctions.get_or_insert(street.line.to, []).push(@streets.size)
  @streets.push(street)
  :built
}

pub fn Town.has_room_for_wall(self, wall: Wall) -> Bool {
  claim never panics
  claim result == every lot in @lots { are_apart(lot.outline, wall.footing) }

  @lots.all(lot => are_apart(lot.outline, wall.footing))
}

pub fn Town.build_wall(edit self, wall: Wall, reserved: Crowns = 0) -> Verdict {
  claim (result == :built)
    == (old @has_room_for_wall(wall) and wall.price + reserved <= old @treasury.balance)
  claim (result == :in_the_way) == not old @has_room_for_wall(wall)
  claim if result == :built { @treasury.balance >= reserved }
  claim if result == :built { @walls == old @walls + [wall] } else { identical(self, old self) }
  claim @streets == old @streets and @lots == old @lots
  claim @treasury.purse == old @treasury.purse and @treasury.taxes == old @treasury.taxes

  if not @has_room_for_wall(wall) { return :in_the_way }
  if not @treasury.spend(wall.price, reserved) { return :too_dear }
  @walls.push(wall)
  :built
}

pub fn Town.has_room_for_lot(self, lot: Lot) -> Bool {
  claim never panics
  claim result
    == (lot.street < @streets.size
      and lot.fronts(@streets[lot.street])
      and every other in @lots { are_apart(other.outline, lot.outline) }
      and every street in @streets { are_apart(lot.outline, street.roadway) }
      and every wall in @walls { are_apart(lot.outline, wall.footing) })

  lot.street < @streets.size
    and lot.fronts(@streets[lot.street])
    and @lots.all(other => are_apart(other.outline, lot.outline))
    and @streets.all(street => are_apart(lot.outline, street.roadway))
    and @walls.all(wall => are_apart(lot.outline, wall.footing))
}

// Returns false, and changes nothing, if the lot would break a rule.
pub fn Town.add_lot(edit self, lot: Lot) -> Bool {
  claim result == old @has_room_for_lot(lot)
  claim if result { @lots == old @lots + [lot] } else { identical(self, old self) }
  claim @streets == old @streets and @walls == old @walls and @treasury == old @treasury

  if not @has_room_for_lot(lot) { return false }
  @lots.push(lot)
  true
}

pub fn Town.yearly_taxes(self) -> Crowns { @lots.sum(lot => lot.tax) }

pub fn Town.collect_taxes(edit self) {
  claim @treasury.taxes == old @treasury.taxes + @lots.sum(lot => lot.tax)
  claim @treasury.purse == old @treasury.purse
  claim identical(self, Town { ..old self, treasury: @treasury })

  @treasury.collect(@yearly_taxes())
}
