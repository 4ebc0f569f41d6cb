// Grows a world again from its journal. That takes the same steps as a person would, so whatever
// the journal says, the result keeps every rule.
part of world

import ../land/landscape

// Gives none unless the world comes to that month with just that journal.
pub fn World.regrown(seed: Int, journal: Journal, month: Month) -> World? {
  claim if result is some(world) { world.journal == journal and world.month == month }

  marked = journal.positions_gone_back_to()
  var world = World(seed, landscape.generate(seed)), marks = List<Mark>()
  for position in 0..journal.size() {
    deed = try journal.get(position)
    if deed.month > month or not reach(edit world, deed.month) { return none }
    if marked.has(position) { marks.push(world.mark()) }
    if marks.size > most_marks { return none }

    match deed.act {
      :found(center) => world.found_market(center) catch _ { return none }
      :paint(dab) => world.dab_again(dab)
      :take_back(_) => if not world.take_back(try marks.pop()) { return none }
    }
  }

  if reach(edit world, month) and world.journal == journal { world } else { none }
}

// Returns false if that month is past, or will never come.
fn reach(edit world: World, month: Month) -> Bool {
  claim result == (world.month == month)

  while world.month < month and not world.markets.is_empty() { world.pass_month() }
  world.month == month
}

// Only bare land takes the journal's word for how much room there was, since it has nothing to
// flood.
fn World.dab_again(edit self, dab: Dab) {
  @dab(if @markets.is_empty() { dab } else { Dab { ..dab, room: @distance_to_streets(dab.at) } })
}

// ## Telling whether it came out the same

// A hash of the land, the map, the names and what's planned. Past ledgers follow from the map.
pub fn World.fingerprint(self) -> u32 {
  var hash = Hash {}, rng = copy @rng
  for cell in @country.heights_and_shores() {
    hash.add(cell.x.bits())
    hash.add(cell.y.bits())
  }

  for street in @town.streets {
    hash.add_shape(street.roadway, street.built, street.price)
    hash.add(street.road * 2 + Int(street.is_bridge))
  }

  for lot in @town.lots { hash.add_shape(lot.outline, lot.built, lot.tax) }
  for wall in @town.walls + @wall_plan { hash.add_shape(wall.footing, wall.built, wall.price) }
  for square in @markets { hash.add_shape(square.outline, square.founded, 0) }
  for line in @pegged_lines() { hash.add_points([line.from, line.to]) }
  for _, name in @register.names {
    for letter in name.bytes { hash.add(letter) }
  }

  hash.add(@town.treasury.balance)
  hash.add(rng.below(1 << 30))
  hash.value
}

// It only has to notice an accident, and it's worked out while the years run, so it's a cheap one.
data Hash { value: u32 = 0 }

fn Hash.add(edit self, number: Int) {
  mixed = (@value ^ u32.wrap(number)) *% 0x9e3779b1
  @value = mixed ^ (mixed >> 15)
}

fn Hash.add_points(edit self, points: [Point]) {
  for point in points {
    @add(point.x)
    @add(point.y)
  }
}

fn Hash.add_shape(edit self, shape: Polygon, built: Month, crowns: Crowns) {
  @add_points(shape.corners)
  @add(built)
  @add(crowns)
}
