// A place is named on the day that it's built, so nothing that comes later has a say in it. That
// takes nothing from the world's `rng`, so names have no effect on how the town grows.
part of world

import ../story/names

spec fn is_all_named(town: Town, market_count: Size, roll: Register) -> Bool {
  every k, stretch in town.streets { roll.names.has(Subject.of_stretch(stretch, k)) }
    and every k, lot in town.lots { is_named_if_need_be(lot, k, roll) }
    and every k in 0..market_count { roll.names.has(:market(k)) }
}

spec fn is_named_if_need_be(lot: Lot, position: Size, roll: Register) -> Bool {
  if Subject.of_lot(lot, position) is some(subject) { roll.names.has(subject) }
}

fn name_stretch(edit roll: Register, town: Town, position: Size, seed: Int) {
  claim keeps_names(old roll, roll)
  claim roll.names.has(Subject.of_stretch(town.streets[position], position))

  stretch = town.streets[position]
  names.give(edit roll, Subject.of_stretch(stretch, position), Era.at(stretch.built), seed)
}

fn name_lots_from(edit roll: Register, town: Town, first: Size, seed: Int) {
  claim keeps_names(old roll, roll)
  claim every k in first..town.lots.size { is_named_if_need_be(town.lots[k], k, roll) }

  for position in first..town.lots.size {
    invariant every k in first..position { is_named_if_need_be(town.lots[k], k, roll) }

    lot = town.lots[position]
    subject = Subject.of_lot(lot, position) else continue
    names.give(edit roll, subject, Era.at(lot.built), seed)
  }
}

pub fn World.name_of(self, subject: Subject) -> Text {
  @register.names.get(subject) else panic("there's no such place")
}

// The name of the street or the bridge that this stretch belongs to.
pub fn World.street_name(self, position: Size) -> Text {
  require position < @town.streets.size
  claim never panics

  @name_of(Subject.of_stretch(@town.streets[position], position))
}

// It's enough to name what's new.
proof fn stay_named(town: Town, grown: Town, market_count: Size, was: Register, now: Register) {
  require is_all_named(town, market_count, was) and extends(town, grown) and keeps_names(was, now)
  require every k in town.streets.size..grown.streets.size {
    now.names.has(Subject.of_stretch(grown.streets[k], k))
  }

  require every k in town.lots.size..grown.lots.size { is_named_if_need_be(grown.lots[k], k, now) }
  claim is_all_named(grown, market_count, now)
}

// Two stretches go by one name just when they're of one road and one era, and neither is a bridge.
pub proof fn stretches_share_a_name_only_in_one_street(world: World, k: Size, j: Size) {
  require k < j < world.town.streets.size

  spec (one, other) = (world.town.streets[k], world.town.streets[j])
  claim (world.street_name(k) == world.street_name(j))
    == (not one.is_bridge
      and not other.is_bridge
      and one.road == other.road
      and Era.at(one.built) == Era.at(other.built))
}
