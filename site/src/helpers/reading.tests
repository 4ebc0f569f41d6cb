// Reads a town's names as a person would, off the cards and the chronicle.
import ../grow/world { World }
import ../rules/era { Era }
import ../story/chronicle
import ../story/gazetteer { Place }

pub type Kind = street | bridge | church | inn | market

// `number` is a street's road, or else a position in one of the world's lists.
pub data Spot { kind: Kind, number: Int, era: Era? = none }

pub type Names = Map<Spot, Text>

// It also expects every card and entry that mentions a place to call it the same.
pub fn names_in(world: World) -> Names {
  var found: Names = Map()
  entries = chronicle.of(world)
  for k, street in world.town.streets {
    title = Place.street(k).article(world).title
    if street.is_bridge {
      found[Spot { kind: :bridge, number: k }] = title
      expect entries.any(told => told.month == street.built and told.text.starts_with("{title} op"))
    } else {
      spot = Spot { kind: :street, number: street.road, era: Era.at(street.built) }
      expect found.get_or_insert(spot, title) == title
    }
  }

  for k, lot in world.town.lots {
    card = Place.lot(k).article(world)
    expect card.address == Place.street(lot.street).article(world).title
    if lot.is_church {
      found[Spot { kind: :church, number: k }] = card.title
      text = "{card.title} is founded on {card.address}."
      expect entries.has(chronicle.Entry { month: lot.built, text })
    } else if card.title.strip_suffix(", an inn") is some(sign) {
      found[Spot { kind: :inn, number: k }] = sign
    }
  }

  charters = entries.filter_map(told => told.text.strip_prefix("A market is chartered at "))
  for k, charter in charters {
    found[Spot { kind: :market, number: k }] = charter.strip_suffix(".") else panic("it runs on")
  }

  expect charters.size == world.markets.size
  found
}

pub fn of_kind(names: Names, kind: Kind) -> List<Text> {
  names.keys().filter(spot => spot.kind == kind).filter_map(spot => names.get(spot))
}

pub fn expect_well_named(names: Names) {
  var seen = Set<Text>()
  for _, name in names {
    expect not seen.has(name)
    expect 0 < name.char_count() <= 32 and not name.bytes.any(c => c.is_digit())
    seen.add(name)
  }
}

pub fn expect_kept(before: Names, after: Names) {
  for spot, name in before { expect after.get(spot) == name }
}

// Every place has a name of its own, and those in `named` have kept theirs.
pub fn watch_names(world: World, edit named: Names) {
  today = names_in(world)
  expect_well_named(today)
  expect_kept(named, today)
  named = today
}
