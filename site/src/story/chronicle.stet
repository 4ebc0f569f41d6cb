// The town's past in words. It's read off the map, so it can't tell of anything that isn't there.
import ../grow/world { World }
import ../rules/era { Era, Month }

pub data Entry { month: Month, text: Text }

const milestones: List<(Size, Text)> = [
  (1, "The first block is closed, and its lots begin to pay."),
  (250, "With 250 households, it's a village no longer."),
  (1000, "The thousandth hearth is lit."),
  (2500, "With 2,500 households, it's proclaimed a city."),
  (5000, "The census finds 5,000 households."),
]

table debut(era: Era) -> Str {
  :charter => "is trodden around the square"
  :guild   => "is paved by the guilds, who like rings and spokes"
  :crown   => "is ruled by the Crown's architect, who likes stars"
  :iron    => "begins the mill owners' grid"
  :garden  => "curves away from the smoke"
}

// The entries are in order of time.
pub fn of(world: World) -> List<Entry> {
  house_dates = world.town.lots.filter_map(lot => if lot.is_church { none } else { lot.built })
  counts =
    milestones.filter_map(((count, text)) => Entry { month: try house_dates.get(count - 1), text })
  (
    markets(world) + eras(world) + bridges(world) + wall(world) + churches(world) + counts
  ).sorted_by(entry => entry.month)
}

fn markets(world: World) -> List<Entry> {
  List.filled_by(world.markets.size, k => Entry {
    month: world.markets[k].founded,
    text: "A market is chartered at {world.name_of(:market(k))}.",
  })
}

fn eras(world: World) -> List<Entry> {
  Era.all.filter_map(age => {
    first = try world.town.streets.find_where(
      street => era.year_of(street.built) >= age.first_year and not street.is_bridge
    )
    month = world.town.streets[first].built
    if Era.at(month) != age { return none }
    Entry { month, text: "{world.street_name(first)} {debut(age)}." }
  })
}

fn bridges(world: World) -> List<Entry> {
  var entries = List<Entry>()
  for k, street in world.town.streets {
    if not street.is_bridge { continue }
    entries.push(Entry {
      month: street.built,
      text: "{world.street_name(k)} opens, for {street.price.with_commas()} crowns.",
    })
  }

  entries
}

fn wall(world: World) -> List<Entry> {
  first = world.town.walls.first() else return []
  [Entry { month: first.built, text: "Raiders are rumored, and the masons begin a wall." }]
}

fn churches(world: World) -> List<Entry> {
  var entries = List<Entry>()
  for k, lot in world.town.lots {
    if not lot.is_church { continue }
    entries.push(Entry {
      month: lot.built,
      text: "{world.name_of(:church(k))} is founded on {world.street_name(lot.street)}.",
    })
  }

  entries
}
