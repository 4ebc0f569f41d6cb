// What a game master can tell her players about a place. The dates and the sums are the town's own,
// and the people and the rumors are made up from its seed.
import random { Rng }
import shading { Vec2 }
import ../grow/world { World }
import ../rules/era { Era, Month, year_of }
import ../rules/geometry { Point, per_meter }
import ./names

// Each holds a position in one of the town's lists.
pub type Place = lot(Size) | street(Size)

pub data Article { title: Text, address: Text, facts: Text, rumor: Text? = none }

table trades(age: Era) -> Str {
  :charter => "baker brewer chandler cobbler herbalist ratcatcher smith tanner"
  :guild   => "alchemist apothecary armorer bookbinder goldsmith mapmaker moneylender"
  :crown   => "astronomer clockmaker duelist magistrate perfumer physician wigmaker"
  :iron    => "engineer lamplighter pawnbroker printer spiritualist stoker undertaker"
  :garden  => "aviator beekeeper dentist detective librarian novelist"
}

const rumors: List<Text> = [
  "The cellar is much older than the house.",
  "The tax is always paid in foreign coin.",
  "It has one more window outside than in.",
  "A light burns in the attic on moonless nights.",
  "The last tenant left without her boots.",
  "Dogs cross the street to avoid it.",
  "A tunnel is said to run from here to the market.",
  "The neighbors have been at law over the fence for three lifetimes.",
  "Someone here will buy anything, and ask no questions.",
  "Letters still come for a man who drowned.",
  "The well in the yard was bricked up in one night.",
  "Knock four times, and ask for the aunt.",
  "Half the council owes money here.",
  "Nobody has ever seen both twins at once.",
]

// Only what had been built by `month` is found.
pub fn place_at(world: World, at: Vec2, month: Month) -> Place? {
  (town, point) = (world.town, Point.nearest(at))
  if town.lots.find_where(lot => lot.built <= month and lot.outline.contains(point))
      is some(index) {
    return :lot(index)
  }

  :street(
    try town.streets.find_where(
      street => street.built <= month
        and street.line.is_within(street.half_width + per_meter, point)
    )
  )
}

pub fn Place.built(self, world: World) -> Month {
  match self {
    :lot(index) => world.town.lots[index].built
    :street(index) => world.town.streets[index].built
  }
}

pub fn Place.center(self, world: World) -> Vec2 {
  match self {
    :lot(index) => world.town.lots[index].behind_door(5)
    :street(index) => world.town.streets[index].line.middle()
  }
}

pub fn Place.article(self, world: World) -> Article {
  match self {
    :lot(index) => about_lot(world, index)
    :street(index) => about_street(world, index)
  }
}

fn about_street(world: World, index: Size) -> Article {
  street = world.town.streets[index]
  Article {
    title: world.street_name(index),
    address: Era.at(street.built).title,
    facts: "These {street.line.span().length().to_fixed(0)} meters were built in {year_of(street.built)}, for {street.price.with_commas()} crowns.",
  }
}

fn about_lot(world: World, index: Size) -> Article {
  lot = world.town.lots[index]
  address = world.street_name(lot.street)
  if lot.is_church {
    facts = "Founded in {year_of(lot.built)}. It pays no tax."
    return Article { title: world.name_of(:church(index)), address, facts }
  }

  var rng = random.stream(world.seed, index)
  Article {
    title: if lot.is_inn(index) {
      "{world.name_of(:inn(index))}, an inn"
    } else {
      occupant(Era.at(lot.built), edit rng)
    },
    address,
    facts: "Laid out in {year_of(lot.built)}. It pays {lot.tax.with_noun("crown", "crowns")} a year.",
    rumor: rng.choice(rumors),
  }
}

fn occupant(age: Era, edit rng: Rng) -> Text {
  "{names.surname(edit rng)} the {names.pick(trades(age), edit rng)}"
}
