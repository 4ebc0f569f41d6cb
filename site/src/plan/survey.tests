import shading { vec2 }
import ../helpers/shapes { lay_lanes, point, segment, town_with_lanes }

// Surveys east from (300, 300).
fn route_to(town: Town, country: Land, goals: [Vec2]) -> Route? {
  aims = goals.map(goal => Aim { goal })
  best_route(town, country, Commission {
    from: point(3000, 3000),
    heading: 0,
    aims,
    rate: 10,
    month: 0,
  })
}

fn river_at(x: F32) -> Land {
  var country = Land.flat()
  country.dig_river(vec2(x, 0), vec2(x, 900), 12)
  country
}

test "in open country, a street goes where it's aimed" {
  route = route_to(Town(0), Land.flat(), [vec2(366, 300)])
  expect route?.chord() == segment(3000, 3000, 3660, 3000)
  expect route?.price == 660 and route?.joins == false
}

test "a street that would stop short of another, or overshoot it, joins it" {
  town = town_with_lanes([(370, 205), (370, 405)])
  route = route_to(town, Land.flat(), [vec2(each(345.0, 365.0, 390.0), 300)])
  expect route?.chord() == segment(3000, 3000, 3700, 3050) and route?.joins == true
}

test "it goes a little out of its way for a junction" {
  var town = town_with_lanes([(370, 205), (370, 405)])
  lay_lanes(edit town, [(370, 285), (430, 285)])
  expect route_to(town, Land.flat(), [vec2(365, 300)])?.chord() == segment(3000, 3000, 3700, 2850)
}

test "a street that would only graze another isn't built" {
  town = town_with_lanes([(300, 300), (300, 315), (460, 315)])
  expect route_to(town, Land.flat(), [vec2(366, 300)]) is none
}

test "it goes around a hill if that's cheaper" {
  var country = Land.flat()
  country.raise_hill(vec2(380, 270), 60, 3)
  expect route_to(Town(0), country, [vec2(360, 280)]) is not none
  route = route_to(Town(0), country, [vec2(360, 280), vec2(350, 340)])
  expect route?.chord() == segment(3000, 3000, 3500, 3400)
}

test "it stops at a river's bank, and bridges it from there" {
  to_bank = route_to(Town(0), river_at(370), [vec2(366, 300)]) else panic("no route")
  expect not to_bank.has_bridge and 3400 < to_bank.chord().to.x < 3500
  over = route_to(Town(0), river_at(326), [vec2(330, 300)]) else panic("no route")
  expect over.has_bridge and over.chord().to.x > 3450
}

test "there's no bridge beside another" {
  var town = Town(0)
  bridge = Street.along(segment(3000, 4000, 3500, 4000), 0, 0, is_bridge: true) else panic("short")
  expect town.build_street(bridge) == :built
  expect route_to(town, river_at(326), [vec2(330, 300)]) is none
}

test "a street that would cut off a sliver isn't built" {
  town = town_with_lanes([(300, 300), (300, 320), (340, 320), (340, 300)])
  expect route_to(town, Land.flat(), [vec2(340, 300)]) is none
}
