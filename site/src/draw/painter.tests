// Runs the shaders on a software GPU, and looks for each thing where the town has it.
import shading { vec2 }
import test_tabs { css, wait }
import ../helpers/pictures {
  color_at, draw_frame, is_crop, is_leaf, is_paving, is_red_roof, is_water, small_window,
}
import ../helpers/tabs { open_map, tap_market }
import ../helpers/towns { overspent_in, penham, penham_in, penham_site }
import ../rules/era { Era }
import ../rules/geometry { Point }
import ./traffic

with test_tabs

test "the landscape has a river, a meadow, a hill and a wood" {
  set_time_limit(10m)
  tab = open_map(penham, window: small_window)
  draw_frame(tab)
  expect is_water(color_at(tab, vec2(400, 720)))
  meadow = color_at(tab, vec2(930, 400))
  expect meadow.g > 200 and meadow.g > meadow.b + 20
  hilltop = color_at(tab, vec2(1150, 150))
  expect hilltop.r > hilltop.g + 15
  expect [0, 10, 20, 30].any(x => is_leaf(color_at(tab, vec2(F32(380 + x), 900))))
}

test "a tap grows streets and houses, just where the town has them" {
  set_time_limit(10m)
  (tab, town) = (open_map(penham, window: small_window), penham_in(1220).town)
  tap_market(tab, penham_site)
  wait(10s)
  tab.resize(1024, 640, pixel_ratio: 2)
  draw_frame(tab)
  expect town.streets.size > 40 and town.lots.size > 40
  for street in town.streets[..40] {
    // A cart may be on either of these places, but not on both.
    places = [street.line.middle(), street.line.middle() + street.line.span() * 0.3]
    expect places.any(at => is_paving(color_at(tab, at)))
  }

  expect town.lots[..40].count(lot => is_red_roof(color_at(tab, lot.behind_door(4)))) > 35

  // The square has a well in its middle, and the church has a lead roof.
  expect is_water(color_at(tab, penham_site))
  church = town.lots.first_where(lot => lot.is_church) else panic("there's no church")
  lead = color_at(tab, church.behind_door(20))
  expect lead.r < lead.b < 150

  // Its yard is a deeper green than the open ground, on the side that's out of its shadow.
  aside = church.front().span() * 0.38
  lawns = [aside, -aside].map(offset => color_at(tab, church.behind_door(9) + offset))
  expect lawns.any(lawn => lawn.g > 190 and lawn.r < 185 and lawn.b < 140)
}

test "streets bring fields to the meadows, and clear the woods" {
  set_time_limit(10m)
  tab = open_map(penham, window: small_window)
  wood = List.filled_by(8, k => vec2(1900 + F32(k) * 4, 400))
  meadow = List.filled_by(24, k => vec2(1150, 520 + F32(k) * 6))
  draw_frame(tab)
  expect not meadow.any(at => is_crop(color_at(tab, at)))
  expect wood.count(at => is_leaf(color_at(tab, at))) > 4

  tap_market(tab, penham_site)
  tap_market(tab, vec2(1914, 400))
  wait(20s)
  draw_frame(tab)
  expect not wood.any(at => is_leaf(color_at(tab, at)))
  expect meadow.count(at => is_crop(color_at(tab, at))) > 10
}

test "the wall and the bridges are drawn" {
  set_time_limit(10m)
  (tab, town) = (open_map(penham, window: small_window), penham_in(1430).town)
  tap_market(tab, penham_site)
  tab.type("Year", "1435")
  wait(20s)
  draw_frame(tab)
  expect town.walls.size > 40
  for k in 1..20 by 2 { expect color_at(tab, town.walls[k].line.middle()).g < 170 }
  bridge = town.streets.first_where(street => street.is_bridge) else panic("there's no bridge")
  expect not is_water(color_at(tab, bridge.line.middle()))
}

test "carts and boats move while the town stands still" {
  set_time_limit(10m)
  (tab, twin) = (open_map(penham, window: small_window), penham_in(1350))
  tap_market(tab, penham_site)
  tab.type("Year", "1350")
  wait(12s)

  lanes = twin.town.streets[8..68].map(street => street.line.middle())
  moorings = traffic.scatter_moorings()
    .items()
    .filter(at => -13 < twin.country.ground(at).shore < -7 and twin.distance_to_streets(at) < 80)
  draw_frame(tab)
  before = lanes.map(at => color_at(tab, at))
  wait(3s)
  draw_frame(tab)
  expect lanes.map(at => color_at(tab, at)) != before

  var has_seen_boat = false
  for _ in 0..12 {
    has_seen_boat =
      moorings.any(at => not is_water(color_at(tab, at)) and twin.distance_to_streets(at) > 12)
    if has_seen_boat { break }
    wait(3s)
    draw_frame(tab)
  }

  expect has_seen_boat
}

test "a street that's given up loses its dotted line, and the ledger doesn't change" {
  set_time_limit(10m)
  (tab, twin) = (open_map(penham, window: small_window), overspent_in(1240))
  for square in twin.markets { tap_market(tab, square.center()) }
  tab.type("Year", "1240")
  wait(3s)
  tab.resize(1024, 640, pixel_ratio: 2)
  draw_frame(tab)
  (route, ledger) = (twin.crews[0].route, tab.texts(css(".ledger div")))
  expect ledger.last() == "Treasury {twin.town.treasury.balance}"
  peg = color_at(tab, route.chord().to.meters())
  expect peg.r > peg.g + 20 and peg.g < 150

  tab.type("Year", "1250")
  wait(1s)
  draw_frame(tab)
  expect color_at(tab, route.chord().to.meters()).g > 170
  expect is_paving(color_at(tab, route.stretches[0].middle()))
  expect tab.texts(css(".ledger div")) == ledger
  expect tab.texts(css(".hint"))
    == ["No block has closed here yet. You could raze the town, and start with one market."]
}

// Tells the eras' roofs apart by hue, whether they're in sun or in shade.
fn era_of_roof(color: test_tabs.TestColor) -> Era {
  (r, g, b) = (color.r, color.g, color.b)
  if r < g {
    return if b > g { :iron } else { :crown }
  }

  if b > g { :garden } else if r - g > g - b + 15 { :charter } else { :guild }
}

test "the finished map shows each era in its own ink, as the key does" {
  set_time_limit(10m)
  (tab, town) = (open_map(penham, window: small_window), penham_in(1990).town)
  tap_market(tab, penham_site)
  tab.type("Year", "2000")
  wait(52s)
  draw_frame(tab)
  for age in Era.all {
    houses = town.lots.filter(
      lot => Era.at(lot.built) == age and lot.outline.contains(Point.nearest(lot.behind_door(18)))
    )
    roofs =
      houses[..12].map(lot => color_at(tab, lot.behind_door(if age == :garden { 10 } else { 5 })))
    expect roofs.count(roof => era_of_roof(roof) == age) >= 10
  }

  expect tab.texts(css(".years li"))
    == ["Charter lanes", "Guild rings", "Crown avenues", "Iron grid", "Garden crescents"]
  expect tab.attribute(css(".years .current"), "style")?.contains("166, 90, 134") == true
}
