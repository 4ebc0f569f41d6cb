import shading { Vec2, vec2 }
import test_tabs { BrowserTab, css, open_tab, role, wait }
import ./draw/traffic
import ./helpers/pictures {
  color_at, draw_frame, is_crop, is_leaf, is_paving, is_red_roof, is_water, small_window,
}
import ./helpers/tabs {
  at_pixel, drag, figures_in_2000, on_table, open_founded, open_founded_by_keys, open_keeping,
  open_map, run_to, tap, tap_market,
}
import ./helpers/towns { grown, kept_penden, overspent_in, penden, penham, penham_in, penham_site }
import ./rules/era { Era }
import ./rules/geometry { Point }

with test_tabs

test "the landscape has a river, a meadow, a hill and a wood" {
  set_time_limit(10m)
  tab = open_map(penham, window: small_window)
  draw_frame(tab)
  expect is_water(color_at(tab, vec2(400, 720)))
  meadow = color_at(tab, vec2(930, 400))
  expect meadow.g > 200 and meadow.g > meadow.b + 20
  hilltop = color_at(tab, vec2(1150, 150))
  expect hilltop.r > hilltop.g + 15
  expect [0, 10, 20, 30].any(x => is_leaf(color_at(tab, vec2(F32(380 + x), 900))))
}

test "a tap grows streets and houses, just where the town has them" {
  set_time_limit(10m)
  (tab, town) = (open_map(penham, window: small_window), penham_in(1220).town)
  tap_market(tab, penham_site)
  wait(10s)
  tab.resize(1024, 640, pixel_ratio: 2)
  draw_frame(tab)
  expect town.streets.size > 40 and town.lots.size > 40
  for street in town.streets[..40] {
    // A cart may be on either of these places, but not on both.
    places = [street.line.middle(), street.line.middle() + street.line.span() * 0.3]
    expect places.any(at => is_paving(color_at(tab, at)))
  }

  expect town.lots[..40].count(lot => is_red_roof(color_at(tab, lot.behind_door(4)))) > 35

  // The square has a well in its middle, and the church has a lead roof.
  expect is_water(color_at(tab, penham_site))
  church = town.lots.first_where(lot => lot.is_church) else panic("there's no church")
  lead = color_at(tab, church.behind_door(20))
  expect lead.r < lead.b < 150

  // Its yard is a deeper green than the open ground, on the side that's out of its shadow.
  aside = church.front().span() * 0.38
  lawns = [aside, -aside].map(offset => color_at(tab, church.behind_door(9) + offset))
  expect lawns.any(lawn => lawn.g > 190 and lawn.r < 185 and lawn.b < 140)
}

test "streets bring fields to the meadows, and clear the woods" {
  set_time_limit(10m)
  tab = open_map(penham, window: small_window)
  wood = List.filled_by(8, k => vec2(1900 + F32(k) * 4, 400))
  meadow = List.filled_by(24, k => vec2(1150, 520 + F32(k) * 6))
  draw_frame(tab)
  expect not meadow.any(at => is_crop(color_at(tab, at)))
  expect wood.count(at => is_leaf(color_at(tab, at))) > 4

  tap_market(tab, penham_site)
  tap_market(tab, vec2(1914, 400))
  wait(20s)
  draw_frame(tab)
  expect not wood.any(at => is_leaf(color_at(tab, at)))
  expect meadow.count(at => is_crop(color_at(tab, at))) > 10
}

test "the brushes paint rivers and hills, and level them" {
  set_time_limit(10m)
  tab = open_map(penham, window: small_window)
  tab.click("River")
  expect tab.is_visible("Drag to paint a river.")
  drag(tab, [vec2(700, 400), vec2(1000, 400)])
  tab.click("Hill")
  for _ in 0..6 { tap(tab, vec2(1000, 1050)) }
  tab.click("Level")
  tap(tab, vec2(400, 720))

  draw_frame(tab)
  expect is_water(color_at(tab, vec2(850, 400))) and not is_water(color_at(tab, vec2(850, 430)))
  expect color_at(tab, vec2(1000, 1050)).r > color_at(tab, vec2(1000, 1050)).g + 15
  expect not is_water(color_at(tab, vec2(400, 720)))
}

test "without a brush, a drag moves the map" {
  set_time_limit(10m)
  tab = open_map(penham, window: small_window)
  drag(tab, [vec2(400, 720), vec2(930, 400)])
  draw_frame(tab)
  expect is_water(color_at(tab, vec2(930, 400)))
}

test "time can be paused, hurried, and turned back to an earlier map" {
  set_time_limit(10m)
  tab = open_map(penham, window: small_window)
  tap_market(tab, penham_site)
  wait(2s)
  tab.click("4×")
  wait(4s)
  tab.click("Pause")
  wait(2s)
  expect tab.value("Year") == "1254"

  late_lots = penham_in(1248).town.lots.filter(lot => lot.built > 20 * 12)
  draw_frame(tab)
  expect late_lots[..10].count(lot => is_red_roof(color_at(tab, lot.behind_door(4)))) > 7
  tab.type("Year", "1220")
  draw_frame(tab)
  expect late_lots[..10].count(lot => is_red_roof(color_at(tab, lot.behind_door(4)))) == 0
}

fn expect_accounts(tab: BrowserTab, year: Int, title: Str = "Charter lanes") {
  town = penham_in(year).town
  taxes = town.lots.sum(lot => lot.tax * (year - 1200 - lot.built / 12))
  spent = town.streets.sum(street => street.price) + town.walls.sum(wall => wall.price)
  expect tab.texts(css(".subtitle")) == ["{title} · {town.lots.size.with_commas()} lots"]
  expect tab.texts(css(".ledger div")) == [
    "Founding purse 25,000",
    "+ Taxes {taxes.with_commas()}",
    "− Construction {spent.with_commas()}",
    "Treasury {(25_000 + taxes - spent).with_commas()}",
  ]
}

test "the ledger and the chronicle are those of the year that's shown" {
  set_time_limit(10m)
  tab = open_map(penham, window: small_window)
  tap_market(tab, penham_site)
  tab.type("Year", "1260")
  wait(5s)
  expect_accounts(tab, 1260)
  expect tab.has_text(css(".chronicle"), "The first block is closed")
  tab.type("Year", "1231")
  expect_accounts(tab, 1231)

  tab.type("Year", "1200")
  expect tab.texts(css("h1")) == ["Penham 1200"]
  expect tab.texts(css(".chronicle li")) == ["1200 A market is chartered at Penham."]
}

test "the ledger counts the wall only as far as it had been built" {
  set_time_limit(10m)
  tab = open_map(penham, window: small_window)
  tap_market(tab, penham_site)
  tab.type("Year", "1600")
  wait(30s)
  expect_accounts(tab, 1600, title: "Crown avenues")
  expect 0 < penham_in(1390).town.walls.size < penham_in(1450).town.walls.size
  tab.type("Year", "1450")
  expect_accounts(tab, 1450, title: "Guild rings")
  tab.type("Year", "1390")
  expect_accounts(tab, 1390)
  tab.type("Year", "1384")
  expect_accounts(tab, 1384)
}

test "a market in the river is refused, with the reason" {
  set_time_limit(10m)
  tab = open_map(penham, window: small_window)
  tap(tab, vec2(400, 720))
  expect tab.is_visible("That's too near the water for a market.")
  expect tab.texts(css("h1")) == ["Town From a Crossroads"]
}

test "the wall and the bridges are drawn" {
  set_time_limit(10m)
  (tab, town) = (open_map(penham, window: small_window), penham_in(1430).town)
  tap_market(tab, penham_site)
  tab.type("Year", "1435")
  wait(20s)
  draw_frame(tab)
  expect town.walls.size > 40
  for k in 1..20 by 2 { expect color_at(tab, town.walls[k].line.middle()).g < 170 }
  bridge = town.streets.first_where(street => street.is_bridge) else panic("there's no bridge")
  expect not is_water(color_at(tab, bridge.line.middle()))
}

test "a tap on a house or a street tells its past, but not before it was built" {
  set_time_limit(10m)
  (tab, twin) = (open_map(penham, window: small_window), penham_in(1230))
  tap_market(tab, penham_site)
  tab.type("Year", "1230")
  wait(3s)

  lot = twin.town.lots[20]
  street = twin.town.streets[lot.street]
  tap(tab, street.line.middle())
  expect tab.texts(css(".place h2")) == [twin.street_name(lot.street)]
  expect tab.has_text(
    css(".place"),
    "built in {1200 + street.built / 12}, for {street.price} crowns.",
  )
  tap(tab, lot.behind_door(4))
  expect tab.texts(css(".address")) == [twin.street_name(lot.street)]
  expect tab.is_visible("Laid out in {1200 + lot.built / 12}. It pays {lot.tax} crowns a year.")

  tab.type("Year", "1201")
  expect tab.count(css(".place")) == 0
}

test "the camera closes in on a new market, and shows its stalls" {
  set_time_limit(10m)
  tab = open_map(penham, window: small_window)
  tap(tab, penham_site)
  tab.type("Year", "1201")
  wait(10s)
  draw_frame(tab)

  // A meter is now 2.27 pixels, and the first stall is 11 meters east of the well.
  expect is_water(tab.color_at(css("canvas"), 512, 320))
  expect [319, 320, 321].any(y => is_red_roof(tab.color_at(css("canvas"), 537, F64(y))))

  // Most of the square is only pegged out so far.
  peg = vec2(512, 320)
    + (penham_in(1201).markets[0].outline.corners[2].meters() - penham_site) * 2.33
  expect tab.color_at(css("canvas"), peg.x, peg.y).g < 150
}

test "carts and boats move while the town stands still" {
  set_time_limit(10m)
  (tab, twin) = (open_map(penham, window: small_window), penham_in(1350))
  tap_market(tab, penham_site)
  tab.type("Year", "1350")
  wait(12s)

  lanes = twin.town.streets[8..68].map(street => street.line.middle())
  moorings = traffic.scatter_moorings()
    .items()
    .filter(at => -13 < twin.country.ground(at).shore < -7 and twin.distance_to_streets(at) < 80)
  draw_frame(tab)
  before = lanes.map(at => color_at(tab, at))
  wait(3s)
  draw_frame(tab)
  expect lanes.map(at => color_at(tab, at)) != before

  var has_seen_boat = false
  for _ in 0..12 {
    has_seen_boat =
      moorings.any(at => not is_water(color_at(tab, at)) and twin.distance_to_streets(at) > 12)
    if has_seen_boat { break }
    wait(3s)
    draw_frame(tab)
  }

  expect has_seen_boat
}

test "razing leaves bare land, and the town survives both an undo and the loss of the GPU" {
  set_time_limit(10m)
  tab = open_map(penham, window: small_window)
  tap_market(tab, penham_site)
  wait(3s)
  tab.click("Raze the town")
  wait(1s)
  draw_frame(tab)
  expect tab.is_visible("Town From a Crossroads") and not is_water(color_at(tab, penham_site))

  tab.click("Undo")
  tab.lose_gpu(missing_for: 1s)
  wait(5s)
  draw_frame(tab)
  expect is_water(color_at(tab, penham_site))
}

test "the keys found a town and save its picture" {
  set_time_limit(10m)
  tab = open_map(penham, window: small_window)
  tab.press_in(css("canvas"), "up")
  tab.press("x")
  tab.press("p")
  tab.set_gpu_drawing(true)
  wait(250ms)
  tab.press("s")
  expect test_tabs.becomes_true(5s, () => tab.downloads().size == 1)
  picture = tab.downloads()[0]
  expect picture.name == "Penham 1200.png" and picture.body.size > 200_000
}

test "on a phone, the panels fit and leave the middle of the map clear" {
  set_time_limit(10m)
  tab = open_map(penham, window: small_window)
  tap_market(tab, penham_site)
  tab.resize(375, 700)
  wait(20s)
  middle = test_tabs.BoundingBox { x: 0, y: 260, width: 375, height: 230 }
  for panel in tab.bounding_boxes(css(".panel")) {
    expect panel.x >= 0 and panel.x + panel.width <= 375 and panel.y + panel.height <= 700
    expect not panel.overlaps(middle)
  }
}

fn expect_apart_in_window(boxes: [test_tabs.BoundingBox], width: Int, height: Int) {
  for k, box in boxes {
    expect box.x >= 0 and box.x + box.width <= F64(width)
    expect box.y >= 0 and box.y + box.height <= F64(height)
    expect not boxes[..k].any(other => other.overlaps(box))
  }
}

test "on a touch screen, every panel and button is in the window, and none covers another" {
  set_time_limit(10m)
  tab = open_keeping([kept_penden(1300)], has_touch_screen: true)

  // The panels are at their largest with a card open, and a warning.
  if each(false, true) {
    tab.set_storage_full(true)
    tab.type("Year", "1290")
    for key in ["up", "left", "x"] { tab.press_in(css("canvas"), key) }
    wait(2s)
    expect tab.is_visible(css(".place")) and tab.is_visible(css(".trouble"))
  }

  upright = [(360, 640), (390, 844), (768, 1024)]
  on_its_side = [(568, 320), (640, 360), (844, 390), (1000, 600), (1000, 800), (1280, 800)]
  beside_a_change_of_layout = [(992, 545), (993, 545), (1152, 800), (1153, 800)]
  smallest = [(360, 560), (544, 320), (993, 400)]
  sizes = upright[..] + on_its_side[..] + beside_a_change_of_layout[..] + smallest[..]
  for (width, height) in sizes {
    tab.resize(width, height)
    expect_apart_in_window(tab.bounding_boxes(css(".panel, .hint")), width, height)
    expect_apart_in_window(tab.bounding_boxes(css(".panel button, .panel .icon")), width, height)
  }
}

test "a town that's stranded on an islet says so" {
  set_time_limit(10m)
  tab = open_map(penham, window: small_window)
  tab.click("River")
  islet = vec2(1000, 800)
  for radius in 68..=188 by 24 {
    corners = List.filled_by(9, k => islet + shading.direction(F32(k) * 0.79) * F32(radius))
    for k in 0..8 { drag(tab, [corners[k], corners[k + 1]]) }
  }

  tap_market(tab, islet)
  tab.type("Year", "1250")
  wait(5s)
  expect tab.texts(css(".hint")) == [try_other_ground]
}

test "a street that's given up loses its dotted line, and the ledger doesn't change" {
  set_time_limit(10m)
  (tab, twin) = (open_map(penham, window: small_window), overspent_in(1240))
  for square in twin.markets { tap_market(tab, square.center()) }
  tab.type("Year", "1240")
  wait(3s)
  tab.resize(1024, 640, pixel_ratio: 2)
  draw_frame(tab)
  (route, ledger) = (twin.crews[0].route, tab.texts(css(".ledger div")))
  expect ledger.last() == "Treasury {twin.town.treasury.balance}"
  peg = color_at(tab, route.chord().to.meters())
  expect peg.r > peg.g + 20 and peg.g < 150

  tab.type("Year", "1250")
  wait(1s)
  draw_frame(tab)
  expect color_at(tab, route.chord().to.meters()).g > 170
  expect is_paving(color_at(tab, route.stretches[0].middle()))
  expect tab.texts(css(".ledger div")) == ledger
  expect tab.texts(css(".hint")) == [try_one_market]
}

// Tells the eras' roofs apart by hue, whether they're in sun or in shade.
fn era_of_roof(color: test_tabs.TestColor) -> Era {
  (r, g, b) = (color.r, color.g, color.b)
  if r < g {
    return if b > g { :iron } else { :crown }
  }

  if b > g { :garden } else if r - g > g - b + 15 { :charter } else { :guild }
}

test "the finished map shows each era in its own ink, as the key does" {
  set_time_limit(10m)
  (tab, town) = (open_map(penham, window: small_window), penham_in(1990).town)
  tap_market(tab, penham_site)
  tab.type("Year", "2000")
  wait(52s)
  draw_frame(tab)
  for age in Era.all {
    houses = town.lots.filter(
      lot => Era.at(lot.built) == age and lot.outline.contains(Point.nearest(lot.behind_door(18)))
    )
    roofs =
      houses[..12].map(lot => color_at(tab, lot.behind_door(if age == :garden { 10 } else { 5 })))
    expect roofs.count(roof => era_of_roof(roof) == age) >= 10
  }

  expect tab.texts(css(".years li"))
    == ["Charter lanes", "Guild rings", "Crown avenues", "Iron grid", "Garden crescents"]
  expect tab.attribute(css(".years .current"), "style")?.contains("166, 90, 134") == true
}

test "without a GPU, the page says what it needs" {
  expect open_tab("/").is_visible("This page needs WebGPU.")
}

// ## Keeping a person's work

// The newest notice is at the top.
fn take_oldest_offer(tab: BrowserTab) { tab.click(css(".toast:last-of-type button:first-of-type")) }

test "an undo brings back a town after a double click on New land" {
  tab = open_founded_by_keys(penham)
  tab.double_click("New land")
  take_oldest_offer(tab)
  expect tab.texts(css("h1")) == ["Penham 1200"]
}

test "an undo is kept for painted land too, though its town was razed long before" {
  tab = open_founded_by_keys(penham)
  tab.press_in(css("canvas"), "right")
  tab.press("h")
  tab.press("x")
  tab.click("Raze the town")
  wait(20s)
  for _ in 0..5 { tab.click("New land") }

  // One is for the painted land, and one is for the last of the others.
  expect tab.count("Undo") == 2
}

test "an undo doesn't lose a town that has been founded since" {
  tab = open_founded_by_keys(penham)
  tab.click("Raze the town")
  tab.press("x")
  tab.press_in(css("canvas"), "right")
  tab.press("m")
  tab.press("x")
  expect tab.count(css(".chronicle li")) == 2
  tab.click("Undo")
  expect tab.count(css(".chronicle li")) == 1
  tab.click("Redo")
  expect tab.count(css(".chronicle li")) == 2
}

test "an undo doesn't set a paused town growing" {
  tab = open_founded_by_keys(penham)
  tab.click("Pause")
  tab.click("Raze the town")
  tab.click("Undo")
  expect tab.is_visible("Play")
}

type Step = found | raze | new_land | take_offer

test "however a person starts over, each town can be had back while the notices last" (
  steps: [Step; 6],
) {
  set_time_limit(30m)
  tab = open_founded_by_keys(penham)
  var founded = tab.texts(css("h1"))
  for step in steps {
    match step {
      :found if not tab.is_visible("Raze the town") => {
        tab.press("x")
        if tab.is_visible("Raze the town") {
          founded += tab.texts(css("h1"))
        } else {
          tab.click(css(".toast:first-of-type button"))
        }
      }
      :raze if tab.is_visible("Raze the town") => tab.click(role(:button, "Raze the town"))
      :new_land => tab.click(role(:button, "New land"))
      :take_offer if tab.count(css(".toast")) > 0 => take_oldest_offer(tab)
      else => {}
    }
  }

  var seen = tab.texts(css("h1"))
  for _ in 0..tab.count(css(".toast")) {
    if tab.count(css(".toast")) > 0 { take_oldest_offer(tab) }
    seen += tab.texts(css("h1"))
  }

  for title in founded {
    expect seen.count(it => it == title) >= founded.count(it => it == title)
  }
}

test "the link to this land opens without asking, since it loses nothing" {
  tab = open_founded_by_keys(penham)
  tab.set_storage_full(true)
  tab.press_in(css("canvas"), "right")
  for key in ["h", "x"] { tab.press(key) }
  expect tab.is_visible(css(".trouble"))
  tab.press("?")
  tab.click("A link to this land")
  expect tab.browser_messages().is_empty()
  tab.click("Done")
  expect tab.texts(css("h1")) == ["Penham 1200"]
}

// ## The keyboard

test "someone who steers by the keys can see where the tool will land" {
  tab = open_tab("/?seed=1")
  tab.resize(1024, 640)
  tab.click("Look")
  expect not tab.is_visible(css(".sight"))
  tab.press("tab")
  tab.press_in(css("canvas"), "up")
  expect tab.is_visible(css(".sight"))
  sight = tab.bounding_box(css(".sight"))
  expect (sight.x + sight.width / 2, sight.y + sight.height / 2) == (512, 320)
}

// ## Names

// The title and the address on the card of what's there.
fn read_card(tab: BrowserTab, place: Vec2) -> List<Text> {
  tap(tab, place)
  tab.texts(css(".place h2")) + tab.texts(css(".address"))
}

test "a church, its street and the chronicle agree, in every year and after an undo" {
  set_time_limit(10m)
  (tab, town) = (open_founded(penden), grown(penden, 2000).town)
  church = town.lots.first_where(lot => lot.is_church and lot.built / 12 == 217)
    else panic("no church was founded in 1417")
  places = [church.behind_door(10), town.streets[church.street].line.middle()]
  tab.type("Year", "1450")
  wait(17s)
  (cards, entries) = (places.map(at => read_card(tab, at)), tab.texts(css(".chronicle li")))
  expect cards[0][1] == cards[1][0]
  founding = "1417 {cards[0][0]} is founded on {cards[1][0]}."
  expect entries.has(founding)

  tab.type("Year", "2000")
  wait(36s)
  expect tab.texts(css("h1")) == ["Penden 2000"]
  expect places.map(at => read_card(tab, at)) == cards
  all_entries = tab.texts(css(".chronicle li"))
  expect all_entries.has(founding)

  tab.click("Raze the town")
  tab.click("Undo")
  tab.click("Look")
  wait(500ms)
  expect places.map(at => read_card(tab, at)) == cards
  expect tab.texts(css(".chronicle li")) == all_entries

  tab.type("Year", "1450")
  expect places.map(at => read_card(tab, at)) == cards
  expect tab.texts(css(".chronicle li")) == entries
}

test "a picture of bare land is saved under the name that its town would have" {
  set_time_limit(10m)
  tab = open_map(penham, window: small_window)
  draw_frame(tab)
  tab.click("Save a picture")
  expect test_tabs.becomes_true(5s, () => tab.downloads().size == 1)
  expect tab.downloads()[0].name == "Penham 1200.png"
}

// ## The advice to raze

const try_other_ground =
  "No block has closed here yet. You could raze the town, and try flatter, wider ground."

const try_one_market =
  "No block has closed here yet. You could raze the town, and start with one market."

fn advice_in(tab: BrowserTab, year: Int) -> List<Text> {
  run_to(tab, year)
  tab.texts(role(:alert))
}

test "Yargate, whose first block is waiting to be divided, gets no advice to raze" {
  set_time_limit(10m)
  tab = open_founded(10, sites: [at_pixel(429, 695)])
  for year in 1239..=1250 { expect advice_in(tab, year).is_empty() }
  expect on_table(tab).starts_with("Yargate 1250, 90 lots")
  expect figures_in_2000(tab).0 == 5092
}

test "Elmwick is advised to try other ground from its fortieth year, until it recovers" {
  set_time_limit(10m)
  tab = open_founded(4, sites: [at_pixel(1188, 428)])
  expect advice_in(tab, 1239).is_empty()
  for year in [1240, 1241, 1700] { expect advice_in(tab, year) == [try_other_ground] }
  expect advice_in(tab, 2000).is_empty()
  expect on_table(tab).starts_with("Elmwick 2000, 3,323 lots")
}

test "Bramstead, whose four markets spent its purse, is advised to start with one" {
  set_time_limit(10m)
  sites = [at_pixel(356, 313), at_pixel(1002, 615), at_pixel(538, 623), at_pixel(452, 410)]
  tab = open_founded(2, sites: sites)
  expect advice_in(tab, 1241) == [try_one_market]
  expect on_table(tab) == "Bramstead 1241, 0 lots, 240 crowns"
}
