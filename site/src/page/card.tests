import shading { Vec2 }
import test_tabs { BrowserTab, css, wait }
import ../helpers/pictures { small_window }
import ../helpers/tabs { open_founded, open_map, tap, tap_market }
import ../helpers/towns { grown, penden, penham, penham_in, penham_site }

with test_tabs

test "a tap on a house or a street tells its past, but not before it was built" {
  set_time_limit(10m)
  (tab, twin) = (open_map(penham, window: small_window), penham_in(1230))
  tap_market(tab, penham_site)
  tab.type("Year", "1230")
  wait(3s)

  lot = twin.town.lots[20]
  street = twin.town.streets[lot.street]
  tap(tab, street.line.middle())
  expect tab.texts(css(".place h2")) == [twin.street_name(lot.street)]
  expect tab.has_text(
    css(".place"),
    "built in {1200 + street.built / 12}, for {street.price} crowns.",
  )
  tap(tab, lot.behind_door(4))
  expect tab.texts(css(".address")) == [twin.street_name(lot.street)]
  expect tab.is_visible("Laid out in {1200 + lot.built / 12}. It pays {lot.tax} crowns a year.")

  tab.type("Year", "1201")
  expect tab.count(css(".place")) == 0
}

// The title and the address on the card of what's there.
fn read_card(tab: BrowserTab, place: Vec2) -> List<Text> {
  tap(tab, place)
  tab.texts(css(".place h2")) + tab.texts(css(".address"))
}

test "a church, its street and the chronicle agree, in every year and after an undo" {
  set_time_limit(10m)
  (tab, town) = (open_founded(penden), grown(penden, 2000).town)
  church = town.lots.first_where(lot => lot.is_church and lot.built / 12 == 217)
    else panic("no church was founded in 1417")
  places = [church.behind_door(10), town.streets[church.street].line.middle()]
  tab.type("Year", "1450")
  wait(17s)
  (cards, entries) = (places.map(at => read_card(tab, at)), tab.texts(css(".chronicle li")))
  expect cards[0][1] == cards[1][0]
  founding = "1417 {cards[0][0]} is founded on {cards[1][0]}."
  expect entries.has(founding)

  tab.type("Year", "2000")
  wait(36s)
  expect tab.texts(css("h1")) == ["Penden 2000"]
  expect places.map(at => read_card(tab, at)) == cards
  all_entries = tab.texts(css(".chronicle li"))
  expect all_entries.has(founding)

  tab.click("Raze the town")
  tab.click("Undo")
  tab.click("Look")
  wait(500ms)
  expect places.map(at => read_card(tab, at)) == cards
  expect tab.texts(css(".chronicle li")) == all_entries

  tab.type("Year", "1450")
  expect places.map(at => read_card(tab, at)) == cards
  expect tab.texts(css(".chronicle li")) == entries
}
