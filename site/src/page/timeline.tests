import test_tabs { BrowserTab, css, wait }
import ../helpers/pictures { color_at, draw_frame, is_red_roof, small_window }
import ../helpers/tabs {
  at_pixel, listed, on_table, open_founded, open_map, run_to, tap, tap_market,
}
import ../helpers/towns { penden, penham, penham_in, penham_site }

with test_tabs

fn year_on(tab: BrowserTab) -> Int { tab.value("Year").to_int() else panic("there's no year") }

fn years_in_four_seconds(tab: BrowserTab) -> Int {
  before = year_on(tab)
  wait(4s)
  year_on(tab) - before
}

test "time can be paused, hurried, and turned back to an earlier map" {
  set_time_limit(10m)
  tab = open_map(penham, window: small_window)
  tap_market(tab, penham_site)
  wait(2s)
  tab.click("4×")
  wait(4s)
  tab.click("Pause")
  wait(2s)
  expect tab.value("Year") == "1254"

  late_lots = penham_in(1248).town.lots.filter(lot => lot.built > 20 * 12)
  draw_frame(tab)
  expect late_lots[..10].count(lot => is_red_roof(color_at(tab, lot.behind_door(4)))) > 7
  tab.type("Year", "1220")
  draw_frame(tab)
  expect late_lots[..10].count(lot => is_red_roof(color_at(tab, lot.behind_door(4)))) == 0
}

test "a market that's tapped while looking back is founded today, and the years play on at 4×" {
  set_time_limit(10m)
  tab = open_founded(penden)
  run_to(tab, 1300)
  tab.click("4×")
  run_to(tab, 1250)
  tab.click("Market")
  tap(tab, at_pixel(1000, 400))
  expect year_on(tab) == 1300 and tab.attribute("Look", "aria-pressed") == "true"
  expect tab.texts(css(".chronicle li"))[0] == "1300 A market is chartered at Marlminster."
  expect 47 <= years_in_four_seconds(tab) <= 49
}

test "Play in 2000 tells the story again from 1200, and the kept town loses no year" {
  set_time_limit(10m)
  tab = open_founded(penden)
  run_to(tab, 2000)
  tab.click("Play")
  expect year_on(tab) == 1200
  expect 11 <= years_in_four_seconds(tab) <= 13
  expect listed(tab) == ["Penden 2000 · 5,122 lots"]
}

// ## On a slow device

// The town can't grow as fast as 16× asks at these frame rates.
fn hurried(frames_a_second: Int, time: Duration) -> BrowserTab {
  tab = open_founded(penden)
  tab.set_frame_rate(frames_a_second)
  tab.click("16×")
  wait(time)
  tab
}

test "on a slow device, Pause stops in the year on show, and Play goes on from there" {
  set_time_limit(10m)
  tab = hurried(6, 5s)
  year = year_on(tab)
  if each(true, false) { tab.click("Pause") } else { tab.press("p") }
  wait(10s)
  expect year_on(tab) == year and listed(tab)[0].starts_with("Penden {year} ·")
  for label in ["1×", "Play"] { tab.click(label) }
  expect 11 <= years_in_four_seconds(tab) <= 13
}

test "on a slow device, a lower speed applies at once" {
  set_time_limit(10m)
  tab = hurried(6, 5s)
  tab.click("1×")
  expect 11 <= years_in_four_seconds(tab) <= 13
}

test "on a slow device, Pause is offered while the town grows, and a chosen year is still reached" {
  set_time_limit(10m)
  tab = hurried(4, 18s)
  year = year_on(tab)
  expect year < 2000 and tab.is_visible("Pause")
  tab.click("Pause")
  wait(5s)
  expect year_on(tab) == year
  run_to(tab, 2000)
  expect on_table(tab) == "Penden 2000, 5,122 lots, 582,527 crowns"
}
