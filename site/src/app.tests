import shading { vec2 }
import test_tabs { BrowserTab, css, role, wait }
import ./helpers/pictures { small_window }
import ./helpers/tabs {
  at_pixel, drag, figures_in_2000, on_table, open_founded, open_map, run_to, tap_market,
}
import ./helpers/towns { penham }

with test_tabs

// This is the example in README.md.
test "X and the timeline grow Penham, which is the same on a desk and on a phone" {
  set_time_limit(10m)
  tab = open_map(penham, window: each((1280, 800), (390, 844)))
  tab.press("x")
  run_to(tab, 2000)
  expect on_table(tab) == "Penham 2000, 5,177 lots, 671,931 crowns"
  tab.press("d")
  expect test_tabs.becomes_true(5s, () => tab.downloads().size == 1)
  expect tab.downloads()[0].name == "Penham 2000.town"
}

// ## The advice to raze

const try_other_ground =
  "No block has closed here yet. You could raze the town, and try flatter, wider ground."

const try_one_market =
  "No block has closed here yet. You could raze the town, and start with one market."

fn advice_in(tab: BrowserTab, year: Int) -> List<Text> {
  run_to(tab, year)
  tab.texts(role(:alert))
}

test "Yargate, whose first block is waiting to be divided, gets no advice to raze" {
  set_time_limit(10m)
  tab = open_founded(10, sites: [at_pixel(429, 695)])
  for year in 1239..=1250 { expect advice_in(tab, year).is_empty() }
  expect on_table(tab).starts_with("Yargate 1250, 90 lots")
  expect figures_in_2000(tab).0 == 5092
}

test "Elmwick is advised to try other ground from its fortieth year, until it recovers" {
  set_time_limit(10m)
  tab = open_founded(4, sites: [at_pixel(1188, 428)])
  expect advice_in(tab, 1239).is_empty()
  for year in [1240, 1241, 1700] { expect advice_in(tab, year) == [try_other_ground] }
  expect advice_in(tab, 2000).is_empty()
  expect on_table(tab).starts_with("Elmwick 2000, 3,323 lots")
}

test "the advice goes by the latest year that Elmwick has reached, and not the one on show" {
  set_time_limit(10m)
  tab = open_founded(4, sites: [at_pixel(1188, 428)])
  run_to(tab, 1700)
  expect advice_in(tab, 1210) == [try_other_ground]
  run_to(tab, 2000)
  expect advice_in(tab, 1700).is_empty() and on_table(tab).starts_with("Elmwick 1700, 0 lots")
}

test "Bramstead, whose four markets spent its purse, is advised to start with one" {
  set_time_limit(10m)
  sites = [at_pixel(356, 313), at_pixel(1002, 615), at_pixel(538, 623), at_pixel(452, 410)]
  tab = open_founded(2, sites: sites)
  expect advice_in(tab, 1241) == [try_one_market]
  expect on_table(tab) == "Bramstead 1241, 0 lots, 240 crowns"
}

test "a town that's stranded on an islet says so" {
  set_time_limit(10m)
  tab = open_map(penham, window: small_window)
  tab.click("River")
  islet = vec2(1000, 800)
  for radius in 68..=188 by 24 {
    corners = List.filled_by(9, k => islet + shading.direction(F32(k) * 0.79) * F32(radius))
    for k in 0..8 { drag(tab, [corners[k], corners[k + 1]]) }
  }

  tap_market(tab, islet)
  tab.type("Year", "1250")
  wait(5s)
  expect tab.texts(css(".hint")) == [try_other_ground]
}
