import shading { vec2 }
import test_tabs { BrowserTab, css, open_tab, wait }
import ../helpers { color_at, draw_frame, on_table, open_penden, reload, run_to, tap_in_penden }

with test_tabs

test "a reload brings Penden back in 1600, or in the year that it was turned back to" {
  set_time_limit(10m)
  tab = open_penden()
  run_to(tab, 1600)
  wait(2s)
  reload(tab)
  expect on_table(tab) == "Penden 1600, 2,175 lots, 5,834 crowns" and tab.is_visible("Play")
  expect tab.texts(css(".chronicle li")).has("1417 St Mary's is founded on Leek Alley.")

  tab.type("Year", "1450")
  wait(2s)
  reload(tab)
  expect on_table(tab) == "Penden 1450, 1,351 lots, 7,809 crowns"
  tab.click("Market")
  tap_in_penden(tab, vec2(1600, 640))
  expect tab.texts(css(".chronicle li"))[0] == "1600 A market is chartered at Osterbury."
  run_to(tab, 2000)
  expect on_table(tab) == "Penden 2000, 5,386 lots, 693,737 crowns"
  expect tab.browser_messages().is_empty()
}

test "a town is kept while its years run" {
  set_time_limit(10m)
  tab = open_penden()
  wait(10s)
  year = tab.value("Year").to_int() else panic("there's no year")
  reload(tab)
  wait(5s)
  kept_year = tab.value("Year").to_int() else panic("there's no year")
  expect year >= 1229 and year - 3 <= kept_year <= year and tab.browser_messages().is_empty()
}

test "paint comes back after a reload" {
  set_time_limit(10m)
  tab = helpers.open_map()
  tab.click("River")
  helpers.drag(tab, vec2(700, 400), vec2(1000, 400))
  tab.click("Hill")
  for _ in 0..6 { helpers.tap(tab, vec2(1000, 1050)) }
  reload(tab)
  draw_frame(tab)
  expect helpers.is_water(color_at(tab, vec2(850, 400)))
  expect color_at(tab, vec2(1000, 1050)).r > color_at(tab, vec2(1000, 1050)).g + 15
}

// Without a GPU no time passes, which is quicker.
fn founded(seed: Int) -> BrowserTab {
  tab = open_tab("/?seed={seed}")
  tab.press_in(css("canvas"), "up")
  tab.press("x")
  expect tab.is_visible("Raze the town")
  tab
}

fn title_after(tab: BrowserTab, address: Str?) -> Text {
  if address is some(to) { tab.visit(to) } else { tab.reload() }
  wait(1s)
  tab.texts(css("h1"))[0]
}

test "a reload gives the tab's town, a plain visit the last one, and a seed bare land" {
  (first, second) = (founded(1), founded(7))
  expect title_after(open_tab("/?seed=7"), none) == "Town From a Crossroads"
  expect title_after(second, "/") == "Penden 1200"
  expect title_after(first, none) == "Penham 1200"
  first.click("New land")
  expect title_after(first, none) == "Town From a Crossroads"
  expect title_after(first, "/") == "Penham 1200"
  expect title_after(first, "/?seed=1") == "Town From a Crossroads"
}

test "the page says that it's opening, takes no taps meanwhile, and can cancel" {
  tab = founded(7)
  tab.reload()
  tab.press("x")
  expect tab.is_visible("Opening the town…") and on_table(tab) == "no town"
  tab.click("Cancel")
  wait(1s)
  expect on_table(tab) == "no town" and not tab.is_visible("Opening the town…")
  expect title_after(tab, none) == "Penden 1200"
}

test "the browser asks before a reload would lose a town or painted land, and not otherwise" {
  (keys, is_replaced, is_full) =
    (each("", "x", "rx", "hx", "ex"), each(false, true), each(false, true))
  set_time_limit(5m)
  tab = open_tab("/?seed=1")
  tab.set_storage_full(is_full)
  for key in keys.chars { tab.press("{key}") }
  if is_replaced { tab.click("New land") }
  tab.reload()
  expect tab.browser_messages().has("Leave site?") == (is_full and not keys.is_empty())
}

test "a town that there was no room for is kept once there is" {
  tab = open_tab("/?seed=1")
  tab.set_storage_full(true)
  tab.press("x")
  expect tab.is_visible(Trouble.refused.notice)
  tab.set_storage_full(false)
  wait(3s)
  expect not tab.is_visible(Trouble.refused.notice)
  expect title_after(tab, none) == "Penham 1200" and tab.browser_messages().is_empty()
}
