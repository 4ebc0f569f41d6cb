import shading { vec2 }
import test_tabs { BrowserTab, css, open_tab, wait }
import ../helpers/pictures { color_at, draw_frame, is_water, small_window }
import ../helpers/tabs {
  drag, kept_for, listed, on_table, open_founded, open_founded_by_keys, open_keeping, open_map,
  paint_a_hill, reload, run_to, store_towns, tap, visit,
}
import ../helpers/towns { bare, kept_penden, penden, penham }
import ../land/landscape

with test_tabs

test "a reload brings Penden back in 1600, or in the year that it was turned back to" {
  set_time_limit(10m)
  tab = open_founded(penden)
  run_to(tab, 1600)
  wait(2s)
  reload(tab)
  expect on_table(tab) == "Penden 1600, 2,175 lots, 5,834 crowns" and tab.is_visible("Play")
  expect tab.texts(css(".chronicle li")).has("1417 St Mary's is founded on Leek Alley.")

  tab.type("Year", "1450")
  wait(2s)
  reload(tab)
  expect on_table(tab) == "Penden 1450, 1,351 lots, 7,809 crowns"
  tab.click("Market")
  tap(tab, vec2(1600, 640))
  expect tab.texts(css(".chronicle li"))[0] == "1600 A market is chartered at Osterbury."
  run_to(tab, 2000)
  expect on_table(tab) == "Penden 2000, 5,386 lots, 693,737 crowns"
  expect tab.browser_messages().is_empty()
}

test "a town is kept while its years run" {
  set_time_limit(10m)
  tab = open_founded(penden)
  wait(10s)
  year = tab.value("Year").to_int() else panic("there's no year")
  reload(tab)
  wait(5s)
  kept_year = tab.value("Year").to_int() else panic("there's no year")
  expect year >= 1229 and year - 3 <= kept_year <= year and tab.browser_messages().is_empty()
}

test "paint comes back after a reload" {
  set_time_limit(10m)
  tab = open_map(penham, window: small_window)
  tab.click("River")
  drag(tab, [vec2(700, 400), vec2(1000, 400)])
  tab.click("Hill")
  for _ in 0..6 { tap(tab, vec2(1000, 1050)) }
  reload(tab)
  draw_frame(tab)
  expect is_water(color_at(tab, vec2(850, 400)))
  expect color_at(tab, vec2(1000, 1050)).r > color_at(tab, vec2(1000, 1050)).g + 15
}

fn title_after(tab: BrowserTab, address: Str?) -> Text {
  if address is some(to) { tab.visit(to) } else { tab.reload() }
  wait(1s)
  tab.texts(css("h1"))[0]
}

test "a reload gives the tab's town, a plain visit the last one, and a seed bare land" {
  set_time_limit(5m)
  (first, second) = (open_founded_by_keys(penham), open_founded_by_keys(penden))
  expect title_after(open_tab("/?seed=7"), none) == "Town From a Crossroads"
  expect title_after(second, "/") == "Penden 1200"
  expect title_after(first, none) == "Penham 1200"
  first.click("New land")
  expect title_after(first, none) == "Town From a Crossroads"
  expect title_after(first, "/") == "Penham 1200"
  expect title_after(first, "/?seed=1") == "Town From a Crossroads"
}

test "the page says that it's opening, takes no taps meanwhile, and can cancel" {
  set_time_limit(5m)
  tab = open_founded_by_keys(penden)
  tab.reload()
  tab.press("x")
  expect tab.is_visible("Opening the town…") and on_table(tab) == "no town"
  tab.click("Cancel")
  wait(1s)
  expect on_table(tab) == "no town" and not tab.is_visible("Opening the town…")
  expect title_after(tab, none) == "Penden 1200"
}

test "the browser asks before a reload would lose a town or painted land, and not otherwise" {
  (keys, is_replaced, is_full) =
    (each("", "x", "rx", "hx", "ex"), each(false, true), each(false, true))
  set_time_limit(5m)
  tab = open_tab("/?seed=1")
  tab.set_storage_full(is_full)
  for key in keys.chars { tab.press("{key}") }
  if is_replaced { tab.click("New land") }
  tab.reload()
  expect tab.browser_messages().has("Leave site?") == (is_full and not keys.is_empty())
}

test "a town that there was no room for is kept once there is" {
  set_time_limit(5m)
  tab = open_tab("/?seed=1")
  tab.set_storage_full(true)
  tab.press("x")
  expect tab.is_visible(Trouble.refused.notice)
  tab.set_storage_full(false)
  wait(3s)
  expect not tab.is_visible(Trouble.refused.notice)
  expect title_after(tab, none) == "Penham 1200" and tab.browser_messages().is_empty()
}

// ## Two tabs

fn has_osterbury(tab: BrowserTab) -> Bool { tab.has_text(css(".chronicle"), "Osterbury") }

fn found_second_market(tab: BrowserTab) {
  tab.click("Market")
  tap(tab, vec2(1600, 640))
}

// Both have a GPU, and this town on the table.
fn two_tabs(town: Record) -> (BrowserTab, BrowserTab) {
  (one, other) = (open_map(penden), open_map(penden))
  store_towns(one, [town])
  for tab in [one, other] { visit(tab, "/") }
  (one, other)
}

test "two tabs that both change a town keep both versions, and each reloads to its own" {
  set_time_limit(10m)
  (one, other) = two_tabs(kept_penden(1600))
  found_second_market(one)
  one.click("Pause")
  other.click("Hill")
  tap(other, vec2(1800, 1000))
  wait(2s)
  expect listed(one).size == 2 and listed(other).size == 2
  for tab in [one, other] { reload(tab) }
  expect has_osterbury(one) and not has_osterbury(other)

  (with_market, with_hill) = (kept_for(one).reopen(), kept_for(other).reopen())
  bare = landscape.generate(7)
  expect with_market.markets.size == 2 and with_market.country == bare
  expect with_hill.markets.size == 1 and with_hill.country != bare
}

test "a tab that only turns the years makes no entry, and loses nothing of the other's" {
  set_time_limit(10m)
  (one, other) = two_tabs(kept_penden(1230))
  found_second_market(one)
  one.click("Pause")
  run_to(other, 1260)
  wait(2s)
  expect listed(other) == ["Penden 1230 · 152 lots"] and other.is_visible(Trouble.overtaken.notice)
  expect one.count(css(".trouble")) == 0
  reload(other)
  expect other.texts(css(".chronicle li"))[0] == "1230 A market is chartered at Kingsworth."
  expect other.browser_messages().is_empty()
}

test "paint in one tab doesn't cost the years that the other is running through" {
  set_time_limit(10m)
  (one, other) = two_tabs(kept_penden(1230))
  other.click("Play")
  wait(3s)
  for _ in 0..3 {
    paint_a_hill(one)
    wait(500ms)
  }

  other.click("Pause")
  wait(2s)
  expect listed(one).size == 2
  expect (kept_for(one).journal.size(), kept_for(one).reached) == (4, 30 * 12)
  expect kept_for(other).journal.size() == 1 and kept_for(other).reached > 40 * 12
}

fn two_quick_tabs() -> (BrowserTab, BrowserTab) {
  (one, other) = (open_keeping([kept_penden(1230)]), open_tab("/"))
  wait(500ms)
  (one, other)
}

test "tabs whose work is stored at the same moment keep every version" {
  set_time_limit(5m)
  (one, other) = two_quick_tabs()
  for tab in [one, other] { tab.set_storage_full(true) }
  paint_a_hill(one)
  for _ in 0..2 { paint_a_hill(other) }
  one.press("x")
  for tab in [one, other] { tab.set_storage_full(false) }
  wait(3s)
  expect listed(one).size == 2 and kept_for(one).journal != kept_for(other).journal
  expect kept_for(one).journal.size() == 3 and kept_for(other).journal.size() == 3
}

test "each tab reloads to its own year" {
  set_time_limit(5m)
  (one, other) = two_quick_tabs()
  one.type("Year", "1210")
  wait(1s)
  other.type("Year", "1220")
  wait(1s)
  expect title_after(one, none) == "Penden 1210" and title_after(other, none) == "Penden 1220"
  expect listed(one) == ["Penden 1230 · 152 lots"]
}

test "a Raze in one tab doesn't remove what the other has added, before or since" {
  set_time_limit(5m)
  (one, other) = two_quick_tabs()
  is_before = each(true, false)
  if is_before { paint_a_hill(other) }
  one.click("Raze the town")
  if not is_before { paint_a_hill(other) }
  wait(11s)
  expect listed(one) == ["Penden 1230 · 152 lots"] and kept_for(other).journal.size() == 2
}

test "a town that another tab has razed comes back for paint, but not for turning the years" {
  set_time_limit(5m)
  (one, other) = two_quick_tabs()
  one.click("Raze the town")
  wait(11s)
  other.type("Year", "1210")
  wait(2s)
  expect other.is_visible(Trouble.deleted.notice) and listed(one).is_empty()
  paint_a_hill(other)
  expect other.count(css(".trouble")) == 0 and listed(one).size == 1
}
