import test_tabs { css, open_tab, role, wait }
import ../helpers/tabs {
  at_pixel, choose, listed, on_table, open_founded, open_keeping, paint_a_hill, reload, run_to, tap,
  visit,
}
import ../helpers/towns { kept_penden, penden }
import ../keep/record { Record, Refusal }

with test_tabs

const young = "Penden 1230 · 152 lots"

test "two towns of one seed are two entries, which are opened, deleted and razed apart" {
  set_time_limit(10m)
  tab = open_founded(penden)
  run_to(tab, 2000)
  wait(2s)
  visit(tab, "/?seed=7")
  expect on_table(tab) == "no town"
  tap(tab, at_pixel(641, 347))
  run_to(tab, 2000)
  tab.click("New land")
  (east, west) = ("Penden 2000 · 5,327 lots", "Penden 2000 · 5,122 lots")
  expect listed(tab) == [east, west]

  wait(11s)
  choose(tab, west)
  expect on_table(tab) == "Penden 2000, 5,122 lots, 582,527 crowns" and listed(tab) == [west, east]
  tab.press("t")
  tab.click("Delete Penden, 2000 · 5,327 lots")
  expect tab.texts(css(".entry")) == [west]
  tab.click("Undo")
  expect tab.texts(css(".entry")) == [west, east]
  tab.click("Done")

  tab.click("Raze the town")
  reload(tab)
  expect listed(tab) == [west, east]
  choose(tab, east)
  expect on_table(tab).starts_with("Penden 2000, 5,327 lots")
  tab.click("Raze the town")
  wait(11s)
  expect listed(tab) == [west]
  reload(tab)
  expect listed(tab) == [west] and tab.browser_messages().is_empty()
}

test "an entry gives the latest year, and not the one on show" {
  set_time_limit(5m)
  tab = open_keeping([kept_penden(1600)])
  tab.type("Year", "1450")
  expect listed(tab) == ["Penden 1600 · 2,175 lots"]
}

test "untouched land has no entry, and painted land is unsettled until it's founded" {
  set_time_limit(5m)
  tab = open_tab("/?seed=1")
  tab.press("t")
  expect tab.has_text(css("dialog"), "There are none yet.")
  tab.press("escape")
  for key in ["h", "x"] { tab.press(key) }
  expect listed(tab) == ["Unsettled land 1200 · 0 lots"]
  for key in ["m", "x"] { tab.press_in(css("canvas"), key) }
  expect listed(tab) == ["Penham 1200 · 0 lots"]
}

test "a razed town's paint stays, and Undo leaves the list as it was" {
  set_time_limit(5m)
  tab = open_keeping([kept_penden(1230)])
  paint_a_hill(tab)
  tab.click("Raze the town")
  expect listed(tab) == ["Unsettled land 1200 · 0 lots"]
  wait(9s)
  tab.click("Undo")
  wait(11s)
  tab.reload()
  wait(500ms)
  expect listed(tab) == [young]

  tab.click("Raze the town")
  wait(11s)
  tab.reload()
  wait(500ms)
  expect listed(tab) == ["Unsettled land 1200 · 0 lots"] and tab.is_enabled("New land")
}

test "deleting the town on the table leaves its seed's bare land, until that's undone" {
  set_time_limit(5m)
  tab = open_keeping([kept_penden(1230)])
  paint_a_hill(tab)
  tab.press("t")
  tab.click("Delete Penden, 1230 · 152 lots")
  expect on_table(tab) == "no town"
    and tab.address() == "/?seed=7"
    and tab.count(css(".entry")) == 0
  tab.click("Undo")
  wait(11s)
  expect on_table(tab).starts_with("Penden 1230") and tab.stored_file("town/0") is not none

  tab.click("Delete Penden, 1230 · 152 lots")
  wait(9s)
  expect tab.stored_file("town/0") is not none
  wait(2s)
  expect tab.stored_file("town/0") is none and tab.count("Undo") == 0
}

test "a town that's deleted while it's opening doesn't come to the table" {
  set_time_limit(5m)
  tab = open_keeping([kept_penden(1230)])
  tab.reload()
  tab.press("t")
  tab.click("Delete Penden, 1230 · 152 lots")
  wait(11s)
  expect on_table(tab) == "no town" and tab.stored_file("town/0") is none
}

test "a kept town that can't be brought back is refused, and stays until it's deleted" {
  set_time_limit(5m)
  good = kept_penden(1230)
  tab = open_keeping([Record { ..good, lots: 7 }, Record { ..good, growth: 0, lots: 8 }, good])
  expect tab.is_visible(Refusal.inexact.reason) and on_table(tab) == "no town"
  tab.store_file("town/torn", good.to_file()[..50])
  choose(tab, young)
  choose(tab, "Penden 1230 · 8 lots")
  choose(tab, "An unreadable town")
  expect tab.is_visible(Refusal.other_version.reason) and tab.is_visible(Refusal.damaged.reason)
  expect on_table(tab).starts_with("Penden 1230, 152 lots") and listed(tab).size == 4

  tab.press("t")
  tab.click("Delete An unreadable town")
  wait(11s)
  expect tab.count(css(".entry")) == 3 and tab.stored_file("town/torn") is none
}

test "the list has room for twenty finished towns, fits a phone and works by the keys" {
  set_time_limit(5m)
  tab = open_keeping([kept_penden(1230)] + List.filled(20, kept_penden(2000)))
  tab.click("New land")
  tab.resize(375, 700)
  tab.press("t")
  box = tab.bounding_box(css("dialog"))
  expect tab.count(css(".entry")) == 21 and not tab.overflows_horizontally(css("dialog ul"))
  expect box.x >= 0 and box.y >= 0 and box.x + box.width <= 375 and box.y + box.height <= 700

  expect tab.is_focused(css(".entry", text: young))
  tab.press("enter")
  wait(500ms)
  expect on_table(tab).starts_with("Penden 1230") and tab.count(role(:dialog)) == 0

  for key in ["t", "tab", "enter"] { tab.press(key) }
  expect tab.count(css(".entry")) == 20
  for key in ["f8", "enter"] { tab.press(key) }
  expect tab.count(css(".entry")) == 21
}
