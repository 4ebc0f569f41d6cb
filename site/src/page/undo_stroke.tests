// Undo stroke, as a person meets it on the page.
import shading { vec2 }
import test_tabs { BrowserTab, css, open_tab, role, wait }
import ../grow/strokes
import ../helpers/pictures { color_at, draw_frame, is_water }
import ../helpers/tabs {
  at_pixel, drag, figures_in_2000, kept_for, listed, on_table, open_founded, open_keeping, open_map,
  paint_a_hill, point_at, run_to, tap, tap_market,
}
import ../helpers/towns { kept_penden, penden, usual_site }
import ../land/land { Land }
import ../land/landscape

with test_tabs

const no_stroke = "There's no stroke to take back."
const plain_penden = "Penden 2000, 5,122 lots, 582,527 crowns"

fn the_river(tab: BrowserTab) {
  tab.click("River")
  drag(tab, [at_pixel(900, 500), at_pixel(1100, 500)])
}

fn the_hill(tab: BrowserTab) {
  tab.click("Hill")
  tap(tab, at_pixel(1100, 650))
}

fn undo(tab: BrowserTab) { tab.click(role(:button, "Undo stroke")) }

fn is_dimmed(tab: BrowserTab) -> Bool { tab.is_disabled(role(:button, "Undo stroke")) }

fn kept_land(tab: BrowserTab) -> Land { kept_for(tab).reopen().country }

fn penden_of_1300() -> BrowserTab {
  tab = open_founded(penden)
  run_to(tab, 1300)
  tab.press("w")
  wait(500ms)
  expect on_table(tab) == "Penden 1300, 524 lots, 1,595 crowns"
  tab
}

test "a river that's undone on bare land leaves the map as it was, and Penden as it would be" {
  set_time_limit(10m)
  tab = open_map(penden)
  expect is_dimmed(tab)
  tab.press("ctrl+z")
  expect tab.is_visible(no_stroke)

  draw_frame(tab)
  meadow = color_at(tab, at_pixel(1000, 500))
  the_river(tab)
  draw_frame(tab)
  expect is_water(color_at(tab, at_pixel(1000, 500))) and not is_dimmed(tab)
  undo(tab)
  draw_frame(tab)
  expect color_at(tab, at_pixel(1000, 500)) == meadow and is_dimmed(tab)

  tap_market(tab, usual_site)
  run_to(tab, 2000)
  expect on_table(tab) == plain_penden
}

test "undoing Level makes the river that it crossed whole again" {
  set_time_limit(10m)
  tab = open_map(penden)
  the_river(tab)
  tab.click("Level")
  drag(tab, [at_pixel(1000, 450), at_pixel(1000, 550)])
  expect kept_land(tab).is_dry(vec2(1600, 800))
  undo(tab)
  expect not kept_land(tab).is_dry(vec2(1600, 800))
  tap_market(tab, usual_site)
  expect figures_in_2000(tab) == (5134, 604_028)
}

test "a drag is taken back whole, and taps one at a time" {
  set_time_limit(10m)
  tab = penden_of_1300()
  var lands = List<Land>()
  for _ in 0..3 {
    lands.push(kept_land(tab))
    the_hill(tab)
  }

  lands.push(kept_land(tab))
  tab.click("River")
  drag(tab, List.filled_by(11, k => at_pixel(900 + F32(k) * 20, 500)))
  for earlier in reverse lands {
    expect kept_land(tab) != earlier
    tab.press("ctrl+z")
    expect kept_land(tab) == earlier
  }

  expect on_table(tab) == "Penden 1300, 524 lots, 1,595 crowns" and is_dimmed(tab)
  expect figures_in_2000(tab) == (5122, 582_527)
}

test "a hill is undone ten years on, and the year and the tool stay" {
  set_time_limit(10m)
  tab = penden_of_1300()
  the_hill(tab)
  run_to(tab, 1310)
  expect figures_in_2000(tab) == (5092, 651_134)
  tab.click("Look")
  undo(tab)
  expect kept_land(tab) == landscape.generate(7)
  expect on_table(tab) == "Penden 1310, 557 lots, 2,903 crowns" and tab.is_visible("Play")
  expect tab.attribute("Look", "aria-pressed") == "true"
  expect figures_in_2000(tab) == (5122, 582_527)
}

test "a tap that changes nothing doesn't count, and nor does a market" {
  set_time_limit(10m)
  tab = penden_of_1300()
  the_hill(tab)
  tab.click("River")
  tap(tab, usual_site)
  undo(tab)
  expect kept_land(tab) == landscape.generate(7) and is_dimmed(tab)
  tab.press("ctrl+z")
  expect tab.is_visible(no_stroke) and on_table(tab) == "Penden 1300, 524 lots, 1,595 crowns"
}

test "twenty strokes are undone, and New land has none to undo" {
  set_time_limit(10m)
  tab = open_map(penden)
  for _ in 0..20 { the_hill(tab) }
  for _ in 0..20 { tab.press("ctrl+z") }
  expect kept_land(tab) == landscape.generate(7) and is_dimmed(tab)
  the_hill(tab)
  expect not is_dimmed(tab)
  tab.click("New land")
  expect is_dimmed(tab)
}

test "the years run on through an undo, and the button dims when the town reaches a stroke" {
  set_time_limit(10m)
  tab = open_map(penden)
  the_river(tab)
  tap_market(tab, usual_site)
  the_hill(tab)
  wait(2s)
  tab.press("meta+z")
  expect tab.is_visible("Pause") and not is_dimmed(tab)

  run_to(tab, 1500)
  (before, country) = (on_table(tab), kept_land(tab))
  tab.type("Year", "1200")
  expect is_dimmed(tab)
  tab.type("Year", "1500")
  tab.press("ctrl+z")
  expect tab.is_visible(strokes.Refusal.built_on.reason)
  expect on_table(tab) == before and kept_land(tab) == country
  expect country.ground(vec2(1760, 1040)) == landscape.generate(7).ground(vec2(1760, 1040))
}

test "an undo leaves an earlier year on show, and the view where it was" {
  set_time_limit(5m)
  tab = open_keeping([kept_penden(1230)])
  paint_a_hill(tab)
  with_hill = kept_land(tab)
  tab.type("Year", "1210")
  undo(tab)
  expect kept_land(tab) == landscape.generate(7) and on_table(tab).starts_with("Penden 1210")
  expect listed(tab) == ["Penden 1230 · 152 lots"]

  // X lands in the middle of the view.
  tab.press("x")
  expect kept_land(tab) == with_hill
}

test "a press of X is one stroke, however long it's held" {
  set_time_limit(5m)
  tab = open_tab("/?seed=7")
  for key in ["h", "x"] { tab.press(key) }
  one_hill = kept_land(tab)
  tab.key_down("x")
  for _ in 0..3 { tab.key_repeat("x") }
  tab.key_up("x")
  undo(tab)
  expect kept_land(tab) == one_hill
  undo(tab)
  expect is_dimmed(tab)
}

test "an undo in the middle of a drag takes what's painted so far, and the rest is a stroke" {
  set_time_limit(5m)
  tab = open_map(penden)
  the_hill(tab)
  one_hill = kept_land(tab)
  tab.click("River")
  point_at(tab, at_pixel(900, 500))
  tab.pointer_down()
  point_at(tab, at_pixel(1000, 500))
  tab.press("ctrl+z")
  expect kept_land(tab) == one_hill
  point_at(tab, at_pixel(1100, 500))
  tab.press("x")
  tab.pointer_up()
  expect kept_land(tab) != one_hill
  undo(tab)
  expect kept_land(tab) == one_hill
}

// ## Keeping what has been taken back

test "a stroke that's undone isn't back after a reload, which leaves nothing to undo" {
  set_time_limit(5m)
  tab = open_keeping([kept_penden(1230)])
  paint_a_hill(tab)
  one_hill = kept_for(tab).reopen().country
  for key in ["x", "ctrl+z"] { tab.press(key) }
  tab.reload()
  wait(1s)
  expect tab.texts(css("h1")) == ["Penden 1230"] and tab.browser_messages().is_empty()
  expect kept_for(tab).reopen().country == one_hill and listed(tab) == ["Penden 1230 · 152 lots"]
  expect is_dimmed(tab)
}

test "land whose only stroke is undone keeps its entry, and opens bare" {
  set_time_limit(5m)
  tab = open_tab("/?seed=7")
  for key in ["h", "x", "ctrl+z"] { tab.press(key) }
  tab.reload()
  wait(1s)
  expect tab.texts(css("h1")) == ["Town From a Crossroads"] and tab.count(css(".toast")) == 0
  expect listed(tab) == ["Unsettled land 1200 · 0 lots"]
  expect kept_for(tab).reopen().country == landscape.generate(7)
}

test "a razed town leaves no paint that was undone, and has no stroke to undo when it's back" {
  set_time_limit(5m)
  tab = open_keeping([kept_penden(1230)])
  paint_a_hill(tab)
  tab.press("ctrl+z")
  tab.click("Raze the town")
  expect listed(tab).is_empty()
  tab.click("Undo")

  paint_a_hill(tab)
  expect tab.is_enabled("Undo stroke")
  for label in ["Raze the town", "Undo"] {
    tab.click(label)
    expect is_dimmed(tab)
  }
}

test "a stroke waits while a town is opening, and can be undone if that's canceled" {
  set_time_limit(5m)
  tab = open_keeping([kept_penden(1230), kept_penden(1210)])
  paint_a_hill(tab)
  tab.press("t")
  tab.click(css(".entry", text: "Penden 1210 · 55 lots"))
  tab.press("ctrl+z")
  expect is_dimmed(tab)
  expect tab.is_visible("No stroke can be taken back while a town opens.")
  tab.click("Cancel")
  tab.click("Undo stroke")

  // The keys still work, though the button that had the focus is dimmed.
  tab.press("ctrl+z")
  expect tab.is_visible(no_stroke)
  expect kept_for(tab).reopen().country == landscape.generate(7)
}

test "an undo in one tab loses nothing that the other has painted, before or since" {
  set_time_limit(5m)
  one = open_keeping([kept_penden(1230)])
  paint_a_hill(one)
  other = open_tab("/")
  wait(500ms)
  is_before = each(true, false)
  if is_before { paint_a_hill(other) }
  one.press("ctrl+z")
  if not is_before { paint_a_hill(other) }
  wait(2s)
  expect listed(one).size == 2 and kept_for(one).reopen().country == landscape.generate(7)
  expect kept_for(other).journal.paint_alone().size() == 2
}
