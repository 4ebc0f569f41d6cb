import random
import test_tabs { BrowserTab, css, wait }
import ../helpers/pictures { color_at, draw_frame, is_water, small_window }
import ../helpers/tabs {
  Pointer, at_pixel, drag, figures_in_2000, kept_for, listed, on_table, open_founded, open_keeping,
  open_map, run_to, tap, tap_market,
}
import ../helpers/towns { kept_penden, penden, penham, usual_site }

with test_tabs

test "the brushes paint rivers and hills, and level them" {
  set_time_limit(10m)
  tab = open_map(penham, window: small_window)
  tab.click("River")
  expect tab.is_visible("Drag to paint a river.")
  drag(tab, [vec2(700, 400), vec2(1000, 400)])
  tab.click("Hill")
  for _ in 0..6 { tap(tab, vec2(1000, 1050)) }
  tab.click("Level")
  tap(tab, vec2(400, 720))

  draw_frame(tab)
  expect is_water(color_at(tab, vec2(850, 400))) and not is_water(color_at(tab, vec2(850, 430)))
  expect color_at(tab, vec2(1000, 1050)).r > color_at(tab, vec2(1000, 1050)).g + 15
  expect not is_water(color_at(tab, vec2(400, 720)))
}

test "a market in the river is refused, with the reason" {
  set_time_limit(10m)
  tab = open_map(penham, window: small_window)
  tap(tab, vec2(400, 720))
  expect tab.is_visible("That's too near the water for a market.")
  expect tab.texts(css("h1")) == ["Town From a Crossroads"]
}

fn penden_with_a_market_tapped_in(year: Int) -> BrowserTab {
  tab = open_founded(penden)
  run_to(tab, year)
  tab.click("Market")
  tap(tab, at_pixel(100, 700))
  tab
}

test "a market is still chartered in 1987" {
  set_time_limit(10m)
  tab = penden_with_a_market_tapped_in(1987)
  expect tab.texts(css(".chronicle li"))[0] == "1987 A market is chartered at Penstead."
  run_to(tab, 2000)
  expect on_table(tab) == "Penden 2000, 5,122 lots, 530,010 crowns"
}

test "a market is refused in 1988, and the town ends as it would have" {
  set_time_limit(10m)
  tab = penden_with_a_market_tapped_in(1988)
  expect tab.is_visible("This town's story is over, so it's too late for a new market.")
  run_to(tab, 2000)
  expect on_table(tab) == "Penden 2000, 5,122 lots, 582,527 crowns"
}

test "a pinch with a brush in hand zooms, and paints nothing even once a finger is lifted" {
  set_time_limit(10m)
  (tab, map) = (open_map(penden, has_touch_screen: true), css("canvas"))
  tab.click("River")
  tab.finger_down(map, 600, 400, finger: 1)
  tab.finger_down(map, 700, 400, finger: 2)
  tab.finger_move(map, 500, 400, finger: 1)
  tab.finger_move(map, 800, 400, finger: 2)
  tab.finger_up(finger: 1)
  tab.finger_move(map, 820, 400, finger: 2)
  tab.finger_up(finger: 2)
  expect tab.is_disabled("Undo stroke") and listed(tab).is_empty()
  tab.click("Save the town")
  wait(1s)
  expect tab.is_visible("Paint or found something first.") and tab.downloads().is_empty()

  // The fingers spread to three times as far apart, so these 300 pixels are 160 meters and not 480.
  for x in [500, 800] { tap(tab, at_pixel(F32(x), 400)) }
  journal = kept_for(tab).journal
  acts = (journal.get(0)?.act, journal.get(1)?.act)
  expect acts is (some(:paint(west)), some(:paint(east)))
    and (east.at.x - west.at.x - 160).abs() < 1
}

// ## Resting

test "a pointer that rests at the end of a drag of Hill raises no more ground" {
  set_time_limit(10m)
  tab = open_map(penden)
  tab.click("Hill")
  drag(tab, [at_pixel(900, 450)] + List.filled(13, at_pixel(920, 450)))
  tap_market(tab, usual_site)
  expect figures_in_2000(tab) == (5186, 650_854)
}

test "a tap of Hill is one tap, however long it's held" {
  set_time_limit(10m)
  tab = open_map(penden)
  tab.click("Hill")
  drag(tab, List.filled(13, at_pixel(900, 450)))
  tap_market(tab, usual_site)
  expect figures_in_2000(tab) == (5194, 656_432)
}

// The pointer reports `rests` more times from each place on its path.
fn dabs_painted(tab: BrowserTab, pointer: Pointer, path: [Vec2], rests: Int) -> List<u8> {
  before = kept_for(tab).journal.bytes.size
  drag(tab, path.flat_map(place => List.filled(1 + rests, place)), pointer: pointer)
  kept_for(tab).journal.bytes[before..]
}

test "wherever a stroke of any brush rests, it paints the same dabs as one that doesn't" {
  set_time_limit(10m)
  (tab, pointer) = (open_keeping([kept_penden(1200)]), each(Pointer.all))
  var rng = random.new(Int(pointer))
  for tool in Tool.all.filter(tool => tool.brush is not none) {
    tab.click(tool.label)

    // A path may be a tap, a tremble or a sweep.
    for spread in [1, 8, 200] {
      path =
        List.filled_by(3, _ => at_pixel(F32(800 + rng.below(spread)), F32(400 + rng.below(spread))))
      dabs = dabs_painted(tab, pointer, path, 0)
      expect not dabs.is_empty() and dabs_painted(tab, pointer, path, 1 + rng.below(2)) == dabs
    }
  }
}
