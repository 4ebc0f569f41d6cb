import random
import test_tabs { BrowserTab, css }
import ../helpers/pictures { color_at, draw_frame, is_water, small_window }
import ../helpers/tabs {
  Pointer, at_pixel, drag, figures_in_2000, kept_for, open_keeping, open_map, tap, tap_market,
}
import ../helpers/towns { kept_penden, penden, penham, usual_site }

with test_tabs

test "the brushes paint rivers and hills, and level them" {
  set_time_limit(10m)
  tab = open_map(penham, window: small_window)
  tab.click("River")
  expect tab.is_visible("Drag to paint a river.")
  drag(tab, [vec2(700, 400), vec2(1000, 400)])
  tab.click("Hill")
  for _ in 0..6 { tap(tab, vec2(1000, 1050)) }
  tab.click("Level")
  tap(tab, vec2(400, 720))

  draw_frame(tab)
  expect is_water(color_at(tab, vec2(850, 400))) and not is_water(color_at(tab, vec2(850, 430)))
  expect color_at(tab, vec2(1000, 1050)).r > color_at(tab, vec2(1000, 1050)).g + 15
  expect not is_water(color_at(tab, vec2(400, 720)))
}

test "a market in the river is refused, with the reason" {
  set_time_limit(10m)
  tab = open_map(penham, window: small_window)
  tap(tab, vec2(400, 720))
  expect tab.is_visible("That's too near the water for a market.")
  expect tab.texts(css("h1")) == ["Town From a Crossroads"]
}

// ## Resting

test "a pointer that rests at the end of a drag of Hill raises no more ground" {
  set_time_limit(10m)
  tab = open_map(penden)
  tab.click("Hill")
  drag(tab, [at_pixel(900, 450)] + List.filled(13, at_pixel(920, 450)))
  tap_market(tab, usual_site)
  expect figures_in_2000(tab) == (5186, 650_854)
}

test "a tap of Hill is one tap, however long it's held" {
  set_time_limit(10m)
  tab = open_map(penden)
  tab.click("Hill")
  drag(tab, List.filled(13, at_pixel(900, 450)))
  tap_market(tab, usual_site)
  expect figures_in_2000(tab) == (5194, 656_432)
}

// The pointer reports `rests` more times from each place on its path.
fn dabs_painted(tab: BrowserTab, pointer: Pointer, path: [Vec2], rests: Int) -> List<u8> {
  before = kept_for(tab).journal.bytes.size
  drag(tab, path.flat_map(place => List.filled(1 + rests, place)), pointer: pointer)
  kept_for(tab).journal.bytes[before..]
}

test "wherever a stroke of any brush rests, it paints the same dabs as one that doesn't" {
  set_time_limit(10m)
  (tab, pointer) = (open_keeping([kept_penden(1200)]), each(Pointer.all))
  var rng = random.new(Int(pointer))
  for tool in Tool.all.filter(tool => tool.brush is not none) {
    tab.click(tool.label)

    // A path may be a tap, a tremble or a sweep.
    for spread in [1, 8, 200] {
      path =
        List.filled_by(3, _ => at_pixel(F32(800 + rng.below(spread)), F32(400 + rng.below(spread))))
      dabs = dabs_painted(tab, pointer, path, 0)
      expect not dabs.is_empty() and dabs_painted(tab, pointer, path, 1 + rng.below(2)) == dabs
    }
  }
}
