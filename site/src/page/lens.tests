import shading { vec2 }
import test_tabs { css, wait }
import ../helpers/pictures { color_at, draw_frame, is_red_roof, is_water, small_window }
import ../helpers/tabs { drag, open_map, tap }
import ../helpers/towns { penham, penham_in, penham_site }

with test_tabs

test "without a brush, a drag moves the map" {
  set_time_limit(10m)
  tab = open_map(penham, window: small_window)
  drag(tab, [vec2(400, 720), vec2(930, 400)])
  draw_frame(tab)
  expect is_water(color_at(tab, vec2(930, 400)))
}

test "the camera closes in on a new market, and shows its stalls" {
  set_time_limit(10m)
  tab = open_map(penham, window: small_window)
  tap(tab, penham_site)
  tab.type("Year", "1201")
  wait(10s)
  draw_frame(tab)

  // A meter is now 2.27 pixels, and the first stall is 11 meters east of the well.
  expect is_water(tab.color_at(css("canvas"), 512, 320))
  expect [319, 320, 321].any(y => is_red_roof(tab.color_at(css("canvas"), 537, F64(y))))

  // Most of the square is only pegged out so far.
  peg = vec2(512, 320)
    + (penham_in(1201).markets[0].outline.corners[2].meters() - penham_site) * 2.33
  expect tab.color_at(css("canvas"), peg.x, peg.y).g < 150
}
