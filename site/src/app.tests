import test_tabs { BrowserTab, TestColor, css, open_blank_tab, open_tab, wait }

with test_tabs

// At this size the window shows the whole map, and a pixel is 3.2 meters.
fn open_map() -> BrowserTab {
  tab = open_blank_tab()
  tab.add_gpu()
  tab.resize(640, 400)
  tab.visit("/?seed=1")
  wait(50ms)
  tab
}

fn is_water(color: TestColor) -> Bool { color.b > color.r + 30 }

test "the landscape has a river, a meadow, a hill and a wood" {
  set_time_limit(120s)
  tab = open_map()
  expect is_water(tab.color_at(css("canvas"), 125, 225))
  meadow = tab.color_at(css("canvas"), 290, 125)
  expect meadow.g > 200 and meadow.g > meadow.b + 20
  hilltop = tab.color_at(css("canvas"), 410, 30)
  expect hilltop.r > hilltop.g + 15
  expect [0, 3, 6, 9].any(x => tab.color_at(css("canvas"), F64(270 + x), 30).r < 150)
}

test "without a GPU, the page says what it needs" {
  expect open_tab("/").is_visible("This page needs WebGPU.")
}

test "a tap lays out streets around a square" {
  set_time_limit(120s)
  tab = open_map()
  expect not is_paved_near(tab, 300, 150)
  tab.point_at(css("canvas"), 300, 150)
  tab.pointer_down()
  tab.pointer_up()
  tab.set_gpu_drawing(false)
  wait(3s)
  tab.set_gpu_drawing(true)
  wait(40ms)
  expect is_paved_near(tab, 300, 150)
}

fn is_paved_near(tab: BrowserTab, x: Int, y: Int) -> Bool {
  any offset in 4..11 { tab.color_at(css("canvas"), F64(x + offset), F64(y)).r > 238 }
}
