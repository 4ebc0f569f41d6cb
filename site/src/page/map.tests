import test_tabs { css, open_tab, wait }
import ../helpers/pictures { color_at, draw_frame, is_water, small_window }
import ../helpers/tabs { open_map, tap_market }
import ../helpers/towns { penham, penham_site }

with test_tabs

test "without a GPU, the page says what it needs" {
  expect open_tab("/").is_visible("This page needs WebGPU.")
}

test "razing leaves bare land, and the town survives both an undo and the loss of the GPU" {
  set_time_limit(10m)
  tab = open_map(penham, window: small_window)
  tap_market(tab, penham_site)
  wait(3s)
  tab.click("Raze the town")
  wait(1s)
  draw_frame(tab)
  expect tab.is_visible("Town From a Crossroads") and not is_water(color_at(tab, penham_site))

  tab.click("Undo")
  tab.lose_gpu(missing_for: 1s)
  wait(5s)
  draw_frame(tab)
  expect is_water(color_at(tab, penham_site))
}

test "someone who steers by the keys can see where the tool will land" {
  tab = open_tab("/?seed=1")
  tab.resize(1024, 640)
  tab.click("Look")
  expect not tab.is_visible(css(".sight"))
  tab.press("tab")
  tab.press_in(css("canvas"), "up")
  expect tab.is_visible(css(".sight"))
  sight = tab.bounding_box(css(".sight"))
  expect (sight.x + sight.width / 2, sight.y + sight.height / 2) == (512, 320)
}

// ## Saving a picture

test "the keys found a town and save its picture" {
  set_time_limit(10m)
  tab = open_map(penham, window: small_window)
  tab.press_in(css("canvas"), "up")
  tab.press("x")
  tab.press("p")
  tab.set_gpu_drawing(true)
  wait(250ms)
  tab.press("s")
  expect test_tabs.becomes_true(5s, () => tab.downloads().size == 1)
  picture = tab.downloads()[0]
  expect picture.name == "Penham 1200.png" and picture.body.size > 200_000
}

test "a picture of bare land is saved under the name that its town would have" {
  set_time_limit(10m)
  tab = open_map(penham, window: small_window)
  draw_frame(tab)
  tab.click("Save a picture")
  expect test_tabs.becomes_true(5s, () => tab.downloads().size == 1)
  expect tab.downloads()[0].name == "Penham 1200.png"
}
