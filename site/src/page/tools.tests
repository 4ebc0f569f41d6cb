import test_tabs { BrowserTab, css, role, wait }
import ../helpers { figures_in_2000, listed, on_table, open_wide, run_to, stroke }

with test_tabs

type Pointer = mouse | finger

// It lands on whatever is at that place in the window.
fn Pointer.tap(self, tab: BrowserTab, x: F64, y: F64) {
  layer = css(if tab.count(css("dialog")) > 0 { "dialog" } else { "html" })
  box = tab.bounding_box(layer)
  match self {
    :mouse => {
      tab.point_at(layer, x - box.x, y - box.y)
      tab.pointer_down()
      tab.pointer_up()
    }
    :finger => {
      tab.finger_down(layer, x - box.x, y - box.y)
      tab.finger_up()
    }
  }
}

fn middle_of(tab: BrowserTab, target: Str) -> (F64, F64) {
  box = tab.bounding_box(target)
  ((box.x + box.width / 2).round(), (box.y + box.height / 2).round())
}

// ## Double clicks

test "a double click on Undo brings Penden back as it was, with Look in hand" {
  (order, pointer) = (each("Raze the town", "New land"), each(Pointer.mouse, Pointer.finger))
  set_time_limit(10m)
  tab = helpers.open_penden()
  run_to(tab, 1300)
  tab.click(order)
  wait(1s)
  (x, y) = middle_of(tab, "Undo")
  pointer.tap(tab, x, y)
  wait(150ms)
  pointer.tap(tab, x, y)
  wait(1s)
  expect on_table(tab) == "Penden 1300, 524 lots, 1,595 crowns" and tab.is_visible("Play")
  expect tab.count(css(".chronicle li"), showing: "A market is chartered") == 1
  expect tab.attribute("Look", "aria-pressed") == "true" and tab.count(css(".place")) == 0
  expect figures_in_2000(tab) == (5122, 582_527)
}

test "a double click on Unsettled land opens it with no market, and a later tap founds one" {
  set_time_limit(10m)
  tab = open_wide("/?seed=7")
  stroke(tab, "River", [(900, 500), (1100, 500)])
  tab.click("New land")
  tab.click(role(:button, "My towns"))
  wait(1s)
  Pointer.mouse.tap(tab, 510, 391)
  wait(300ms)
  Pointer.mouse.tap(tab, 510, 391)
  wait(1s)
  expect on_table(tab) == "no town" and tab.address().starts_with("/?seed=7&town=")
  expect listed(tab) == ["Unsettled land 1200 · 0 lots"]
  Pointer.mouse.tap(tab, 510, 391)
  expect on_table(tab).starts_with("Penden 1200")
}
