import test_tabs { BoundingBox, BrowserTab, css, open_tab, role, wait }
import ../helpers/tabs {
  Pointer, at_pixel, drag, figures_in_2000, kept_for, listed, on_table, open_founded, open_keeping,
  open_map, paint_a_hill, run_to,
}
import ../helpers/towns { kept_penden, penden }

with test_tabs

// It lands on whatever is at that pixel, which needn't be the map.
fn press_window(tab: BrowserTab, x: F64, y: F64, pointer: Pointer = :mouse) {
  layer = css(if tab.count(css("dialog")) > 0 { "dialog" } else { "html" })
  box = tab.bounding_box(layer)
  match pointer {
    :mouse => {
      tab.point_at(layer, x - box.x, y - box.y)
      tab.pointer_down()
      tab.pointer_up()
    }
    :finger => {
      tab.finger_down(layer, x - box.x, y - box.y)
      tab.finger_up()
    }
  }
}

fn middle_of(box: BoundingBox) -> (F64, F64) {
  ((box.x + box.width / 2).round(), (box.y + box.height / 2).round())
}

test "a double click on Undo brings Penden back as it was, with Look in hand" {
  (order, pointer) = (each("Raze the town", "New land"), each(Pointer.mouse, Pointer.finger))
  set_time_limit(10m)
  tab = open_founded(penden)
  run_to(tab, 1300)
  tab.click(order)
  wait(1s)
  (x, y) = middle_of(tab.bounding_box("Undo"))
  press_window(tab, x, y, pointer: pointer)
  wait(150ms)
  press_window(tab, x, y, pointer: pointer)
  wait(1s)
  expect on_table(tab) == "Penden 1300, 524 lots, 1,595 crowns" and tab.is_visible("Play")
  expect tab.count(css(".chronicle li"), showing: "A market is chartered") == 1
  expect tab.attribute("Look", "aria-pressed") == "true" and tab.count(css(".place")) == 0
  expect figures_in_2000(tab) == (5122, 582_527)
}

test "a double click on Unsettled land opens it with no market, and a later tap founds one" {
  set_time_limit(10m)
  tab = open_map(penden)
  tab.click("River")
  drag(tab, [at_pixel(900, 500), at_pixel(1100, 500)])
  tab.click("New land")
  tab.click(role(:button, "My towns"))
  wait(1s)
  press_window(tab, 510, 391)
  wait(300ms)
  press_window(tab, 510, 391)
  wait(1s)
  expect on_table(tab) == "no town" and tab.address().starts_with("/?seed=7&town=")
  expect listed(tab) == ["Unsettled land 1200 · 0 lots"]
  press_window(tab, 510, 391)
  expect on_table(tab).starts_with("Penden 1200")
}

test "a double click on Undo doesn't press the Redo that takes its place" {
  set_time_limit(5m)
  tab = open_keeping([kept_penden(1230)])
  paint_a_hill(tab)
  tab.click("Raze the town")
  tab.double_click("Undo")
  expect on_table(tab).starts_with("Penden 1230") and tab.is_visible("Redo")
}

// The link in Help and Open a town are left out, since they lead off the page.
table Part | buttons: Str {
  panels   | ".panel button:not([aria-label='Open a town'])"
  card     | ".place button"
  notice   | ".toast button"
  my_towns | "dialog button"
  help     | "dialog footer button"
}

fn Part.bring_up(self, tab: BrowserTab) {
  match self {
    :panels => {}
    :card => for key in ["up", "left", "x"] { tab.press_in(css("canvas"), key) }
    :notice => tab.click("Raze the town")
    :my_towns => tab.press("t")
    :help => {
      tab.press("?")
      tab.focus("Done")
    }
  }
}

// Whatever a tool does to the map shows in one of these.
fn marks_of_tools(tab: BrowserTab) -> List<Int> {
  [
    tab.count(css(".chronicle li"), showing: "A market is chartered"),
    tab.count(css(".toast"), showing: "market"),
    tab.count(css("[aria-label='Undo stroke']:enabled")),
    tab.count(css(".place")),
  ]
}

test "whichever button is double-clicked, the second press does nothing to the map" {
  (part, (pointer, width, height, tool_key)) =
    (each(Part.all), each((Pointer.mouse, 1280, 800, "m"), (Pointer.finger, 390, 844, "h")))
  set_time_limit(20m)
  tab = open_keeping([kept_penden(1230), kept_penden(1210)])
  tab.resize(width, height)
  var index = 0
  loop {
    part.bring_up(tab)
    buttons = tab.bounding_boxes(css(part.buttons))
    (x, y) = middle_of(buttons[index])
    if part is not :my_towns | :help { tab.press(tool_key) }
    press_window(tab, x, y, pointer: pointer)
    wait(450ms)
    before = marks_of_tools(tab)
    press_window(tab, x + 3, y - 4, pointer: pointer)
    expect marks_of_tools(tab) == before

    index += 1
    if index == buttons.size { return }
    tab.visit("/?seed=7&town=0")
    wait(500ms)
  }
}

test "only a press within half a second and ten pixels of one on a button is ignored" {
  (gap, dx, dy, is_ignored) = each(
    (0ms, 0.0, 0.0, true),
    (500ms, 6.0, 8.0, true),
    (501ms, 0.0, 0.0, false),
    (0ms, 8.0, 8.0, false),
    (0ms, -11.0, 0.0, false),
  )
  set_time_limit(5m)
  tab = open_keeping([kept_penden(1230)])
  tab.click("Raze the town")
  tab.press("h")
  (x, y) = middle_of(tab.bounding_box("Dismiss"))
  press_window(tab, x, y, pointer: each(Pointer.all))
  wait(gap)
  press_window(tab, x + dx, y + dy)
  expect tab.is_disabled("Undo stroke") == is_ignored
}

test "two quick taps on the map are two taps" {
  set_time_limit(5m)
  (tab, pointer) = (open_tab("/?seed=7"), each(Pointer.all))
  tab.click("Hill")
  for _ in 0..2 { press_window(tab, 900, 450, pointer: pointer) }
  expect kept_for(tab).journal.size() == 2
}

test "a double click just outside My towns closes it, and then uses the tool" {
  set_time_limit(10m)
  tab = open_map(penden)
  tab.click("Hill")
  tab.click(role(:button, "My towns"))
  press_window(tab, 1100, 650)
  expect tab.count(css("dialog")) == 0 and tab.is_disabled("Undo stroke")
  wait(150ms)
  press_window(tab, 1100, 650)
  expect listed(tab) == ["Unsettled land 1200 · 0 lots"] and kept_for(tab).journal.size() == 1
}
