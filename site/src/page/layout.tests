// The panels, the buttons and the warnings about keeping, in windows of many sizes.
import shading { vec2 }
import test_tabs { BoundingBox, BrowserTab, css, role, wait }
import ../helpers/pictures { small_window }
import ../helpers/tabs { open_keeping, open_map, tap_market }
import ../helpers/towns { kept_penden, penham, penham_site }
import ../keep/record { Record }
import ./shelf { Trouble }

with test_tabs

// The smallest windows in which README.md promises that every panel and button fits.
const smallest_windows: List<(Int, Int)> = [(360, 560), (544, 320), (993, 400)]

test "on a phone, the panels fit and leave the middle of the map clear" {
  set_time_limit(10m)
  tab = open_map(penham, window: small_window)
  tap_market(tab, penham_site)
  tab.resize(375, 700)
  wait(20s)
  middle = BoundingBox { x: 0, y: 260, width: 375, height: 230 }
  for panel in tab.bounding_boxes(css(".panel")) {
    expect panel.x >= 0 and panel.x + panel.width <= 375 and panel.y + panel.height <= 700
    expect not panel.overlaps(middle)
  }
}

fn expect_apart_in_window(boxes: [BoundingBox], width: Int, height: Int) {
  for k, box in boxes {
    expect box.x >= 0 and box.x + box.width <= F64(width)
    expect box.y >= 0 and box.y + box.height <= F64(height)
    expect not boxes[..k].any(other => other.overlaps(box))
  }
}

test "on a touch screen, every panel and button is in the window, and none covers another" {
  set_time_limit(10m)
  tab = open_keeping([kept_penden(1300)], has_touch_screen: true)

  // The panels are at their largest with a card open, and a warning.
  if each(false, true) {
    tab.set_storage_full(true)
    tab.type("Year", "1290")
    for key in ["up", "left", "x"] { tab.press_in(css("canvas"), key) }
    wait(2s)
    expect tab.is_visible(css(".place")) and tab.is_visible(css(".trouble"))
  }

  upright = [(360, 640), (390, 844), (768, 1024)]
  on_its_side = [(568, 320), (640, 360), (844, 390), (1000, 600), (1000, 800), (1280, 800)]
  beside_a_change_of_layout = [(992, 545), (993, 545), (1152, 800), (1153, 800)]
  sizes = upright[..] + on_its_side[..] + beside_a_change_of_layout[..] + smallest_windows
  for (width, height) in sizes {
    tab.resize(width, height)
    expect_apart_in_window(tab.bounding_boxes(css(".panel, .hint")), width, height)
    expect_apart_in_window(tab.bounding_boxes(css(".panel button, .panel .icon")), width, height)
  }
}

// ## Warnings about keeping

// Penden in 1300, on a touch screen. The test stands in for the other tab.
fn open_in_trouble(trouble: Trouble) -> BrowserTab {
  town = kept_penden(1300)
  tab = open_keeping([town], has_touch_screen: true)
  match trouble {
    :refused => tab.set_storage_full(true)
    :deleted => tab.store_file("town/0", none)
    :overtaken => {
      var changed = town.reopen()
      changed.paint(:hill, vec2(1760, 1040), vec2(1760, 1040))
      tab.store_file("town/0", Record.of(changed, changed.month).to_file())
    }
  }

  tab.type("Year", "1290")
  wait(2s)
  expect tab.texts(css(".trouble")) == [trouble.notice]
  tab
}

fn open_card(tab: BrowserTab) {
  for key in ["up", "left", "x"] { tab.press_in(css("canvas"), key) }
  expect tab.is_visible(css(".place"))
}

// Pointing fails if something else is there, and moves the target if it has to be scrolled to.
fn expect_in_sight(tab: BrowserTab, target: Str, width: Int, height: Int) {
  box = tab.bounding_box(target)
  expect box.x >= 0 and box.x + box.width <= F64(width)
  expect box.y >= 0 and box.y + box.height <= F64(height)
  for (x, y) in [(3.0, 3.0), (box.width - 3, box.height - 3)] { tab.point_at(target, x, y) }
  expect tab.bounding_box(target) == box and not tab.overflows_horizontally(target)
}

test "on a phone, each warning and Save the town can be seen without scrolling" {
  set_time_limit(10m)
  tab = open_in_trouble(each(Trouble.all))
  for has_card in [false, true] {
    if has_card { open_card(tab) }
    for (width, height) in [
      (844, 390), (740, 360), (667, 375), (568, 320), (360, 640), (390, 844),
    ] {
      tab.resize(width, height)
      expect_in_sight(tab, css(".trouble"), width, height)
      expect_in_sight(tab, role(:button, "Save the town"), width, height)
    }
  }
}

// A warning has to be whole in these too. They're at each end of each layout, and most are shorter
// than any window that's promised.
const cramped_windows: List<(Int, Int)> = [
  (360, 440), (543, 440), (360, 900),
  (544, 260), (992, 250), (544, 544), (992, 545),
  (993, 256), (1153, 245), (1280, 800),
]

type Clutter = nothing | scrolled_ledger | card | notices | my_towns | help

test "in any window that the panels fit, a warning is whole, and it and the rest keep apart" {
  set_time_limit(20m)
  clutter = each(Clutter.all)

  // Its warning is the longest.
  tab = open_in_trouble(:overtaken)
  match clutter {
    :nothing | :scrolled_ledger => {}
    :card => open_card(tab)
    :notices => for key in ["ctrl+z", "m", "x", "x"] { tab.press(key) }
    :my_towns => tab.press("t")
    :help => tab.press("?")
  }

  for (width, height) in smallest_windows + cramped_windows {
    tab.resize(width, height)
    if clutter == :scrolled_ledger { tab.focus(css(".chronicle ol")) }
    if tab.count(css("dialog")) == 0 { expect_in_sight(tab, css(".trouble"), width, height) }
    warning = tab.bounding_box(css(".trouble"))
    others = tab.bounding_boxes(css(".panel:not(.cartouche), .hint, .toasts, dialog"))
    expect not others.any(other => other.overlaps(warning))
  }
}
