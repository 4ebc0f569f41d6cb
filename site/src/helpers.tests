// Steps for the tests that look at the picture. They grow the same town as the page does, to learn
// where things should be.
import json
import shading { Vec2, vec2 }
import test_tabs { BrowserTab, TestColor, css, open_blank_tab, wait }
import ./keep/record { Record }
import ./helpers/towns

// The window shows the whole map, at two meters to a pixel.
pub fn open_map(browser: Str = "tab") -> BrowserTab {
  tab = open_blank_tab(browser: browser)
  tab.add_gpu()
  tab.resize(1024, 640)
  tab.set_frame_rate(4)
  tab.visit("/?seed=1")
  tab.set_gpu_drawing(false)
  wait(500ms)
  tab
}

// A GPU in software is slow, so it only draws when a test is about to look. The pointer is moved
// aside first, or its ring would be in the picture.
pub fn draw_frame(tab: BrowserTab) {
  tab.hover("Market")
  tab.set_gpu_drawing(true)
  wait(250ms)
  tab.set_gpu_drawing(false)
}

pub fn point_at(tab: BrowserTab, place: Vec2) {
  tab.point_at(css("canvas"), place.x / 2, place.y / 2)
}

pub fn tap(tab: BrowserTab, place: Vec2) {
  point_at(tab, place)
  tab.pointer_down()
  tab.pointer_up()
}

// This also stops the camera from following the town, so that places stay where they are.
pub fn found_market(tab: BrowserTab, place: Vec2 = towns.penham_site) {
  tab.click("Market")
  tap(tab, place)
  tab.click("Follow")
}

pub fn color_at(tab: BrowserTab, place: Vec2) -> TestColor {
  tab.color_at(css("canvas"), place.x / 2, place.y / 2)
}

pub fn is_water(color: TestColor) -> Bool { color.b > color.r + 30 and color.g > color.r + 30 }

pub fn is_paving(color: TestColor) -> Bool { color.r > 240 and color.b > 200 }

pub fn is_red_roof(color: TestColor) -> Bool { color.r > 140 and color.r > color.g + 50 }

pub fn is_leaf(color: TestColor) -> Bool {
  color.r < 180 and color.g > color.r and color.g > color.b + 20
}

pub fn drag(tab: BrowserTab, from: Vec2, to: Vec2) {
  point_at(tab, from)
  tab.pointer_down()
  point_at(tab, to)
  tab.pointer_up()
}

pub fn is_crop(color: TestColor) -> Bool { color.r > 185 and color.g > 190 and color.b < 152 }

// ## Penden

// The whole map is in view, at 1.6 meters to a pixel.
pub fn open_wide(address: Str) -> BrowserTab {
  tab = open_blank_tab()
  tab.add_gpu()
  tab.resize(1280, 800)
  tab.set_frame_rate(4)
  tab.visit(address)
  tab.set_gpu_drawing(false)
  wait(500ms)
  tab
}

pub fn open_penden() -> BrowserTab {
  tab = open_wide("/?seed=7")
  tap_in_penden(tab, towns.usual_site)
  tab.click("Follow")
  tab
}

pub fn tap_in_penden(tab: BrowserTab, place: Vec2) { tap(tab, place * 1.25) }

// The path is in pixels, and one place is a tap.
pub fn stroke(tab: BrowserTab, tool: Str, path: [(F64, F64)]) {
  tab.click(tool)
  for k, (x, y) in path {
    tab.point_at(css("canvas"), x, y)
    if k == 0 { tab.pointer_down() }
  }

  tab.pointer_up()
}

// The page grows 16 years to a second here.
pub fn run_to(tab: BrowserTab, year: Int) {
  tab.type("Year", "{year}")
  expect test_tabs.becomes_true(60s, () => tab.texts(css("h1 span")) == ["{year}"])
}

pub fn reload(tab: BrowserTab) {
  tab.reload()
  tab.set_gpu_drawing(false)
  wait(500ms)
}

// The title, the count of lots and the treasury, as in "Penden 1600, 2,175 lots, 5,834 crowns".
pub fn on_table(tab: BrowserTab) -> Text {
  (_, some(lots)) = tab.texts(css(".subtitle"))[0].cut_text(" · ") else return "no town"
  "{tab.texts(css("h1"))[0]}, {lots}, {tab.texts(css(".ledger dd"))[3]} crowns"
}

// ## My towns

pub fn listed(tab: BrowserTab) -> List<Text> {
  tab.click(test_tabs.role(:button, "My towns"))
  entries = tab.texts(css(".entry"))
  tab.click("Done")
  entries
}

pub fn choose(tab: BrowserTab, entry: Str) {
  tab.click(test_tabs.role(:button, "My towns"))
  tab.click(css(".entry", text: entry))
  wait(500ms)
}

// What the entry that this tab has open holds.
pub fn kept_for(tab: BrowserTab) -> Record {
  (_, some(entry)) = tab.address().cut_text("town=") else panic("it has no entry")
  Record.from_file((tab.stored_file("town/{entry}") else panic("it isn't stored")).body)
}

// The kept town, run on without the page, which is much quicker.
pub fn figures_in_2000(tab: BrowserTab) -> (Int, Int) {
  var kept = kept_for(tab).reopen()
  towns.grow_to(edit kept, 2000)
  (kept.town.lots.size, kept.town.treasury.balance)
}

// A tab with no GPU, in which no time passes, whose browser has kept these towns. The first is on
// the table, under the id "0".
pub fn open_keeping(towns_kept: [Record]) -> BrowserTab {
  tab = test_tabs.open_tab("/?seed=7")
  for k, kept in towns_kept { tab.store_file("town/{k}", kept.to_file()) }
  ids = List.filled_by(towns_kept.size, k => "{k}")
  tab.store(:local, "recent", json.fill(`{"ids": ?}`, ids))
  tab.visit("/")
  wait(500ms)
  tab
}

// It's on open ground, well to the east of Penden.
pub fn paint_a_hill(tab: BrowserTab) {
  for _ in 0..5 { tab.press_in(css("canvas"), "right") }
  for key in ["h", "x"] { tab.press(key) }
}
