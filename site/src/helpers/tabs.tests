// Opens the page, takes a person's steps on it, and reads back its panels and what it has kept.
// A place is always in meters on the land, and is only found while the whole map is in view.
import json
import shading { Vec2, vec2 }
import test_tabs { BrowserTab, css, open_blank_tab, open_tab, role, wait }
import ../keep/record { Record }
import ../land/land
import ./towns { grow_to, penden, usual_site }

const usual_window = (1280, 800)

// ## With a GPU, so that the years run

// The seed's bare land.
pub fn open_map(
  seed: Int,
  window: (Int, Int) = usual_window,
  has_touch_screen: Bool = false,
  browser: Str = "tab",
) -> BrowserTab {
  tab = open_blank_tab(browser: browser)
  if has_touch_screen { tab.add_touch_screen() }
  tab.add_gpu()
  tab.resize(window.0, window.1)
  tab.set_frame_rate(4)
  visit(tab, "/?seed={seed}")
  tab
}

pub fn open_founded(seed: Int, sites: [Vec2] = [usual_site]) -> BrowserTab {
  tab = open_map(seed)
  for site in sites { tap_market(tab, site) }
  tab
}

pub fn visit(tab: BrowserTab, address: Str) {
  tab.visit(address)
  let_it_load(tab)
}

pub fn reload(tab: BrowserTab) {
  tab.reload()
  let_it_load(tab)
}

// A GPU in software is slow, so it only draws when a test is about to look at the picture.
fn let_it_load(tab: BrowserTab) {
  tab.set_gpu_drawing(false)
  wait(500ms)
}

// The page grows 16 years to a second here.
pub fn run_to(tab: BrowserTab, year: Int) {
  tab.type("Year", "{year}")
  expect test_tabs.becomes_true(60s, () => tab.texts(css("h1 span")) == ["{year}"])
}

// ## With no GPU, which is quicker, since no time passes

pub fn open_founded_by_keys(seed: Int) -> BrowserTab {
  tab = open_tab("/?seed={seed}")
  tab.press_in(css("canvas"), "up")
  tab.press("x")
  expect tab.is_visible("Raze the town") and tab.texts(css("h1 span")) == ["1200"]
  tab
}

// Its browser has kept these towns, and the first is on the table.
pub fn open_keeping(kept: [Record], has_touch_screen: Bool = false) -> BrowserTab {
  tab = open_blank_tab()
  if has_touch_screen { tab.add_touch_screen() }
  tab.visit("/?seed={penden}")
  store_towns(tab, kept)
  tab.visit("/")
  wait(500ms)
  tab
}

// Their ids are "0", "1" and so on, and the first was the last on the table.
pub fn store_towns(tab: BrowserTab, kept: [Record]) {
  for k, town in kept { tab.store_file("town/{k}", town.to_file()) }
  ids = List.filled_by(kept.size, k => "{k}")
  tab.store(:local, "recent", json.fill(`{"ids": ?}`, ids))
}

// It's on open ground, well to the east of Penden.
pub fn paint_a_hill(tab: BrowserTab) {
  for _ in 0..5 { tab.press_in(css("canvas"), "right") }
  for key in ["h", "x"] { tab.press(key) }
}

// ## Pointing at the map

pub type Pointer = mouse | finger

// The place that's under this pixel of the usual window, which is how the tickets give one.
pub fn at_pixel(x: F32, y: F32) -> Vec2 { vec2(x, y) * land.size.x / F32(usual_window.0) }

pub fn pixel_of(tab: BrowserTab, place: Vec2) -> Vec2 {
  place * F32(tab.bounding_box(css("canvas")).width) / land.size.x
}

pub fn point_at(tab: BrowserTab, place: Vec2) {
  pixel = pixel_of(tab, place)
  tab.point_at(css("canvas"), pixel.x, pixel.y)
}

// Presses on the first place, moves through the rest, and lets go.
pub fn drag(tab: BrowserTab, path: [Vec2], pointer: Pointer = :mouse) {
  match pointer {
    :mouse => {
      point_at(tab, path[0])
      tab.pointer_down()
      for place in path[1..] { point_at(tab, place) }
      tab.pointer_up()
    }
    :finger => {
      pixels = path.map(place => pixel_of(tab, place))
      tab.finger_down(css("canvas"), pixels[0].x, pixels[0].y)
      for pixel in pixels[1..] { tab.finger_move(css("canvas"), pixel.x, pixel.y) }
      tab.finger_up()
    }
  }
}

pub fn tap(tab: BrowserTab, place: Vec2) { drag(tab, [place]) }

// This also stops the camera from following the town, so that places stay where they are.
pub fn tap_market(tab: BrowserTab, place: Vec2) {
  tab.click("Market")
  tap(tab, place)
  tab.click("Follow")
}

// ## Reading it back

// The title, the count of lots and the treasury, as in "Penden 1600, 2,175 lots, 5,834 crowns".
pub fn on_table(tab: BrowserTab) -> Text {
  (_, some(lots)) = tab.texts(css(".subtitle"))[0].cut_text(" · ") else return "no town"
  "{tab.texts(css("h1"))[0]}, {lots}, {tab.texts(css(".ledger dd"))[3]} crowns"
}

// What the entry that this tab has open holds.
pub fn kept_for(tab: BrowserTab) -> Record {
  (_, some(id)) = tab.address().cut_text("town=") else panic("it has no entry")
  Record.from_file((tab.stored_file("town/{id}") else panic("it isn't stored")).body)
}

// The lots and crowns of the kept town, run on without the page, which is much quicker.
pub fn figures_in_2000(tab: BrowserTab) -> (Int, Int) {
  var kept = kept_for(tab).reopen()
  grow_to(edit kept, 2000)
  (kept.town.lots.size, kept.town.treasury.balance)
}

// ## My towns

pub fn listed(tab: BrowserTab) -> List<Text> {
  tab.click(role(:button, "My towns"))
  entries = tab.texts(css(".entry"))
  tab.click("Done")
  entries
}

pub fn choose(tab: BrowserTab, entry: Str) {
  tab.click(role(:button, "My towns"))
  tab.click(css(".entry", text: entry))
  wait(500ms)
}
