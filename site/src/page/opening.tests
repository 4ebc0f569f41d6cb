import test_tabs { BrowserTab, css, open_tab, wait }
import ../helpers/pictures { color_at, draw_frame, is_water, small_window }
import ../helpers/tabs { choose, listed, on_table, open_founded, open_keeping, open_map, run_to }
import ../helpers/towns { kept_penden, penden, penham }

with test_tabs

fn open_file(tab: BrowserTab, contents: [u8]) {
  tab.add_file("given.town", "application/octet-stream", contents)
  tab.type(css("input[type=file]"), "given.town")
  wait(500ms)
}

fn saved_by(tab: BrowserTab) -> test_tabs.TestFile {
  tab.click("Save the town")
  expect test_tabs.becomes_true(5s, () => tab.downloads().size == 1)
  tab.downloads()[0]
}

test "a town that's saving up for a bridge goes to another browser, and builds it there" {
  set_time_limit(10m)
  tab = open_founded(penden)
  run_to(tab, 1670)
  file = saved_by(tab)
  expect file.name == "Penden 1670.town"
  tab.close()

  friend = open_map(penham, window: small_window, browser: "friend")
  open_file(friend, file.body)
  expect on_table(friend) == "Penden 1670, 2,555 lots, 91,807 crowns" and friend.is_visible("Play")
  expect listed(friend) == ["Penden 1670 · 2,555 lots"]

  // Its dotted line is drawn over the water.
  crew = Record.from_file(file.body).reopen().crews.first_where(crew => crew.route.has_bridge)
    else panic("no bridge is pegged out")
  span = crew.unbuilt().max_by(line => line.span().length()) else panic("it's finished")
  friend.resize(1024, 640, pixel_ratio: 2)
  draw_frame(friend)
  colors = List.filled_by(12, k => color_at(friend, span.middle() + span.span() * F32(k) / 60))
  expect colors.any(is_water) and colors.any(color => color.r > color.b)

  run_to(friend, 2000)
  expect on_table(friend) == "Penden 2000, 5,122 lots, 582,527 crowns"
  expect friend.texts(css(".chronicle li")).has("1676 Triumph Bridge opens, for 164,857 crowns.")
}

test "a file is named for the year on show, and opening it replaces no entry" {
  set_time_limit(5m)
  tab = open_keeping([kept_penden(1230)])
  tab.type("Year", "1215")
  file = saved_by(tab)
  expect file.name == "Penden 1215.town"
  for _ in 0..2 { open_file(tab, file.body) }
  expect on_table(tab).starts_with("Penden 1215")
  tab.reload()
  wait(500ms)
  expect listed(tab) == List.filled(3, "Penden 1230 · 152 lots")
}

test "a file that's damaged or isn't a town is refused, and nothing changes" {
  set_time_limit(5m)
  (good, tab) = (kept_penden(1670), open_keeping([kept_penden(1230)]))
  tab.type("Year", "1220")
  (before, file) = (on_table(tab), good.to_file())
  var changed = copy file
  changed[file.size / 2] ^= 4
  spoiled: List<(List<u8>, Refusal)> = [
    ([], :not_a_town),
    (concat([[u8(0x89)], "PNG\r\n", List.filled(300_000, u8(7))]), :not_a_town),
    (file[..file.size / 2], :damaged),
    (changed, :damaged),
    (Record { ..good, growth: 2 }.to_file(), :other_version),
    (Record { ..kept_penden(1230), fingerprint: 1 }.to_file(), :inexact),
  ]

  for (contents, refusal) in spoiled {
    open_file(tab, contents)
    expect tab.is_visible(refusal.reason)
    expect on_table(tab) == before and listed(tab) == ["Penden 1230 · 152 lots"]
    wait(11s)
  }
}

test "a file that's too large to keep isn't read" {
  set_time_limit(5m)
  tab = open_tab("/?seed=7")
  open_file(tab, List.filled(largest_file + 1, u8(0)))
  expect tab.is_visible(Refusal.too_large.reason)
}

test "with storage full, a town says that it isn't kept, can be saved, and costs no other" {
  set_time_limit(5m)
  tab = open_keeping([kept_penden(1230)])
  tab.set_storage_full(true)
  tab.visit("/?seed=1")
  tab.press("x")
  expect tab.is_visible(shelf.Trouble.refused.notice)
  friend = open_tab("/", browser: "friend")
  open_file(friend, saved_by(tab).body)
  expect on_table(friend) == "Penham 1200, 0 lots, 25,000 crowns"

  choose(tab, "Penden 1230 · 152 lots")
  expect on_table(tab).starts_with("Penden 1230") and tab.count(css(".trouble")) == 0

  // The other is still there for as long as the page is.
  choose(tab, "Penham 1200 · 0 lots Not being kept")
  expect on_table(tab).starts_with("Penham 1200") and tab.is_visible(shelf.Trouble.refused.notice)
  tab.reload()
  wait(500ms)
  expect tab.browser_messages() == ["Leave site?"] and tab.is_visible(Refusal.missing.reason)
  expect listed(tab) == ["Penden 1230 · 152 lots"]
}
