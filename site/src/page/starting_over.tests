// New land, Raze, and their Undo.
import test_tabs { BrowserTab, css, open_tab, role, wait }
import ../helpers/tabs {
  choose, kept_for, listed, open_founded, open_founded_by_keys, reload, run_to,
}
import ../helpers/towns { penden, penham }

with test_tabs

// The newest notice is at the top.
fn take_oldest_offer(tab: BrowserTab) { tab.click(css(".toast:last-of-type button:first-of-type")) }

test "an undo brings back a town after a double click on New land" {
  tab = open_founded_by_keys(penham)
  tab.double_click("New land")
  take_oldest_offer(tab)
  expect tab.texts(css("h1")) == ["Penham 1200"]
}

test "an undo is kept for painted land too, though its town was razed long before" {
  tab = open_founded_by_keys(penham)
  tab.press_in(css("canvas"), "right")
  tab.press("h")
  tab.press("x")
  tab.click("Raze the town")
  wait(20s)
  for _ in 0..5 { tab.click("New land") }

  // One is for the painted land, and one is for the last of the others.
  expect tab.count("Undo") == 2
}

test "an undo doesn't lose a town that has been founded since" {
  tab = open_founded_by_keys(penham)
  tab.click("Raze the town")
  tab.press("x")
  tab.press_in(css("canvas"), "right")
  tab.press("m")
  tab.press("x")
  expect tab.count(css(".chronicle li")) == 2
  tab.click("Undo")
  expect tab.count(css(".chronicle li")) == 1
  tab.click("Redo")
  expect tab.count(css(".chronicle li")) == 2
}

test "an undo doesn't set a paused town growing" {
  tab = open_founded_by_keys(penham)
  tab.click("Pause")
  tab.click("Raze the town")
  tab.click("Undo")
  expect tab.is_visible("Play")
}

type Step = found | raze | new_land | take_offer

test "however a person starts over, each town can be had back while the notices last" (
  steps: [Step; 6],
) {
  set_time_limit(30m)
  tab = open_founded_by_keys(penham)
  var founded = tab.texts(css("h1"))
  for step in steps {
    match step {
      :found if not tab.is_visible("Raze the town") => {
        tab.press("x")
        if tab.is_visible("Raze the town") {
          founded += tab.texts(css("h1"))
        } else {
          tab.click(css(".toast:first-of-type button"))
        }
      }
      :raze if tab.is_visible("Raze the town") => tab.click(role(:button, "Raze the town"))
      :new_land => tab.click(role(:button, "New land"))
      :take_offer if tab.count(css(".toast")) > 0 => take_oldest_offer(tab)
      else => {}
    }
  }

  var seen = tab.texts(css("h1"))
  for _ in 0..tab.count(css(".toast")) {
    if tab.count(css(".toast")) > 0 { take_oldest_offer(tab) }
    seen += tab.texts(css("h1"))
  }

  for title in founded {
    expect seen.count(it => it == title) >= founded.count(it => it == title)
  }
}

test "dismissing the notice of a Raze removes the town at once" {
  set_time_limit(10m)
  tab = open_founded(penden)
  run_to(tab, 1250)
  wait(2s)
  expect kept_for(tab).reached == 50 * 12
  tab.click("Raze the town")
  tab.click("Dismiss")
  wait(500ms)
  reload(tab)
  expect listed(tab).is_empty()
}

fn in_hand(tab: BrowserTab) -> List<Text> { tab.texts(css(".tools [aria-pressed=true]")) }

test "a map comes with Look if it's founded, and otherwise with Market, unless Undo brings it" {
  set_time_limit(5m)
  tab = open_tab("/?seed=1")
  for key in ["h", "x"] { tab.press(key) }
  tab.click("New land")
  expect in_hand(tab) == ["Market"]
  tab.press("r")
  tab.click("Undo")
  expect in_hand(tab) == ["River"]
  choose(tab, "Unsettled land 1200 · 0 lots")
  expect in_hand(tab) == ["Market"]

  for key in ["x", "r"] { tab.press(key) }
  choose(tab, "Penham 1200 · 0 lots")
  expect in_hand(tab) == ["Look"]
}
