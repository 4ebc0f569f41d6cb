import test_tabs { css }
import ../helpers/tabs { open_founded_by_keys }
import ../helpers/towns { penham }

with test_tabs

test "the link to this land opens without asking, since it loses nothing" {
  tab = open_founded_by_keys(penham)
  tab.set_storage_full(true)
  tab.press_in(css("canvas"), "right")
  for key in ["h", "x"] { tab.press(key) }
  expect tab.is_visible(css(".trouble"))
  tab.press("?")
  tab.click("A link to this land")
  expect tab.browser_messages().is_empty()
  tab.click("Done")
  expect tab.texts(css("h1")) == ["Penham 1200"]
}
