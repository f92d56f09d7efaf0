// The browser keeps one list of typing to undo for the whole page.
import test_tabs { BrowserTab, css, open_tab }

with test_tabs

// Only Chromium acts on these keys, and asking for a box moves a test there.
fn open_in_chromium() -> BrowserTab {
  tab = open_tab("/")
  _ = tab.bounding_box(css("h1"))
  tab
}

test "undo and redo after a tick, a Remove or a click elsewhere leave the number that was typed" {
  set_time_limit(120s)
  tab = open_in_chromium()
  tab.type("Head count of Horses", "45")
  tab.click(each("Cattle may eat Senior feed", "Remove Cattle", "Head count of Goats"))
  before = tab.stored(:unsent, "shelter")
  for keys in ["ctrl+z", "ctrl+shift+z"] {
    tab.press(keys)
    expect tab.value("Head count of Horses") == "45" and tab.stored(:unsent, "shelter") == before
    expect tab.texts(css(".headline h2")) == ["8 days of feed"]
  }
}

test "straight after typing in a field, the keys still undo and redo there" {
  set_time_limit(120s)
  tab = open_in_chromium()
  tab.type("Head count of Horses", "45")
  tab.press(each("ctrl+z", "meta+z"))
  expect tab.value("Head count of Horses") == "4"
  expect tab.texts(css(".headline h2")) == ["16 days of feed"]
  tab.press("ctrl+shift+z")
  expect tab.value("Head count of Horses") == "45"
}
