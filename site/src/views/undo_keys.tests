import test_tabs { BrowserTab, css, open_tab }

with test_tabs

// Only Chromium acts on these keys, and asking for a box moves a test there.
fn open_in_chromium() -> BrowserTab {
  tab = open_tab("/")
  _ = tab.bounding_box(css("h1"))
  tab
}

test "undo and redo after a tick, a Remove or a click elsewhere leave the number that was typed" {
  set_time_limit(120s)
  tab = open_in_chromium()
  tab.type("Head count of Horses", "45")
  tab.click(each("Cattle may eat Senior feed", "Remove Cattle", "Head count of Goats"))
  before = tab.stored(:unsent, "shelter")
  for keys in ["ctrl+z", "ctrl+shift+z"] {
    tab.press(keys)
    expect tab.value("Head count of Horses") == "45" and tab.stored(:unsent, "shelter") == before
    expect tab.texts(css(".headline h2")) == ["8 days of feed"]
  }
}

test "straight after typing in a field, the keys still undo and redo there" {
  set_time_limit(120s)
  tab = open_in_chromium()
  tab.type("Head count of Horses", "45")
  tab.press(each("ctrl+z", "meta+z"))
  expect tab.value("Head count of Horses") == "4"
  expect tab.texts(css(".headline h2")) == ["16 days of feed"]
  tab.press("ctrl+shift+z")
  expect tab.value("Head count of Horses") == "45"
}

// Presses the keys with the focus on `control`, and says whether the other fields kept their text.
fn leaves_alone(tab: BrowserTab, fields: [Text], control: Str, keys: Str) -> Bool {
  others = fields.filter(field => field != control)
  before = others.map(field => tab.value(field))
  tab.press_in(control, keys)
  others.map(field => tab.value(field)) == before and tab.is_focused(control)
}

test "wherever the focus is, the keys change no other field, however often they're pressed" {
  set_time_limit(120s)
  tab = open_in_chromium()
  name = css(".entry:first-child .name")
  (clicks, fields, controls) = each<(List<Text>, List<Text>, List<Text>)>(
    (
      [],
      [name, "Daily need of Goats"],
      ["Head count of Cattle", "Remove Goats", "Weights in", "Stock counted"],
    ),
    (["Feed (5)"], ["Alfalfa on hand", "Weight of Cow hay"], ["Goats may eat Alfalfa", "Undo"]),
    (["Feed (5)", "Add a delivery of Alfalfa"], ["How many came", "What one weighs"], ["Cancel"]),
  )
  for target in clicks { tab.click(target) }
  for control in fields + controls {
    for field in fields { tab.type(field, "12") }

    // This leaves something to redo too.
    tab.press("ctrl+z")
    for keys in ["ctrl+y", "ctrl+shift+z", "meta+shift+z", "ctrl+z", "meta+z", "ctrl+z", "ctrl+z"] {
      expect leaves_alone(tab, fields, control, keys)
    }
  }
}

test "the keys in a question don't reach the card behind it" {
  set_time_limit(120s)
  tab = open_in_chromium()
  tab.click("Feed (5)")
  tab.type("Alfalfa on hand", "45")
  tab.click("Add a delivery of Alfalfa")
  tab.press("ctrl+z")
  tab.click("Cancel")
  expect tab.value("Alfalfa on hand") == "45"
}

// To the browser, moving text from one field to another is a single step that changes both.
test "the keys change no other field after a number is dragged to one" {
  set_time_limit(120s)
  tab = open_in_chromium()
  fields: List<Text> = ["Head count of Horses", "Daily need of Horses"]
  tab.press_in(fields[0], "ctrl+a")
  tab.point_at(fields[0], 16.0, 14.0)
  tab.pointer_down()
  for x in [10.0, 20.0, 30.0] { tab.point_at(fields[1], x, 14.0) }
  tab.pointer_up()
  for field in fields { expect leaves_alone(tab, fields, field, "ctrl+z") }
}
