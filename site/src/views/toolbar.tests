import json
import test_tabs { css, open_tab, wait }
import ../helpers {
  counted_on_january_9, counted_today, days, empty_file, hand_to_next_shift, hay, horses,
  january_9_clock, open_file, open_on,
}

with test_tabs

test "a saved file opens in another browser, and Undo takes that back" {
  tab = open_tab("/")
  tab.type("Head count of Horses", "60")
  other = hand_to_next_shift(tab)
  expect tab.downloads().map(download => copy download.name) == ["feed-2027-03-01.json"]
  expect other.texts(css(".headline h2")) == ["6 days of feed"]
  other.click("Undo")
  expect other.texts(css(".headline h2")) == ["9 days of feed"]
}

test "a file that isn't a shelter changes nothing" {
  tab = open_tab("/")
  dates = `"counted_on":"2027-03-01","target":"2027-03-09"`
  bad_count = `"feeds":[{"id":0,"name":"Hay","package":"bale","count":-5,"unit_weight":50}]`
  text = each(
    "",
    `{}`,
    "\{{dates},{bad_count},\"next_id\":1}",
    "\{{dates},\"next_id\":{Int.max_value()}}",  // Adding a row to this one would overflow.
  )
  open_file(tab, text)
  expect tab.is_visible("That isn't a file that this page saved, so nothing has changed.")
  expect tab.is_disabled("Undo")
}

test "a file of 1,000,000 bytes opens, and a larger one is refused with no question"
    with Clock = january_9_clock() {
  tab = open_on(counted_on_january_9([horses()], [hay(20)]))
  file = json.encode(counted_on_january_9([horses()], [hay(40)]))
  open_file(tab, file.pad_end(1_000_001))
  expect tab.is_visible("That isn't a file that this page saved, so nothing has changed.")
  expect tab.count(css("dialog")) == 0 and days(tab) == "5"

  open_file(tab, file.pad_end(1_000_000))
  tab.click("Replace them")
  expect days(tab) == "10"
}

test "starting over asks before it clears real entries, and can be undone" {
  tab = open_tab("/")
  tab.type("Head count of Horses", "60")
  tab.click("More")
  tab.click("Go back to the example")
  tab.press("escape")
  expect tab.value("Head count of Horses") == "60"

  tab.click("More")
  tab.click("Start from nothing")
  tab.click("Clear them")
  expect tab.is_visible("Who has come in?")

  // There's nothing to lose the second time, so it doesn't ask, and adds no step to undo.
  tab.click("More")
  tab.click("Start from nothing")
  tab.click("Undo")
  expect tab.value("Head count of Horses") == "60"
  tab.click("More")
  tab.click("Go back to the example")
  tab.click("Clear them")
  expect tab.value("Head count of Horses") == "38"
}

test "opening a file asks before it replaces real entries" {
  tab = open_tab("/")
  tab.type("Head count of Horses", "60")
  open_file(tab, empty_file)
  tab.reload()
  expect tab.texts(css(".headline h2")) == ["6 days of feed"]

  open_file(tab, empty_file)
  tab.press("escape")
  expect tab.texts(css(".headline h2")) == ["6 days of feed"]

  open_file(tab, empty_file)
  tab.click("Replace them")
  expect tab.is_visible("Who has come in?")
  tab.click("Undo")
  expect tab.texts(css(".headline h2")) == ["6 days of feed"]
}

test "each question that replaces the entries gives Undo's limits, and advises saving a file" {
  tab = open_on(counted_today([horses()], [hay(40)]))
  if each<Text?>("Start from nothing", "Go back to the example", none) is some(item) {
    tab.click("More")
    tab.click(item)
  } else {
    open_file(tab, empty_file)
  }

  expect tab.texts(css("dialog p")) == [
    "Undo can bring them back, but closing or reloading this page, a change in another tab, or 200 more steps ends that chance. Saving a file first is the sure way to keep them.",
  ]
}

// A reload, another tab and a long run of steps are tried, and the question is held to the outcome.
test "Undo brings cleared entries back, except in just the ways that the question gave" {
  set_time_limit(120s)
  shelter = counted_today([horses()], [hay(40)])
  tab = open_on(shelter)
  for target in ["More", "Start from nothing"] { tab.click(target) }
  question = tab.texts(css("dialog p")).join("")
  tab.click("Clear them")
  (event, words) = each<(Text, Text)>(
    ("a day", "a day"),
    ("a reload", "reload"),
    ("another tab", "a change in another tab"),
    ("199", "199 more steps"),
    ("200", "200 more steps"),
  )
  match event {
    "a day" => wait(24h)
    "a reload" => tab.reload()
    "another tab" => open_tab("/").type("Weights in", "kg")
    else => for step in 0..(event.to_int() else panic("a number of steps")) {
      tab.type("Weights in", if step % 2 == 0 { "kg" } else { "lb" })
    }
  }

  wait(1s)
  while tab.is_enabled("Undo") { tab.click("Undo") }
  is_lost = tab.stored(:unsent, "shelter") != json.encode(shelter)
  expect is_lost == question.contains(words)
}
