import json
import test_tabs { css, open_tab }
import ../helpers {
  counted_on_january_9, days, hand_to_next_shift, hay, horses, january_9_clock, open_file, open_on,
}

with test_tabs

test "a saved file opens in another browser, and Undo takes that back" {
  tab = open_tab("/")
  tab.type("Head count of Horses", "60")
  other = hand_to_next_shift(tab)
  expect tab.downloads().map(download => copy download.name) == ["feed-2027-03-01.json"]
  expect other.texts(css(".headline h2")) == ["6 days of feed"]
  other.click("Undo")
  expect other.texts(css(".headline h2")) == ["9 days of feed"]
}

test "a file that isn't a shelter changes nothing" {
  tab = open_tab("/")
  dates = `"counted_on":"2027-03-01","target":"2027-03-09"`
  bad_count = `"feeds":[{"id":0,"name":"Hay","package":"bale","count":-5,"unit_weight":50}]`
  text = each(
    "",
    `{}`,
    "\{{dates},{bad_count},\"next_id\":1}",
    "\{{dates},\"next_id\":{Int.max_value()}}",  // Adding a row to this one would overflow.
  )
  open_file(tab, text)
  expect tab.is_visible("That isn't a file that this page saved, so nothing has changed.")
  expect tab.is_disabled("Undo")
}

test "a file of 1,000,000 bytes opens, and a larger one is refused with no question"
    with Clock = january_9_clock() {
  tab = open_on(counted_on_january_9([horses()], [hay(20)]))
  file = json.encode(counted_on_january_9([horses()], [hay(40)]))
  open_file(tab, file.pad_end(1_000_001))
  expect tab.is_visible("That isn't a file that this page saved, so nothing has changed.")
  expect tab.count(css("dialog")) == 0 and days(tab) == "5"

  open_file(tab, file.pad_end(1_000_000))
  tab.click("Replace them")
  expect days(tab) == "10"
}
