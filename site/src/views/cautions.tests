import json
import test_tabs { css, open_blank_tab, open_tab, wait }
import ../helpers {
  copied_request, counted_today, goats, hay, horses, march_1, note_warnings, notes, open_on, orders,
}
import ../shelter/changes { Change, changed }
import ../shelter/example { example }

with test_tabs

test "the example is called one until it's changed" {
  tab = open_tab("/")
  expect notes(tab) == ["This is an example fairground. Change any number to see what happens."]
  tab.type("Head count of Horses", "39")
  expect notes(tab).is_empty()
}

test "the example is still called one on the next day" {
  tab = open_tab("/")
  tab.type("Head count of Horses", "39")
  tab.click("Undo")
  wait(24h)
  tab.reload()
  expect tab.is_visible("Start my own")
}

test "a saved shelter is called the example if it's unchanged, whatever day it was made on" {
  tab = open_tab("/")
  made_on = march_1.plus_days(each(-400, -1, 0, 1)) else panic("a date")
  edit_made = each<Change?>(none, some(:remove_feed(4)), some(:target(made_on)))
  shelter =
    edit_made.map(change => changed(example(made_on), change, made_on)) else example(made_on)
  tab.store(:unsent, "shelter", json.encode(shelter))
  tab.reload()
  expect tab.is_visible("Start my own") == (edit_made is none)
}

test "a shelter is built up from nothing, and each half-filled row is named on the way" {
  tab = open_tab("/")
  tab.click("Start my own")
  expect tab.is_visible("Who has come in?")
  tab.click("Add animals")
  tab.click("Llamas")
  expect notes(tab) == [
    "Not counted yet: Llamas. With their head count and daily need, the feed may run out sooner.",
  ]
  tab.type("Head count of Llamas", "5")
  tab.click("Feed (0)")
  tab.click("Add feed")
  tab.click("Grass hay")
  tab.click("Llamas may eat Grass hay")
  expect notes(tab)
    == ["Not counted yet: Grass hay. A feed needs both a number on hand and a weight."]
  tab.type("Grass hay on hand", "7")
  expect notes(tab).is_empty()
  expect tab.texts(css(".headline h2")) == ["11 days of feed"]  // 350 ÷ 30
  expect orders(tab) == ["2 bales of Grass hay"]                // 14 × 30 − 350 = 70
}

test "a missing daily need or weight is named too" {
  tab = open_tab("/")
  tab.type("Daily need of Goats", "")
  tab.click("Feed (5)")
  tab.type("Weight of Alfalfa", "")
  expect note_warnings(tab) == ["Not counted yet: Goats.", "Not counted yet: Alfalfa."]
}

test "animals with a daily need of 0 are named as not counted yet, and no animals aren't" {
  head = each(10, 0)
  tab = open_on(counted_today([horses(head: head, daily_need: 0), goats()], [hay(40)]))
  expect tab.texts(css(".headline h2")) == ["50 days of feed"]  // 2,000 ÷ 40
  expect orders(tab) == ["8 bales of Hay"]                      // 60 × 40 − 2,000 = 400
  for place in [".note b", ".sheet .alert b"] {
    expect tab.texts(css(place)).join("") == if head > 0 { "Not counted yet: Horses." } else { "" }
  }

  message = copied_request(tab)
  expect message.ends_with("Not counted yet, so this has nothing for them: Horses") == (head > 0)
  expect message.contains("Horses") == (head > 0)
}

test "a group with no animals draws no warning, even with a blank need" {
  tab = open_tab("/")
  tab.type("Daily need of Goats", "")
  expect note_warnings(tab) == ["Not counted yet: Goats."]
  tab.type("Head count of Goats", "0")
  expect notes(tab).is_empty()
}

test "an old count says how many of its days are left" {
  tab = open_tab("/")
  (date, note) = each(
    (
      "2027-02-21",
      "The stock was counted 8 days ago. That leaves 1 day from today. Count it again to be sure.",
    ),
    (
      "2027-02-20",
      "The stock was counted 9 days ago. By that count, there isn't enough for today. Count it again.",
    ),
    ("2027-03-03", "The count is dated 2 days from now. Every date below runs from then."),
  )
  tab.type("Stock counted", date)
  tab.press("enter")
  expect notes(tab) == [note]
  tab.click("These are today's counts")
  tab.click("Date it today")
  expect tab.value("Stock counted") == "2027-03-01"
}

test "a page that's left open notices midnight where it is" {
  tab = open_blank_tab()
  tab.set_time_zone("America/Los_Angeles")
  tab.visit("/")
  tab.type("Head count of Horses", "39")
  wait(22h)
  expect notes(tab).is_empty()
  wait(2h)
  expect notes(tab) == [
    "The stock was counted 1 day ago. That leaves 8 days from today. Count it again to be sure.",
  ]
}

test "a save that can't be read is owned up to" {
  tab = open_tab("/")
  tab.store(:unsent, "shelter", "not a shelter")
  tab.reload()
  expect notes(tab)[0]
    == "What was saved in this browser couldn't be read, so the example is shown instead."
}
