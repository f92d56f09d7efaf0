import json
import test_tabs { BrowserTab, css, open_tab, role, wait }
import time { Date }
import ../helpers { counted_today, empty_file, hay, horses, march_1, notes, open_file, open_on }
import ../shelter/shelter { Feed, Group }

with test_tabs

fn saved(tab: BrowserTab) -> Shelter {
  json.try_decode<Shelter>(tab.stored(:unsent, "shelter") else "") else panic("a shelter is saved")
}

test "an old count isn't made today's without a yes, and one Undo takes the yes back" {
  tab = open_on(counted_today([horses()], [hay(40)]))
  tab.type("Stock counted", "2027-02-23")
  tab.press("enter")
  old_count: List<Text> = [
    "The stock was counted 6 days ago. That leaves 4 days from today. Count it again to be sure.",
  ]

  tab.click("These are today's counts")
  expect tab.value("Stock counted") == "2027-02-23"
  expect tab.texts(css("dialog p")) == [
    "The count is dated Tue, Feb 23. Nothing is taken off for feed eaten since, so every feed must be recounted.",
  ]
  if each(true, false) { tab.click("Cancel") } else { tab.press("escape") }
  expect tab.value("Stock counted") == "2027-02-23" and notes(tab) == old_count

  tab.click("These are today's counts")
  tab.click("Date it today")
  expect tab.value("Stock counted") == "2027-03-01" and notes(tab).is_empty()
  tab.click("Undo")
  expect tab.value("Stock counted") == "2027-02-23" and notes(tab) == old_count
}

test "the question gives the year of a count from long ago" {
  tab = open_tab("/")
  tab.type("Stock counted", "2026-03-01")
  tab.press("enter")
  tab.click("These are today's counts")
  expect tab.has_text(css("dialog p"), "The count is dated Mar 1, 2026.")
}

test "a date that's typed after a yes is another step for Undo" {
  tab = open_tab("/")
  for date in ["2027-02-23", "2027-02-27"] {
    tab.type("Stock counted", date)
    tab.press("enter")
    tab.click("These are today's counts")
    tab.click("Date it today")
  }

  for date in ["2027-02-27", "2027-03-01", "2027-02-23"] {
    tab.click("Undo")
    expect tab.value("Stock counted") == date
  }
}

test "a yes dates the entries as they then stand, even a file that another tab has just opened" {
  old_count = Shelter {
    ..counted_today([horses()], [hay(40)]),
    counted_on: Date { ..march_1, month: 2 },
  }

  (first, second) = (open_on(old_count), open_tab("/"))
  first.click("These are today's counts")
  file = Shelter { ..old_count, feeds: [hay(20)], is_out_of_date: true }
  open_file(second, json.encode(file))
  second.click("Replace them")
  wait(1s)
  first.click("Date it today")
  expect saved(first) == Shelter { ..file, counted_on: march_1, is_out_of_date: false }
}

// The same numbers promise more days from a later date. This tries each button that has words on
// it, whatever is added to the page.
test "no button redates a count without a yes" {
  counted_on = march_1.plus_days(each(-30, -6, 2)) else panic("a date")
  tab = open_on(Shelter { ..counted_today([horses()], [hay(40)]), counted_on })
  labels = tab.texts(css("button:enabled")).filter(label => not label.is_blank())
  expect labels.has("These are today's counts")
  for label in labels {
    tab.click(css("button", text: label))
    tab.reload()
    expect saved(tab).counted_on == counted_on
  }
}

test "changing the unit relabels the weights, and says so" {
  tab = open_tab("/")
  tab.type("Weights in", "kg")
  tab.click("Switch to kg")
  expect tab.texts(css(".total b"))[0] == "760 kg"
  expect tab.is_visible("Weights are now labeled kg. The numbers haven't been converted.")
}

test "the unit isn't switched without a yes, and one Undo takes the yes back" {
  tab = open_tab("/")
  tab.click("Feed (5)")
  tab.type("Weights in", "kg")
  expect tab.texts(css(".total b"))[0] == "6,000 lb"
  expect tab.texts(css("dialog p"))
    == ["Nothing is converted. Every need and weight keeps its number, so 50 lb becomes 50 kg."]
  if each(true, false) { tab.click("Cancel") } else { tab.press("escape") }
  expect tab.value("Weights in") == "lb" and tab.is_disabled("Undo")
  expect not tab.has_text(css(".results, .rows"), "kg")

  tab.type("Weights in", "kg")
  tab.click("Switch to kg")
  expect (tab.value("Weights in"), tab.value("Weight of Grass hay")) == ("kg", "50")
  expect tab.texts(css(".total b"))[0] == "6,000 kg"
    and tab.texts(css(".headline h2")) == ["9 days of feed"]
  expect tab.has_text(css(".results, .rows"), "kg")
  tab.click("Undo")
  expect tab.value("Weights in") == "lb" and tab.is_disabled("Undo")
}

test "no need or weight changes its unit without a yes, and a page with none asks nothing" {
  (unit, other) = each((Unit.lb, Unit.kg), (Unit.kg, Unit.lb))
  groups = each<List<Group>>([], [horses()])
  feeds = each<List<Feed>>([], [hay(40)])
  tab = open_on(Shelter { ..counted_today(groups, feeds), unit })
  tab.type("Weights in", other.name)
  has_rows = groups.size + feeds.size > 0
  expect saved(tab).unit == if has_rows { unit } else { other }
  expect tab.count(css("dialog"), showing: "50 {unit.name} becomes 50 {other.name}")
    == Int(has_rows)
  if has_rows { tab.press("escape") }
  expect tab.count(css("dialog")) == 0 and tab.value("Weights in") == saved(tab).unit.name
}

test "a yes keeps what another tab changed while the question was open" {
  (first, second) = (open_tab("/"), open_tab("/"))
  first.type("Weights in", "kg")
  second.type("Head count of Horses", "60")
  wait(1s)
  first.click("Switch to kg")
  wait(1s)
  for tab in [first, second] {
    expect (tab.value("Head count of Horses"), tab.value("Weights in")) == ("60", "kg")
  }
}

test "starting over asks before it clears real entries, and can be undone" {
  tab = open_tab("/")
  tab.type("Head count of Horses", "60")
  tab.click("More")
  tab.click("Go back to the example")
  tab.press("escape")
  expect tab.value("Head count of Horses") == "60"

  tab.click("More")
  tab.click("Start from nothing")
  tab.click("Clear them")
  expect tab.is_visible("Who has come in?")

  // There's nothing to lose the second time, so it doesn't ask, and adds no step to undo.
  tab.click("More")
  tab.click("Start from nothing")
  tab.click("Undo")
  expect tab.value("Head count of Horses") == "60"
  tab.click("More")
  tab.click("Go back to the example")
  tab.click("Clear them")
  expect tab.value("Head count of Horses") == "38"
}

test "opening a file asks before it replaces real entries" {
  tab = open_tab("/")
  tab.type("Head count of Horses", "60")
  open_file(tab, empty_file)
  tab.reload()
  expect tab.texts(css(".headline h2")) == ["6 days of feed"]

  open_file(tab, empty_file)
  tab.press("escape")
  expect tab.texts(css(".headline h2")) == ["6 days of feed"]

  open_file(tab, empty_file)
  tab.click("Replace them")
  expect tab.is_visible("Who has come in?")
  tab.click("Undo")
  expect tab.texts(css(".headline h2")) == ["6 days of feed"]
}

// Undo doesn't outlast a reload. This tries each thing in the toolbar, whatever is added to it.
test "nothing in the toolbar loses what was entered without a yes" {
  tab = open_tab("/")
  tab.type("Name of Horses", "Barn A")
  tab.reload()
  entered = tab.stored(:unsent, "shelter")
  tab.click("More")
  items = tab.texts(role(:menuitem))
  tab.press("escape")
  if items.get(each(0..=items.size)) is some(item) {
    tab.click("More")
    tab.click(item)
  } else {
    open_file(tab, empty_file)
  }

  tab.reload()
  expect entered is not none and tab.stored(:unsent, "shelter") == entered
}

test "each question that replaces the entries gives Undo's limits, and advises saving a file" {
  tab = open_on(counted_today([horses()], [hay(40)]))
  if each<Text?>("Start from nothing", "Go back to the example", none) is some(item) {
    tab.click("More")
    tab.click(item)
  } else {
    open_file(tab, empty_file)
  }

  expect tab.texts(css("dialog p")) == [
    "Undo can bring them back, but closing or reloading this page, a change in another tab, or 200 more steps ends that chance. Saving a file first is the sure way to keep them.",
  ]
}

// A reload, another tab and a long run of steps are tried, and the question is held to the outcome.
test "Undo brings cleared entries back, except in just the ways that the question gave" {
  set_time_limit(120s)
  shelter = counted_today([horses()], [hay(40)])
  tab = open_on(shelter)
  for target in ["More", "Start from nothing"] { tab.click(target) }
  question = tab.texts(css("dialog p")).join("")
  tab.click("Clear them")
  (event, words) = each<(Text, Text)>(
    ("a day", "a day"),
    ("a reload", "reload"),
    ("another tab", "a change in another tab"),
    ("199", "199 more steps"),
    ("200", "200 more steps"),
  )
  match event {
    "a day" => wait(24h)
    "a reload" => tab.reload()
    "another tab" => open_tab("/").type("Weights in", "kg")
    else => for step in 0..(event.to_int() else panic("a number of steps")) {
      tab.type("Weights in", if step % 2 == 0 { "kg" } else { "lb" })
    }
  }

  wait(1s)
  while tab.is_enabled("Undo") { tab.click("Undo") }
  is_lost = tab.stored(:unsent, "shelter") != json.encode(shelter)
  expect is_lost == question.contains(words)
}
