// A count that's been edited on a later day. In these tests, today is Sat, Jan 9, 2027.
import test_tabs { BrowserTab, css, open_tab, wait }
import time { Date }
import ../helpers {
  copied_request, days, deliver, goats, hand_to_next_shift, hay, horses, january_9, january_9_clock,
  limited_horses, note_warnings, notes, open_on, print, sweet_feed,
}
import ../shelter/example { example }
import ../shelter/shelter { Feed, Group, Shelter }

with test_tabs, Clock = january_9_clock()

const warning = "The entries have changed since the count, so feed may run out sooner than shown. "
  + "Count every feed again."

const two_days_left =
  "The stock was counted 8 days ago. That leaves 2 days from today. Count it again to be sure."

fn counted_on_jan_1(groups: List<Group>, feeds: List<Feed>) -> Shelter {
  counted_on = Date { ..january_9, day: 1 }
  Shelter { groups, feeds, counted_on, target: Date { ..counted_on, day: 21 }, next_id: 20 }
}

// The cattle may only have hay, and the horses have been eating it too.
fn horses_and_cattle() -> Shelter {
  cattle = Group { ..horses(head: 20), id: 11, name: "Cattle", species: :cattle }
  counted_on_jan_1(
    [Group { ..horses(head: 20), may_eat: [0, 1] }, cattle],
    [hay(112), Feed { ..hay(48), id: 1, name: "Alfalfa" }],
  )
}

fn forty_horses() -> Shelter { counted_on_jan_1([horses(head: 40)], [hay(160)]) }

fn after_the_alfalfa() -> BrowserTab {
  tab = open_on(horses_and_cattle())
  tab.click("Feed (2)")
  deliver(tab, "Alfalfa", "88")
  tab
}

// The note, the request and the sheet each have the warning, and nothing counts days from today.
fn warns(tab: BrowserTab) -> Bool {
  [".note", ".request", ".sheet"].all(part => tab.count(css(part), showing: warning) == 1)
    and not tab.screen().contains("from today")
}

fn is_quiet(tab: BrowserTab) -> Bool { not tab.screen().contains("changed since the count") }

test "a late delivery keeps its figures, and warns until Undo takes it back" {
  tab = open_on(horses_and_cattle())
  expect notes(tab) == [two_days_left] and not copied_request(tab).contains(warning)
  tab.click("Feed (2)")
  deliver(tab, "Alfalfa", "88")
  expect notes(tab) == ["The stock was counted 8 days ago. {warning}"]
  expect days(tab) == "14" and warns(tab)
  expect copied_request(tab) == """
    Feed request, to last through Thu, Jan 21:
    - 56 bales of Hay (2,800 lb at 50 lb each) for Cattle, needed first thing Fri, Jan 15
    - 32 bales of Alfalfa (1,600 lb at 50 lb each) for Horses, needed first thing Mon, Jan 18
    {warning}
    """

  tab.click("Undo")
  expect notes(tab) == [two_days_left] and is_quiet(tab)
  tab.click("Redo")
  expect warns(tab)
  tab.reload()
  expect warns(tab)
}

test "the warning is printed, and goes to the next shift in a saved file" {
  set_time_limit(120s)
  tab = after_the_alfalfa()
  other = hand_to_next_shift(tab)
  expect warns(other)
  print(other)
  expect warns(other)
}

test "a recount still warns until it's dated today" {
  tab = after_the_alfalfa()
  tab.type("Hay on hand", "22.4")
  tab.type("Alfalfa on hand", "97.6")
  expect warns(tab)
  tab.click("These are today's counts")
  tab.click("Date it today")
  expect is_quiet(tab) and days(tab) == "2"
  expect copied_request(tab) == """
    Feed request, to last through Thu, Jan 21:
    - 82 bales of Hay (4,100 lb at 50 lb each) for Cattle, needed first thing Mon, Jan 11
    - 7 bales of Alfalfa (350 lb at 50 lb each) for Horses, needed first thing Thu, Jan 21
    """

  deliver(tab, "Hay", "82")
  expect is_quiet(tab) and days(tab) == "12"
}

test "animals that go home don't give back the feed that they ate" {
  tab = open_on(forty_horses())
  tab.type("Head count of Horses", "10")
  expect days(tab) == "40" and warns(tab)
}

test "removing groups brings the warning, which outlasts the last of them" {
  tab = open_on(counted_on_jan_1([horses(), Group { ..goats(), head: 50 }], [hay(120)]))
  expect days(tab) == "15"
    and notes(tab) == [
      "The stock was counted 8 days ago. That leaves 7 days from today. Count it again to be sure.",
    ]

  tab.click("Remove Goats")
  expect days(tab) == "30" and warns(tab)
  expect tab.is_visible("Nothing. What's on hand feeds everyone through Thu, Jan 21.")

  tab.click("Remove Horses")
  expect tab.is_visible("Who has come in?") and not tab.is_visible("Show the example")
  expect notes(tab) == ["The stock was counted 8 days ago. {warning}"]
}

test "starting from nothing ends the warning and keeps the unit, and the example is in lb" {
  tab = open_on(Shelter { ..forty_horses(), unit: :kg, is_out_of_date: true })
  expect warns(tab)
  for target in ["More", "Start from nothing", "Clear them"] { tab.click(target) }
  expect notes(tab).is_empty() and is_quiet(tab)
  expect (tab.value("Weights in"), tab.value("Stock counted")) == ("kg", "2027-01-09")

  for target in ["Add animals", "Horses"] { tab.click(target) }
  expect tab.value("Daily need of Horses") == "9"
  expect tab.is_visible("nothing yet. Add some under Feed.")
  tab.type("Head count of Horses", "10")
  expect tab.is_visible("Feeding everyone through Fri, Jan 22 takes 1,260 kg more.")

  for target in ["More", "Start from nothing", "Clear them", "Show the example"] {
    tab.click(target)
  }

  expect tab.count(css("dialog")) == 0 and days(tab) == "9" and tab.value("Weights in") == "lb"
}

test "each edit to a group or a feed brings the warning" {
  shelter = counted_on_jan_1([limited_horses()], [hay(160), sweet_feed(10)])
  tab = open_on(shelter)
  (side, target, text) = each<(Text, Text, Text?)>(
    ("Animals (20)", "Daily need of Horses", "19"),
    ("Animals (20)", "Horses may eat Sweet feed", none),
    ("Animals (20)", "Hay is limited for Horses", none),
    ("Animals (20)", "Daily limit of Horses", "6"),
    ("Feed (2)", "Hay on hand", "161"),
    ("Feed (2)", "Weight of Hay", "51"),
    ("Feed (2)", "Hay comes in", "bags"),
    ("Feed (2)", "Remove Sweet feed", none),
  )
  tab.click(side)
  expect is_quiet(tab)
  if text is some(typed) { tab.type(target, typed) } else { tab.click(target) }
  expect warns(tab)
}

test "a new group or feed brings the warning" {
  tab = open_on(forty_horses())
  clicks = each<List<Text>>(["Add animals", "Goats"], ["Feed (1)", "Add feed", "Grain"])
  for target in clicks { tab.click(target) }
  expect warns(tab)
}

test "names, the target, the unit, the feed to ask for and a delivery that isn't added don't" {
  shelter =
    counted_on_jan_1([Group { ..horses(head: 40), may_eat: [0, 1] }], [hay(160), sweet_feed(0)])
  tab = open_on(shelter)
  tab.type("Feed to ask for Horses", "Sweet feed")
  tab.type(css(".entry .name"), "Barn A")
  tab.type("Feed everyone through", "2027-01-30")
  tab.type("Weights in", "kg")
  tab.click("Switch to kg")
  tab.click("Feed (2)")
  tab.type(css("[aria-label^='Name of Sweet']"), "Sweet mix")
  deliver(tab, "Hay", "0")
  tab.type("How many came", "5")
  tab.click("Cancel")
  expect notes(tab) == [two_days_left] and is_quiet(tab)
  expect copied_request(tab).starts_with(
    "Feed request, to last through Sat, Jan 30:\n- 320 bags of Sweet mix (16,000 kg at 50 kg each) for Barn A"
  )
}

test "a shelter that's entered today and then dated earlier isn't out of date" {
  tab = open_tab("/")
  for target in ["Start my own", "Add animals", "Horses"] { tab.click(target) }
  tab.type("Head count of Horses", "40")
  for target in ["Feed (0)", "Add feed", "Grass hay", "Horses may eat Grass hay"] {
    tab.click(target)
  }

  tab.type("Grass hay on hand", "160")
  tab.type("Stock counted", "2027-01-01")
  tab.press("enter")
  expect notes(tab) == [two_days_left] and is_quiet(tab)
}

test "an edit just after midnight is on a later day" {
  tab = open_tab("/")
  wait(30s)
  tab.reload()

  // The page looks at the date once a minute, and last did so 30 seconds before midnight.
  wait(15h - 25s)
  tab.type("Head count of Horses", "10")
  expect warns(tab) and note_warnings(tab).has("The stock was counted 1 day ago.")
}

// A file can come from a device whose date is ahead of this one's.
test "a count that's out of date warns whatever its age" {
  counted_on = january_9.plus_days(each(-30, -1, 0, 1)) else panic("a date")
  tab = open_on(Shelter { ..forty_horses(), counted_on, is_out_of_date: true })
  expect warns(tab) and copied_request(tab).ends_with(warning)
}

test "the example is still called one after a late edit is typed back" {
  tab = open_on(example(forty_horses().counted_on))
  for head in ["39", "38"] { tab.type("Head count of Horses", head) }
  expect tab.is_visible("Start my own") and warns(tab)
}

test "one tab's edit warns in another, and that one's edits keep the warning" {
  first = open_on(forty_horses())
  second = open_tab("/")
  first.type("Head count of Horses", "10")
  second.type(css(".entry .name"), "Barn A")
  wait(1s)
  expect warns(first) and warns(second)
}

test "a phone warns beside the answer while the entries hide the plan" {
  set_time_limit(120s)
  tab = open_on(forty_horses())
  tab.resize(320, 640)
  tab.click("Animals and feed")
  expect is_quiet(tab)
  tab.type("Head count of Horses", "10")
  expect tab.is_visible("Plan: 40 days") and tab.has_text(css(".panes"), warning)

  // The bar is taller now, and the last of the entries can still be scrolled clear of it.
  tab.scroll_by(css(".entry"), 0.0, 2000.0)
  expect not tab.bounding_box(css(".settings")).overlaps(tab.bounding_box(css(".panes")))
}
