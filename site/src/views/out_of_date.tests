// A count that's been edited on a later day. In these tests, today is Sat, Jan 9, 2027.
import clock { FakeClock }
import test_tabs { BrowserTab, css, open_tab }
import time { Date }
import ../helpers { hay, horses, open_on }
import ../shelter/shelter { Feed, Group, Shelter }

with test_tabs, Clock = FakeClock { ms: 1_799_485_200_000 }

const warning = "The entries have changed since the count, so feed may run out sooner than shown. "
  + "Count every feed again."

const two_days_left =
  "The stock was counted 8 days ago. That leaves 2 days from today. Count it again to be sure."

fn counted_on_jan_1(groups: List<Group>, feeds: List<Feed>) -> Shelter {
  counted_on = Date { year: 2027, month: 1, day: 1 }
  Shelter { groups, feeds, counted_on, target: Date { ..counted_on, day: 21 }, next_id: 20 }
}

// The cattle may only have hay, and the horses have been eating it too.
fn horses_and_cattle() -> Shelter {
  cattle = Group { ..horses(head: 20), id: 11, name: "Cattle", species: :cattle }
  counted_on_jan_1(
    [Group { ..horses(head: 20), may_eat: [0, 1] }, cattle],
    [hay(112), Feed { ..hay(48), id: 1, name: "Alfalfa" }],
  )
}

fn forty_horses() -> Shelter { counted_on_jan_1([horses(head: 40)], [hay(160)]) }

fn deliver(tab: BrowserTab, feed: Str, count: Str) {
  tab.click("Add a delivery of {feed}")
  tab.type("How many came", count)
  tab.click("Add to the stack")
}

fn after_the_alfalfa() -> BrowserTab {
  tab = open_on(horses_and_cattle())
  tab.click("Feed (2)")
  deliver(tab, "Alfalfa", "88")
  tab
}

fn notes(tab: BrowserTab) -> List<Text> { tab.texts(css(".note p")) }

fn days(tab: BrowserTab) -> Text { tab.texts(css(".headline h2 strong")).join("") }

fn copied(tab: BrowserTab) -> Text {
  tab.click("Copy the request")
  tab.copied() else ""
}

// The note, the request and the sheet each have the warning, and nothing counts days from today.
fn warns(tab: BrowserTab) -> Bool {
  [".note", ".request", ".sheet"].all(part => tab.count(css(part), showing: warning) == 1)
    and not tab.screen().contains("from today")
}

fn is_quiet(tab: BrowserTab) -> Bool { not tab.screen().contains("changed since the count") }

test "a late delivery keeps its figures, and warns until Undo takes it back" {
  tab = open_on(horses_and_cattle())
  expect notes(tab) == [two_days_left] and not copied(tab).contains(warning)
  tab.click("Feed (2)")
  deliver(tab, "Alfalfa", "88")
  expect notes(tab) == ["The stock was counted 8 days ago. {warning}"]
  expect days(tab) == "14" and warns(tab)
  expect copied(tab) == """
    Feed request, to last through Thu, Jan 21:
    - 56 bales of Hay (2,800 lb at 50 lb each) for Cattle, needed first thing Fri, Jan 15
    - 32 bales of Alfalfa (1,600 lb at 50 lb each) for Horses, needed first thing Mon, Jan 18
    {warning}
    """

  tab.click("Undo")
  expect notes(tab) == [two_days_left] and is_quiet(tab)
  tab.click("Redo")
  expect warns(tab)
  tab.reload()
  expect warns(tab)
}

test "the warning is printed, and goes to the next shift in a saved file" {
  set_time_limit(120s)
  tab = after_the_alfalfa()
  tab.click("More")
  tab.click("Save a file for the next shift")
  other = open_tab("/", browser: "next shift")
  other.add_file("feed.json", "application/json", tab.downloads()[0].body)
  other.type(css("input[type=file]"), "feed.json")
  expect warns(other)
  other.resize(700, 1000)
  other.set_printing(true)
  expect warns(other)
}

test "a recount still warns until it's dated today" {
  tab = after_the_alfalfa()
  tab.type("Hay on hand", "22.4")
  tab.type("Alfalfa on hand", "97.6")
  expect warns(tab)
  tab.click("These are today's counts")
  tab.click("Date it today")
  expect is_quiet(tab) and days(tab) == "2"
  expect copied(tab) == """
    Feed request, to last through Thu, Jan 21:
    - 82 bales of Hay (4,100 lb at 50 lb each) for Cattle, needed first thing Mon, Jan 11
    - 7 bales of Alfalfa (350 lb at 50 lb each) for Horses, needed first thing Thu, Jan 21
    """

  deliver(tab, "Hay", "82")
  expect is_quiet(tab) and days(tab) == "12"
}

test "animals that go home don't give back the feed that they ate" {
  tab = open_on(forty_horses())
  tab.type("Head count of Horses", "10")
  expect days(tab) == "40" and warns(tab)
}
