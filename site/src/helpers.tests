// What the tests share: dates, small shelters, steps to take on the page, and ways to read it back.
import clock { FakeClock }
import json
import test_tabs { BrowserTab, css, open_tab }
import time { Date }
import ./shelter/changes { Change, changed }
import ./shelter/example { example }
import ./shelter/shelter { Feed, Group, HeadCount, Number, Shelter }

// A page test's clock starts on this day.
pub const march_1 = Date { year: 2027, month: 3, day: 1 }

// A test that says `with Clock = january_9_clock()` starts at 09:00 on this day, a Saturday.
pub const january_9 = Date { year: 2027, month: 1, day: 9 }

pub fn january_9_clock() -> FakeClock { FakeClock { ms: 1_799_485_200_000 } }

// The tests that have no page, and so no clock, count their stock on this one.
pub const august_2 = Date { year: 2027, month: 8, day: 2 }

// A saved shelter with no groups and no feeds.
pub const empty_file = `{"counted_on":"2027-02-01","target":"2027-02-09"}`

pub fn hay(bales: Number) -> Feed {
  Feed { id: 0, name: "Hay", package: :bale, count: bales, unit_weight: 50 }
}

pub fn horses(head: HeadCount = 10, daily_need: Number = 20) -> Group {
  Group { id: 10, name: "Horses", species: :horse, head, daily_need, may_eat: [0] }
}

pub fn goats() -> Group {
  Group { id: 11, name: "Goats", species: :goat, head: 10, daily_need: 4, may_eat: [0] }
}

pub fn sweet_feed(bags: Number) -> Feed {
  Feed { id: 1, name: "Sweet feed", package: :bag, count: bags, unit_weight: 50 }
}

// 20 horses that may eat hay, and sweet feed up to a limit.
pub fn limited_horses(daily_limit: Number? = 5) -> Group {
  Group { ..horses(head: 20), may_eat: [0, 1], limited: [1], daily_limit }
}

pub fn counted_today(groups: List<Group>, feeds: List<Feed>, days: Int = 60) -> Shelter {
  target = march_1.plus_days(days - 1) else panic("it's within a year")
  Shelter { groups, feeds, counted_on: march_1, target, next_id: 20 }
}

// Its target is Fri, Jan 22.
pub fn counted_on_january_9(groups: List<Group>, feeds: List<Feed>) -> Shelter {
  target = Date { ..january_9, day: 22 }
  Shelter { ..counted_today(groups, feeds), counted_on: january_9, target }
}

// The example after these edits on the day of its count. As on the page, a delivery that's refused
// is left out.
pub fn example_after(changes: [Change]) -> Shelter {
  var shelter = example(august_2)
  for change in changes {
    shelter = changed(shelter, change, august_2) catch _ { continue }
  }

  shelter
}

pub fn open_on(shelter: Shelter) -> BrowserTab {
  tab = open_tab("/")
  tab.store(:unsent, "shelter", json.encode(shelter))
  tab.reload()
  tab
}

pub fn open_file(tab: BrowserTab, contents: [u8]) {
  tab.add_file("feed.json", "application/json", contents)
  tab.type(css("input[type=file]"), "feed.json")
}

// Saves a file, and returns a tab of another browser that has opened it.
pub fn hand_to_next_shift(tab: BrowserTab) -> BrowserTab {
  tab.click("More")
  tab.click("Save a file for the next shift")
  other = open_tab("/", browser: "next shift")
  open_file(other, tab.downloads()[0].body)
  other
}

pub fn fill_in_delivery(tab: BrowserTab, feed: Str, count: Str, weight: Str? = none) {
  tab.click("Add a delivery of {feed}")
  tab.type("How many came", count)
  if weight is some(typed) { tab.type("What one weighs", typed) }
}

pub fn deliver(tab: BrowserTab, feed: Str, count: Str, weight: Str? = none) {
  fill_in_delivery(tab, feed, count, weight: weight)
  tab.click("Add to the stack")
}

// A page of A4 or Letter is about this wide inside its margins.
pub fn print(tab: BrowserTab) {
  tab.resize(700, 1000)
  tab.set_printing(true)
}

pub fn copied_request(tab: BrowserTab) -> Text {
  tab.click("Copy the request")
  tab.copied() else ""
}

pub fn days(tab: BrowserTab) -> Text { tab.texts(css(".headline h2 strong")).join("") }

pub fn orders(tab: BrowserTab) -> List<Text> { tab.texts(css(".lines strong")) }

// The notes above the answer, in full.
pub fn notes(tab: BrowserTab) -> List<Text> { tab.texts(css(".note p")) }

// These two read just the bold words that a warning starts with.
pub fn note_warnings(tab: BrowserTab) -> List<Text> { tab.texts(css(".note b")) }

pub fn sheet_warnings(tab: BrowserTab) -> List<Text> { tab.texts(css(".sheet .alert b")) }

pub fn sheet_lines(tab: BrowserTab) -> List<Text> {
  tab.texts(css(".sheet tbody td"))
    .filter(cell => not cell.is_empty())
    .chunks(6)
    .map(cells => cells.join(" | "))
}

// No cell is so far to the right that it would have to be scrolled to.
pub fn sheet_fits(tab: BrowserTab) -> Bool {
  heading = tab.bounding_box(css(".sheet hgroup"))
  tab.bounding_boxes(css(".sheet td"))
    .all(cell => cell.x + cell.width <= heading.x + heading.width + 1.0)
}

pub fn ribbons(tab: BrowserTab) -> List<Text> {
  List.filled_by(
    tab.count(css(".flows path")),
    at => tab.name_of(css(".flows path:nth-of-type({at + 1})")),
  )
}
