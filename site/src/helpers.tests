// What the page's tests share: small shelters, and ways to open one and read it back.
import json
import test_tabs { BrowserTab, css, open_tab }
import time { Date }
import ./shelter/shelter { Feed, Group, HeadCount, Number, Shelter }

// The day that a test's clock starts on.
const today = Date { year: 2027, month: 3, day: 1 }

pub fn hay(bales: Number) -> Feed {
  Feed { id: 0, name: "Hay", package: :bale, count: bales, unit_weight: 50 }
}

pub fn horses(head: HeadCount = 10, daily_need: Number = 20) -> Group {
  Group { id: 10, name: "Horses", species: :horse, head, daily_need, may_eat: [0] }
}

pub fn goats() -> Group {
  Group { id: 11, name: "Goats", species: :goat, head: 10, daily_need: 4, may_eat: [0] }
}

pub fn sweet_feed(bags: Number) -> Feed {
  Feed { id: 1, name: "Sweet feed", package: :bag, count: bags, unit_weight: 50 }
}

// 20 horses that may eat hay, and sweet feed up to a limit.
pub fn limited_horses(daily_limit: Number? = 5) -> Group {
  Group { ..horses(head: 20), may_eat: [0, 1], limited: [1], daily_limit }
}

pub fn counted_today(groups: List<Group>, feeds: List<Feed>, days: Int = 60) -> Shelter {
  target = today.plus_days(days - 1) else panic("it's within a year")
  Shelter { groups, feeds, counted_on: today, target, next_id: 20 }
}

pub fn open_on(shelter: Shelter) -> BrowserTab {
  tab = open_tab("/")
  tab.store(:unsent, "shelter", json.encode(shelter))
  tab.reload()
  tab
}

pub fn sheet_lines(tab: BrowserTab) -> List<Text> {
  tab.texts(css(".sheet tbody td"))
    .filter(cell => not cell.is_empty())
    .chunks(6)
    .map(cells => cells.join(" | "))
}

// No cell is so far to the right that it would have to be scrolled to.
pub fn sheet_fits(tab: BrowserTab) -> Bool {
  heading = tab.bounding_box(css(".sheet hgroup"))
  tab.bounding_boxes(css(".sheet td"))
    .all(cell => cell.x + cell.width <= heading.x + heading.width + 1.0)
}

pub fn ribbons(tab: BrowserTab) -> List<Text> {
  List.filled_by(
    tab.count(css(".flows path")),
    at => tab.name_of(css(".flows path:nth-of-type({at + 1})")),
  )
}
