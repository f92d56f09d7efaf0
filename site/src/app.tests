import test_tabs { css, open_tab }
import time { Date }
import ./helpers { days, deliver, march_1, open_on, orders, print, sheet_fits, sheet_lines }
import ./shelter/shelter { Feed, Group, Number, Shelter, max_rows }

with test_tabs

test "README.md's worked example runs as it's shown" {
  tab = open_tab("/")
  tab.click("Start my own")
  for group in ["Horses", "Cattle"] {
    tab.click("Add animals")
    tab.click(group)
    tab.type("Head count of {group}", "10")
  }

  tab.click("Feed (0)")
  for (feed, count) in [("Grass hay", "40"), ("Round-baled hay", "4")] {
    tab.click("Add feed")
    tab.click(feed)
    tab.type("{feed} on hand", count)
    tab.click("Cattle may eat {feed}")
  }

  tab.click("Horses may eat Grass hay")
  expect days(tab) == "10" and tab.texts(css(".headline .first")) == ["First to run short: Horses"]
  expect tab.has_text(css(".withheld"), "Keep Grass hay from Cattle")
  expect sheet_lines(tab) == [
    "Horses | Grass hay | 20 lb | 200 lb | 4 bales | 10 days",
    "Cattle | Round-baled hay | 28 lb | 280 lb | 0.31 round bales | 12 days",
  ]
  expect tab.is_visible("Target: 14 days")
  expect orders(tab) == ["16 bales of Grass hay", "1 round bale of Round-baled hay"]

  deliver(tab, "Grass hay", "16")
  expect days(tab) == "13"  // 6,400 ÷ 480
}

test "a phone shows one pane at a time, and the answer is always in sight" {
  set_time_limit(120s)
  tab = open_tab("/")
  tab.resize(360, 740)
  expect not tab.is_visible("Head count of Horses")
  expect not tab.overflows_horizontally(css("html"))
  tab.click("Animals and feed")
  tab.type("Head count of Horses", "60")
  expect not tab.overflows_horizontally(css("html"))
  tab.click("Plan: 6 days")
  expect tab.texts(css(".headline h2")) == ["6 days of feed"]
}

test "random use breaks nothing" {
  set_time_limit(120s)
  tab = open_tab("/")
  tab.run_random_steps(150)
  expect tab.texts(css("h1")) == ["Days of Feed Left"]
}

// Each group may eat its own feed and all of those before it.
fn fullest(head: Int, daily_need: Number, count: Number, unit_weight: Number) -> Shelter {
  Shelter {
    feeds: List.filled_by(max_rows, id => Feed {
      id,
      name: "Feed {id}",
      package: :bag,
      count,
      unit_weight,
    }),
    groups: List.filled_by(max_rows, at => Group {
      id: max_rows + at,
      name: "Group {at}",
      species: :other,
      head,
      daily_need,
      may_eat: List.filled_by(at + 1, id => id),
    }),
    counted_on: march_1,
    target: Date { year: 2028, month: 2, day: 29 },
    next_id: 2 * max_rows,
  }
}

test "the largest and smallest numbers in the fullest shelter are still exact" {
  set_time_limit(120s)
  (shelter, answer, first_order) = each<(Shelter, Text, Text?)>(
    (fullest(1, 0.01, 100_000, 100_000), "1,000,000,000,000", none),
    (fullest(100_000, 100_000, 100_000, 100_000), "1", some("36,500,000 bags of Feed 0")),
    // No group has a day's ration to go by, so all 40 ask for the first feed.
    (fullest(100_000, 100_000, 0.01, 0.01), "0", some("14,640,000,000,000,000 bags of Feed 0")),
  )
  tab = open_on(shelter)
  expect days(tab) == answer
  expect orders(tab).first() == first_order
  expect tab.count(css(".runway li")) == max_rows and tab.is_disabled("Add animals")
  expect tab.count(css(".sheet tbody .feed")) == tab.count(css(".flows path"))
}

test "the fullest shelter takes the largest delivery" {
  set_time_limit(120s)
  tab = open_on(fullest(1, 0.01, 0.01, 99_999.99))
  tab.click("Feed (40)")
  tab.click("Add a delivery of Feed 0")
  tab.type("How many came", "99,999.99")
  tab.type("What one weighs", "100,000")
  tab.click("Add to the stack")
  expect tab.is_visible("Feed 0 now has 100,000 bags of 99,999.99 lb.")

  // All 40 groups may eat it, so they share 9,999,999,000 lb and the other 38,999.9961 lb.
  expect days(tab) == "25,000,094,999"
}

test "every row of the fullest sheet is printed, though each has a part ration" {
  set_time_limit(120s)
  tab = open_on(fullest(100_000, 100_000, 99_999.99, 99_999.99))
  print(tab)
  spans = sheet_lines(tab).map(line => copy line.cut_last('|').1 else "")
  expect spans.size == tab.count(css(".flows path")) >= max_rows
  expect spans.all(span => span == " 99% of a day")
  expect sheet_fits(tab)
}

test "the fullest sheet is printed with a limit on every limited row" {
  set_time_limit(120s)
  var shelter = fullest(100_000, 100_000, 100_000, 100_000)
  for edit group in shelter.groups {
    group.limited = group.may_eat[1..]
    group.daily_limit = 99_999.99
  }

  tab = open_on(shelter)
  print(tab)
  lines = sheet_lines(tab)
  expect lines.size == tab.count(css(".flows path")) >= max_rows and sheet_fits(tab)
  expect lines.all(line => line.contains("Limit: 99,999.99 lb") != line.contains("| Feed 0 |"))
}
