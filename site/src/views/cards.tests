import json
import test_tabs { BrowserTab, css, open_blank_tab }
import ../helpers {
  copied_request, counted_on_january_9, counted_today, days, deliver, hay, horses, january_9_clock,
  limited_horses, open_on, sweet_feed,
}
import ../shelter/shelter { Shelter, Unit }

with test_tabs

// No field cuts off its number or its unit, and nothing has to be scrolled to sideways.
fn shows_whole(tab: BrowserTab) -> Bool {
  not tab.overflows_horizontally(css("html, .entry, .entry .input, .entry .input > *, .total b"))
}

test "a phone shows a card's numbers whole" {
  set_time_limit(120s)
  group = Group { ..limited_horses(daily_limit: 12.25), head: 100_000 }
  groups = [
    Group { ..group, daily_need: 12.5 },
    Group { ..group, id: 11, daily_need: 0.12 },
    Group { ..group, id: 12, daily_need: 122.75 },
  ]
  feeds = [Feed { ..hay(100_000), unit_weight: 847.25 }, sweet_feed(1)]
  tab = open_on(Shelter { ..counted_today(groups[..], feeds[..]), unit: each(Unit.kg, Unit.lb) })
  tab.resize(390, 740)
  tab.click("Animals and feed")
  for side in ["Animals (300,000)", "Feed (2)"] {
    tab.click(side)
    for width in [390, 375, 360, 320] {
      tab.resize(width, 740)
      expect shows_whole(tab)
    }
  }
}

// Digits are all one width, and wider than a point or a comma. The widths are the least, and those
// on each side of a change of layout. A touch screen has larger type.
test "from 320 px up, every field on a card has room for six digits and its unit" {
  set_time_limit(120s)
  tab = open_blank_tab()
  if each(false, true) { tab.add_touch_screen() }
  groups = [100_000, 1].map(head => Group {
    ..limited_horses(daily_limit: 100_000),
    id: 10 + head % 2,
    head,
    daily_need: 100_000,
  })

  feeds = Package.all.map(package => Feed {
    ..hay(100_000),
    id: Int(package),
    package,
    unit_weight: 100_000,
  })

  tab.visit("/")
  tab.store(:unsent, "shelter", json.encode(Shelter { ..counted_today(groups, feeds), unit: :kg }))
  tab.reload()
  tab.resize(320, 740)
  tab.click("Animals and feed")
  for side in ["Animals (100,001)", "Feed (4)"] {
    tab.click(side)
    for width in [320, 352, 353, 390, 416, 417, 448, 449, 640, 641, 1152, 1153, 1920] {
      tab.resize(width, 740)
      expect shows_whole(tab)
    }
  }
}

test "a group or a feed with a blank name is called unnamed" with Clock = january_9_clock() {
  group = Group { ..horses(), name: "" }
  tab = open_on(counted_on_january_9([group], [Feed { ..hay(20), name: "   " }]))
  expect days(tab) == "5"
  expect tab.texts(css(".headline .first")) == ["First to run short: Unnamed group"]
  expect copied_request(tab) == """
    Feed request, to last through Fri, Jan 22:
    - 36 bales of Unnamed feed (1,800 lb at 50 lb each) for Unnamed group, needed first thing Thu, Jan 14
    """

  tab.click("Feed (1)")
  deliver(tab, "Unnamed feed", "4")
  expect tab.is_visible("Unnamed feed now has 24 bales of 50 lb.")
}
