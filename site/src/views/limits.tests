// What the page shows when a group may have only so much of a feed. Unless a test says otherwise,
// 20 horses need 400 lb a day, and there's 1,000 lb of hay and 3,000 lb of sweet feed for 14 days.
import test_tabs { BrowserTab, css, open_tab }
import ../helpers {
  copied_request, counted_on_january_9, counted_today, days, goats, hand_to_next_shift, hay,
  january_9_clock, limited_horses, note_warnings, open_file, open_on, orders, print, ribbons,
  sheet_fits, sheet_lines, sheet_warnings, sweet_feed,
}
import ../shelter/shelter { Feed, Group, Number }

with test_tabs

const limit_note = "Limit: 5 lb each a day, of all limited feeds"
const at_limit = "This leaves out the limited feed for Horses, who are at their limit."

fn open_with(
  groups: List<Group>,
  bales: Number = 20,
  bags: Number = 60,
  target: Int = 14,
) -> BrowserTab {
  open_on(counted_today(groups, [hay(bales), sweet_feed(bags)], days: target))
}

fn all_warnings(tab: BrowserTab) -> List<Text> { note_warnings(tab) + sheet_warnings(tab) }

fn why(tab: BrowserTab) -> Text { tab.texts(css(".headline .why")).join("") }

test "horses at their limit have 3 days, and the sheet gives the limit, on paper too" {
  tab = open_with([limited_horses()])
  if each(false, true) {
    print(tab)
    expect sheet_fits(tab)
  }

  expect days(tab) == "3"
  expect why(tab)
    == "They need 300 lb a day, and all that they may eat (Hay) comes to 1,000 lb. That's 200 lb short of 4 days. {at_limit}"
  expect tab.count(css(".withheld")) == 0
  expect sheet_lines(tab) == [
    "Horses | Hay | 15 lb | 300 lb | 6 bales | 3 days",
    "Horses | Sweet feed {limit_note} | 5 lb | 100 lb | 2 bags | 3 days",
  ]
}

fn pigs() -> Group {
  Group { id: 12, name: "Pigs", species: :pig, head: 10, daily_need: 5, may_eat: [1] }
}

test "the feed for an allowance's later days is drawn as kept, and the request keeps to the limit" {
  tab = open_with([limited_horses()])
  expect tab.texts(css(".feeds small")) == ["1,000 lb, 100 lb left over", "3,000 lb, 2,700 lb kept"]
  expect ribbons(tab) == ["Hay to Horses: 900 lb", "Sweet feed to Horses: 300 lb"]
  expect (tab.attribute(css(".kept"), "style") else "").replace(" ", "").starts_with("height:90%")

  tab.click("With the request")
  expect tab.texts(css(".groups .days")) == ["14 days"]
  expect ribbons(tab) == ["Hay to Horses: 4,200 lb", "Sweet feed to Horses: 1,400 lb"]
  expect tab.texts(css(".feeds small")) == ["4,200 lb", "3,000 lb, 1,600 lb kept"]
}

test "a line says what kept means just while the drawing has some, on a phone too" {
  set_time_limit(120s)
  tab = open_with([limited_horses()], target: 30)
  if each(false, true) { tab.resize(360, 740) }
  line = "“Kept”, the faded part of a bar, is limited feed set aside for the days after a group's other feed runs out."
  expect tab.is_visible(line)

  // With the request, the hay lasts as long as the sweet feed does.
  tab.click("With the request")
  expect tab.count(css(".kept")) == 0 and not tab.is_visible(line)
}

test "what's short of an allowance's whole day is left over, and neither figure is cut off" {
  tab = open_with([limited_horses()], bales: 4, bags: 61)
  tab.resize(1280, 800)
  expect tab.texts(css(".feeds small")) == ["200 lb", "3,050 lb, 2,900 lb kept, 50 lb left over"]
  expect not tab.overflows_horizontally(css(".feeds .feed-1 small"))
}

test "pigs share the grain with the horses' allowance, and it isn't kept from them" {
  tab = open_with([limited_horses(), pigs()])
  expect tab.texts(css(".runway strong")) == ["3 days", "20 days"]
  expect ribbons(tab)[1..] == ["Sweet feed to Horses: 300 lb", "Sweet feed to Pigs: 1,000 lb"]
  expect tab.texts(css(".feeds small"))[1] == "3,000 lb, 1,700 lb kept"
  expect tab.count(css(".withheld")) == 0

  tab.click("Pigs may eat Hay")
  expect tab.texts(css(".withheld"))
    == ["Keep Hay from Pigs, to save it for those who run short first."]
}

test "one limit covers all of a group's limited feeds together" {
  // With 4 bags of oats, neither feed is enough alone.
  (bags, grain) = each<(Number, List<Text>)>(
    (60, ["Oats {limit_note} | 5 lb | 100 lb | 2 bags"]),
    (
      4,
      [
        "Sweet feed {limit_note} | 1.67 lb | 33.33 lb | 0.67 bags",
        "Oats {limit_note} | 3.33 lb | 66.67 lb | 1.33 bags",
      ],
    ),
  )
  oats = Feed { ..sweet_feed(bags), id: 2, name: "Oats" }
  horses = Group { ..limited_horses(), may_eat: [0, 1, 2], limited: [1, 2] }
  tab = open_on(counted_today([horses], [hay(20), sweet_feed(2), oats]))
  expect sheet_lines(tab)[0] == "Horses | Hay | 15 lb | 300 lb | 6 bales | 3 days"
  expect sheet_lines(tab)[1..] == grain.map(row => "Horses | {row} | 3 days")
}

test "the limit doesn't shrink with a part ration" {
  grain = "Horses | Sweet feed {limit_note} | 5 lb | 100 lb | 2 bags"
  tab = open_with([limited_horses()], bales: 4)
  expect days(tab) == "0"
  expect sheet_lines(tab)
    == ["Horses | Hay | 10 lb | 200 lb | 4 bales | 75% of a day", "{grain} | 75% of a day"]

  tab.click("Feed (2)")
  tab.type("Hay on hand", "0")
  expect sheet_lines(tab) == ["{grain} | 25% of a day"]

  tab.click("Horses may eat Hay")
  expect sheet_lines(tab) == ["{grain} | 25% of a day"]
  expect why(tab)
    == "They need 300 lb a day, and no unlimited feed is marked as suitable for them. {at_limit}"
}

test "the worst fed still come first" {
  tab = open_with([limited_horses(), Group { ..goats(), head: 25 }], bales: 3)
  expect sheet_lines(tab) == [
    "Horses | Hay | 5 lb | 100 lb | 2 bales | 50% of a day",
    "Horses | Sweet feed {limit_note} | 5 lb | 100 lb | 2 bags | 50% of a day",
    "Goats | Hay | 2 lb | 50 lb | 1 bale | 50% of a day",
  ]

  tab.click("Feed (2)")
  tab.type("Hay on hand", "0.2")
  expect sheet_lines(tab) == [
    "Horses | Sweet feed {limit_note} | 5 lb | 100 lb | 2 bags | 25% of a day",
    "Goats | Hay | 0.4 lb | 10 lb | 0.2 bales | 10% of a day",
  ]
}

test "an allowance is made up with hay, and the reason then says nothing of a limit" {
  tab = open_with([limited_horses()], bales: 100, bags: 4)
  expect sheet_lines(tab) == [
    "Horses | Hay | 19.23 lb | 384.62 lb | 7.69 bales | 13 days",
    "Horses | Sweet feed {limit_note} | 0.77 lb | 15.38 lb | 0.31 bags | 13 days",
  ]
  expect why(tab)
    == "They need 400 lb a day, and all that they may eat (Hay and Sweet feed) comes to 5,200 lb. That's 400 lb short of 14 days."
  expect tab.texts(css(".feeds small")) == ["5,000 lb", "200 lb"]
  expect orders(tab) == ["8 bales of Hay"]
}

fn lacks(tab: BrowserTab) -> List<Text> { tab.texts(css(".lacks li > span")) }

test "the request is for hay, even if there's none, and is due when the hay runs out" {
  (bales, missing, order, due) = each<(Number, Text, Text, Text)>(
    (20, "3,200", "64", "Thu, Mar 4"),
    (0, "4,200", "84", "Mon, Mar 1"),
  )
  tab = open_with([limited_horses()], bales: bales)
  expect tab.is_visible("Feeding everyone through Sun, Mar 14 takes {missing} lb more.")
  expect tab.texts(css(".lines li > *")) == [
    "{order} bales of Hay",
    "{missing} lb at 50 lb each, for Horses",
    "Needed first thing {due}",
  ]
  expect lacks(tab) == ["Horses: {missing} lb short"]
}

test "a limited feed that's chosen makes up only what the allowance lacks" {
  tab = open_with([limited_horses(), pigs()], target: 30)
  dues: List<Text> = ["Needed first thing Thu, Mar 4", "Needed first thing Sun, Mar 21"]
  expect tab.is_visible("Feeding everyone through Tue, Mar 30 takes 9,500 lb more.")
  expect orders(tab) == ["180 bales of Hay", "10 bags of Sweet feed"]
  expect tab.texts(css(".due")) == dues

  tab.type("Feed to ask for Horses", "Sweet feed")
  expect orders(tab) == ["160 bales of Hay", "30 bags of Sweet feed"]
  expect tab.texts(css(".due")) == dues
  expect tab.is_visible("1,500 lb at 50 lb each, for Horses and Pigs")
  expect lacks(tab) == [
    "Horses: 9,000 lb short",
    "Sweet feed is limited, so 8,000 lb of that is asked for in Hay.",
    "Pigs: 500 lb short",
  ]

  tab.type("Feed to ask for Horses", "Hay")
  expect orders(tab) == ["180 bales of Hay", "10 bags of Sweet feed"]
}

test "with no unlimited feed, the remainder is not covered, and can't be a limited feed" {
  // With 20 bags, the allowance is 400 lb short too.
  (bags, missing, lines) = each<(Number, Text, List<Text>)>(
    (60, "4,200", []),
    (
      20,
      "4,600",
      ["- 8 bags of Sweet feed (400 lb at 50 lb each) for Horses, needed first thing Thu, Mar 11"],
    ),
  )
  tab = open_with([Group { ..limited_horses(), may_eat: [1] }], bags: bags)
  not_limited = "4,200 lb can't be a limited feed, such as Sweet feed."
  expect orders(tab).size == lines.size == tab.count(css(".lacks select"))
  expect lacks(tab) == [
    "Horses: {missing} lb short",
    "Not covered. {not_limited} Tick an unlimited feed for them, and give it a weight.",
  ]

  message = copied_request(tab).lines().map(line => copy line)
  expect message[1]
    == "- 4,200 lb of a feed that suits Horses, needed first thing Mon, Mar 1. {not_limited}"
  expect message[2..] == lines
}

test "with every feed limited, the request names them all" with Clock = january_9_clock() {
  group = Group { ..limited_horses(), limited: [0, 1] }
  tab = open_on(counted_on_january_9([group], [hay(20), sweet_feed(60)]))
  expect days(tab) == "0" and sheet_warnings(tab) == ["Not enough for one whole day: Horses (25%)."]
  expect copied_request(tab) == """
    Feed request, to last through Fri, Jan 22:
    - 4,200 lb of a feed that suits Horses, needed first thing Sat, Jan 9. 4,200 lb can't be a limited feed, such as Hay and Sweet feed.
    """
}

test "the days and the request follow the limit as it's typed" {
  (limit, answer, order) = each(
    ("20", "10", "32 bags of Sweet feed"),
    ("21", "10", "32 bags of Sweet feed"),
    ("15", "10", "32 bales of Hay"),
    ("14.99", "9", "32 bales of Hay"),
    ("0", "2", "92 bales of Hay"),
  )
  tab = open_with([limited_horses()])
  tab.type("Daily limit of Horses", limit)
  expect days(tab) == answer and orders(tab) == [order] and all_warnings(tab).is_empty()
}

test "with the mark off there's no limit to enter, and the plan is as it was" {
  tab = open_with([limited_horses()])
  expect tab.value("Daily limit of Horses") == "5"
  tab.click("Sweet feed is limited for Horses")
  expect days(tab) == "10" and orders(tab) == ["32 bags of Sweet feed"]
  expect not tab.is_visible("Daily limit of Horses")
}

test "a blank or unreadable limit counts as 0, and is named above the answer and on the sheet" {
  tab = open_with([limited_horses()])
  limit = each("0", "", "5 or so")
  tab.type("Daily limit of Horses", limit)
  expect days(tab) == "2" and orders(tab) == ["92 bales of Hay"]
  expect sheet_lines(tab) == ["Horses | Hay | 20 lb | 400 lb | 8 bales | 2 days"]
  expect all_warnings(tab)
    == List<Text>.filled(if limit == "0" { 0 } else { 2 }, "No daily limit yet: Horses.")
}

test "a blank limit isn't named if no ticked feed is limited, or there are no animals" {
  tab = open_with([limited_horses(daily_limit: none)])
  expect all_warnings(tab).size == 2
  match each(0..3) {
    0 => tab.click("Horses may eat Sweet feed")
    1 => tab.click("Sweet feed is limited for Horses")
    else => tab.type("Head count of Horses", "0")
  }

  expect all_warnings(tab).is_empty()
}

test "a mark outlasts an untick, and is undone, reloaded and saved like other entries" {
  tab = open_with([limited_horses()])
  for (control, answer) in [
    ("Horses may eat Sweet feed", "2"),
    ("Horses may eat Sweet feed", "3"),
    ("Sweet feed is limited for Horses", "10"),
    ("Undo", "3"),
  ] {
    tab.click(control)
    expect days(tab) == answer
  }

  tab.reload()
  expect days(tab) == "3"
  other = hand_to_next_shift(tab)
  expect days(other) == "3" and other.is_checked("Sweet feed is limited for Horses")
}

test "typing on in the limit is one step for Undo" {
  tab = open_with([limited_horses()])
  for limit in ["1", "15"] { tab.type("Daily limit of Horses", limit) }
  tab.click("Undo")
  expect tab.value("Daily limit of Horses") == "5" and tab.is_disabled("Undo")
}

test "the example has no limits, and an older file opens with none and the answer that it had" {
  tab = open_tab("/")
  expect tab.count(css("[aria-label*='is limited']")) == 8
  expect tab.count(css("[aria-label*='is limited']:checked")) == 0
  older = """
    \{"groups":[\{"id":2,"name":"Horses","species":"horse","head":20,"daily_need":20,"may_eat":[0,1]}],
    "feeds":[\{"id":0,"name":"Hay","package":"bale","count":20,"unit_weight":50},
    \{"id":1,"name":"Sweet feed","package":"bag","count":60,"unit_weight":50}],
    "unit":"lb","counted_on":"2027-03-01","target":"2027-03-14","next_id":3}
    """
  open_file(tab, older)
  expect days(tab) == "10" and orders(tab) == ["32 bags of Sweet feed"]
  expect tab.count(css("[aria-label*='is limited']:checked")) == 0
}

test "a limit can be set on a phone, and by the keyboard alone" {
  set_time_limit(120s)
  tab = open_with([Group { ..limited_horses(daily_limit: none), limited: [] }])
  tab.resize(360, 740)
  tab.press_in("Animals and feed", "enter")
  tab.focus("Horses may eat Sweet feed")
  for key in ["tab", "tab", "space"] { tab.press(key) }
  expect tab.is_focused("Sweet feed is limited for Horses") and tab.is_visible("Plan: 2 days")
  for key in ["tab", "5"] { tab.press(key) }
  expect tab.is_focused("Daily limit of Horses") and tab.is_visible("Plan: 3 days")
  expect not tab.overflows_horizontally(css("html"))
}
