// What the page shows when a group can't be given one whole day of feed.
import test_tabs { css, open_tab }
import ../helpers {
  counted_today, days, goats, hay, horses, open_on, orders, ribbons, sheet_lines, sheet_warnings,
}
import ../shelter/shelter { Feed, Group, Number }

with test_tabs

test "430 horses get 94% of a day, and the answer and the request are as they were" {
  tab = open_tab("/")
  tab.type("Head count of Horses", "430")  // They need 8,600 a day, and may eat 8,100.
  expect sheet_lines(tab) == [
    "Horses | Grass hay | 13.95 lb | 6,000 lb | 120 bales | 94% of a day",
    "Horses | Alfalfa | 4.85 lb | 2,084 lb | 34.73 bales | 94% of a day",
    "Senior horses | Senior feed | 15 lb | 90 lb | 1.8 bags | 16 days",
    "Goats | Goat pellets | 4 lb | 180 lb | 3.6 bags | 3 days",
    "Cattle | Cow hay | 28 lb | 504 lb | 0.56 round bales | 25 days",
  ]
  expect sheet_warnings(tab) == ["Not enough for one whole day: Horses (94%)."]
  expect tab.texts(css(".groups small")) == [
    "8,084 lb for 94% of a day",
    "540 lb for 3 days",
    "1,440 lb for 16 days",
    "12,600 lb for 25 days",
  ]
  expect tab.texts(css(".feeds small"))[..2] == ["6,000 lb", "2,100 lb, 16 lb left over"]
  expect ribbons(tab)[..2] == ["Grass hay to Horses: 6,000 lb", "Alfalfa to Horses: 2,084 lb"]

  expect tab.texts(css(".headline h2, .headline .first"))
    == ["0 days of feed", "First to run short: Horses"]
  expect tab.texts(css(".runway strong")) == ["0 days", "3 days", "16 days", "25 days"]
  expect orders(tab)
    == ["3,450 bales of Grass hay", "64 bags of Goat pellets", "8 bags of Senior feed"]
}

test "groups that share too little get the same percent" {
  tab = open_on(counted_today([horses(), goats()], [hay(4)]))  // 200 ÷ 240
  expect sheet_lines(tab) == [
    "Horses | Hay | 16.6 lb | 166 lb | 3.32 bales | 83% of a day",
    "Goats | Hay | 3.32 lb | 33.2 lb | 0.66 bales | 83% of a day",
  ]
  expect sheet_warnings(tab) == ["Not enough for one whole day: Horses (83%) and Goats (83%)."]
  expect tab.texts(css(".feeds small")) == ["200 lb, 0.8 lb left over"]
}

test "a better fed group takes nothing from a worse, and one at 0% is named and has no rows" {
  pellets = Feed { id: 1, name: "Pellets", package: :bag, count: 1, unit_weight: 30 }
  pigs = Group { id: 12, name: "Pigs", species: :pig, head: 5, daily_need: 5 }
  groups: List<Group> = [horses(), Group { ..goats(), may_eat: [0, 1] }, pigs]
  tab = open_on(counted_today(groups, [hay(2), pellets]))
  expect sheet_lines(tab) == [
    "Horses | Hay | 10 lb | 100 lb | 2 bales | 50% of a day",
    "Goats | Pellets | 3 lb | 30 lb | 1 bag | 75% of a day",
  ]
  expect sheet_warnings(tab)
    == ["Not enough for one whole day: Horses (50%), Goats (75%), and Pigs (0%)."]
  expect tab.texts(css(".feeds small")) == ["100 lb", "30 lb"]
  expect tab.texts(css(".groups small"))
    == ["100 lb for 50% of a day", "30 lb for 75% of a day", "0 lb for 0% of a day"]
}

test "a group with a whole day gets no part ration on top of it" {
  (bales, answer, row, stock) = each<(Number, Text, Text, Text)>(
    (3.99, "0", "19.8 lb | 198 lb | 3.96 bales | 99% of a day", "199.5 lb, 1.5 lb left over"),
    (4, "1", "20 lb | 200 lb | 4 bales | 1 day", "200 lb"),
    (7, "1", "20 lb | 200 lb | 4 bales | 1 day", "350 lb, 150 lb left over"),
  )
  tab = open_on(counted_today([horses()], [hay(bales)]))
  expect days(tab) == answer
  expect sheet_lines(tab) == ["Horses | Hay | {row}"]
  expect tab.texts(css(".feeds small")) == [stock]
  expect sheet_warnings(tab).is_empty() == (answer == "1")
}

test "the drawing cuts off no percent, on a desk or a phone" {
  tab = open_on(counted_today([horses(head: 999, daily_need: 20.25)], [hay(400)]))
  tab.resize(each(1280, 360), 800)
  expect tab.texts(css(".groups .days")) == ["98% of a day"]
  expect not tab.overflows_horizontally(css(".groups small"))
}
