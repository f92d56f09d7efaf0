import test_tabs { css, open_tab, role, wait }
import ../helpers { ribbons }

with test_tabs

test "the drawing has the example's flows, with the shortest group at the top" {
  tab = open_tab("/")
  expect tab.texts(css(".groups b")) == ["Horses", "Goats", "Senior horses", "Cattle"]
  expect tab.texts(css(".groups small")) == [
    "6,840 lb for 9 days",
    "1,620 lb for 9 days",
    "1,440 lb for 16 days",
    "12,600 lb for 25 days",
  ]
  expect tab.texts(css(".groups .short b")) == ["Horses", "Goats"]
  expect tab.texts(css(".feeds b"))
    == ["Grass hay", "Alfalfa", "Goat pellets", "Senior feed", "Cow hay"]
  expect tab.texts(css(".feeds small")) == [
    "6,000 lb",
    "2,100 lb, 240 lb left over",
    "600 lb",
    "1,500 lb, 60 lb left over",
    "12,600 lb",
  ]
  expect ribbons(tab) == [
    "Grass hay to Horses: 6,000 lb",
    "Alfalfa to Horses: 840 lb",
    "Alfalfa to Goats: 1,020 lb",
    "Goat pellets to Goats: 600 lb",
    "Senior feed to Senior horses: 1,440 lb",
    "Cow hay to Cattle: 12,600 lb",
  ]
}

test "a feed that suits nobody has no ribbon, and is all left over" {
  tab = open_tab("/")
  tab.click("Goats may eat Goat pellets")
  expect not ribbons(tab).any(ribbon => ribbon.starts_with("Goat pellets"))
  expect tab.texts(css(".feeds small")).last() == "600 lb, 600 lb left over"
}

test "it says which feed to keep from whom" {
  tab = open_tab("/")
  expect tab.texts(css(".withheld"))
    == ["Keep Grass hay from Cattle, to save it for those who run short first."]
  tab.click("Cattle may eat Grass hay")
  expect tab.count(css(".withheld")) == 0
}

test "pointing at a group picks out its ribbons" {
  tab = open_tab("/")
  tab.hover(css(".groups b", text: "Senior horses"))
  expect tab.name_of(css(".flows path:not(.dim)")) == "Senior feed to Senior horses: 1,440 lb"
  tab.hover(css("h1"))
  expect tab.count(css(".flows path.dim")) == 0
}

test "a ribbon meets its two bars on the screen" {
  tab = open_tab("/")
  wait(1s)
  ribbon = tab.bounding_box(role(:img, "Cow hay to Cattle: 12,600 lb"))
  from = tab.bounding_box(css(".feeds li:last-child .bar"))
  to = tab.bounding_box(css(".groups li:last-child .bar"))
  expect (ribbon.y - min(from.y, to.y)).abs() < 2.0
  expect (ribbon.x - from.x - from.width).abs() < 6.0
    and (ribbon.x + ribbon.width - to.x).abs() < 6.0
  expect (from.height - to.height).abs() < 1.0
}

test "the request can be previewed, without changing the answer" {
  tab = open_tab("/")
  tab.click("With the request")
  expect tab.texts(css(".groups .days")) == ["21 days", "21 days", "21 days", "25 days"]
  expect tab.texts(css(".feeds small"))[0].starts_with("14,900 lb")  // 120 + 178 bales
  expect tab.texts(css(".headline h2")) == ["9 days of feed"]

  // With nothing to request, there's nothing to preview.
  tab.type("Feed everyone through", "2027-03-05")
  tab.press("enter")
  expect not tab.is_visible("With the request")
  expect tab.texts(css(".groups .days")) == ["9 days", "9 days", "16 days", "25 days"]
}

test "a ribbon has its feed's color, and a feed's bar is solid as far as it's eaten" {
  tab = open_tab("/")
  expect tab.texts(css(".feeds .feed-3 b")) == ["Goat pellets"]
  expect tab.name_of(css(".flows path.feed-3")) == "Goat pellets to Goats: 600 lb"
  style = tab.attribute(css(".feeds .feed-2 .bar > div"), "style") else ""
  expect style.replace(" ", "").starts_with("height:96%")  // 1,440 of 1,500
}
