import test_tabs { css, open_tab, wait }

with test_tabs

test "the example's answer, and its reason, agree with a sum done by hand" {
  tab = open_tab("/")

  // The horses and goats need 38 × 20 + 45 × 4, and may eat 120 × 50 + 35 × 60 + 12 × 50.
  expect tab.texts(css(".headline h2")) == ["9 days of feed"]
  expect tab.texts(css(".headline p")) == [
    "Everyone is fully fed through Tue, Mar 9.",
    "First to run short: Horses and Goats",
    "They need 940 lb a day, and all that they may eat (Grass hay, Alfalfa, and Goat pellets) comes to 8,700 lb. That's 700 lb short of 10 days.",
  ]
}

test "the answer points to the request only while the target is out of reach" {
  tab = open_tab("/")
  tab.type("Feed everyone through", "2027-03-10")
  tab.press("enter")
  expect tab.texts(css(".jump")) == ["See what to request to reach Wed, Mar 10"]
  tab.type("Feed everyone through", "2027-03-09")
  tab.press("enter")
  expect tab.count(css(".jump")) == 0
}

test "that link brings the request into view" {
  tab = open_tab("/")
  tab.resize(1280, 800)
  tab.click(css(".jump"))
  wait(2s)
  lines = tab.bounding_box(css(".lines"))
  expect lines.y > 0.0 and lines.y + lines.height < 800.0
}
