import test_tabs { css, open_tab }

with test_tabs

test "the example's answer, and its reason, agree with a sum done by hand" {
  tab = open_tab("/")

  // The horses and goats need 38 × 20 + 45 × 4, and may eat 120 × 50 + 35 × 60 + 12 × 50.
  expect tab.texts(css(".headline h2")) == ["9 days of feed"]
  expect tab.texts(css(".headline p")) == [
    "Everyone is fully fed through Tue, Mar 9.",
    "First to run short: Horses and Goats",
    "They need 940 lb a day, and all that they may eat (Grass hay, Alfalfa, and Goat pellets) comes to 8,700 lb. That's 700 lb short of 10 days.",
  ]
}
