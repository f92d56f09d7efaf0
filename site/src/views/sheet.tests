import test_tabs { BrowserTab, css, open_tab }

with test_tabs

fn rows(tab: BrowserTab) -> List<Text> {
  tab.texts(css(".sheet tbody td"))
    .filter(cell => not cell.is_empty())
    .chunks(6)
    .map(cells => cells.join(" | "))
}

test "the sheet divides each flow by its group's days and head count" {
  tab = open_tab("/")
  expect rows(tab) == [
    "Horses | Grass hay | 17.54 lb | 666.67 lb | 13.33 bales | 9 days",
    "Horses | Alfalfa | 2.46 lb | 93.33 lb | 1.56 bales | 9 days",
    "Senior horses | Senior feed | 15 lb | 90 lb | 1.8 bags | 16 days",
    "Goats | Alfalfa | 2.52 lb | 113.33 lb | 1.89 bales | 9 days",
    "Goats | Goat pellets | 1.48 lb | 66.67 lb | 1.33 bags | 9 days",
    "Cattle | Cow hay | 28 lb | 504 lb | 0.56 round bales | 25 days",
  ]
}

test "with no feed, the sheet says so" {
  tab = open_tab("/")
  tab.click("Feed (5)")
  for feed in ["Grass hay", "Alfalfa", "Senior feed", "Goat pellets", "Cow hay"] {
    tab.click("Remove {feed}")
  }

  expect tab.is_visible("No group can be given a full day's feed yet.")
  expect tab.texts(css(".headline h2")) == ["0 days of feed"]
}
