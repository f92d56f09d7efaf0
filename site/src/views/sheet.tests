import test_tabs { css, open_tab }
import ../helpers { sheet_lines }

with test_tabs

test "the sheet divides each flow by its group's days and head count" {
  tab = open_tab("/")
  expect sheet_lines(tab) == [
    "Horses | Grass hay | 17.54 lb | 666.67 lb | 13.33 bales | 9 days",
    "Horses | Alfalfa | 2.46 lb | 93.33 lb | 1.56 bales | 9 days",
    "Senior horses | Senior feed | 15 lb | 90 lb | 1.8 bags | 16 days",
    "Goats | Alfalfa | 2.52 lb | 113.33 lb | 1.89 bales | 9 days",
    "Goats | Goat pellets | 1.48 lb | 66.67 lb | 1.33 bags | 9 days",
    "Cattle | Cow hay | 28 lb | 504 lb | 0.56 round bales | 25 days",
  ]
}

test "with no feed, the sheet says so" {
  tab = open_tab("/")
  tab.click("Feed (5)")
  for feed in ["Grass hay", "Alfalfa", "Senior feed", "Goat pellets", "Cow hay"] {
    tab.click("Remove {feed}")
  }

  expect tab.is_visible("No group can be given a full day's feed yet.")
  expect tab.texts(css(".headline h2")) == ["0 days of feed"]
}

test "an amount that rounds to nothing isn't shown as nothing" {
  tab = open_tab("/")
  tab.click("Feed (5)")
  tab.click("Senior horses may eat Cow hay")
  tab.click("Cattle may eat Cow hay")
  tab.type("Senior feed on hand", "1")
  tab.type("Weight of Senior feed", "899.99")
  tab.type("Cow hay on hand", "0.01")
  tab.type("Weight of Cow hay", "1")
  expect sheet_lines(tab).filter(row => row.starts_with("Senior horses")) == [
    "Senior horses | Senior feed | 15 lb | 90 lb | 0.1 bags | 10 days",
    "Senior horses | Cow hay | under 0.01 lb | under 0.01 lb | under 0.01 round bales | 10 days",
  ]
}

test "a group with a part ration or no rows is named, with the reason" {
  tab = open_tab("/")
  expect tab.texts(css(".sheet .alert")).is_empty()
  tab.type("Head count of Horses", "430")  // They need 8,600 a day, and may eat 8,100.
  tab.type("Daily need of Cattle", "")
  expect tab.texts(css(".sheet .alert")) == [
    "Not enough for one whole day: Horses (94%). That's how much of a day's need they get, for Mon, Mar 1 only. A group at 0% has no rows.",
    "Not counted yet: Cattle. They have no rows, and no feed is kept for them.",
  ]
}
