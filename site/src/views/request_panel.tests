import test_tabs { css, open_tab }
import ../helpers { copied_request, orders }

with test_tabs

test "the example's request agrees with a sum done by hand" {
  tab = open_tab("/")

  // Over 21 days the horses and goats lack 21 × 940 − 8,700, and the seniors 21 × 90 − 1,500.
  expect tab.is_visible("Feeding everyone through Sun, Mar 21 takes 11,430 lb more.")

  // The 240 lb that's spare after nine days is counted toward the horses' tenth.
  expect tab.texts(css(".lacks li > span"))
    == ["Horses: 8,880 lb short", "Senior horses: 390 lb short", "Goats: 2,160 lb short"]
  expect tab.texts(css(".lines li > *")) == [
    "178 bales of Grass hay",
    "8,900 lb at 50 lb each, for Horses",
    "Needed first thing Wed, Mar 10",
    "36 bales of Alfalfa",
    "2,160 lb at 60 lb each, for Goats",
    "Needed first thing Wed, Mar 10",
    "8 bags of Senior feed",
    "400 lb at 50 lb each, for Senior horses",
    "Needed first thing Wed, Mar 17",
  ]
}

test "groups that ask for the same feed share a line, and entering it reaches the target" {
  tab = open_tab("/")
  expect tab.texts(css(".lacks li:last-child option")) == ["Grass hay", "Alfalfa", "Goat pellets"]
  tab.type("Feed to ask for Goats", "Grass hay")
  expect orders(tab) == ["221 bales of Grass hay", "8 bags of Senior feed"]  // 11,040 ÷ 50
  tab.click("Feed (5)")
  tab.type("Senior feed on hand", "38")
  tab.type("Grass hay on hand", "340")
  expect orders(tab) == ["1 bale of Grass hay"]
  tab.type("Grass hay on hand", "341")
  expect tab.texts(css(".headline h2")) == ["21 days of feed"]
  expect tab.is_visible("Nothing. What's on hand feeds everyone through Sun, Mar 21.")
}

test "a feed that's no longer suitable isn't asked for, even if it was chosen" {
  tab = open_tab("/")
  tab.type("Feed to ask for Goats", "Goat pellets")
  expect orders(tab).has("44 bags of Goat pellets")
  tab.click("Goats may eat Goat pellets")
  expect not orders(tab).any(order => order.contains("Goat pellets"))
}

test "the copied request has every line, and any group that no feed is ticked for" {
  tab = open_tab("/")
  tab.type("Feed to ask for Goats", "Grass hay")
  tab.click("Senior horses may eat Senior feed")
  expect tab.is_visible("Not covered. Tick a feed for them, and give it a weight.")
  expect copied_request(tab) == """
    Feed request, to last through Sun, Mar 21:
    - 1,890 lb of a feed that suits Senior horses, needed first thing Mon, Mar 1
    - 221 bales of Grass hay (11,050 lb at 50 lb each) for Horses and Goats, needed first thing Wed, Mar 10
    """
}

test "the copied request says whom it leaves out" {
  tab = open_tab("/")
  tab.type("Head count of Horses", "")
  expect copied_request(tab) == """
    Feed request, to last through Sun, Mar 21:
    - 8 bags of Senior feed (400 lb at 50 lb each) for Senior horses, needed first thing Wed, Mar 17
    Not counted yet, so this has nothing for them: Horses
    """
}

test "a line is due when the first of its groups runs short, and the most urgent is first" {
  tab = open_tab("/")
  tab.type("Feed everyone through", "2027-03-31")
  tab.type("Head count of Senior horses", "50")  // 1,500 ÷ 750
  tab.type("Feed to ask for Cattle", "Grass hay")

  // The horses lack 31 × 760 − 7,080, and the cattle 31 × 504 − 12,600.
  expect orders(tab) == ["435 bags of Senior feed", "391 bales of Grass hay", "66 bales of Alfalfa"]
  expect tab.texts(css(".due")) == [
    "Needed first thing Wed, Mar 3",
    "Needed first thing Wed, Mar 10",
    "Needed first thing Wed, Mar 10",
  ]
}

test "a request is in the feed's own kind of package" {
  tab = open_tab("/")
  tab.click("Feed (5)")
  tab.type("Senior feed comes in", "tubs")
  expect orders(tab).has("8 tubs of Senior feed")
}

test "a group with less than a day's feed is asked more of what it has" {
  tab = open_tab("/")
  tab.type("Head count of Horses", "110")  // They need 2,200 a day, and there's 2,100 of alfalfa.
  tab.click("Feed (5)")
  tab.type("Grass hay on hand", "0")
  expect orders(tab)[0] == "735 bales of Alfalfa"  // 21 × 2,200 − 2,100
}
