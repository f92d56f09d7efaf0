import test_tabs { BrowserTab, css, open_tab }
import ../helpers { counted_on_january_9, days, hay, horses, january_9_clock, open_on }
import ../shelter/shelter { Feed, Number }

with test_tabs

fn width(tab: BrowserTab, selector: Str) -> Text {
  (tab.attribute(css(selector), "style") else "").replace("width:", "").replace(";", "").trim()
}

test "each group has its days, its first short date, and a bar to scale" {
  tab = open_tab("/")
  tab.type("Feed everyone through", "2027-03-16")  // The chart then spans 20 days.
  tab.press("enter")
  expect tab.texts(css(".runway b")) == ["Horses", "Goats", "Senior horses", "Cattle"]
  expect tab.texts(css(".runway p")) == [
    "9 days, short from Wed, Mar 10",
    "9 days, short from Wed, Mar 10",
    "16 days, short from Wed, Mar 17",
    "25 days, short from Fri, Mar 26",
  ]
  expect [1, 2, 3, 4].map(row => width(tab, ".runway li:nth-child({row}) .fed"))
    == ["45%", "45%", "80%", "100%"]
  expect width(tab, ".runway li:first-child .goal") == "80%"
  expect tab.texts(css(".goal span")) == ["Target: 16 days"]
  expect tab.texts(css(".runway .short b")) == ["Horses", "Goats"]
  expect tab.texts(css(".runway .enough b")) == ["Senior horses", "Cattle"]
}

test "the dates run from the day of the count" {
  tab = open_tab("/")
  tab.type("Stock counted", "2027-02-25")
  tab.press("enter")
  expect tab.is_visible("Everyone is fully fed through Fri, Mar 5.")
  expect tab.texts(css(".goal span")) == ["Target: 25 days"]
}

test "a date has its year once it's over 300 days after the count" with Clock = january_9_clock() {
  (bales, through, short_from) = each<(Number, Text, Text)>(
    (301, "Fri, Nov 5", "Nov 6, 2027"),
    (302, "Nov 6, 2027", "Nov 7, 2027"),
  )
  feed = Feed { ..hay(bales), unit_weight: 10 }
  tab = open_on(counted_on_january_9([horses(head: 1, daily_need: 10)], [feed]))
  expect tab.is_visible("Everyone is fully fed through {through}.")
  expect tab.texts(css(".runway p")) == ["{days(tab)} days, short from {short_from}"]
}

test "a target that's too early or too late is explained, and the bars stay" {
  tab = open_tab("/")
  (date, problem) = each(
    ("2027-02-28", "That date is before the stock was counted. Choose a later one."),
    ("9999-12-31", "A request can cover 366 days at most. Choose an earlier date."),
  )
  tab.type("Feed everyone through", date)
  tab.press("enter")
  expect tab.is_visible(problem)
  expect (tab.count(css(".fed")), tab.count(css(".goal"))) == (4, 0)
}
