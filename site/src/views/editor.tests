import test_tabs { BrowserTab, css, open_tab, role }
import ../helpers { note_warnings }

with test_tabs

fn answer(tab: BrowserTab) -> List<Text> { tab.texts(css(".headline h2, .headline .first")) }

test "each card adds up its own weight" {
  tab = open_tab("/")
  expect tab.texts(css(".total b")) == ["760 lb", "90 lb", "180 lb", "504 lb"]
  expect tab.texts(role(:tab)) == ["Animals (107)", "Feed (5)"]
  tab.click("Feed (5)")
  expect tab.texts(css(".total b")) == ["6,000 lb", "2,100 lb", "1,500 lb", "600 lb", "12,600 lb"]
}

test "the answer follows the numbers as they're typed" {
  tab = open_tab("/")
  tab.type("Head count of Horses", "60")  // 8,700 ÷ 1,380
  expect answer(tab) == ["6 days of feed", "First to run short: Horses and Goats"]
  tab.type("Daily need of Senior horses", "62.5")  // 1,500 ÷ 375
  expect answer(tab) == ["4 days of feed", "First to run short: Senior horses"]
  tab.click("Feed (5)")
  tab.type("Senior feed on hand", "7.5")
  expect answer(tab) == ["1 day of feed", "First to run short: Senior horses"]
  tab.type("Weight of Senior feed", "49.99")
  expect answer(tab) == ["0 days of feed", "First to run short: Senior horses"]
  expect tab.is_visible("There isn't enough to feed everyone on Mon, Mar 1.")
}

test "a feed can be ticked from either side" {
  tab = open_tab("/")
  tab.click("Goats may eat Cow hay")  // The horses are left with 8,100 ÷ 760.
  expect answer(tab) == ["10 days of feed", "First to run short: Horses"]
  tab.click("Feed (5)")
  expect tab.is_checked("Goats may eat Cow hay")
  tab.click("Horses may eat Alfalfa")  // 6,000 ÷ 760
  expect answer(tab) == ["7 days of feed", "First to run short: Horses"]
}

test "new animals may eat nothing until a feed is ticked" {
  tab = open_tab("/")
  tab.click("Add animals")
  tab.click("Sheep")
  expect tab.is_focused("Head count of Sheep")
  tab.type("Head count of Sheep", "10")
  expect answer(tab) == ["0 days of feed", "First to run short: Sheep"]
  expect tab.is_visible("They need 40 lb a day, and no feed is marked as suitable for them.")
  tab.click("Sheep may eat Cow hay")
  expect answer(tab) == ["9 days of feed", "First to run short: Horses and Goats"]
}

test "removing a row leaves the others with their own numbers" {
  tab = open_tab("/")
  tab.click("Remove Horses")
  expect tab.value("Head count of Senior horses") == "6"
  expect answer(tab) == ["16 days of feed", "First to run short: Senior horses"]
  tab.click("Feed (5)")
  tab.click("Remove Cow hay")  // The cattle are left with 6,000 ÷ 504.
  expect answer(tab) == ["11 days of feed", "First to run short: Cattle"]
}

test "a number that can't be read stays in its field, and no part of it is counted" {
  tab = open_tab("/")
  typed = each("200000", "38.5", "38 or so")
  tab.type("Head count of Horses", typed)
  tab.focus("Name of Goats")
  expect tab.value("Head count of Horses") == typed
  expect tab.is_visible("Enter a whole number up to 100,000.")
  expect tab.texts(css(".total b"))[0] == "0 lb"
}

test "a double click removes one row" {
  tab = open_tab("/")
  tab.double_click("Remove Horses")
  expect tab.texts(css(".total b")) == ["90 lb", "180 lb", "504 lb"]
}

test "taking a zero off a head count of a thousand leaves a hundred" {
  tab = open_tab("/")
  tab.type("Head count of Horses", "1000")
  tab.reload()
  shown = tab.value("Head count of Horses")
  tab.type("Head count of Horses", shown[..shown.size - 1])
  expect answer(tab) == ["3 days of feed", "First to run short: Horses and Goats"]  // 8,700 ÷ 2,180
}

test "a comma that can't be what it seems is refused" {
  tab = open_tab("/")
  (field, typed) = each(
    ("Head count of Horses", "1,00"),
    ("Daily need of Horses", "0,125"),
    ("Daily need of Horses", "1,000,00"),
  )
  tab.type(field, typed)
  expect note_warnings(tab) == ["Not counted yet: Horses."]
}
