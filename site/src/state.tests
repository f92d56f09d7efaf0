import test_tabs { css, open_tab, wait }
import ./helpers { days }

with test_tabs

test "what's entered is still there after a reload" {
  tab = open_tab("/")
  tab.type("Head count of Horses", "60")
  tab.type("Name of Horses", "Barn A")
  tab.reload()
  expect (tab.value("Head count of Barn A"), days(tab)) == ("60", "6")
}

test "Undo takes back a whole number at a time, and a removed feed with its ticks" {
  tab = open_tab("/")
  expect tab.is_disabled("Undo")
  tab.type("Head count of Horses", "126")  // 8,100 ÷ 2,520
  tab.click("Feed (5)")
  tab.click("Remove Grass hay")
  expect days(tab) == "0"
  tab.click("Undo")
  expect days(tab) == "3" and tab.is_checked("Cattle may eat Grass hay")
  tab.click("Animals (195)")
  tab.click("Undo")
  expect (tab.value("Head count of Horses"), days(tab)) == ("38", "9")
  expect tab.is_disabled("Undo")
  tab.click("Redo")
  expect (tab.value("Head count of Horses"), days(tab)) == ("126", "3")
}

test "Undo replaces text that couldn't be read" {
  tab = open_tab("/")
  tab.type("Daily need of Goats", "lots")
  tab.click("Undo")
  expect tab.value("Daily need of Goats") == "4" and tab.count(css(".field-error")) == 0
}

test "two tabs keep each other's changes, and neither can undo the other's" {
  (first, second) = (open_tab("/"), open_tab("/"))
  first.type("Head count of Horses", "60")
  second.type("Head count of Goats", "200")
  wait(1s)
  for tab in [first, second] {
    expect (tab.value("Head count of Horses"), tab.value("Head count of Goats")) == ("60", "200")
    expect days(tab) == "4"  // 8,700 ÷ 2,000
  }

  expect first.is_disabled("Undo")
  second.click("Undo")
  expect (second.value("Head count of Horses"), second.value("Head count of Goats")) == ("60", "45")
}

test "the page goes on working when the browser won't save" {
  tab = open_tab("/")
  tab.set_storage_full(true)
  tab.type("Head count of Horses", "60")
  tab.type("Head count of Goats", "200")
  expect days(tab) == "4"
}

test "Undo takes back a whole date at a time" {
  tab = open_tab("/")

  // A browser sends the 2nd on the way to the 25th.
  for date in ["2027-02-02", "2027-02-25"] {
    tab.type("Stock counted", date)
    tab.press("enter")
  }

  tab.click("Undo")
  expect tab.value("Stock counted") == "2027-03-01"
}

test "in every field, typing on is one step for Undo, and the next field is another" {
  tab = open_tab("/")
  (side, field, first, second) = each(
    ("Animals (107)", css("[aria-label^='Name of Goats']"), "Goats A", "Goats B"),
    ("Animals (107)", "Head count of Goats", "1", "12"),
    ("Animals (107)", "Daily need of Goats", "1", "12"),
    ("Feed (5)", css("[aria-label^='Name of Alfalfa']"), "Alfalfa A", "Alfalfa B"),
    ("Feed (5)", "Alfalfa on hand", "1", "12"),
    ("Feed (5)", "Weight of Alfalfa", "1", "12"),
    ("Feed (5)", "Stock counted", "2027-02-02", "2027-02-25"),
    ("Feed (5)", "Feed everyone through", "2027-04-02", "2027-04-25"),
  )
  tab.type("Daily need of Horses", "21")
  tab.click(side)
  before = tab.stored(:unsent, "shelter")
  for text in [first, second] {
    tab.type(field, text)
    tab.press("enter")
  }

  expect tab.stored(:unsent, "shelter") != before
  tab.click("Undo")
  expect tab.stored(:unsent, "shelter") == before
}
