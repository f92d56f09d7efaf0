// Unless a test says otherwise, 20 horses need 400 lb a day, and there are 20 bales of hay at 50 lb
// for 14 days. That's 2 days, and a request for 92 bales.
import json
import test_tabs { BrowserTab, css, open_tab, wait }
import ../helpers {
  counted_today, days, deliver, fill_in_delivery, hay, horses, limited_horses, open_file, open_on,
  orders, sweet_feed,
}
import ../shelter/changes { Change, changed }
import ../shelter/shelter { Shelter }

with test_tabs

const nothing_added = "Nothing was added to Hay. Another tab removed that feed, or changed its name, its package or the unit."

fn with_hay(bales: Number = 20, unit_weight: Number = 50) -> Shelter {
  counted_today([horses(head: 20)], [Feed { ..hay(bales), unit_weight }], days: 14)
}

fn open_feeds(shelter: Shelter = with_hay()) -> BrowserTab {
  tab = open_on(shelter)
  tab.click("Feed ({shelter.feeds.size})")
  tab
}

fn card(tab: BrowserTab, feed: Str = "Hay") -> Text {
  "{tab.value("{feed} on hand")} of {tab.value("Weight of {feed}")}"
}

fn reason(tab: BrowserTab) -> Text { tab.texts(css("dialog .alert")).join("") }

test "a delivery at the feed's own weight is undone, redone and reloaded" {
  tab = open_feeds()
  expect days(tab) == "2" and orders(tab) == ["92 bales of Hay"]
  deliver(tab, "Hay", "12")
  expect card(tab) == "32 of 50" and days(tab) == "4" and orders(tab) == ["80 bales of Hay"]
  expect tab.count(css("dialog")) == 0
  tab.click("Undo")
  expect card(tab) == "20 of 50" and days(tab) == "2"
  tab.click("Redo")
  tab.reload()
  tab.click("Feed (1)")
  expect card(tab) == "32 of 50"
}

test "heavier bales change the count and the weight, in one step for Undo" {
  tab = open_feeds()
  deliver(tab, "Hay", "20", weight: "70")
  expect card(tab) == "40 of 60" and tab.is_visible("Hay now has 40 bales of 60 lb.")
  expect days(tab) == "6" and orders(tab) == ["54 bales of Hay"]
  expect tab.is_visible("Feeding everyone through Sun, Mar 14 takes 3,200 lb more.")
  expect tab.is_visible("3,240 lb at 60 lb each, for Horses")
  tab.click("Undo")
  expect card(tab) == "20 of 50" and tab.is_disabled("Undo")
}

test "the average is rounded down to a hundredth, and the date of the count stays" {
  fresh = with_hay()
  age = each(0, 1)
  counted_on = fresh.counted_on.plus_days(-age) else panic("a date")
  target = fresh.target.plus_days(-age) else panic("a date")
  tab = open_feeds(shelter: Shelter { ..fresh, counted_on, target })
  deliver(tab, "Hay", "10", weight: "64")
  expect card(tab) == "30 of 54.66" and tab.texts(css(".total b")) == ["1,639.8 lb"]
  expect days(tab) == "4" and orders(tab) == ["73 bales of Hay"]
  expect tab.value("Stock counted") == if age == 0 { "2027-03-01" } else { "2027-02-28" }
}

test "a weight in kg keeps its hundredths if it's the same, or there was none of the feed" {
  oats = Feed { id: 0, name: "Oats", package: :bag, count: 10, unit_weight: 22.68 }
  mash = Feed { ..oats, id: 1, name: "Mash", count: 0 }
  tab = open_feeds(shelter: Shelter { ..with_hay(), feeds: [oats, mash], unit: :kg })
  deliver(tab, "Oats", "2,5")
  expect tab.is_visible("Oats now has 12.5 bags of 22.68 kg.")
  deliver(tab, "Mash", "5", weight: "18.14")
  expect (card(tab, feed: "Oats"), card(tab, feed: "Mash")) == ("12.5 of 22.68", "5 of 18.14")
}

test "delivering the example's request reaches its target" {
  tab = open_tab("/")
  tab.click("Feed (5)")
  expect days(tab) == "9"
  for (feed, count, answer) in [
    ("Grass hay", "178", "16"),
    ("Alfalfa", "36", "16"),
    ("Senior feed", "8", "21"),
  ] {
    deliver(tab, feed, count)
    expect days(tab) == answer and not tab.screen().lower_ascii().contains("kept")
  }

  expect orders(tab).is_empty()
}

test "a limited feed is still ticked and limited after a delivery" {
  tab = open_feeds(shelter: counted_today([limited_horses()], [hay(20), sweet_feed(60)], days: 14))
  expect days(tab) == "3"
  deliver(tab, "Sweet feed", "20", weight: "40")
  expect (card(tab), card(tab, feed: "Sweet feed"), days(tab)) == ("20 of 50", "80 of 47.5", "3")
  expect tab.texts(css(".feeds small"))[1] == "3,800 lb, 3,500 lb kept"
  expect tab.has_text(
    css(".legend"),
    "limited feed set aside for the days after a group's other feed runs out",
  )
  tab.click("Animals (20)")
  expect tab.is_checked("Horses may eat Sweet feed")
  expect tab.is_checked("Sweet feed is limited for Horses")
}

test "a refusal gives its reason, and changes nothing" {
  bad = each("", "abc", "0")
  (count, weight, why) = each<(Text, Text, Text)>(
    (bad, "50", "Enter how many bales came, as a number above 0."),
    ("12", bad, "Enter what one bale weighs, as a number above 0."),
    ("99,981", "50", "That would make more than 100,000 bales."),
  )
  tab = open_feeds()
  before = tab.stored(:unsent, "shelter")
  deliver(tab, "Hay", count, weight: weight)
  expect reason(tab) == "Not added. {why}" and tab.count(css(".toast")) == 0
  tab.click("Cancel")
  expect card(tab) == "20 of 50" and tab.is_disabled("Undo")
  expect tab.stored(:unsent, "shelter") == before
}

test "a refusal on a first visit saves nothing, so the example's dates still follow the day" {
  tab = open_tab("/")
  tab.click("Feed (5)")
  deliver(tab, "Alfalfa", "0")
  expect reason(tab) != "" and tab.stored(:unsent, "shelter") is none
}

test "a refused delivery can be put right, and the count can reach 100,000" {
  tab = open_feeds()
  deliver(tab, "Hay", "99,981")
  tab.type("How many came", "99,980")
  expect reason(tab) == ""
  tab.click("Add to the stack")
  expect card(tab) == "100000 of 50" and tab.is_visible("Hay now has 100,000 bales of 50 lb.")
}

test "a feed whose own count or weight is blank or unreadable takes no delivery" {
  tab = open_feeds()
  tab.type(each("Hay on hand", "Weight of Hay"), each("", "abc"))
  before = card(tab)
  deliver(tab, "Hay", "12", weight: "50")
  expect reason(tab)
    == "Not added. This feed's card needs both a number on hand and a weight first."
  tab.press("escape")
  expect card(tab) == before
  tab.click("Undo")
  expect card(tab) == "20 of 50" and tab.is_disabled("Undo")
}

test "Cancel or Escape changes nothing, and the next question starts afresh" {
  tab = open_feeds()
  fill_in_delivery(tab, "Hay", "20", weight: "70")
  if each(true, false) { tab.click("Cancel") } else { tab.press("escape") }
  expect card(tab) == "20 of 50" and tab.is_disabled("Undo")
  expect tab.is_focused("Add a delivery of Hay")
  tab.click("Add a delivery of Hay")
  expect (tab.value("How many came"), tab.value("What one weighs")) == ("", "50")
}

test "each delivery is a step of its own, even between counts that are typed" {
  tab = open_feeds()
  tab.type("Hay on hand", "30")
  for _ in 0..2 { deliver(tab, "Hay", "5") }
  tab.type("Hay on hand", "7")
  for bales in [40, 35, 30, 20] {
    tab.click("Undo")
    expect card(tab) == "{bales} of 50"
  }
}

test "twenty single bales add up to another day" {
  set_time_limit(120s)
  tab = open_feeds(shelter: with_hay(bales: 300))
  for _ in 0..20 { deliver(tab, "Hay", "1", weight: "45") }
  expect card(tab) == "320 of 49.6" and days(tab) == "39"
}

test "one light bale doesn't cost a large stack a day" {
  tab = open_feeds(shelter: with_hay(bales: 600))
  expect days(tab) == "75"
  deliver(tab, "Hay", "1", weight: "40")
  expect card(tab) == "601 of 49.98" and days(tab) == "75"

  // Rounded down, 8,001 bales of 49.99 lb would last 999 days.
  tab.type("Hay on hand", "8000")
  tab.type("Weight of Hay", "50")
  deliver(tab, "Hay", "1", weight: "40")
  expect reason(tab)
    == "Not added. Rounding the average weight would take more off this stack than came. Add the delivery as a feed of its own."
  tab.click("Cancel")
  expect card(tab) == "8000 of 50" and days(tab) == "1,000"
}

test "two tabs that each take a delivery keep both" {
  first = open_feeds()
  second = open_tab("/")
  second.click("Feed (1)")
  fill_in_delivery(first, "Hay", "10")
  deliver(second, "Hay", "20", weight: "70")
  first.click("Add to the stack")
  expect first.is_visible("Hay now has 50 bales of 58 lb.")
  wait(1s)
  expect card(first) == card(second) == "50 of 58"
}

test "a delivery and its message go by what's saved, even if this tab hadn't heard of it" {
  tab = open_feeds()
  fill_in_delivery(tab, "Hay", "12")
  (bales, message) = each<(Number, Text)>(
    (30, "Hay now has 42 bales of 50 lb."),
    (99_990, "Not added. That would make more than 100,000 bales."),
  )
  tab.store(:unsent, "shelter", json.encode(with_hay(bales: bales)), is_heard: false)
  tab.click("Add to the stack")
  expect tab.is_visible(message)
}

test "the question closes for good when another tab removes its feed" {
  first = open_feeds()
  second = open_tab("/")
  second.click("Feed (1)")
  fill_in_delivery(first, "Hay", "10")
  for control in ["Remove Hay", "Undo"] {
    second.click(control)
    wait(1s)
    expect first.count(css("dialog")) == 0 and first.is_visible(nothing_added)
  }

  expect card(first) == "20 of 50"
}

test "a delivery of hay doesn't go on the feed of a file that another tab opens" {
  first = open_feeds(shelter: with_hay(unit_weight: 60))
  second = open_tab("/")
  fill_in_delivery(first, "Hay", "10")
  file = counted_today([], [Feed { ..sweet_feed(5), id: 0, unit_weight: 40 }])
  open_file(second, json.encode(file))
  second.click("Replace them")

  // They're in the other tab, so the message has to wait for them.
  wait(10m)
  expect first.count(css("dialog")) == 0 and first.is_visible(nothing_added)
  first.press("enter")
  expect card(first, feed: "Sweet feed") == "5 of 40" and first.count(css("dialog")) == 0

  // The message doesn't stay on beside a delivery that was added.
  deliver(first, "Sweet feed", "1")
  expect card(first, feed: "Sweet feed") == "6 of 40" and not first.is_visible(nothing_added)
}

test "a delivery goes on top of a count that another tab changes" {
  first = open_feeds(shelter: with_hay(unit_weight: 60))
  second = open_tab("/")
  second.click("Feed (1)")
  fill_in_delivery(first, "Hay", "10")
  second.type("Hay on hand", "25")
  wait(1s)
  first.press("enter")
  expect card(first) == "35 of 60" and not first.is_visible(nothing_added)
}

test "a delivery goes on its own feed or on none, whatever another tab does, heard or not" {
  set_time_limit(120s)
  before = counted_today([horses()], [hay(20), sweet_feed(5)])
  (change, card_after) = each<(Change, Text?)>(
    (:remove_feed(0), none),
    (:feed(0, :name("Straw")), none),
    (:feed(0, :package(:round_bale)), none),
    (:unit(:kg), none),
    (:feed(0, :count(30)), "40 of 50"),
    (:feed(0, :unit_weight(80)), "30 of 70"),
    (:feed(1, :name("Hay 2")), "30 of 50"),
    (:remove_feed(1), "30 of 50"),
    (:group(10, :tick(0, false)), "30 of 50"),
    (:counted_on(before.target), "30 of 50"),
  )
  tab = open_feeds(shelter: before)
  fill_in_delivery(tab, "Hay", "10")
  elsewhere = json.encode(changed(before, change, before.counted_on))
  tab.store(:unsent, "shelter", elsewhere, is_heard: each(true, false))
  tab.press("enter")
  expect tab.count(css("dialog")) == 0 and tab.count(css(".toast")) == 1
  expect tab.is_visible(nothing_added) == (card_after is none)
  if card_after is some(stack) {
    expect card(tab) == stack
  } else {
    expect tab.stored(:unsent, "shelter") == elsewhere

    // Enter doesn't start a delivery of whatever has taken the feed's place.
    tab.press("enter")
    expect tab.count(css("dialog")) == 0
  }
}

test "a delivery can be added on a phone, and by the keyboard alone" {
  set_time_limit(120s)
  tab = open_on(with_hay())
  tab.resize(360, 740)
  tab.press_in("Animals and feed", "enter")
  tab.press_in("Animals (20)", "right")
  tab.focus("Horses may eat Hay")
  for key in ["tab", "enter"] { tab.press(key) }
  box = tab.bounding_box(css("dialog"))
  expect box.x >= 0.0 and box.x + box.width <= 360.0
  expect not tab.overflows_horizontally(css("html, dialog"))
  for key in ["2", "0", "tab", "7", "0", "enter"] { tab.press(key) }
  expect card(tab) == "40 of 60" and tab.is_visible("Hay now has 40 bales of 60 lb.")
  expect tab.is_visible("Plan: 6 days") and tab.is_focused("Add a delivery of Hay")
}

test "a phone's card has room for an average weight" {
  set_time_limit(120s)
  tab = open_feeds()
  deliver(tab, "Hay", "10", weight: "64")
  tab.resize(360, 740)
  tab.click("Animals and feed")
  expect card(tab) == "30 of 54.66" and not tab.overflows_horizontally("Weight of Hay")
}

test "the question stays in sight when a tablet is turned, and a double click adds it once" {
  set_time_limit(120s)
  tab = open_feeds()
  tab.resize(1180, 820)
  fill_in_delivery(tab, "Hay", "12")
  tab.resize(820, 1180)
  tab.double_click("Add to the stack")
  expect tab.is_visible("Plan: 4 days") and tab.count(css(".toast")) == 1
}

test "the button isn't printed" {
  tab = open_feeds()
  expect tab.is_visible("Add a delivery of Hay")
  tab.set_printing(true)
  expect not tab.is_visible("Add a delivery of Hay")
}
