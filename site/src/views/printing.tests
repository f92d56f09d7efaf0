// What the printed plan has in it. A page test can't see colors, so test/print_colors.mjs checks
// those.
import test_tabs { BrowserTab, css, open_tab }
import ../helpers {
  counted_today, hay, limited_horses, notes, open_on, orders, print, sheet_fits, sheet_lines,
  sweet_feed,
}
import ../shelter/shelter { Feed, Group, Number }

with test_tabs

// The answer, the warnings, the request and the sheet.
fn plan(tab: BrowserTab) -> List<Text> {
  tab.texts(
    css(
      ".headline :is(h2, p), .note p, .alert, .withheld, .request p, .lines li > *, .lacks li > span"
    )
  ) + sheet_lines(tab)
}

test "the printed example has its answer, its note, three request lines and six rows" {
  tab = open_tab("/")
  tab.set_dark_mode(each(false, true))
  print(tab)
  expect not tab.is_visible("Undo")
  expect tab.texts(css(".headline h2")) == ["9 days of feed"]
  expect notes(tab) == ["This is an example fairground. Change any number to see what happens."]
  expect orders(tab) == ["178 bales of Grass hay", "36 bales of Alfalfa", "8 bags of Senior feed"]
  expect sheet_lines(tab).size == 6
}

test "a row's days stay on one line beside a limit, and the sheet still fits" {
  set_time_limit(120s)
  (bales, lasts) = each<(Number, Text)>((66, "11 days"), (4, "75% of a day"))
  tab = open_on(counted_today([limited_horses()], [hay(bales), sweet_feed(60)]))
  print(tab)
  expect tab.texts(css(".sheet .lasts")) == [lasts, lasts] and sheet_fits(tab)
  one_line = tab.bounding_boxes(css(".sheet td b"))[0].height
  expect tab.bounding_boxes(css(".sheet .lasts")).all(box => box.height < 1.5 * one_line)
}

test "the most days and the largest amounts fit on one sheet" {
  set_time_limit(120s)
  most = Feed { ..hay(100_000), package: :round_bale, unit_weight: 100_000 }
  hen = Group { id: 11, name: "Hen", species: :poultry, head: 1, daily_need: 0.01, may_eat: [2] }
  herd = Group { ..limited_horses(daily_limit: 49_999.99), head: 99_999, daily_need: 99_999.99 }
  tab = open_on(counted_today([herd, hen], List.filled_by(3, id => Feed { ..most, id })))
  print(tab)
  expect tab.texts(css(".sheet .lasts")).last() == "1,000,000,000,000 days" and sheet_fits(tab)
}

test "a plan with every kind of warning is printed as it's shown, from either pane of a phone" {
  set_time_limit(120s)
  tab = open_tab("/")
  tab.resize(1280, 800)
  tab.type("Head count of Horses", "430")
  tab.type("Daily need of Cattle", "0")
  tab.click("Senior horses may eat Senior feed")
  tab.type("Stock counted", "2027-02-27")
  tab.press("enter")
  tab.click("Feed (5)")
  tab.type("Cow hay on hand", "")
  shown = plan(tab)
  expect tab.texts(css(".note p, .alert, .withheld, .stranded")).size == 9

  tab.resize(360, 740)
  tab.click(each("Animals and feed", "Plan: 0 days"))
  print(tab)
  expect plan(tab) == shown
  expect not tab.overflows_horizontally(css("html"))
  expect sheet_fits(tab)
}
