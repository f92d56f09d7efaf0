// What the printed plan has in it. A page test can't see colors, so test/print_colors.mjs checks
// those.
import test_tabs { BrowserTab, css, open_tab }
import ../helpers { sheet_fits, sheet_lines }

with test_tabs

// A page of A4 or Letter is about this wide inside its margins.
fn print(tab: BrowserTab) {
  tab.resize(700, 1000)
  tab.set_printing(true)
}

// The answer, the warnings, the request and the sheet.
fn plan(tab: BrowserTab) -> List<Text> {
  tab.texts(
    css(
      ".headline :is(h2, p), .note p, .alert, .withheld, .request p, .lines li > *, .lacks li > span"
    )
  ) + sheet_lines(tab)
}

test "the printed example has its answer, its note, three request lines and six rows" {
  tab = open_tab("/")
  tab.set_dark_mode(each(false, true))
  print(tab)
  expect not tab.is_visible("Undo")
  expect tab.texts(css(".headline h2")) == ["9 days of feed"]
  expect tab.texts(css(".note p"))
    == ["This is an example fairground. Change any number to see what happens."]
  expect tab.texts(css(".lines strong"))
    == ["178 bales of Grass hay", "36 bales of Alfalfa", "8 bags of Senior feed"]
  expect sheet_lines(tab).size == 6
}

test "a plan with every kind of warning is printed as it's shown, from either pane of a phone" {
  set_time_limit(120s)
  tab = open_tab("/")
  tab.resize(1280, 800)
  tab.type("Head count of Horses", "430")
  tab.type("Daily need of Cattle", "0")
  tab.click("Senior horses may eat Senior feed")
  tab.type("Stock counted", "2027-02-27")
  tab.press("enter")
  tab.click("Feed (5)")
  tab.type("Cow hay on hand", "")
  shown = plan(tab)
  expect tab.texts(css(".note p, .alert, .withheld, .stranded")).size == 7

  tab.resize(360, 740)
  tab.click(each("Animals and feed", "Plan: 0 days"))
  print(tab)
  expect plan(tab) == shown
  expect not tab.overflows_horizontally(css("html"))
  expect sheet_fits(tab)
}
