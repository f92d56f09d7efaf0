import test_tabs { css, open_tab }

with test_tabs

test "a phone shows one pane at a time, and the answer is always in sight" {
  set_time_limit(120s)
  tab = open_tab("/")
  tab.resize(360, 740)
  expect not tab.is_visible("Head count of Horses")
  expect not tab.overflows_horizontally(css("html"))
  tab.click("Animals and feed")
  tab.type("Head count of Horses", "60")
  expect not tab.overflows_horizontally(css("html"))
  tab.click("Plan: 6 days")
  expect tab.texts(css(".headline h2")) == ["6 days of feed"]
}

test "random use breaks nothing" {
  set_time_limit(120s)
  tab = open_tab("/")
  tab.run_random_steps(150)
  expect tab.texts(css("h1")) == ["Days of Feed Left"]
}
