import test_tabs { css, open_tab }
import ./editor { figures }

with test_tabs

test "the first draft has a junction and a village to rescue from the binding" {
  tab = open_tab("/")
  expect tab.texts(css("#tracing .lost")) == ["Wreckers’ Stile", "Saltcote"]
  expect tab.count(css(".faults li"), showing: "in the binding") == 2
}

test "the first draft's distances, places and pages" {
  expect figures(open_tab("/")) == [
    "Covered 50.49 km",
    "Missing 4.06 km",
    "Whole trail 54.55 km",
    "Places 14 of 16",
    "Spreads 10",
    "Pages 20 of 22",
  ]
}

test "both views fit a phone" {
  tab = open_tab("/")
  tab.resize(each(360, 800), 800)
  tab.press("n")
  expect not tab.overflows_horizontally(css("html"))
  tab.click("Proofs")
  expect not tab.overflows_horizontally(css("html"))
}

test "nothing that's done at random breaks the page" {
  set_time_limit(120s)
  open_tab("/").run_random_steps(40)
}
