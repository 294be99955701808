import json
import test_tabs { TabStorageArea, css, open_blank_tab, open_tab }
import ./editor { center_of, figures }
import ./rules/samples { laid }
import ./rules/layout { Layout }

with test_tabs

test "the first draft has a junction and a village to rescue from the binding" {
  tab = open_tab("/")
  expect tab.texts(css("#tracing .lost")) == ["Wreckers’ Stile", "Saltcote"]
  expect tab.count(css(".faults li"), showing: "in the binding") == 2
}

test "the first draft's distances, places and pages" {
  expect figures(open_tab("/")) == [
    "Covered 50.49 km",
    "Missing 4.06 km",
    "Whole trail 54.55 km",
    "Places 14 of 16",
    "Spreads 10",
    "Pages 20 of 22",
  ]
}

test "both views fit a phone" {
  tab = open_tab("/")
  tab.resize(each(360, 800), 800)
  tab.press("n")
  expect not tab.overflows_horizontally(css("html"))
  tab.click("Proofs")
  expect not tab.overflows_horizontally(css("html"))
}

test "a save that can't be read gives way to the first draft" {
  tab = open_tab("/")
  tab.store(each(TabStorageArea.unsent, TabStorageArea.local), "layout", `{"spreads": 7}`)
  tab.reload()
  expect figures(tab)[5] == "Pages 20 of 22"
}

test "the planner still works when the browser won't save" {
  tab = open_tab("/")
  tab.set_storage_full(true)
  for key in ["n", "right", "right", "t", "down", "ctrl+z"] { tab.press(key) }

  expect center_of(tab, 1) == (3350, 5250)
}

test "nothing that's done at random breaks the page" {
  set_time_limit(120s)
  open_tab("/").run_random_steps(40)
}

// A test can't kill the browser, so this looks at where the layout is kept.
test "the layout is saved in the area that outlasts a crash" {
  tab = open_tab("/")
  tab.click("Add a spread")
  saved = tab.stored(:unsent, "layout") else ""
  expect json.try_decode<Layout>(saved)?.spreads.size == 11
}

test "a layout that an earlier version saved is opened, and changes to it are kept" {
  tab = open_blank_tab()
  tab.store(:local, "layout", json.encode(laid([(5000, 7000, :upright)])))
  tab.visit("/")
  expect center_of(tab, 1) == (5000, 7000)
  for key in ["n", "right", "right"] { tab.press(key) }

  tab.reload()
  expect center_of(tab, 1) == (5040, 7000) and tab.browser_messages().is_empty()
}
