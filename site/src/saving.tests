// How the layout is saved and read back, and what happens when another tab changes it.
import json
import test_tabs { TabStorageArea, open_blank_tab, open_tab }
import ./editor {
  center_of, click_map, figures, frames, open_with, rectangle, selected_pages, start_drag,
}
import ./rules/layout { Layout }
import ./rules/samples { laid }
import ./rules/spread { Orientation }

with test_tabs

// A test can't kill the browser, so this looks at where the layout is kept.
test "the layout is saved in the area that outlasts a crash" {
  tab = open_tab("/")
  tab.click("Add a spread")
  saved = tab.stored(:unsent, "layout") else ""
  expect json.try_decode<Layout>(saved)?.spreads.size == 11
}

test "a layout that's only in local storage is opened, and changes to it are kept" {
  tab = open_blank_tab()
  tab.store(:local, "layout", json.encode(laid([(5000, 7000, :upright)])))
  tab.visit("/")
  expect center_of(tab, 1) == (5000, 7000)
  for key in ["n", "right", "right"] { tab.press(key) }

  tab.reload()
  expect center_of(tab, 1) == (5040, 7000) and tab.browser_messages().is_empty()
}

test "a save that can't be read gives way to the first draft" {
  tab = open_tab("/")
  tab.store(each(TabStorageArea.unsent, TabStorageArea.local), "layout", `{"spreads": 7}`)
  tab.reload()
  expect figures(tab)[5] == "Pages 20 of 22"
}

test "the planner still works when the browser won't save" {
  tab = open_tab("/")
  tab.set_storage_full(true)
  for key in ["n", "right", "right", "t", "down", "ctrl+z"] { tab.press(key) }

  expect center_of(tab, 1) == (3350, 5250)
}

test "a spread can be added to a save whose id is the largest there is" {
  tab = open_tab("/")
  saved = json.encode(laid([(5000, 7000, :upright)]))
  tab.store(:unsent, "layout", saved.replace(`"id":1`, `"id":9223372036854775807`))
  tab.reload()
  expect tab.count(frames) == 1
  tab.click("Add a spread")
  expect tab.count(frames) == 2
  tab.reload()
  expect tab.count(frames) == 2
}

test "a change in another tab ends this one's drag, and can't be undone from here" {
  first = open_with([(5000, 7000, :upright)])
  second = open_tab("/")
  first.press_in(frames, "t")
  start_drag(first, (5000, 7000), (9000, 9000))
  second.click("Add a spread")
  first.pointer_up()
  expect first.count(frames) == 2 and first.is_disabled("Undo")
  expect rectangle(second, "#spread-1 .outline") == [3520, 4900, 2960, 4200]
}

test "nothing erases another tab's save that this one hasn't heard of yet" {
  tab = open_with([(5000, 7000, :upright)])
  for key in ["n", "t", "right", "ctrl+z"] { tab.press(key) }

  theirs = laid([(5000, 7000, :upright), (12_000, 7000, :upright)])
  tab.store(:unsent, "layout", json.encode(theirs), is_heard: false)
  tab.press(each("t", "ctrl+z", "ctrl+shift+z"))
  tab.reload()
  expect center_of(tab, 2) == (12_000, 7000)
}

test "an arrow key doesn't take back a move that this tab hasn't heard of yet" {
  tab = open_with([(5000, 7000, :upright)])
  tab.press("n")
  tab.store(:unsent, "layout", json.encode(laid([(12_000, 9000, :upright)])), is_heard: false)
  tab.press("right")
  expect center_of(tab, 1) == (12_000, 9000)
}

test "whatever is done to a spread, it's dropped if another tab has changed that spread unheard" {
  set_time_limit(120s)
  tab = open_with([(5000, 7000, :upright)])
  tab.press("n")

  // It has been moved, or turned, or its id has gone to another spread.
  theirs = laid([
    each(
      (5000, 7400, Orientation.upright),
      (5000, 7000, Orientation.sideways),
      (20_000, 9000, Orientation.sideways),
    ),
  ])

  tab.store(:unsent, "layout", json.encode(theirs), is_heard: false)
  match each("click", "drag", "right", "t", "enter", "delete") {
    "click" => click_map(tab, (5500, 7200))
    "drag" => {
      start_drag(tab, (5500, 7200), (9000, 9000))
      tab.pointer_up()
    }
    key => tab.press(key)
  }

  expect tab.stored(:unsent, "layout") == json.encode(theirs)
  expect center_of(tab, 1) == (theirs.spreads[0].center.x, theirs.spreads[0].center.y)
}

test "filling the gaps counts only its own spreads, after another tab's unheard change" {
  tab = open_tab("/")
  tab.store(:unsent, "layout", json.encode(laid([(5000, 7000, :upright)])), is_heard: false)
  tab.click("Fill the gaps")
  expect tab.is_visible("Added {tab.count(frames) - 1} spreads, and moved none.")
}

test "a spread that another tab removes doesn't pass its selection on to a new one" {
  tab = open_with([(5000, 7000, :upright)])
  tab.press("n")
  tab.store(:unsent, "layout", json.encode(laid([])), is_heard: each(true, false))
  tab.click("Fill the gaps")
  expect selected_pages(tab) is none
}
