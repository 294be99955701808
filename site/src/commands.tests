import json
import test_tabs { css, open_tab, role, wait }
import ./editor {
  center_of, click_map, frames, is_near, tracing, open_with, rectangle, selected_pages, start_drag,
}
import ./rules/samples { laid }
import ./rules/spread { Orientation }

with test_tabs

const anything_red = css("#tracing :is(.gap, .lost, .over-gap)")

test "a new spread goes on the first thing that's lost, and takes the keyboard" {
  tab = open_with([])
  tab.click("Add a spread")
  expect tab.texts(css("#tracing .place:not(.lost)")).first() == "Port Ansel"
  (x, y) = center_of(tab, 1)
  tab.press("left")
  expect center_of(tab, 1) == (x - 20, y)
}

test "turning a spread turns its strip too, about the same center" {
  tab = open_with([(5000, 7000, :upright)])
  tab.press_in(frames, "t")
  expect rectangle(tab, ".frame .outline") == [3520, 4900, 2960, 4200]
  expect rectangle(tab, ".frame .strip") == [3520, 6880, 2960, 240]
}

test "removing a spread renumbers the rest, and a second press removes no more" {
  tab = open_with([(5000, 7000, :upright), (20_000, 10_000, :sideways)])
  key = each("delete", "backspace")
  tab.press_in("Pages 2–3, upright", key)
  tab.press(key)
  expect tab.name_of(frames) == "Pages 2–3, sideways"
}

test "N and P leaf through the spreads in walking order" {
  tab = open_with([(20_000, 10_000, :sideways), (5000, 7000, :upright), (12_000, 7000, :upright)])
  for (key, pages) in [
    ("p", "6–7, sideways"), ("n", "2–3, upright"), ("n", "4–5, upright"), ("p", "2–3, upright"),
  ] {
    tab.press(key)
    expect selected_pages(tab) == "Pages {pages}"
  }
}

test "filling the gaps leaves nothing red, moves nothing, and is one step to undo" {
  tab = open_with([(5000, 7000, :upright)])
  tab.click("Fill the gaps")
  expect tab.count(anything_red) == 0 and tab.is_disabled("Fill the gaps")
  expect tab.is_visible("Added {tab.count(frames) - 1} spreads, and moved none.")
  expect center_of(tab, 1) == (5000, 7000)
  tab.click("Undo")
  expect tab.count(frames) == 1 and tab.count(anything_red) > 0 and tab.is_disabled("Undo")
}

test "a run of nudges is one step to undo, and one after an undo is another" {
  tab = open_with([(5000, 7000, :upright)])
  for key in ["n", "t", "right", "right", "ctrl+z"] { tab.press(key) }

  expect center_of(tab, 1) == (5000, 7000) and selected_pages(tab) == "Pages 2–3, sideways"
  for key in ["ctrl+shift+z", "down", "ctrl+z"] { tab.press(key) }

  expect center_of(tab, 1) == (5040, 7000)
}

test "a nudge after a pause is another step to undo" {
  tab = open_tab("/")
  for key in ["n", "right", "right"] { tab.press(key) }

  wait(3s)
  for key in ["right", "ctrl+z"] { tab.press(key) }

  expect center_of(tab, 1) == (3350, 5250)
}

test "nudges to two spreads are two steps to undo, and a new change leaves nothing to redo" {
  tab = open_with([(5000, 7000, :upright), (12_000, 7000, :upright)])
  for key in ["n", "right", "n", "right", "ctrl+z"] { tab.press(key) }

  expect (center_of(tab, 1), center_of(tab, 2)) == ((5020, 7000), (12_000, 7000))
  expect tab.is_enabled("Redo")
  tab.press("t")
  expect tab.is_disabled("Redo")
}

test "a spread that's removed is no longer selected, even if it comes back" {
  tab = open_with([(5000, 7000, :upright)])
  for key in ["n", "delete", "ctrl+z"] { tab.press(key) }

  expect tab.count(frames) == 1 and selected_pages(tab) is none
}

test "Escape or Undo calls off a drag, and undoes nothing else" {
  tab = open_with([(5000, 7000, :upright)])
  tab.press_in(frames, "t")
  start_drag(tab, (5000, 7000), (9000, 9000))
  tab.press(each("escape", "ctrl+z"))
  tab.point_at(tracing, 12_000.0, 9000.0)
  tab.pointer_up()
  expect center_of(tab, 1) == (5000, 7000) and selected_pages(tab) == "Pages 2–3, sideways"
}

test "a spread can be turned or removed in the middle of a drag" {
  tab = open_with([(5000, 7000, :upright)])
  start_drag(tab, (5000, 7000), (9000, 10_000))
  tab.press("t")
  tab.pointer_up()
  expect is_near(center_of(tab, 1), (9000, 10_000)) and selected_pages(tab) == "Pages 2–3, sideways"
  start_drag(tab, (9000, 10_000), (12_000, 9000))
  tab.press("delete")
  tab.pointer_up()
  expect tab.count(frames) == 0
}

test "the map can be cleared, and the first draft brought back" {
  tab = open_tab("/")
  for (item, count) in [("Remove every spread", 0), ("Restore the first draft", 10)] {
    tab.click("More")
    tab.click(role(:menuitem, item))
    expect tab.count(frames) == count
  }
}

test "a change in another tab ends this one's drag, and can't be undone from here" {
  first = open_with([(5000, 7000, :upright)])
  second = open_tab("/")
  first.press_in(frames, "t")
  start_drag(first, (5000, 7000), (9000, 9000))
  second.click("Add a spread")
  first.pointer_up()
  expect first.count(frames) == 2 and first.is_disabled("Undo")
  expect rectangle(second, "#spread-1 .outline") == [3520, 4900, 2960, 4200]
}

test "nothing erases another tab's save that this one hasn't heard of yet" {
  tab = open_with([(5000, 7000, :upright)])
  for key in ["n", "t", "right", "ctrl+z"] { tab.press(key) }

  theirs = laid([(5000, 7000, :upright), (12_000, 7000, :upright)])
  tab.store(:unsent, "layout", json.encode(theirs), is_heard: false)
  tab.press(each("t", "ctrl+z", "ctrl+shift+z"))
  tab.reload()
  expect center_of(tab, 2) == (12_000, 7000)
}

test "an arrow key doesn't take back a move that this tab hasn't heard of yet" {
  tab = open_with([(5000, 7000, :upright)])
  tab.press("n")
  tab.store(:unsent, "layout", json.encode(laid([(12_000, 9000, :upright)])), is_heard: false)
  tab.press("right")
  expect center_of(tab, 1) == (12_000, 9000)
}

test "whatever is done to a spread, it's dropped if another tab has changed that spread unheard" {
  set_time_limit(120s)
  tab = open_with([(5000, 7000, :upright)])
  tab.press("n")

  // It has been moved, or turned, or its id has gone to another spread.
  theirs = laid([
    each(
      (5000, 7400, Orientation.upright),
      (5000, 7000, Orientation.sideways),
      (20_000, 9000, Orientation.sideways),
    ),
  ])

  tab.store(:unsent, "layout", json.encode(theirs), is_heard: false)
  match each("click", "drag", "right", "t", "enter", "delete") {
    "click" => click_map(tab, (5500, 7200))
    "drag" => {
      start_drag(tab, (5500, 7200), (9000, 9000))
      tab.pointer_up()
    }
    key => tab.press(key)
  }

  expect tab.stored(:unsent, "layout") == json.encode(theirs)
  expect center_of(tab, 1) == (theirs.spreads[0].center.x, theirs.spreads[0].center.y)
}

test "filling the gaps counts only its own spreads, after another tab's unheard change" {
  tab = open_tab("/")
  tab.store(:unsent, "layout", json.encode(laid([(5000, 7000, :upright)])), is_heard: false)
  tab.click("Fill the gaps")
  expect tab.is_visible("Added {tab.count(frames) - 1} spreads, and moved none.")
}

test "a spread that another tab removes doesn't pass its selection on to a new one" {
  tab = open_with([(5000, 7000, :upright)])
  tab.press("n")
  tab.store(:unsent, "layout", json.encode(laid([])), is_heard: each(true, false))
  tab.click("Fill the gaps")
  expect selected_pages(tab) is none
}

test "a spread can be added to a save whose id is the largest there is" {
  tab = open_tab("/")
  saved = json.encode(laid([(5000, 7000, :upright)]))
  tab.store(:unsent, "layout", saved.replace(`"id":1`, `"id":9223372036854775807`))
  tab.reload()
  expect tab.count(frames) == 1
  tab.click("Add a spread")
  expect tab.count(frames) == 2
  tab.reload()
  expect tab.count(frames) == 2
}
