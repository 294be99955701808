import test_tabs { css, open_tab }
import ./editor {
  center_of, choose, frames, is_near, open_with, rectangle, selected_pages, start_drag, tracing,
}

with test_tabs

const anything_red = css("#tracing :is(.gap, .lost, .over-gap)")

test "a new spread goes on the first thing that's lost, and takes the keyboard" {
  tab = open_with([])
  tab.click("Add a spread")
  expect tab.texts(css("#tracing .place:not(.lost)")).first() == "Port Ansel"
  (x, y) = center_of(tab, 1)
  tab.press("left")
  expect center_of(tab, 1) == (x - 20, y)
}

test "turning a spread turns its strip too, about the same center" {
  tab = open_with([(5000, 7000, :upright)])
  tab.press_in(frames, "t")
  expect rectangle(tab, ".frame .outline") == [3520, 4900, 2960, 4200]
  expect rectangle(tab, ".frame .strip") == [3520, 6880, 2960, 240]
}

test "removing a spread renumbers the rest, and a second press removes no more" {
  tab = open_with([(5000, 7000, :upright), (20_000, 10_000, :sideways)])
  key = each("delete", "backspace")
  tab.press_in("Pages 2–3, upright", key)
  tab.press(key)
  expect tab.name_of(frames) == "Pages 2–3, sideways"
}

test "N and P go through the spreads in walking order" {
  tab = open_with([(20_000, 10_000, :sideways), (5000, 7000, :upright), (12_000, 7000, :upright)])
  for (key, pages) in [
    ("p", "6–7, sideways"), ("n", "2–3, upright"), ("n", "4–5, upright"), ("p", "2–3, upright"),
  ] {
    tab.press(key)
    expect selected_pages(tab) == "Pages {pages}"
  }
}

test "filling the gaps leaves nothing red, moves nothing, and is one step to undo" {
  tab = open_with([(5000, 7000, :upright)])
  tab.click("Fill the gaps")
  expect tab.count(anything_red) == 0 and tab.is_disabled("Fill the gaps")
  expect tab.is_visible("Added {tab.count(frames) - 1} spreads, and moved none.")
  expect center_of(tab, 1) == (5000, 7000)
  tab.click("Undo")
  expect tab.count(frames) == 1 and tab.count(anything_red) > 0 and tab.is_disabled("Undo")
}

test "a spread that's removed is no longer selected, even if it comes back" {
  tab = open_with([(5000, 7000, :upright)])
  for key in ["n", "delete", "ctrl+z"] { tab.press(key) }

  expect tab.count(frames) == 1 and selected_pages(tab) is none
}

test "Escape or Undo calls off a drag, and undoes nothing else" {
  tab = open_with([(5000, 7000, :upright)])
  tab.press_in(frames, "t")
  start_drag(tab, (5000, 7000), (9000, 9000))
  tab.press(each("escape", "ctrl+z"))
  tab.point_at(tracing, 12_000.0, 9000.0)
  tab.pointer_up()
  expect center_of(tab, 1) == (5000, 7000) and selected_pages(tab) == "Pages 2–3, sideways"
}

test "a spread can be turned or removed in the middle of a drag" {
  tab = open_with([(5000, 7000, :upright)])
  start_drag(tab, (5000, 7000), (9000, 10_000))
  tab.press("t")
  tab.pointer_up()
  expect is_near(center_of(tab, 1), (9000, 10_000)) and selected_pages(tab) == "Pages 2–3, sideways"
  start_drag(tab, (9000, 10_000), (12_000, 9000))
  tab.press("delete")
  tab.pointer_up()
  expect tab.count(frames) == 0
}

test "the map can be cleared, and the first draft brought back" {
  tab = open_tab("/")
  for (item, count) in [("Remove every spread", 0), ("Restore the first draft", 10)] {
    choose(tab, item)
    expect tab.count(frames) == count
  }
}
