// What makes a step of Undo, and how many are kept.
import test_tabs { css, open_tab, wait }
import ./editor { center_of, open_saved, open_with, saved_layout, selected_pages }
import ./rules/ground { Point }
import ./rules/layout { Layout }
import ./rules/spread { Format }

with test_tabs

test "a run of nudges is one step to undo, and one after an undo is another" {
  tab = open_with([(5000, 7000, :upright)])
  for key in ["n", "t", "right", "right", "ctrl+z"] { tab.press(key) }

  expect center_of(tab, 1) == (5000, 7000) and selected_pages(tab) == "Pages 2–3, sideways"
  for key in ["ctrl+shift+z", "down", "ctrl+z"] { tab.press(key) }

  expect center_of(tab, 1) == (5040, 7000)
}

test "a nudge after a pause is another step to undo" {
  tab = open_tab("/")
  for key in ["n", "right", "right"] { tab.press(key) }

  wait(3s)
  for key in ["right", "ctrl+z"] { tab.press(key) }

  expect center_of(tab, 1) == (3350, 5250)
}

test "nudges to two spreads are two steps to undo, and a new change leaves nothing to redo" {
  tab = open_with([(5000, 7000, :upright), (12_000, 7000, :upright)])
  for key in ["n", "right", "n", "right", "ctrl+z"] { tab.press(key) }

  expect (center_of(tab, 1), center_of(tab, 2)) == ((5020, 7000), (12_000, 7000))
  expect tab.is_enabled("Redo")
  tab.press("t")
  expect tab.is_disabled("Redo")
}

test "a slide through several scales is one step to undo" {
  tab = open_with([])
  for scale in ["21", "22", "23"] { tab.type("Scale", scale) }

  tab.click("Undo")
  expect tab.value("Scale") == "20" and tab.is_disabled("Undo")
}

test "a change of scale after a pause is another step to undo" {
  tab = open_tab("/")
  tab.type("Scale", "20")
  wait(3s)
  for scale in ["21", "22"] { tab.type("Scale", scale) }

  for scale in ["20", "25"] {
    tab.click("Undo")
    expect tab.value("Scale") == scale
  }
}

// A run may last longer than a pause does, and a key that changes nothing doesn't keep it going.
test "two seconds without a change end a step of Undo, and nothing shorter does" {
  set_time_limit(120s)
  var start = Layout(Format { scale: 20, binding: :glued }, 24)
  start.add(Point(2100, 7000), :upright)

  // A wider scale leaves the frame hanging over, and then only a pin keeps a key from moving it.
  is_scaling = each(true, false)
  start.set_pinned(1, is_scaling)
  tab = open_saved(start)
  tab.press("n")

  var steps: List<Layout> = []
  for i in 0..4 {
    pause = if i == 0 { 2s } else { each(1900ms, 2s) }
    if pause >= 2s { steps.push(saved_layout(tab)) }

    // The spread is at the sheet's left edge already.
    wait(pause / 2)
    tab.press_in(css("#spread-1"), "left")
    wait(pause / 2)
    if is_scaling { tab.type("Scale", "{21 + i}") } else { tab.press("down") }
  }

  for layout in steps.reversed() {
    tab.click("Undo")
    expect saved_layout(tab) == layout
  }

  expect tab.is_disabled("Undo")
}

test "the last 1,000 changes can be undone, and no more" {
  set_time_limit(10m)
  tab = open_tab("/")
  tab.press("n")
  for _ in 0..1001 { tab.press("t") }

  expect selected_pages(tab) == "Pages 2–3, upright"
  for _ in 0..999 { tab.press("ctrl+z") }

  expect tab.is_enabled("Undo") and selected_pages(tab) == "Pages 2–3, sideways"
  tab.click("Undo")
  expect tab.is_disabled("Undo") and selected_pages(tab) == "Pages 2–3, upright"
}
