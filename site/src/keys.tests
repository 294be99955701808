// Where Tab goes, what the arrow keys do there, and when no key does anything.
import test_tabs { BrowserTab, becomes_true, css, open_tab, role, wait }
import ./editor {
  center_of, choose, click_map, frames, open_saved, open_with, saved_layout, selected_pages,
  start_drag, tracing,
}
import ./land/first_draft { first_draft }
import ./rules/ground { Point }

with test_tabs

const focused_frame = css(".frame:focus")

// Presses `key` until `target` has the focus, and returns the frames that had it on the way.
fn tab_to(tab: BrowserTab, target: Str, key: Str = "tab", keeping: Str? = none) -> List<Text> {
  var stops = List<Text>()
  for _ in 0..30 {
    tab.press(key)
    if keeping is some(pages) { expect tab.texts(css(".selection h2")) == [pages] }
    if tab.count(focused_frame) > 0 { stops.push(tab.name_of(focused_frame)) }
    if tab.count(target) > 0 and tab.is_focused(target) { return stops }
  }

  panic("the focus never came to {target}")
}

test "tabbing to Remove removes the spread that was clicked" {
  tab = open_tab("/")
  click_map(tab, (3300, 4000))
  expect tab_to(tab, "Remove", keeping: "Pages 2–3") == []
  tab.press("enter")
  expect saved_layout(tab).spreads == first_draft().spreads[1..]

  tab.click("Undo")
  click_map(tab, (11_000, 12_500))
  expect tab_to(tab, "Remove", keeping: "Pages 10–11") == []
  expect tab_to(tab, focused_frame, key: "shift+tab", keeping: "Pages 10–11")
    == ["Pages 10–11, sideways"]
  tab.press("n")
  expect selected_pages(tab) == "Pages 12–13, sideways"

  tab.reload()
  tab.focus("More")
  expect tab_to(tab, "Scale") == ["Pages 2–3, sideways"]
  expect selected_pages(tab) == "Pages 2–3, sideways"
}

test "tabbing to a spread brings it into view, and Enter turns it" {
  tab = open_with([(24_000, 17_000, :upright)])
  whole = tab.bounding_box(tracing)
  tab.press_in(css(".zoomable-frame"), "+")
  tab.press("+")
  tab.press("tab")
  tab.press("enter")
  wait(1s)
  expect selected_pages(tab) == "Pages 2–3, sideways"
  expect tab.bounding_box(css(".strip")).overlaps(whole)
  tab.click("Show all")
  wait(1s)
  expect tab.bounding_box(tracing) == whole
}

test "tabbing all round the page keeps the selection, and stops on one frame at most" {
  set_time_limit(120s)

  // They were added in another order than their pages have.
  tab = open_with([(20_000, 10_000, :upright), (5000, 7000, :upright), (12_000, 7000, :upright)])
  for _ in 0..each(0..=3) { tab.press("n") }

  (view, key) = (each("Map", "Proofs"), each("tab", "shift+tab"))
  tab.click(role(:tab, view))
  var selected = tab.texts(css(".selection h2")), stops = 0
  for _ in 0..60 {
    tab.press(key)
    if tab.count(focused_frame) > 0 {
      stops += 1
      if selected == [] { selected = ["Pages 2–3"] }
      expect [tab.name_of(focused_frame)] == selected.map(pages => "{pages}, upright")
    }

    expect tab.texts(css(".selection h2")) == selected
    if tab.is_focused(role(:tab, view)) { break }
  }

  expect tab.is_focused(role(:tab, view)) and stops == if view == "Map" { 1 } else { 0 }
}

test "after a click, the arrow keys move a spread by a millimeter of paper, or ten with Shift" {
  tab = open_with([(5000, 7000, :upright), (5000, 8000, :sideways)])
  click_map(tab, (5500, 7200))
  for key in ["right", "right", "left", "shift+down", "up"] { tab.press(key) }

  expect center_of(tab, 1) == (5020, 7180)
}

test "the arrow keys do nothing during a drag, and belong to its spread once it's called off" {
  tab = open_with([(5000, 7000, :upright), (20_000, 7000, :upright)])
  click_map(tab, (5000, 7000))
  start_drag(tab, (20_000, 7000), (20_000, 9000))
  for key in ["down", "escape"] { tab.press(key) }

  tab.pointer_up()
  tab.press("right")
  expect (center_of(tab, 1), center_of(tab, 2)) == ((5000, 7000), (20_020, 7000))
}

test "the arrow keys nudge after a click on Undo, Redo or Zoom in" {
  tab = open_tab("/")
  click_map(tab, (3300, 4000))
  for _ in 0..6 { tab.press("shift+left") }

  expect center_of(tab, 1) == (1850, 5250)
  for button in ["Undo", "Redo"] { tab.click(button) }

  tab.press("up")
  expect center_of(tab, 1) == (1850, 5225)
  tab.click("Zoom in")
  tab.press("up")
  expect center_of(tab, 1) == (1850, 5200)
}

fn centers(tab: BrowserTab) -> List<Point> { saved_layout(tab).spreads.map(it => it.center) }

test "the arrow keys nudge after Turn or Unpin, but not on the slider or under Proofs" {
  tab = open_tab("/")
  click_map(tab, (3300, 4000))
  for (button, x) in [("Turn", 3325), ("Pin", 3325), ("Unpin", 3350)] {
    tab.click(button)
    tab.press("right")
    expect center_of(tab, 1) == (x, 5250) and selected_pages(tab) == "Pages 2–3, upright"
  }

  before = centers(tab)
  tab.press_in("Scale", "right")
  expect tab.is_visible("Scale 1:26,000") and centers(tab) == before
  tab.click("Proofs")
  tab.press("down")
  expect centers(tab) == before
}

// Everything that can be clicked without losing the selection, and leaves Right with no other job.
const clickable: List<List<Text>> = [
  ["Add a spread"],
  ["Fill the gaps"],
  ["Fit the book"],
  ["Undo"],
  ["Undo", "Redo"],
  ["Turn"],
  ["Pin", "Unpin"],
  ["Zoom in"],
  ["Zoom in", "Zoom out"],
  ["Zoom in", "Show all"],
  ["More", "Legend and keys", "Close"],
  ["Proofs", "Find pages 6–7 on the map"],
  ["Proofs", css(".faults li:first-child button")],
  [css(".faults li:first-child button")],
  [css(".turn-handle")],
  [css(".run:first-child")],
  [css(".bar:nth-of-type(12)")],
  [css("h1")],
  ["Fill the gaps", css("[data-kind] button")],
]

test "whatever was last clicked, an arrow key moves the selected spread and no other" {
  set_time_limit(120s)
  tab = open_tab("/")
  for key in ["n", "down"] { tab.press(key) }

  // A click has to take the arrow keys back from a control that had them.
  tab.focus("Scale")
  for target in each(clickable) { tab.click(target) }

  wait(1s)
  var wanted = saved_layout(tab)
  id = tab.attribute(css(".frame.selected"), "id")?.cut('-').1?.to_int() else panic("no selection")
  center = wanted.find(id)?.center else panic("it isn't saved")
  wanted.move(id, center.shifted(9 * wanted.format.scale, 0))
  for key in ["shift+right", "left", "alt+down", "ctrl+up"] { tab.press(key) }

  expect saved_layout(tab) == wanted and wanted.find(id)?.center != center
}

test "with nothing selected the arrow keys move nothing, even if a frame has the focus" {
  tab = open_saved(first_draft())
  for key in ["n", "escape", "right"] { tab.press(key) }

  expect saved_layout(tab) == first_draft() and selected_pages(tab) is none
}

test "Enter turns the frame that has the focus, and on the ⋯ button only Left and Right nudge" {
  tab = open_saved(first_draft())
  for key in ["n", "escape", "right"] { tab.press(key) }

  expect saved_layout(tab) == first_draft() and selected_pages(tab) is none
  tab.press("enter")
  expect center_of(tab, 1) == (3300, 5250) and selected_pages(tab) == "Pages 2–3, upright"
  tab.press_in("More", "right")
  expect center_of(tab, 1) == (3325, 5250) and tab.count(role(:menu)) == 0
  tab.press("down")
  expect center_of(tab, 1) == (3325, 5250) and tab.count(role(:menu)) == 1
}

test "where the arrow keys have another job, they do only that" {
  set_time_limit(120s)
  tab = open_saved(first_draft())
  tab.press("n")
  tab.click("Zoom in")
  wait(1s)
  (before, view) = (centers(tab), tab.bounding_box(tracing))
  match each("Scale", "Binding", "Pages allowed", "tabs", "menu", "map", "proofs", "legend") {
    "tabs" => for (key, shown) in [("up", "Map"), ("right", "Proofs"), ("left", "Map")] {
      tab.press_in(css("[role=tab][aria-selected=true]"), key)
      expect tab.texts(css("[role=tab][aria-selected=true]")) == [shown]
    }
    "menu" => {
      tab.press_in("More", each("up", "down"))
      for key in ["down", "up", "left", "right"] { tab.press(key) }

      expect tab.count(role(:menu)) == 1
    }
    "map" => {
      tab.press_in(css(".zoomable-frame"), each("right", "shift+down"))
      wait(1s)
      expect tab.bounding_box(tracing) != view
    }
    "proofs" => {
      tab.click("Proofs")
      tab.press_in("Print", "down")
      expect becomes_true(5s, () => tab.bounding_box(role(:button, "Print")).y < 60.0)
    }
    "legend" => {
      choose(tab, "Legend and keys")
      if each(false, true) { tab.click(css("dialog li:first-child")) }
      for key in ["down", "right"] { tab.press(key) }
    }
    field => {
      was = tab.value(field)
      tab.press_in(field, "down")
      expect tab.value(field) != was
    }
  }

  expect centers(tab) == before
}

test "after a nudge, Enter and Space still press the button that has the focus" {
  tab = open_tab("/")
  tab.press("n")
  tab.focus("Pin")
  for key in ["right", each("enter", "space")] { tab.press(key) }

  expect center_of(tab, 1) == (3325, 5250) and tab.is_focused("Unpin")
  expect selected_pages(tab) == "Pages 2–3, sideways"
}

test "the keys do nothing behind the help" {
  tab = open_with([])
  choose(tab, "Legend and keys")
  tab.press("a")
  tab.click("Close")
  tab.press("a")
  expect tab.count(frames) == 1
}

test "Delete does nothing behind the menu, and Escape only closes it" {
  tab = open_tab("/")
  tab.press("n")
  tab.click("More")
  tab.press("delete")
  expect tab.count(frames) == 10
  tab.press("escape")
  expect tab.count(role(:menu)) == 0 and selected_pages(tab) == "Pages 2–3, sideways"
  tab.press("delete")
  expect tab.count(frames) == 9
}

test "no key changes the layout or the selection while the menu is open, wherever the focus is" {
  set_time_limit(120s)

  // This leaves something for every command to do.
  tab = open_with([(5000, 7000, :upright), (12_000, 7000, :upright)])
  for key in ["n", "t", "right", "ctrl+z"] { tab.press(key) }

  before = (tab.stored(:unsent, "layout"), selected_pages(tab))
  tab.click("More")
  tab.focus(each(role(:menu), role(:button, "More"), css("#spread-1")))
  shortcut_keys =
    commands.listed.map(it => it.keys.replace("mod", "ctrl")).filter(it => it != "escape")
  for key in shortcut_keys.filter(it => it != "") + ["backspace", "left", "shift+right"] {
    tab.press(key)
    expect (tab.stored(:unsent, "layout"), selected_pages(tab)) == before
    expect tab.count(role(:menu)) == 1
  }

  tab.press("escape")
  expect (tab.stored(:unsent, "layout"), selected_pages(tab)) == before
  expect tab.count(role(:menu)) == 0
}
