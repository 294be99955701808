// Where Tab goes, and what the arrow keys do there.
import test_tabs { BrowserTab, css, open_tab, role }
import ./editor { center_of, click_map, open_with, saved_layout, selected_pages }
import ./land/first_draft { first_draft }
import ./rules/ground { Point }

with test_tabs

const focused_frame = css(".frame:focus")

// Presses `key` until `target` has the focus, and returns the frames that had it on the way.
fn tab_to(tab: BrowserTab, target: Str, key: Str = "tab", keeping: Str? = none) -> List<Text> {
  var frames = List<Text>()
  for _ in 0..30 {
    tab.press(key)
    if keeping is some(pages) { expect tab.texts(css(".selection h2")) == [pages] }
    if tab.count(focused_frame) > 0 { frames.push(tab.name_of(focused_frame)) }
    if tab.count(target) > 0 and tab.is_focused(target) { return frames }
  }

  panic("the focus never came to {target}")
}

test "tabbing to Remove removes the spread that was clicked" {
  tab = open_tab("/")
  click_map(tab, (3300, 4000))
  expect tab_to(tab, "Remove", keeping: "Pages 2–3") == []
  tab.press("enter")
  expect saved_layout(tab).spreads == first_draft().spreads[1..]

  tab.click("Undo")
  click_map(tab, (11_000, 12_500))
  expect tab_to(tab, "Remove", keeping: "Pages 10–11") == []
  expect tab_to(tab, focused_frame, key: "shift+tab", keeping: "Pages 10–11")
    == ["Pages 10–11, sideways"]
  tab.press("n")
  expect selected_pages(tab) == "Pages 12–13, sideways"

  tab.reload()
  tab.focus("More")
  expect tab_to(tab, "Scale") == ["Pages 2–3, sideways"]
  expect selected_pages(tab) == "Pages 2–3, sideways"
}

test "tabbing all round the page keeps the selection, and stops on one frame at most" {
  set_time_limit(120s)

  // They were added in another order than their pages have.
  tab = open_with([(20_000, 10_000, :upright), (5000, 7000, :upright), (12_000, 7000, :upright)])
  for _ in 0..each(0..=3) { tab.press("n") }

  (view, key) = (each("Map", "Proofs"), each("tab", "shift+tab"))
  tab.click(role(:tab, view))
  var selected = tab.texts(css(".selection h2")), stops = 0
  for _ in 0..60 {
    tab.press(key)
    if tab.count(focused_frame) > 0 {
      stops += 1
      if selected == [] { selected = ["Pages 2–3"] }
      expect [tab.name_of(focused_frame)] == selected.map(pages => "{pages}, upright")
    }

    expect tab.texts(css(".selection h2")) == selected
    if tab.is_focused(role(:tab, view)) { break }
  }

  expect tab.is_focused(role(:tab, view)) and stops == if view == "Map" { 1 } else { 0 }
}

test "the arrows still nudge after a click on Undo, Redo or Zoom in" {
  tab = open_tab("/")
  click_map(tab, (3300, 4000))
  for _ in 0..6 { tab.press("shift+left") }

  expect center_of(tab, 1) == (1850, 5250)
  for button in ["Undo", "Redo"] { tab.click(button) }

  tab.press("up")
  expect center_of(tab, 1) == (1850, 5225)
  tab.click("Zoom in")
  tab.press("up")
  expect center_of(tab, 1) == (1850, 5200)
}

fn centers(tab: BrowserTab) -> List<Point> { saved_layout(tab).spreads.map(it => it.center) }

test "the arrows still nudge after Turn or Unpin, but not on the slider or under Proofs" {
  tab = open_tab("/")
  click_map(tab, (3300, 4000))
  for (button, x) in [("Turn", 3325), ("Pin", 3325), ("Unpin", 3350)] {
    tab.click(button)
    tab.press("right")
    expect center_of(tab, 1) == (x, 5250) and selected_pages(tab) == "Pages 2–3, upright"
  }

  before = centers(tab)
  tab.press_in("Scale", "right")
  expect tab.is_visible("Scale 1:26,000") and centers(tab) == before
  tab.click("Proofs")
  tab.press("down")
  expect centers(tab) == before
}
