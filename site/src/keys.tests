// Where Tab goes, and what the arrow keys do there.
import test_tabs { BrowserTab, css, open_tab, role }
import ./editor { click_map, saved_layout, selected_pages }
import ./land/first_draft { first_draft }

with test_tabs

const focused_frame = css(".frame:focus")

// Presses `key` until `target` has the focus, and returns the frames that had it on the way.
fn tab_to(tab: BrowserTab, target: Str, key: Str = "tab", keeping: Str? = none) -> List<Text> {
  var frames = List<Text>()
  for _ in 0..30 {
    tab.press(key)
    if keeping is some(pages) { expect tab.texts(css(".selection h2")) == [pages] }
    if tab.count(focused_frame) > 0 { frames.push(tab.name_of(focused_frame)) }
    if tab.count(target) > 0 and tab.is_focused(target) { return frames }
  }

  panic("the focus never came to {target}")
}

test "tabbing to Remove removes the spread that was clicked" {
  tab = open_tab("/")
  click_map(tab, (3300, 4000))
  expect tab_to(tab, "Remove", keeping: "Pages 2–3") == []
  tab.press("enter")
  expect saved_layout(tab).spreads == first_draft().spreads[1..]

  tab.click("Undo")
  click_map(tab, (11_000, 12_500))
  expect tab_to(tab, "Remove", keeping: "Pages 10–11") == []
  expect tab_to(tab, focused_frame, key: "shift+tab", keeping: "Pages 10–11")
    == ["Pages 10–11, sideways"]
  tab.press("n")
  expect selected_pages(tab) == "Pages 12–13, sideways"

  tab.reload()
  tab.focus("More")
  expect tab_to(tab, "Scale") == ["Pages 2–3, sideways"]
  expect selected_pages(tab) == "Pages 2–3, sideways"
}
