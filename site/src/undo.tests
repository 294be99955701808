// What makes a step of Undo, and how many are kept.
import test_tabs { open_tab }
import ./editor { selected_pages }

with test_tabs

test "the last 1,000 changes can be undone, and no more" {
  set_time_limit(10m)
  tab = open_tab("/")
  tab.press("n")
  for _ in 0..1001 { tab.press("t") }

  expect selected_pages(tab) == "Pages 2–3, upright"
  for _ in 0..999 { tab.press("ctrl+z") }

  expect tab.is_enabled("Undo") and selected_pages(tab) == "Pages 2–3, sideways"
  tab.click("Undo")
  expect tab.is_disabled("Undo") and selected_pages(tab) == "Pages 2–3, upright"
}
