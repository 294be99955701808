import test_tabs { css }
import ../editor { open_with, rectangle, selected_pages }

with test_tabs

test "the selected spread's proof follows it, and its buttons turn and remove it" {
  // Kittering is 94 m east of the center, and 575 m south.
  tab = open_with([(5000, 7000, :upright)])
  tab.press("n")
  expect tab.attribute(css(".proof > svg"), "viewBox") == "2900 5520 4200 2960"
  expect tab.texts(css(".contents")) == ["No village or junction"]
  tab.click("Turn")
  expect tab.attribute(css(".proof > svg"), "viewBox") == "3520 4900 2960 4200"
  expect rectangle(tab, ".swallowed") == [3520, 6880, 2960, 240]
  expect tab.texts(css(".contents")) == ["Kittering"]
  tab.click("Remove")
  expect tab.is_visible("The book is empty. Add a spread to begin.")
}

test "the proofs are in walking order, and each leads back to its frame" {
  tab = open_with([(5200, 6800, :upright), (5000, 4000, :upright)])
  tab.click("Proofs")
  expect tab.texts(css("figure .folio")) == ["2", "3", "4", "5"]
  expect tab.texts(css("figure .continuation")) == ["4", "2"]
  expect tab.texts(css("figure .contents")) == ["Port Ansel, Wreckers’ Stile", "Kittering"]
  tab.click("Find pages 4–5 on the map")
  expect selected_pages(tab) == "Pages 4–5, upright" and tab.is_focused(css("#spread-1"))
}

test "an empty book has no proofs" {
  tab = open_with([])
  tab.click("Proofs")
  expect tab.is_visible("There are no spreads to print yet.")
}

test "a proof prints at its true size, with none of the controls" {
  tab = open_with([(5000, 4000, :upright), (5000, 7000, :sideways)])
  tab.click("Proofs")
  expect tab.is_visible("To mend")
  tab.set_printing(true)
  expect not tab.is_visible("To mend")
  sizes = tab.bounding_boxes(css("figure .proof")).map(box => (in_mm(box.width), in_mm(box.height)))
  expect sizes == [(210.0, 148.0), (148.0, 210.0)]
}

fn in_mm(pixels: F64) -> F64 { (pixels * 25.4 / 96.0).round() }
