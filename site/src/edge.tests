// What the page does at the edge of the sheet.
import test_tabs { BrowserTab, css, open_tab, role, wait }
import ./editor {
  center_of, choose, click_map, figures, is_near, open_saved, open_with, saved_layout, select_pages,
  selected_pages, start_drag, tracing,
}
import ./land/first_draft { first_draft }
import ./rules/overhanging { glued_at_34 }
import ./rules/samples { saved }
import ./rules/spread { Format, Orientation, Spread }

with test_tabs

const first_warning = "Pages 2–3 hang 66 mm off the sheet"

fn to_mend(tab: BrowserTab) -> List<Text> { tab.texts(css(".faults li")) }

fn warnings(tab: BrowserTab) -> List<Text> { to_mend(tab).filter(it => it.contains("the sheet")) }

fn says_nothing(tab: BrowserTab) -> Bool { tab.has_text(css("aside"), "Nothing.") }

test "a save with a frame that hangs over opens as it was, with a warning that selects it" {
  tab = open_saved(glued_at_34())
  tab.reload()
  for Spread { id, center, .. } in glued_at_34().spreads {
    expect center_of(tab, id) == (center.x, center.y)
  }

  expect tab.is_visible("Ready for the printer") and tab.is_disabled("Fit the book")
  expect to_mend(tab) == [first_warning] and not says_nothing(tab)
  tab.click(first_warning)
  expect selected_pages(tab) == "Pages 2–3, upright"

  tab.press("escape")
  expect selected_pages(tab) is none
  click_map(tab, (2000, 3500))
  expect selected_pages(tab) == "Pages 2–3, upright" and center_of(tab, 1) == (1352, 4715)
  expect saved_layout(tab) == glued_at_34() and tab.is_disabled("Undo")
}

test "the warnings come last, in page order, and leave out a frame that only touches the edge" {
  spreads: List<(Int, Int, Orientation)> = [
    (2625, 1850, :upright), (2624, 9000, :upright), (26_000, 18_000, :sideways),
  ]
  tab = open_saved(
    saved(Format { scale: 25, binding: :glued }, 22, each(spreads, spreads.reversed()))
  )
  expect warnings(tab)
    == ["Pages 4–5 hang 1 mm off the sheet", "Pages 6–7 hang 65 mm off the sheet"]
  lines = to_mend(tab)
  expect lines.size > 2 and lines[lines.size - 2..] == warnings(tab)
  tab.click("Pages 6–7 hang 65 mm off the sheet")
  expect selected_pages(tab) == "Pages 6–7, sideways"
}

test "a turn or a new scale keeps the center, so it can leave a frame hanging over" {
  tab = open_with([(1480, 9000, :sideways)])
  expect warnings(tab) == []
  for key in ["n", "t"] { tab.press(key) }

  expect warnings(tab) == ["Pages 2–3 hang 31 mm off the sheet"]
  tab.type("Scale", "40")
  expect warnings(tab) == ["Pages 2–3 hang 68 mm off the sheet"]
  expect center_of(tab, 1) == (1480, 9000)
}

test "a warning brings its spread into the window, from either view and at any size" {
  set_time_limit(5m)
  (width, height) = each((360, 640), (800, 380), (1280, 800))
  tab = open_with([(5000, 7000, :upright), (26_000, 18_000, :sideways)])
  tab.resize(width, height)

  // This zooms in on the far corner.
  tab.click("Port Ansel on no spread")
  tab.click(role(:tab, each("Map", "Proofs")))
  tab.click("Pages 4–5 hang 55 mm off the sheet")
  wait(1s)
  (strip, map) = (tab.bounding_box(css(".selected .strip")), tab.bounding_box(css(".map")))
  expect strip.overlaps(map) and 0.0 < strip.y + strip.height / 2.0 < F64(height)
}

test "a drag stops when the frame meets the edge, and slides along it" {
  tab = open_tab("/")
  expect warnings(tab) == []
  start_drag(tab, (3300, 5250), (-600, 5250))
  expect center_of(tab, 1) == (1850, 5250)
  tab.point_at(tracing, -600.0, -300.0)
  tab.pointer_up()
  expect center_of(tab, 1) == (1850, 2625) and warnings(tab) == []
  tab.click("Undo")
  expect saved_layout(tab) == first_draft() and tab.is_disabled("Undo")

  start_drag(tab, (3900, 12_300), (26_900, 18_900))
  tab.pointer_up()
  expect center_of(tab, 3) == (24_375, 17_150) and warnings(tab) == []
}

test "a nudge stops at the edge, and one that moves nothing isn't a step of Undo" {
  tab = open_tab("/")
  select_pages(tab, "2–3")
  for x in [3050, 2800, 2550, 2300, 2050, 1850] {
    tab.press("shift+left")
    expect center_of(tab, 1) == (x, 5250)
  }

  wait(3s)
  tab.press("shift+left")
  expect center_of(tab, 1) == (1850, 5250)
  tab.press("ctrl+z")
  expect saved_layout(tab) == first_draft() and tab.is_disabled("Undo")
  for key in ["ctrl+shift+z", "up"] { tab.press(key) }

  expect center_of(tab, 1) == (1850, 5225)
}

test "a nudge in any direction brings a frame that hangs over onto the sheet" {
  tab = open_saved(glued_at_34())
  select_pages(tab, "2–3")
  tab.press("down")
  expect center_of(tab, 1) == (3570, 4749) and warnings(tab) == []
  tab.press("ctrl+z")
  expect center_of(tab, 1) == (1352, 4715) and to_mend(tab) == [first_warning]
  tab.press("left")
  expect center_of(tab, 1) == (3570, 4715) and figures(tab)[1] == "Missing 1.39 km"
  expect to_mend(tab)
    == ["788 m of trail near Wreckers’ Stile", "598 m of trail near Wreckers’ Stile"]
}

test "the warnings keep up with a drag, which only begins when the pointer moves" {
  tab = open_with([(500, 4000, :upright), (1000, 12_000, :upright)])
  before: List<Text> = ["Pages 2–3 hang 55 mm off the sheet", "Pages 4–5 hang 80 mm off the sheet"]
  start_drag(tab, (1000, 12_000), (1050, 12_000))
  expect center_of(tab, 2) == (1000, 12_000) and warnings(tab) == before
  tab.point_at(tracing, 1000.0, 13_000.0)
  expect is_near(center_of(tab, 2), (2100, 13_000))
  expect warnings(tab) == ["Pages 4–5 hang 80 mm off the sheet"]

  // It now has none of the trail either, and the other comes first.
  tab.point_at(tracing, 20_000.0, 2000.0)
  expect warnings(tab) == ["Pages 2–3 hang 80 mm off the sheet"]
  tab.press("escape")
  expect center_of(tab, 2) == (1000, 12_000) and warnings(tab) == before
}

test "a frame that's turned in the middle of a drag stays on the sheet" {
  tab = open_with([(5000, 7000, :sideways)])
  start_drag(tab, (5000, 7000), (100, 100))
  expect center_of(tab, 1) == (1480, 2100)
  tab.press("t")
  expect center_of(tab, 1) == (2100, 1480)
  tab.pointer_up()
  expect center_of(tab, 1) == (2100, 1480) and warnings(tab) == []
}

test "Escape calls off a drag but not its turn, which can leave the frame hanging over" {
  tab = open_tab("/")
  start_drag(tab, (23_900, 6300), (26_900, 6300))
  tab.pointer_up()
  expect center_of(tab, 10) == (25_150, 6300) and warnings(tab) == []

  start_drag(tab, (25_150, 6300), (21_150, 6300))
  expect is_near(center_of(tab, 10), (21_150, 6300))
  for key in ["t", "escape"] { tab.press(key) }

  tab.pointer_up()
  expect center_of(tab, 10) == (25_150, 6300) and selected_pages(tab) == "Pages 20–21, upright"
  expect to_mend(tab).last() == "Pages 20–21 hang 31 mm off the sheet"
  tab.click("Undo")
  expect center_of(tab, 10) == (25_150, 6300) and selected_pages(tab) == "Pages 20–21, sideways"
  expect warnings(tab) == []
}

test "a pinned frame that hangs over is listed, and stays where it is" {
  tab = open_saved(glued_at_34())
  for key in ["n", "k", "right"] { tab.press(key) }

  start_drag(tab, (2000, 3500), (9000, 3500))
  tab.pointer_up()
  expect center_of(tab, 1) == (1352, 4715) and to_mend(tab) == [first_warning]
}

test "a book that hangs over is laid out afresh on the sheet, in no more pages" {
  tab = open_saved(glued_at_34())
  choose(tab, "Lay out afresh")
  expect to_mend(tab) == [] and says_nothing(tab)
  expect figures(tab)[5] == "Pages 14 of 14" and tab.texts(css(".cost strong")) == ["14 pages"]
}

test "whatever replaces a spread that hung over is on the sheet" {
  set_time_limit(120s)
  tab = open_saved(glued_at_34())
  for key in ["n", "delete"] { tab.press(key) }

  for control in ["Add a spread", "Fill the gaps", "Fit the book"] {
    expect figures(tab)[4] == "Spreads 6"
    tab.click(control)
    wait(1s)
    expect saved_layout(tab).spreads.size > 6 and warnings(tab) == []
    if control != "Fit the book" { tab.click("Undo") }
  }

  expect tab.is_visible("Ready for the printer") and figures(tab)[5] == "Pages 14 of 14"
}
