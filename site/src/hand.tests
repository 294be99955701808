// What the mouse does on the map. fingers.tests has the touches.
import test_tabs { css, role, wait }
import ./editor { center_of, click_map, is_near, open_with, selected_pages, start_drag, tracing }

with test_tabs

test "a spread follows the pointer from where it was gripped, and stays there after a reload" {
  tab = open_with([(5000, 7000, :upright)])
  start_drag(tab, (6000, 8000), (9000, 6000))
  expect is_near(center_of(tab, 1), (8000, 5000))
  tab.pointer_up()
  tab.point_at(tracing, 8000.0, 5000.0)
  tab.reload()
  expect is_near(center_of(tab, 1), (8000, 5000))
}

test "a village stops being red, and the pages are renumbered, while the drag is going on" {
  tab = open_with([(5000, 7000, :upright), (20_000, 10_000, :upright)])
  expect tab.texts(css("#tracing .place:not(.lost)")) == ["Marram", "Pedlar’s Gate"]
  start_drag(tab, (20_000, 10_000), (6000, 6500))
  expect tab.texts(css("#tracing .place:not(.lost)")) == ["Kittering"]
  expect selected_pages(tab) == "Pages 4–5, upright"
  tab.point_at(tracing, 6000.0, 3000.0)
  expect selected_pages(tab) == "Pages 2–3, upright"
}

test "a drag is still true to the ground when the map is zoomed in" {
  tab = open_with([(13_000, 9000, :upright)])
  tab.click("Zoom in")
  wait(1s)
  start_drag(tab, (14_000, 9000), (16_000, 10_000))
  tab.pointer_up()
  expect is_near(center_of(tab, 1), (15_000, 10_000))
}

test "a spread can't be dragged off the sheet" {
  tab = open_with([(5000, 7000, :upright)])
  start_drag(tab, (5000, 7000), (31_000, -900))
  tab.pointer_up()
  expect center_of(tab, 1) == (24_900, 1480)
}

test "clicks go through a pile from the nearest center, and one on bare map lets go" {
  tab = open_with([(5000, 7000, :upright), (5000, 8000, :sideways)])
  for pages in ["Pages 2–3, upright", "Pages 4–5, sideways", "Pages 2–3, upright"] {
    click_map(tab, (5500, 7200))
    expect selected_pages(tab) == pages
  }

  click_map(tab, (20_000, 3000))
  expect selected_pages(tab) is none
}

test "a shaky click doesn't move a spread" {
  tab = open_with([(5000, 7000, :upright)])
  start_drag(tab, (5500, 7200), (5550, 7200))
  tab.pointer_up()
  expect center_of(tab, 1) == (5000, 7000)
}

test "picking a spread that's half out of view doesn't shift the map" {
  tab = open_with([(20_500, 14_500, :upright)])
  tab.click("Zoom in")
  wait(1s)
  before = tab.bounding_box(tracing)
  click_map(tab, (18_600, 13_200))
  wait(1s)
  expect selected_pages(tab) is not none and tab.bounding_box(tracing) == before
}

test "a spread can be dragged by its page numbers" {
  tab = open_with([(20_000, 3000, :upright)])
  (numbers, frame) = (tab.bounding_box(css(".folios rect")), tab.bounding_box(css(".outline")))
  expect frame.y <= numbers.y
  start_drag(tab, (20_000, 1600), (20_000, 2600))
  expect is_near(center_of(tab, 1), (20_000, 4000))
}

test "leaving the map in the middle of a drag calls it off" {
  tab = open_with([(5000, 7000, :upright)])
  start_drag(tab, (5000, 7000), (9000, 9000))
  tab.press_in(role(:tab, "Map"), "right")
  tab.pointer_up()
  tab.click(role(:tab, "Map"))
  expect center_of(tab, 1) == (5000, 7000)
}
