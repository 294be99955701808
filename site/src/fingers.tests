// What fingers do. hand.tests has the mouse.
import test_tabs { BrowserTab, css, open_tab, role, wait }
import ./editor {
  center_of, figures, is_near, open_saved, open_with, saved_layout, select_pages, selected_pages,
  tracing,
}
import ./land/first_draft { first_draft }
import ./rules/ground { Area, Point }
import ./rules/layout { Layout }
import ./rules/overhanging { glued_at_34 }
import ./rules/samples { laid }

with test_tabs

// A finger's position, in pixels from this element's corner. It stays put as the map is zoomed.
type Spot = (F64, F64)
const map = css("#map")

fn open_phone(layout: Layout) -> BrowserTab {
  tab = open_saved(layout)
  tab.resize(390, 800)
  expect zoom(tab) == 1.0
  tab
}

fn zoom(tab: BrowserTab) -> F64 { tab.bounding_box(tracing).width / 366.0 }

// The whole pixel that's nearest to a point on the ground.
fn spot_of(tab: BrowserTab, x: Int, y: Int) -> Spot {
  (sheet, around) = (tab.bounding_box(tracing), tab.bounding_box(map))
  pixels = sheet.width / 27_000.0
  ((sheet.x + F64(x) * pixels).round() - around.x, (sheet.y + F64(y) * pixels).round() - around.y)
}

fn land(tab: BrowserTab, finger: Int, at: Spot) { tab.finger_down(map, at.0, at.1, finger: finger) }

fn slide(tab: BrowserTab, finger: Int, from: Spot, east: F64, south: F64 = 0.0) {
  tab.finger_move(map, from.0 + east, from.1 + south, finger: finger)
}

fn expect_untouched(tab: BrowserTab, layout: Layout) {
  expect saved_layout(tab) == layout and tab.is_disabled("Undo")
  for spread in layout.spreads {
    expect center_of(tab, spread.id) == (spread.center.x, spread.center.y)
  }
}

test "a pinch with a finger on a frame zooms the map, and moves no spread" {
  set_time_limit(120s)
  tab = open_phone(first_draft())
  (bare, framed) = (spot_of(tab, 8000, 6000), spot_of(tab, 11_300, 8000))
  for (finger, spot) in each([(1, bare), (2, framed)], [(2, framed), (1, bare)]) {
    land(tab, finger, spot)
  }

  slide(tab, 1, bare, -32.0)
  slide(tab, 2, framed, 32.0)
  tab.finger_up(finger: 1)
  if each(false, true) { slide(tab, 2, framed, 52.0) }
  tab.finger_up(finger: 2)
  wait(1s)
  expect zoom(tab).is_near(2.1, 0.1) and figures(tab)[1] == "Missing 4.06 km"
  expect_untouched(tab, first_draft())
}

test "a pinch with both fingers on frames zooms the map, and moves no spread" {
  set_time_limit(120s)
  tab = open_phone(first_draft())
  (west, east) = (spot_of(tab, 11_300, 8000), spot_of(tab, 20_700, 8900))
  land(tab, 1, west)
  land(tab, 2, east)
  slide(tab, 1, west, -32.0)
  slide(tab, 2, east, 32.0)
  for finger in [1, 2] { tab.finger_up(finger: finger) }

  wait(1s)
  expect zoom(tab).is_near(1.5, 0.05)
  expect_untouched(tab, first_draft())
}

// Everything that a finger can land on, in `sampler` with pages 2–3 selected.
table Landing  | x: Int | y: Int {
  selected     | 4500   | 8000
  turn_handle  | 7100   | 5520
  frame        | 12_000 | 9000
  pinned       | 20_000 | 10_000
  bare_map     | 15_000 | 15_000
  beside_sheet | 13_000 | -1500
}

fn sampler() -> Layout {
  var layout = laid([(5000, 7000, :upright), (12_000, 9000, :upright), (20_000, 10_000, :upright)])
  layout.set_pinned(3, true)
  layout
}

test "two fingers pinch wherever they land, and whichever goes on alone" {
  set_time_limit(5m)
  first = each(Landing.all)
  tab = open_phone(sampler())
  for i, second in Landing.all {
    select_pages(tab, "2–3")
    start = spot_of(tab, first.x, first.y)
    end = if second == first {
      spot_of(tab, 12_000, 1000)
    } else {
      spot_of(tab, second.x, second.y)
    }

    land(tab, 1, start)
    land(tab, 2, end)
    (east, south) = ((end.0 - start.0) / 4.0, (end.1 - start.1) / 4.0)
    slide(tab, 1, start, -east, south: -south)
    slide(tab, 2, end, east, south: south)

    (early, late) = if i % 2 == 0 { (1, 2) } else { (2, 1) }
    tab.finger_up(finger: early)
    slide(tab, late, (200.0, 200.0), 0.0)
    tab.finger_up(finger: late)
    wait(1s)
    expect zoom(tab).is_near(1.5, 0.02)
    expect_untouched(tab, sampler())
    tab.click("Show all")
    wait(1s)
  }
}

test "once a finger is dragging a spread, a second is ignored wherever it lands" {
  set_time_limit(5m)
  second = each(Landing.all)
  tab = open_phone(sampler())
  (whole, start) = (tab.bounding_box(tracing), spot_of(tab, 4000, 7000))
  land(tab, 1, start)
  slide(tab, 1, start, 12.0)

  // The handle has moved with its frame.
  other = spot_of(tab, second.x + 885, second.y)
  land(tab, 2, other)
  slide(tab, 2, other, 40.0, south: 40.0)
  slide(tab, 1, start, -12.0)
  expect tab.bounding_box(tracing) == whole
  for finger in [1, 2] { tab.finger_up(finger: finger) }

  wait(1s)
  expect is_near(center_of(tab, 1), (4115, 7000)) and tab.bounding_box(tracing) == whole
  tab.click("Undo")
  expect_untouched(tab, sampler())
}

test "a second finger neither takes over a drag nor ends it" {
  tab = open_with([(5000, 7000, :upright), (20_000, 7000, :upright)])
  tab.finger_down(tracing, 5000.0, 7000.0)
  tab.finger_move(tracing, 6000.0, 7000.0)
  dragged_to = center_of(tab, 1)
  tab.finger_down(tracing, 20_000.0, 7000.0, finger: 2)
  tab.finger_move(tracing, 20_000.0, 12_000.0, finger: 2)
  tab.finger_up(finger: 2)
  expect center_of(tab, 1) == dragged_to and is_near(dragged_to, (6000, 7000))
  tab.finger_move(tracing, 9000.0, 9000.0)
  tab.finger_up()
  expect is_near(center_of(tab, 1), (9000, 9000))
  expect center_of(tab, 2) == (20_000, 7000)
}

test "an interrupted touch puts the spread back" {
  tab = open_with([(5000, 7000, :upright)])
  tab.finger_down(tracing, 5000.0, 7000.0)
  tab.finger_move(tracing, 9000.0, 9000.0)
  expect is_near(center_of(tab, 1), (9000, 9000))
  tab.cancel_touch()
  expect center_of(tab, 1) == (5000, 7000)
}

test "one finger pans or zooms the map only from bare map" {
  set_time_limit(5m)
  on = each(Landing.all)
  tab = open_phone(sampler())
  for _ in 0..2 {
    select_pages(tab, "2–3")
    land(tab, 1, spot_of(tab, on.x, on.y))
    tab.finger_up()
    if tab.is_enabled("Undo") { tab.press("ctrl+z") }
  }

  wait(1s)
  expect (zoom(tab) > 1.0) == (on is :bare_map | :beside_sheet)

  // Zoomed in, there's nowhere beside the sheet.
  if on == :beside_sheet { return }
  tab.click("Show all")
  select_pages(tab, "2–3")
  tab.point_at(tracing, F64(on.x), F64(on.y))
  tab.scroll_by(tracing, 0.0, -200.0)
  wait(1s)
  (before, start) = (tab.bounding_box(tracing), spot_of(tab, on.x, on.y))
  land(tab, 1, start)
  slide(tab, 1, start, -30.0)
  tab.finger_up()
  wait(1s)
  expect zoom(tab) > 1.0 and (tab.bounding_box(tracing) != before) == (on == :bare_map)
}

test "a finger that was on the map when it went doesn't make the next one a pinch" {
  tab = open_phone(sampler())
  start = spot_of(tab, 4000, 7000)
  land(tab, 1, start)
  tab.press_in(role(:tab, "Map"), "right")
  tab.finger_up()
  tab.press("left")
  land(tab, 2, start)
  slide(tab, 2, start, 12.0)
  tab.finger_up(finger: 2)
  expect is_near(center_of(tab, 1), (5885, 7000))
}

test "a finger that has slid over a pinned frame isn't dragging it, so it can still pinch" {
  tab = open_phone(sampler())
  (start, end) = (spot_of(tab, 20_000, 10_000), spot_of(tab, 12_000, 10_000))
  land(tab, 1, start)
  slide(tab, 1, start, 20.0)
  land(tab, 2, end)
  slide(tab, 2, end, -(start.0 + 20.0 - end.0) / 2.0)
  expect zoom(tab).is_near(1.5, 0.02)
}

test "the map's buttons can be tapped or clicked, and a finger still drags afterward" {
  set_time_limit(120s)
  (tab, is_tap) = (open_phone(sampler()), each(true, false))
  for (button, wanted) in [("Zoom in", 2.0), ("Zoom out", 1.0)] {
    if is_tap { tab.tap(button) } else { tab.click(button) }
    wait(1s)
    expect zoom(tab) == wanted
  }

  // This one is disabled.
  land(tab, 1, (365.0, 325.0))
  tab.finger_up()
  start = spot_of(tab, 4000, 7000)
  land(tab, 1, start)
  slide(tab, 1, start, 12.0)
  expect is_near(center_of(tab, 1), (5885, 7000))
}

test "a finger's drag is true to the ground when the map is zoomed in" {
  tab = open_phone(sampler())
  tab.click("Zoom in")
  wait(1s)
  (before, start) = (tab.bounding_box(tracing), spot_of(tab, 12_000, 9000))
  land(tab, 1, start)
  slide(tab, 1, start, 122.0, south: 61.0)
  tab.finger_up()
  wait(1s)
  expect center_of(tab, 2) == (16_500, 11_250) and tab.bounding_box(tracing) == before
}

// Touches a spot, slides to each of these offsets from it, and lifts.
fn stroke(tab: BrowserTab, start: Spot, offsets: [(F64, F64)]) {
  land(tab, 1, start)
  for (east, south) in offsets { slide(tab, 1, start, east, south: south) }

  tab.finger_up()
}

test "a finger that slips 9 pixels only selects, and one that goes 12 drags the whole way" {
  set_time_limit(120s)
  tab = open_phone(first_draft())
  start = spot_of(tab, 3300, 4000)
  stroke(tab, start, [(9.0, 0.0)])
  expect selected_pages(tab) == "Pages 2–3, sideways"
  expect_untouched(tab, first_draft())

  stroke(tab, start, [(12.0, 0.0)])
  expect center_of(tab, 1) == (4185, 5250)
  tab.click("Undo")
  stroke(tab, start, [(12.0, 0.0), (4.0, 0.0)])
  expect center_of(tab, 1) == (3595, 5250)
}

test "a mouse drags from 3 pixels" {
  tab = open_phone(first_draft())
  (start, pixels) = (spot_of(tab, 3300, 4000), each(2, 3, 4))
  tab.point_at(map, start.0, start.1)
  tab.pointer_down()
  tab.point_at(map, start.0 + F64(pixels), start.1)
  tab.pointer_up()
  expect is_near(center_of(tab, 1), (if pixels < 3 { 3300 } else { 3300 + 74 * pixels }, 5250))
}

test "a tap that slips doesn't bring a frame that hangs over onto the sheet" {
  tab = open_phone(glued_at_34())
  stroke(tab, spot_of(tab, 1500, 4000), [(0.0, 8.0)])
  expect selected_pages(tab) == "Pages 2–3, upright" and tab.is_visible("Ready for the printer")
  expect_untouched(tab, glued_at_34())
}

test "anywhere on a frame, a tap does just what a click does, whichever way it slips" {
  set_time_limit(5m)

  // The first two make a pile, the third hangs over, and the last is pinned.
  var layout = laid([
    (8000, 7000, :upright), (8000, 8000, :sideways), (26_000, 4000, :upright),
    (16_000, 12_000, :sideways),
  ])

  layout.set_pinned(4, true)
  slip = each((0.0, 0.0), (9.9, 0.0), (0.0, -9.9), (-7.0, 7.0))
  tab = open_phone(layout)

  // Each is a run of taps, from nothing selected.
  var runs: List<List<Point>> = [List.filled(3, Point(8500, 7200))]
  for spread in layout.spreads {
    Area { left, top, right, bottom } = spread.frame(layout.format).grown(-150)
    runs.push([spread.center, spread.center])
    runs.extend([[Point(left, bottom)], [Point(min(right, 26_800), top)]])
  }

  for run in runs {
    spots = run.map(point => spot_of(tab, point.x, point.y))
    tab.press("escape")
    clicked = spots.map(spot => {
      tab.point_at(map, spot.0, spot.1)
      tab.pointer_down()
      tab.pointer_up()
      selected_pages(tab)
    })

    tab.press("escape")
    tapped = spots.map(spot => {
      stroke(tab, spot, [slip])
      selected_pages(tab)
    })

    expect tapped == clicked and not tapped.has(none) and tab.is_focused(css(".frame.selected"))
    expect saved_layout(tab) == layout and tab.is_disabled("Undo")
  }

  wait(1s)
  expect zoom(tab) == 1.0
}

test "a finger drags from exactly 10 pixels" {
  tab = open_phone(sampler())
  stroke(tab, spot_of(tab, 4000, 7000), [each((10.0, 0.0), (-6.0, 8.0))])
  expect center_of(tab, 1) != (5000, 7000)
}

test "a tap on the turn handle turns its spread" {
  tab = open_phone(sampler())
  select_pages(tab, "2–3")
  stroke(tab, spot_of(tab, Landing.turn_handle.x, Landing.turn_handle.y), [(each(0.0, 9.0), 0.0)])
  expect selected_pages(tab) == "Pages 2–3, sideways" and center_of(tab, 1) == (5000, 7000)
}

test "on a phone, a finger can pin a spread, read its worth and fit the book" {
  set_time_limit(120s)
  tab = open_tab("/")
  tab.resize(each(320, 360, 430, 560), 800)
  tab.finger_down(tracing, 3300.0, 4000.0)
  tab.finger_up()
  expect tab.is_visible("Only here: 3,938 m of trail, Port Ansel")
  tab.tap("Pin")
  expect tab.is_visible(css("#tracing .pin"))
  tab.tap("Fit the book")
  expect not tab.overflows_horizontally(css("html"))
  wait(1s)
  expect tab.is_visible("Ready for the printer") and not tab.overflows_horizontally(css("html"))
}
