// What fingers do on a phone's screen.
import test_tabs { BrowserTab, css, wait }
import ./editor { center_of, figures, open_saved, saved_layout, tracing }
import ./land/first_draft { first_draft }
import ./rules/layout { Layout }

with test_tabs

// A finger's position, in pixels from this element's corner. It stays put as the map is zoomed.
type Spot = (F64, F64)
const map = css("#map")

fn open_phone(layout: Layout) -> BrowserTab {
  tab = open_saved(layout)
  tab.resize(390, 800)
  expect zoom(tab) == 1.0
  tab
}

fn zoom(tab: BrowserTab) -> F64 { tab.bounding_box(tracing).width / 366.0 }

// The whole pixel that's nearest to a point on the ground.
fn spot_of(tab: BrowserTab, x: Int, y: Int) -> Spot {
  (sheet, around) = (tab.bounding_box(tracing), tab.bounding_box(map))
  pixels = sheet.width / 27_000.0
  ((sheet.x + F64(x) * pixels).round() - around.x, (sheet.y + F64(y) * pixels).round() - around.y)
}

fn land(tab: BrowserTab, finger: Int, at: Spot) { tab.finger_down(map, at.0, at.1, finger: finger) }

fn slide(tab: BrowserTab, finger: Int, from: Spot, east: F64, south: F64 = 0.0) {
  tab.finger_move(map, from.0 + east, from.1 + south, finger: finger)
}

fn expect_untouched(tab: BrowserTab, layout: Layout) {
  expect saved_layout(tab) == layout and tab.is_disabled("Undo")
  for spread in layout.spreads {
    expect center_of(tab, spread.id) == (spread.center.x, spread.center.y)
  }
}

test "a pinch with a finger on a frame zooms the map, and moves no spread" {
  set_time_limit(120s)
  tab = open_phone(first_draft())
  (bare, framed) = (spot_of(tab, 8000, 6000), spot_of(tab, 11_300, 8000))
  for (finger, spot) in each([(1, bare), (2, framed)], [(2, framed), (1, bare)]) {
    land(tab, finger, spot)
  }

  slide(tab, 1, bare, -32.0)
  slide(tab, 2, framed, 32.0)
  tab.finger_up(finger: 1)
  if each(false, true) { slide(tab, 2, framed, 52.0) }
  tab.finger_up(finger: 2)
  wait(1s)
  expect zoom(tab).is_near(2.1, 0.1) and figures(tab)[1] == "Missing 4.06 km"
  expect_untouched(tab, first_draft())
}

test "a pinch with both fingers on frames does too" {
  set_time_limit(120s)
  tab = open_phone(first_draft())
  (west, east) = (spot_of(tab, 11_300, 8000), spot_of(tab, 20_700, 8900))
  land(tab, 1, west)
  land(tab, 2, east)
  slide(tab, 1, west, -32.0)
  slide(tab, 2, east, 32.0)
  for finger in [1, 2] { tab.finger_up(finger: finger) }

  wait(1s)
  expect zoom(tab).is_near(1.5, 0.05)
  expect_untouched(tab, first_draft())
}
