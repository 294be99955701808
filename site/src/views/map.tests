import test_tabs { css, wait }
import ../editor { open_with, rectangle, tracing }

with test_tabs

test "a frame and its strip are drawn at their size on the ground" {
  tab = open_with([(5000, 7000, :upright)])
  expect rectangle(tab, ".frame .outline") == [2900, 5520, 4200, 2960]
  expect rectangle(tab, ".frame .strip") == [4880, 5520, 240, 2960]
}

test "only a place that's on a page isn't red" {
  // Kittering is at (4906, 7575), so the second spread has it 94 m from the fold.
  tab = open_with([(4000, 4000, :upright), (5000, 7000, :upright)])
  expect tab.texts(css("#tracing .place:not(.lost)")) == ["Port Ansel", "Wreckers’ Stile"]
  expect tab.count(css("#tracing .lost")) == 14
}

test "with no spreads, the red line is the whole trail" {
  tab = open_with([])
  expect tab.attribute(css(".trail"), "d")?.starts_with("M4554 2744l") == true
  expect tab.attribute(css("#tracing .gap"), "d") == tab.attribute(css(".trail"), "d")
}

test "frames show their page numbers, and where the trail goes on" {
  // The trail runs south down the western pages, and the frames overlap from y = 5,320 to 5,480.
  tab = open_with([(5200, 6800, :upright), (5000, 4000, :upright)])
  expect tab.texts(css(".folios text")) == ["2", "3", "4", "5"]
  expect tab.texts(css(`.folios[transform="translate(5200 6190)"] text`)) == ["4", "5"]
  expect tab.texts(css(`.arrow[transform$=" 5480) rotate(90)"]`)) == ["4"]
  expect tab.texts(css(`.arrow[transform$="rotate(270)"]`)) == ["2"]
  expect tab.count(css(".over-gap")) == 0
}

test "an arrow is red if trail is missing before its page" {
  tab = open_with([(5200, 7200, :upright), (5000, 4000, :upright)])
  expect tab.texts(css(".over-gap")) == ["4", "2"]
}

test "going to a spread pans the map only if it's zoomed in" {
  tab = open_with([(3000, 3000, :upright)])
  whole = tab.bounding_box(tracing)
  tab.press("n")
  wait(1s)
  expect tab.bounding_box(tracing) == whole

  tab.click("Zoom in")
  wait(1s)
  expect not tab.bounding_box(css(".outline")).overlaps(whole)
  tab.press("n")
  wait(1s)
  expect tab.bounding_box(css(".outline")).overlaps(whole)
}

test "the handle on the selected frame turns it, and two quick clicks don't zoom the map" {
  tab = open_with([(5000, 7000, :upright)])
  tab.press("n")
  for outline in [[3520, 4900, 2960, 4200], [2900, 5520, 4200, 2960]] {
    tab.hover(css(".turn-handle"))
    tab.pointer_down()
    tab.pointer_up()
    expect rectangle(tab, ".frame.selected .outline") == outline
  }

  wait(1s)
  expect tab.bounding_box(tracing).width < tab.bounding_box(css(".map")).width
}

test "each red line starts where the trail leaves a page" {
  // The trail comes south into the strip at y = 3,880, and leaves the frame at y = 6,100.
  tab = open_with([(4000, 4000, :sideways)])
  expect tab.count(css("#tracing .gap")) == 2
  for (nth, y) in [(1, 3880), (2, 6100)] {
    path = tab.attribute(css("#tracing .gap:nth-of-type({nth})"), "d") else panic("no path")
    start_y = path.cut('l').0.cut(' ').1?.to_int() else panic("no y")
    expect (start_y - y).abs() <= 1
  }
}

test "each page's number is on its own side of the fold" {
  tab = open_with([(5000, 4000, :upright), (20_000, 10_000, :sideways)])
  [two, three, four, five] = tab.bounding_boxes(css(".folios text")) else panic("not four pages")
  expect two.x < three.x and two.y == three.y
  expect four.y < five.y and four.x.is_near(five.x, 1.0)
}
