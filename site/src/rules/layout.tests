fn two_spreads() -> Layout {
  var layout = Layout(Format { scale: 25, binding: :glued }, 24)
  layout.add(Point(3000, 2000), :upright)
  layout.add(Point(5000, 6000), :sideways)
  layout
}

test "a spread that's moved off the sheet stops when its frame meets the edge" {
  var layout = two_spreads()
  layout.move(2, Point(-40, 99_000))
  expect layout.spreads.map(spread => spread.center) == [Point(3000, 2000), Point(1850, 16_375)]
}

test "a spread that's added over the edge is put on the sheet" {
  var layout = two_spreads()
  id = layout.add(Point(26_000, -40), :upright)
  expect layout.find(id)?.center == Point(24_375, 1850)
}

test "a change to a spread that has gone does nothing" {
  var layout = two_spreads()
  layout.move(3, Point(0, 0))
  layout.turn(3)
  layout.remove(3)
  expect layout == two_spreads()
}

test "a saved layout reads back, unless it breaks a rule" {
  saved = json.encode(two_spreads())
  expect json.try_decode<Layout>(saved) == two_spreads()

  (good, bad) = each((`"id":2`, `"id":1`), (`"scale":25`, `"scale":0`), (`"x":3000`, `"x":-1`))
  expect json.try_decode<Layout>(saved.replace(good, bad)) is none
}

test "whatever ids a layout has, spreads can be added to it, and it still reads back" {
  (lowest, highest) = (Int.min_value(), Int.max_value())
  ids = [lowest, -1, 1, highest - 3, highest - 1, highest].filter(_ => each(true, false))
  var layout = Layout {
    ..two_spreads(),
    spreads: ids.map(id => Spread { id, center: Point(1000, 2000), orientation: :upright }),
  }

  for _ in 0..5 {
    before = copy layout.spreads
    id = layout.add(Point(7000, 8000), :sideways)
    expect layout.find(id) == Spread { id, center: Point(7000, 8000), orientation: :sideways }
    expect layout.spreads.filter(spread => spread.id != id) == before
    expect json.try_decode<Layout>(json.encode(layout)) == layout
  }
}

test "a pinned spread can't be moved, turned or removed until it's unpinned" {
  var layout = two_spreads()
  layout.set_pinned(2, true)
  pinned = copy layout
  layout.move(2, Point(0, 0))
  layout.turn(2)
  layout.remove(2)
  expect layout == pinned

  layout.set_pinned(2, false)
  expect layout == two_spreads()
  layout.remove(2)
  expect layout.spreads.map(spread => spread.id) == [1]
}

test "clearing a layout leaves its pinned spreads, and a new one is unpinned" {
  var layout = two_spreads()
  layout.set_pinned(2, true)
  layout.clear()
  layout.add(Point(7000, 8000), :upright)
  expect layout.spreads.map(spread => (spread.id, spread.is_pinned)) == [(2, true), (3, false)]
}

test "a pin is saved" {
  var layout = two_spreads()
  layout.set_pinned(1, true)
  expect json.try_decode<Layout>(json.encode(layout))?.spreads[0].is_pinned == true
}
