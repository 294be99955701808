const format = Format { scale: 20, binding: :glued }
const upright = Spread { id: 1, center: Point(10_000, 5000), orientation: :upright }
const sideways = Spread { ..upright, orientation: :sideways }

test "at 1:20,000 a spread is 4,200 by 2,960 meters, and loses 240 down its middle" {
  expect upright.frame(format) == Area { left: 7900, top: 3520, right: 12_100, bottom: 6480 }
  expect upright.strip(format) == Area { left: 9880, top: 3520, right: 10_120, bottom: 6480 }
}

test "the strip turns with the spread" {
  expect sideways.frame(format) == Area { left: 8520, top: 2900, right: 11_480, bottom: 7100 }
  expect sideways.strip(format) == Area { left: 8520, top: 4880, right: 11_480, bottom: 5120 }
}

test "the edges of the frame and of the strip can be read" {
  expect upright.shows(format, Point(each(7900, 9880, 10_120, 12_100), each(3520, 6480)))
}

test "a meter past an edge can't" {
  expect not upright.shows(format, Point(each(7899, 9881, 10_119, 12_101), 5000))
}

test "a frame that touches an edge is on the sheet, and each millimeter begun beyond it counts" {
  (x, y, east, south) =
    each((2100, 9000, -1, 0), (24_900, 9000, 1, 0), (9000, 1480, 0, -1), (9000, 17_520, 0, 1))
  (meters, mm) = each((0, 0), (1, 1), (20, 1), (21, 2))
  spread = Spread { ..upright, center: Point(x + east * meters, y + south * meters) }
  expect spread.overhang_mm(format) == mm and spread.is_on_sheet(format) == (meters == 0)
}
