import ./ground { Point }
import ./layout { Allowance }
import ./samples { saved, straight }
import ./spread { Format, Orientation }

// Together these have all of the straight trail, and their strips are north of it.
const whole: List<(Int, Int, Orientation)> = [
  (1400, 4000, :sideways), (4200, 4000, :sideways), (7000, 4000, :sideways),
  (9800, 4000, :sideways),
]

fn verdict(spreads: Int, allowance: Allowance, place_y: Int = 5000) -> Text {
  ford = Place { name: "Ford", kind: :junction, point: Point(1000, place_y), distance: 1000 }
  layout = saved(Format { scale: 20, binding: :glued }, allowance, whole[..spreads])
  of(layout, Route { trail: straight, places: [ford] }).in_words()
}

test "a book that loses nothing is ready, up to the last page allowed" {
  expect verdict(4, each(8, 10)) == "Ready for the printer"
  expect verdict(4, 6) == "All there, but 2 pages over"
}

test "a gap alone, or a lost place alone, keeps a book from the printer" {
  expect verdict(3, 8) == "Not ready to print"
  expect verdict(4, 8, place_y: 4000) == "Not ready to print"
  expect verdict(3, 2) == "Gaps, and 4 pages over"
}
