import ./samples { straight }

const route = Route {
  trail: straight,
  places: [
    Place { name: "Weston", kind: :village, point: Point(1000, 5000), distance: 1000 },
    Place { name: "Easton", kind: :village, point: Point(9000, 5000), distance: 9000 },
  ],
}

test "a gap is named by the places nearest its ends, and found at its middle" {
  expect of_gap(Span(4000, 7000), route) == Fault {
    title: "3,000 m of trail",
    detail: "Weston to Easton",
    point: Point(5500, 5000),
    distance: 4000,
  }

  expect of_gap(Span(6000, 7000), route).detail == "near Easton"
}
