import test_tabs { BrowserTab, css, open_tab, role, wait }
import ../editor { choose, figures, open_with }
import ../land/first_draft { first_draft }
import ../rules/model
import ../rules/samples { meters_missing }
import ../rules/spread { Orientation }

with test_tabs

fn as_km(tens_of_meters: Int) -> Text {
  "{tens_of_meters / 100}.{(tens_of_meters % 100).zero_pad(2)} km"
}

fn listed_gaps(tab: BrowserTab) -> List<Int> {
  tab.texts(css(".faults strong"))
    .filter_map(title => title.replace(",", "").strip_suffix(" m of trail")?.to_int())
}

test "the distances agree with a walk along the trail" {
  overlapping: List<(Int, Int, Orientation)> = [
    (5000, 7000, :upright), (4500, 6000, :sideways), (11_000, 9000, :upright),
    (11_000, 9000, :sideways),
  ]

  spreads = overlapping[..each(1..=4)]
  tab = open_with(spreads)
  missing = meters_missing(route.trail, spreads)
  tens = (missing + 9) / 10
  expect figures(tab)[..3]
    == ["Covered {as_km(5455 - tens)}", "Missing {as_km(tens)}", "Whole trail 54.55 km"]
  expect listed_gaps(tab).sum() == missing
}

test "with no spreads, everything is missing" {
  tab = open_with([])
  expect figures(tab) == [
    "Covered 0.00 km",
    "Missing 54.55 km",
    "Whole trail 54.55 km",
    "Places 0 of 16",
    "Spreads 0",
    "Pages 0 of 24",
  ]
  expect tab.texts(css(".faults li"))[..2]
    == ["Port Ansel on no spread", "54,550 m of trail Port Ansel to Farthing Quay"]
}

test "the list says whose binding a place is in" {
  tab = open_with([(5000, 7000, :upright), (4000, 4000, :upright)])
  expect tab.texts(css(".faults li", showing: "binding")) == ["Kittering in the binding of 4–5"]
  expect tab.count(css(".faults li"), showing: "on no spread") == 13
  expect figures(tab)[3..] == ["Places 2 of 16", "Spreads 2", "Pages 4 of 24"]
}

test "places and gaps are listed together, in walking order" {
  // A lost place is on the trail, so it's in a gap, and comes straight after that.
  walked = model.atlas(first_draft().spreads, first_draft().format)
  var titles = List<Text>()
  for gap in walked.gaps {
    titles.push("{gap.length().with_commas()} m of trail")
    for place in route.places {
      if gap.has(place.distance) { titles.push(place.name) }
    }
  }

  expect open_tab("/").texts(css(".faults strong")) == titles
}

test "choosing a fault zooms in on it, from either view" {
  tab = open_with([(12_000, 7000, :upright)])
  tab.click(role(:tab, each("Map", "Proofs")))
  tab.click(css(".faults button", showing: "binding"))
  wait(1s)
  (mark, frame) = (
    tab.bounding_box(css(`.place[transform="translate(11963 6364)"] .mark`)),
    tab.bounding_box(css(".map")),
  )
  expect (mark.x + mark.width / 2.0).is_near(frame.x + frame.width / 2.0, 20.0)
  expect (mark.y + mark.height / 2.0).is_near(frame.y + frame.height / 2.0, 20.0)
}

test "the book is ready only when nothing is lost and it fits its pages" {
  tab = open_tab("/")
  (verdict, green) = (css(".verdict"), css(".verdict.ready"))
  expect tab.texts(verdict) == ["Not ready to print"] and tab.count(green) == 0
  expect tab.texts(css(".bad dt")) == ["Missing", "Places"]
  choose(tab, "Lay out afresh")
  tab.click("Add a spread")
  expect figures(tab) == [
    "Covered 54.55 km",
    "Missing 0.00 km",
    "Whole trail 54.55 km",
    "Places 16 of 16",
    "Spreads 11",
    "Pages 22 of 22",
  ]
  expect tab.texts(verdict) == ["Ready for the printer"] and tab.count(green) == 1
  expect tab.count(css(".faults li")) == 0
  tab.click("Add a spread")
  expect tab.texts(verdict) == ["All there, but 2 pages over"] and tab.count(green) == 0
  expect tab.texts(css(".bad dt")) == ["Pages"]
}

fn is_map_in_view(tab: BrowserTab, window_height: Int) -> Bool {
  map = tab.bounding_box(css(".map"))
  -1.0 < map.y and map.y + map.height < F64(window_height) + 1.0
}

test "on a phone, choosing a fault scrolls back up to the map" {
  tab = open_tab("/")
  tab.resize(390, 800)
  tab.click("Saltcote in the binding of 6–7")
  wait(1s)
  expect is_map_in_view(tab, 800)
}

test "whatever leads to a spot on the map brings that spot into the window, at any size" {
  set_time_limit(5m)
  (width, height) = each((360, 640), (800, 380), (1280, 800))
  (view, control, spot) = each(
    ("Map", css(".faults li:last-child button"), "#tracing .gap:last-of-type"),
    ("Proofs", css(".faults li:last-child button"), "#tracing .gap:last-of-type"),
    ("Proofs", css("figure:last-of-type button"), ".frame.selected .strip"),
    ("Map", css(".run", text: "21"), ".frame.selected .strip"),
    ("Map", css(".tools .primary"), ".frame.selected .strip"),
  )

  tab = open_tab("/")
  tab.resize(width, height)
  tab.click(role(:tab, view))
  tab.click(control)
  wait(1s)
  box = tab.bounding_box(css(spot))
  expect 0.0 < box.y + box.height / 2.0 < F64(height)
}
