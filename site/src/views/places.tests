// Whether the places that count as covered can be read on the proofs.
import test_tabs { BrowserTab, css, open_tab }
import ../editor { on_ground, open_afresh, open_saved, open_with, proof_of, saved_layout }
import ../rules/book
import ../rules/ground { Point }
import ../rules/layout { Layout }
import ../rules/leaf { Medium }
import ../rules/lettering { under_name }
import ../rules/samples { add_saved, fresh_book }
import ../rules/spread { Binding, Format, Orientation, Side }

with test_tabs

// Which way a place's name is drawn from its mark, in one map or proof.
fn side_of_name(tab: BrowserTab, drawing: Str, place: Str) -> Text {
  Point { x, y } = route.places.first_where(it => it.name == place)?.point else panic("no {place}")
  at_place = "{drawing} .place[transform=\"translate({x} {y})\"]"
  name = tab.bounding_box(css("{at_place} text", text: place))
  mark = tab.bounding_box(css("{at_place} .mark"))
  (east, south) = (mark.x + mark.width / 2.0 - name.x, mark.y + mark.height / 2.0 - name.y)
  match (0.0 < east < name.width, 0.0 < south < name.height) {
    (false, true) => if east <= 0.0 { "east" } else { "west" }
    (true, false) if east.is_near(name.width / 2.0, name.width / 10.0) => if south <= 0.0 {
      "south"
    } else {
      "north"
    }
    else => "at a corner"
  }
}

test "on the map, each name is on its usual side" {
  tab = open_tab("/")
  var names = Map<Text, List<Text>>()
  for place in route.places {
    names.get_or_insert(side_of_name(tab, "#tracing", place.name), []).push(place.name)
  }

  expect names["north"] == ["Ebbing Bridge", "Marram", "Farthing Quay"]
  expect names["west"] == ["Keeper’s Turn", "Gallows Cross", "Ferry Fork", "Mussel Hythe"]
  expect names["south"] == ["Saltcote", "Withy Haven", "Pedlar’s Gate"]
  expect names["east"].size == 6
}

test "on a proof, a name may have one side on the screen and another in print" {
  tab = open_tab("/")
  tab.click("Proofs")
  (page, name, on_screen, in_print) = each(
    (4, "Kittering", "west", "east"),
    (10, "Ferry Fork", "east", "west"),
    (12, "Ebbing Bridge", "north", "north"),
  )

  proof = proof_of(page)
  expect side_of_name(tab, proof, name) == on_screen
  tab.set_printing(true)
  expect side_of_name(tab, proof, name) == in_print
}

test "in a book that's ready for the printer, a junction's name isn't in the binding" {
  set_time_limit(120s)
  tab = open_saved(fresh_book(Format { scale: 40, binding: :wire }))
  tab.click("Proofs")
  expect tab.is_visible("Ready for the printer")
  tab.set_printing(each(true, false))

  // Only pages 10–11 have it.
  name = tab.bounding_box(css("figure .place text", text: "Three Stiles"))
  expect not name.overlaps(tab.bounding_box(css("{proof_of(10)} .swallowed")))
}

// Spreads that have one place after another beside the strip, along the edges, in the corners and
// in the middle of a page.
fn awkward(format: Format, orientation: Orientation) -> Layout {
  var layout = Layout(format, 24)
  lost = format.binding.lost_mm
  for from_fold in [lost, lost + 8, 40, 57, 75, 97, 105] {
    for across_mm in [-from_fold, from_fold] {
      for along_mm in [-74, -66, 0, 70, 74] {
        point = route.places[layout.spreads.size % route.places.size].point
        (across, along) = (across_mm * format.scale, along_mm * format.scale)
        (east, south) = if orientation == :upright { (across, along) } else { (along, across) }
        add_saved(edit layout, point.shifted(-east, -south), orientation)
      }
    }
  }

  layout
}

// Measures the name of each place that a page shows, and says what's wrong with any of them.
fn unreadable_names(tab: BrowserTab, layout: Layout, medium: Medium) -> List<Text> {
  papers = tab.bounding_boxes(css("figure .proof"))
  var names = tab.bounding_boxes(css("figure .place text")).reversed(), faults = List<Text>()
  for i, opening in book.bind(layout, route.trail) {
    (spread, frame) = (opening.spread, opening.spread.frame(layout.format))
    for caption in captions.filter(it => frame.has(it.place.point)) {
      place = caption.place
      name = on_ground(names.pop() else panic("a name is missing"), papers[i], frame)
      if not spread.shows(layout.format, place.point) { continue }
      if not spread.page(layout.format, spread.side_of(place.point)).contains(name) {
        faults.push("{place.name} on {opening.pages()} isn't wholly on its page")
      }

      leaf = Leaf { spread, format: layout.format, medium }
      room = under_name(leaf, caption, bearing_on(leaf, caption, route.trail))
      if not room.contains(name) {
        faults.push("{place.name} on {opening.pages()} spills out of its room")
      }
    }
  }

  expect names.is_empty()
  faults
}

test "wherever a place is on a page, its whole name is on that page" {
  set_time_limit(5m)
  format = each(Format { scale: 15, binding: :sewn }, Format { scale: 33, binding: :wire })
  layout = awkward(format, each(Orientation.all))
  tab = open_saved(layout)
  tab.click("Proofs")
  expect unreadable_names(tab, layout, :screen) == []
  tab.resize(320, 800)
  expect unreadable_names(tab, layout, :screen) == []
  tab.resize(1280, 800)
  tab.set_printing(true)
  expect unreadable_names(tab, layout, :print) == []
}

// `point_at` fails if anything else is drawn on top at that point.
fn expect_on_top(tab: BrowserTab, selector: Str) {
  box = tab.bounding_box(css(selector))
  tab.point_at(css(selector), box.width / 2.0, box.height / 2.0)
}

test "a village that counts as covered isn't hidden by the page number" {
  // Kittering is in the middle of page 2, or 3 mm from its top left corner.
  tab = open_with([each((6000, 7500, Orientation.upright), (6946, 9005, Orientation.upright))])
  tab.click("Proofs")
  expect tab.texts(css("figure .contents")) == ["Kittering"]
  expect_on_top(tab, "figure .mark")
}

test "nothing is drawn over a mark in any corner of a proof, large or small" {
  set_time_limit(5m)
  orientation = each(Orientation.all)

  // Pedlar's Gate is 3 mm from each edge.
  (across, along) = (each(-2040, 2040), each(-1420, 1420))
  (east, south) = if orientation == :upright { (across, along) } else { (along, across) }
  Point { x, y } = route.places[14].point
  tab = open_with([(x + east, y + south, orientation)])
  tab.press("n")
  tab.click("Proofs")
  expect tab.has_text(css("figure .contents"), "Pedlar’s Gate")

  mark = `.place[transform="translate(` + "{x} {y}" + `)"] .mark`
  for proof in [".selection", "figure"] { expect_on_top(tab, "{proof} {mark}") }

  tab.set_printing(true)
  expect_on_top(tab, "figure {mark}")
}

test "a printed name keeps off the trail that leaves its village" {
  set_time_limit(120s)
  (scale, binding, name, page) =
    each((29, Binding.sewn, "Saltcote", 7), (37, Binding.glued, "Withy Haven", 6))

  tab = open_afresh(scale, binding)
  tab.click("Proofs")
  tab.set_printing(true)
  layout = saved_layout(tab)
  spread = book.bind(layout, route.trail)[page / 2 - 1].spread
  proof = proof_of(page)
  printed = on_ground(
    tab.bounding_box(css("{proof} .place text", text: name)),
    tab.bounding_box(css(proof)),
    spread.frame(layout.format),
  )

  // The line and its bed reach less than a millimeter from the trail's middle.
  expect spread.page(layout.format, Side.all[page % 2]).contains(printed)
  expect route.trail.within(printed.grown(scale * 7 / 10)) == []
}
