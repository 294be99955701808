// Where the continuation arrows are drawn on the proofs.
import random
import test_tabs { BoundingBox, BrowserTab, css, open_tab }
import ../editor { on_ground, open_afresh, open_saved, proof_of }
import ../land/marram_way { route }
import ../rules/book
import ../rules/continuations { Border, Edge }
import ../rules/ground { Area }
import ../rules/layout { Layout }
import ../rules/leaf { Medium }
import ../rules/overhanging
import ../rules/samples { add_saved, fresh_book, laid }
import ../rules/spread { Binding, Format, Orientation, Scale, Side, closest_scale, widest_scale }

with test_tabs

// The selector of the arrows that point out through an edge.
table pointing(edge: Edge) -> Str {
  :east  => `.arrow[transform$="rotate(0)"]`
  :south => `.arrow[transform$="rotate(90)"]`
  :west  => `.arrow[transform$="rotate(180)"]`
  :north => `.arrow[transform$="rotate(270)"]`
}

// The arrows of the spread that has this page, in walking order.
fn arrows(tab: BrowserTab, page: Int) -> List<Text> { tab.texts(css("{proof_of(page)} .arrow")) }

fn arrows_on(tab: BrowserTab, page: Int, edge: Edge) -> List<Text> {
  tab.texts(css("{proof_of(page)} {pointing(edge)}"))
}

test "crossings that are far apart on one edge each get an arrow, on the map too" {
  set_time_limit(120s)

  // They're 27 and then 46 mm apart.
  tab = open_afresh(20, :sewn)
  tab.click("Proofs")
  expect arrows_on(tab, 24, :east) == ["27", "27", "27", "26"]
  expect arrows_at_strip(tab, 24) == ["26"]

  // Each proof's arrows at the binding come last.
  on_proofs = List.filled_by(tab.count(css("figure")), i => {
    (page, drawn) = (2 * i + 2, arrows(tab, 2 * i + 2))
    drawn[
      ..drawn.size - arrows_at_strip(tab, page).size - arrows_at_strip(tab, page + 1).size
    ].list()
  })

  tab.click("Map")
  expect tab.texts(css("#tracing .arrow")) == on_proofs.flat_map(it => it)
}

test "crossings within 20 mm share an arrow, whether the trail is coming or going" {
  set_time_limit(120s)
  tab = open_afresh(24, :wire)
  tab.click("Proofs")
  expect arrows(tab, 10) == ["9", "12", "13", "14"]
  expect arrows_at_strip(tab, 10) + arrows_at_strip(tab, 11) == ["13", "14"]
}

test "an arrow whose crossing is in the binding is printed on that crossing's page" {
  set_time_limit(120s)
  is_printing = each(false, true)
  tab = open_afresh(25, :wire)
  tab.click("Proofs")
  tab.set_printing(is_printing)

  // The trail crosses 3 mm left of the fold. Its arrow clears the strip by under a millimeter, and
  // in print it clears the trail by as little.
  expect arrows_on(tab, 6, :north) == ["5"]
  five = tab.bounding_box(css("{proof_of(6)} {pointing(:north)}"))
  wire = tab.bounding_box(css("{proof_of(6)} .swallowed"))
  if is_printing {
    layout = fresh_book(Format { scale: 25, binding: :wire })
    frame = book.bind(layout, route.trail)[2].spread.frame(layout.format)
    under = on_ground(five, tab.bounding_box(css(proof_of(6))), frame)
    expect five.x + five.width < wire.x and not covers_trail(under, 25)
    expect covers_trail(Area { ..under, right: under.right + 25 }, 25)
  } else {
    expect 0.0 < wire.x - (five.x + five.width) < wire.width / 20.0
  }

  expect arrows_on(tab, 10, :north) == ["13", "13"]
  strip = tab.bounding_box(css("{proof_of(10)} .swallowed"))
  [left, right] = tab.bounding_boxes(css("{proof_of(10)} {pointing(:north)}")) else panic("not two")
  expect left.x + left.width < strip.x and strip.x + strip.width < right.x
}

// The arrows that stand on this page, within a millimeter of the strip, and point into it.
fn arrows_at_strip(tab: BrowserTab, page: Int) -> List<Text> {
  strip = tab.bounding_box(css("{proof_of(page)} .swallowed"))
  edges = if strip.width < strip.height { [Edge.east, :west] } else { [Edge.south, :north] }
  (edge, millimeter) = (edges[page % 2], max(strip.width, strip.height) / 148.0)
  var found = List<Text>()
  for i, named in arrows_on(tab, page, edge) {
    box = tab.bounding_boxes(css("{proof_of(page)} {pointing(edge)}"))[i]
    apart = match edge {
      :east => strip.x - (box.x + box.width)
      :west => box.x - (strip.x + strip.width)
      :south => strip.y - (box.y + box.height)
      :north => box.y - (strip.y + strip.height)
    }

    if 0.0 <= apart <= millimeter { found.push(named) }
  }

  found
}

test "where the trail sinks into the binding, each page has an arrow, but not on the map" {
  set_time_limit(120s)
  tab = open_afresh(25, :glued)
  tab.click("Proofs")
  tab.set_printing(each(false, true))
  expect [2, 3].map(page => arrows_at_strip(tab, page)) == [["4"], ["4"]]
  expect arrows(tab, 2) == ["5", "4", "4"] and arrows_on(tab, 2, :south) == ["5", "4"]
  expect tab.count(css("figure .over-gap")) == 0
  expect [10, 11].map(page => arrows_at_strip(tab, page)) == [["13", "13"], ["13", "13"]]
  expect [20, 21].map(page => arrows_at_strip(tab, page)) == [[], []]

  tab.set_printing(false)
  tab.click("Find pages 2–3 on the map")
  expect tab.texts(css(".labels.selected .arrow")) == ["5"]
  expect tab.texts(css(".selection .arrow")) == ["5"]
}

test "crossings into the binding share an arrow only within 20 mm" {
  set_time_limit(120s)

  // They're 4 mm apart on page 16, and 42 mm apart on page 17.
  tab = open_afresh(21, :glued)
  tab.click("Proofs")
  tab.set_printing(each(false, true))
  expect [16, 17].map(page => arrows_at_strip(tab, page)) == [["14"], ["14", "14"]]
}

test "at the binding, there's no arrow to the facing page, and a red one over a gap" {
  set_time_limit(120s)
  is_printing = each(false, true)
  tab = open_tab("/")
  tab.click("Proofs")
  tab.set_printing(is_printing)
  expect [2, 3].map(page => arrows_at_strip(tab, page)) == [[], []]

  tab.set_printing(false)
  tab.type("Scale", "29")
  tab.set_printing(is_printing)
  expect [6, 7].map(page => arrows_at_strip(tab, page)) == [["8"], ["8"]]
  red = tab.bounding_box(css("{proof_of(6)} .over-gap", text: "8"))
  expect red.x < tab.bounding_box(css("{proof_of(6)} .swallowed")).x
}

// Whether any arrow touches another, or a `part`, on the spread that has this page.
fn has_clash(tab: BrowserTab, page: Int, part: Str) -> Bool {
  drawn = tab.bounding_boxes(css("{proof_of(page)} .arrow"))
  everything = drawn + tab.bounding_boxes(css("{proof_of(page)} {part}"))
  drawn.any(arrow => everything.count(box => box.overlaps(arrow)) > 1)
}

test "an arrow at the top right corner is clear of the page number" {
  set_time_limit(120s)
  tab = open_afresh(20, :glued)
  tab.click("Proofs")
  tab.set_printing(each(false, true))
  expect arrows(tab, 20) == ["18", "19", "19", "23"]
  expect not has_clash(tab, 20, ".folio")
}

test "an arrow at a sideways spread's bottom left corner is clear of the page number" {
  set_time_limit(120s)
  tab = open_afresh(21, :glued)
  tab.click("Proofs")
  (width, is_printing) = each((320, false), (1280, false), (1280, true))
  tab.resize(width, 800)
  tab.set_printing(is_printing)
  expect arrows(tab, 20).first() == "18"
  expect not has_clash(tab, 20, ".folio")
}

test "of four crossings along one edge, two get arrows, and no arrows touch" {
  set_time_limit(120s)

  // The later three are 11, 16 and 26 mm from the first.
  tab = open_afresh(22, :glued)
  tab.click("Proofs")
  tab.set_printing(each(false, true))
  expect arrows(tab, 6) == ["5", "8", "8", "9", "8", "8"]
  expect arrows_at_strip(tab, 6) + arrows_at_strip(tab, 7) == ["8", "8"]
  expect not has_clash(tab, 6, ".folio")
}

test "an arrow is clear of a place's mark" {
  set_time_limit(120s)

  // These are beside Ferry Fork and Marram.
  (layout, page, edge, named) = each(
    (overhanging.wire_at_29(), 8, Edge.east, "5"),
    (fresh_book(Format { scale: 20, binding: :sewn }), 24, Edge.west, "23"),
  )

  tab = open_saved(layout)
  tab.click("Proofs")
  tab.set_printing(each(false, true))
  expect arrows_on(tab, page, edge).has(named)
  expect not has_clash(tab, page, ".mark")
}

fn boxes_of(tab: BrowserTab, part: Str) -> List<BoundingBox> {
  tab.bounding_boxes(css("figure {part}"))
}

// The ground under those of the boxes that are drawn on `paper`, which shows `frame`.
fn ground_under(boxes: [BoundingBox], paper: BoundingBox, frame: Area) -> List<Area> {
  boxes.filter(box => box.overlaps(paper)).map(box => on_ground(box, paper, frame))
}

// In print the trail's line is 1.35 mm wide, with its white bed or where it's red. An arrow's box
// leaves out 0.15 mm of its outline, and is rounded to a meter.
fn covers_trail(arrow: Area, scale: Scale) -> Bool {
  not route.trail.within(arrow.grown(825 * scale / 1000 - 1)).is_empty()
}

test "a printed arrow doesn't hide the trail" {
  set_time_limit(120s)

  // The first is on the way into St Orrin.
  (scale, binding, page, named) =
    each((20, Binding.wire, 21, "19"), (23, Binding.glued, 8, "5"), (23, Binding.glued, 9, "7"))

  tab = open_afresh(scale, binding)
  tab.click("Proofs")
  tab.set_printing(true)
  format = Format { scale, binding }
  spread = book.bind(fresh_book(format), route.trail)[page / 2 - 1].spread
  drawn = ground_under(
    tab.bounding_boxes(css("{proof_of(page)} .arrow", text: named)),
    tab.bounding_box(css(proof_of(page))),
    spread.frame(format),
  ).filter(arrow => spread.page(format, Side.all[page % 2]).contains(arrow))

  expect not drawn.is_empty() and drawn.all(arrow => not covers_trail(arrow, scale))
  expect not has_clash(tab, page, ":is(.mark, .swallowed)")
  if page == 21 { expect arrows_on(tab, page, :south).has(named) }
}

fn is_clear(arrow: Area, others: [Area]) -> Bool {
  others.all(other => {
    max(arrow.left, other.left) > min(arrow.right, other.right)
      or max(arrow.top, other.top) > min(arrow.bottom, other.bottom)
  })
}

fn gap_to(edge: Edge, inner: Area, outer: Area) -> Int {
  match edge {
    :north => inner.top - outer.top
    :east => outer.right - inner.right
    :south => outer.bottom - inner.bottom
    :west => inner.left - outer.left
  }
}

// Whether an arrow could slide along its edge to somewhere in `room`, with a millimeter between it
// and the trail, and all that's `taken`.
fn has_room(arrow: Area, edge: Edge, room: [Area], taken: [Area], scale: Scale) -> Bool {
  for slide in -148 * scale..=148 * scale by scale {
    (from, to) = (slide - scale, slide + scale)
    moved = if edge is :north | :south {
      Area { ..arrow, left: arrow.left + from, right: arrow.right + to }
    } else {
      Area { ..arrow, top: arrow.top + from, bottom: arrow.bottom + to }
    }

    if room.all(area => area.contains(moved))
        and is_clear(moved.grown(scale), taken)
        and not covers_trail(moved.grown(scale), scale) {
      return true
    }
  }

  false
}

// Measures every arrow as the browser draws it, and says what's wrong with any of them. Only in a
// layout that's made by hand may a lack of room leave a printed one on the trail, or far away.
fn misplaced(
  tab: BrowserTab,
  layout: Layout,
  medium: Medium = :screen,
  is_fresh: Bool = false,
) -> List<Text> {
  (format, openings) = (layout.format, book.bind(layout, route.trail))
  runs = continuations.runs(openings, format, route.trail)
  (papers, arrow_boxes) = (boxes_of(tab, ".proof"), boxes_of(tab, ".arrow"))
  (folios, marks) = (boxes_of(tab, ".folio"), boxes_of(tab, ":is(.mark, .alarm)"))
  outlines = boxes_of(tab, ".arrow path")
  reach = format.scale * (if medium == :print { 55 } else { 30 })
  var faults = List<Text>()
  for opening in openings {
    (frame, paper) = (opening.spread.frame(format), papers[opening.number - 1])
    drawn = ground_under(arrow_boxes, paper, frame)
    wanted = [Border.outer, :binding(:first), :binding(:second)].flat_map(
      border => continuations.along(border, opening, runs, format, route.trail)
    )

    expect drawn.size == wanted.size
    for i, arrow in wanted {
      (under, page) = (drawn[i], opening.spread.page(format, arrow.side))
      nearby = Area.around([arrow.point], reach)
      taken = ground_under(folios + marks, paper, frame) + drawn[..i]
      is_excused = medium == :print and not is_fresh
      is_near = nearby.contains(under)
        or (is_excused and not has_room(under, arrow.edge, [page, nearby], taken, format.scale))
      is_off_trail = medium == :screen
        or not covers_trail(under, format.scale)
        or (is_excused and not has_room(under, arrow.edge, [page], taken, format.scale))

      for (is_right, fault) in [
        (page.contains(under), "isn't wholly on its page"),
        (gap_to(arrow.edge, under, page) <= format.scale, "isn't at its edge"),
        (is_near, "is far from its crossing"),
        (is_off_trail, "covers the trail"),
        (ground_under(outlines, paper, frame)[i].grown(1).contains(under), "spills its number"),
        (is_clear(under, ground_under(folios, paper, frame)), "touches a page number"),
        (is_clear(under, ground_under(marks, paper, frame)), "touches a mark"),
        (is_clear(under, drawn[..i]), "touches another arrow"),
      ] {
        if not is_right { faults.push("{arrow.page} on {opening.pages()} {fault}") }
      }
    }
  }

  faults
}

fn expect_well_placed(layout: Layout, is_fresh: Bool = false) {
  tab = open_saved(layout)
  tab.click("Proofs")
  expect misplaced(tab, layout) == []
  tab.resize(320, 800)
  expect misplaced(tab, layout) == []
  tab.resize(1280, 800)
  tab.set_printing(true)
  expect misplaced(tab, layout, medium: :print, is_fresh: is_fresh) == []
}

test "an arrow is clear of the ring around a lost place" {
  set_time_limit(120s)

  // Kittering is in both bindings, and 5 m inside the second frame's top edge.
  expect_well_placed(laid([(5000, 6200, :upright), (5000, 9050, :upright)]))
}

test "every arrow can be read, in every fresh book" {
  set_time_limit(10m)
  format = Format { scale: each(closest_scale..=widest_scale), binding: each(Binding.all) }
  expect_well_placed(fresh_book(format), is_fresh: true)
}

fn strewn(seed: u64, spreads: Int) -> Layout {
  var chance = random.new(seed)
  scale = closest_scale + chance.below(widest_scale - closest_scale + 1)
  var layout = Layout(Format { scale, binding: Binding.all[chance.below(3)] }, 24)
  for _ in 0..spreads {
    (east, south) = (chance.below(200 * scale), chance.below(200 * scale))
    near = route.trail.point_at(chance.below(route.trail.length))
    add_saved(
      edit layout,
      near.shifted(east - 100 * scale, south - 100 * scale),
      Orientation.all[chance.below(2)],
    )
  }

  layout
}

test "every arrow can be read, in spreads that are strewn along the trail" {
  set_time_limit(120s)
  expect_well_placed(strewn(each(1, 2, 3, 4, 5, 6), 20))
}

test "every arrow can be read, in a book of over a hundred pages" {
  set_time_limit(5m)
  expect_well_placed(strewn(7, 100))
}

test "the arrows follow a change of scale while the proofs are open" {
  set_time_limit(120s)
  var layout = strewn(1, 20)
  tab = open_saved(layout)
  tab.click("Proofs")
  for scale in [widest_scale, closest_scale] {
    tab.type("Scale", "{scale}")
    layout.set_scale(scale)
    expect misplaced(tab, layout) == []
  }
}
