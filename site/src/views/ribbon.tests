import test_tabs { BrowserTab, css }
import ../editor { open_saved, open_with, selected_pages }
import ../rules/model
import ../rules/samples { fresh_book, laid, meters_missing }
import ../rules/spread { Format, Orientation }

with test_tabs

// The first has the start of the trail on page 2. The second has Marram on page 4, and Pedlar's
// Gate on page 5.
const far_apart: List<(Int, Int, Orientation)> = [
  (5000, 4000, :upright), (20_000, 10_000, :upright),
]

fn meters_drawn(tab: BrowserTab, selector: Str) -> F64 {
  var pixels = 0.0
  for box in tab.bounding_boxes(css(selector)) { pixels += box.width }

  54_550.0 * pixels / tab.bounding_box(css(".ribbon .line")).width
}

test "the ribbon's pages and gaps are as long as they are on the ground" {
  tab = open_with(far_apart)
  missing = F64(meters_missing(route.trail, far_apart))
  expect meters_drawn(tab, ".missing").is_near(missing, 20.0)
  expect meters_drawn(tab, ".run").is_near(54_550.0 - missing, 20.0)
  expect tab.count(css(".stop.lost")) == 12
}

test "each gap is as far along the ribbon as it is along the trail" {
  (tab, layout) = (open_with(far_apart), laid(far_apart))
  gaps = model.atlas(layout.spreads, layout.format).gaps
  (line, drawn) = (tab.bounding_box(css(".ribbon .line")), tab.bounding_boxes(css(".missing")))
  expect drawn.size == gaps.size
  for i, gap in gaps {
    expect (54_550.0 * (drawn[i].x - line.x) / line.width).is_near(F64(gap.from), 20.0)
  }
}

test "a page lies over the places that it has, and a click selects its spread" {
  tab = open_with(far_apart)
  expect tab.texts(css(".run")) == ["2", "4", "5"]
  (run, marram) =
    (tab.bounding_box(css(".run", text: "4")), tab.bounding_box(css("[data-tip=Marram]")))
  expect run.x < marram.x < run.x + run.width
  tab.click(css(".run", text: "5"))
  expect selected_pages(tab) == "Pages 4–5, upright"
}

test "page 3's piece of the estuary isn't hidden under page 8's" {
  tab = open_saved(fresh_book(Format { scale: 40, binding: :glued }))
  threes = tab.bounding_boxes(css(`.run[data-tip="Page 3"]`))
  eights = tab.bounding_boxes(css(`.run[data-tip="Page 8"]`))
  expect not threes.any(three => eights.any(eight => eight.overlaps(three)))
}

test "each spread in a pile has a row to itself, and the ribbon grows no taller" {
  pile = each(1, 3, 4, 7)
  tab = open_with(List.filled(pile, far_apart[0]))
  (runs, room) = (tab.bounding_boxes(css(".run")), tab.bounding_box(css(".runs")))
  expect runs.size == pile and room.height == 47.0
  for i, run in runs {
    expect (run.y - room.y).is_near(42.0 * F64(i) / F64(max(pile, 3)), 0.1)
    expect runs.count(other => other.overlaps(run)) == 1
  }
}
