// Steps and questions that the page tests share.
import json
import test_tabs { BoundingBox, BrowserTab, css, open_tab, role }
import ./rules/ground { Area, Point }
import ./rules/layout { Layout }
import ./rules/samples { laid }
import ./rules/spread { Binding, Orientation, Scale }

// Opens the page with these spreads saved, at 1:20,000. Their ids count from 1.
pub fn open_with(spreads: [(Int, Int, Orientation)]) -> BrowserTab { open_saved(laid(spreads)) }

pub fn open_saved(layout: Layout) -> BrowserTab {
  tab = open_tab("/")
  tab.store(:unsent, "layout", json.encode(layout))
  tab
}

pub fn saved_layout(tab: BrowserTab) -> Layout {
  text = tab.stored(:unsent, "layout") else panic("nothing is saved")
  json.try_decode<Layout>(text) else panic("the save can't be read")
}

pub fn choose(tab: BrowserTab, item: Str) {
  tab.click("More")
  tab.click(role(:menuitem, item))
}

// The first draft, laid out afresh in another format.
pub fn open_afresh(scale: Scale, binding: Binding) -> BrowserTab {
  tab = open_tab("/")
  tab.type("Scale", "{scale}")
  tab.type("Binding", "{binding.label}, {2 * binding.lost_mm} mm")
  choose(tab, "Lay out afresh")
  tab
}

pub fn select_pages(tab: BrowserTab, pages: Str) {
  tab.focus(css(".frame[aria-label^=\"Pages {pages},\"]"))
}

// The selector of the proof that has this page, with its caption.
pub fn figure_of(page: Int) -> Text { "figure:nth-of-type({page / 2})" }

pub fn proof_of(page: Int) -> Text { "{figure_of(page)} .proof" }

// The x, y, width and height of a <rect>.
pub fn rectangle(tab: BrowserTab, selector: Str) -> List<Int> {
  ["x", "y", "width", "height"].map(
    name => tab.attribute(css(selector), name)?.to_int() else panic("no {name}")
  )
}

// The ground under a box that's drawn on `paper`, which shows `frame`.
pub fn on_ground(box: BoundingBox, paper: BoundingBox, frame: Area) -> Area {
  (x, y) = (box.x - paper.x, box.y - paper.y)
  sides = [x, y, x + box.width, y + box.height]
  meters = sides.filter_map(side => (side * F64(frame.width()) / paper.width).round().to_int())
  corner = Point(frame.left, frame.top)
  Area.around([corner.shifted(meters[0], meters[1]), corner.shifted(meters[2], meters[3])], 0)
}

pub const tracing = css("#tracing")
pub const frames = css("#tracing .frame")

// Where a spread's frame is drawn.
pub fn center_of(tab: BrowserTab, id: Int) -> (Int, Int) {
  [x, y, width, height] = rectangle(tab, "#spread-{id} .outline") else panic("not a rectangle")
  (x + width / 2, y + height / 2)
}

// A pointer can only say which pixel it's on, and a pixel is about 30 m.
pub fn is_near(found: (Int, Int), wanted: (Int, Int)) -> Bool {
  (found.0 - wanted.0).abs() <= 35 and (found.1 - wanted.1).abs() <= 35
}

pub fn selected_pages(tab: BrowserTab) -> Text? {
  frame = css(".frame.selected")
  if tab.count(frame) == 0 { none } else { tab.name_of(frame) }
}

pub fn start_drag(tab: BrowserTab, from: (Int, Int), to: (Int, Int)) {
  tab.point_at(tracing, F64(from.0), F64(from.1))
  tab.pointer_down()
  tab.point_at(tracing, F64(to.0), F64(to.1))
}

pub fn click_map(tab: BrowserTab, at: (Int, Int)) {
  start_drag(tab, at, at)
  tab.pointer_up()
}

pub fn figures(tab: BrowserTab) -> List<Text> { tab.texts(css(".figures > div")) }
