// What the page says that a spread is worth.
import test_tabs { BrowserTab, css, open_tab }
import ./editor {
  figure_of, figures, open_afresh, open_saved, select_pages, selected_pages, start_drag, tracing,
}
import ./rules/ground { Point }
import ./rules/layout { Layout }
import ./rules/overhanging
import ./rules/spread { Format }

with test_tabs

const spares = css("#tracing .spare")

fn worth_of(tab: BrowserTab, pages: Str) -> Text {
  select_pages(tab, pages)
  tab.texts(css(".worth")).join("\n")
}

fn open_twins() -> BrowserTab {
  var layout = Layout(Format { scale: 25, binding: :glued }, 22)
  for _ in 0..2 { layout.add(Point(3300, 5250), :sideways) }

  open_saved(layout)
}

test "removing a spread of the first draft loses what it said" {
  tab = open_tab("/")
  expect worth_of(tab, "10–11") == "Only here: 1,390 m of trail"
  expect worth_of(tab, "2–3") == "Only here: 3,938 m of trail, Port Ansel"
  expect tab.count(spares) == 0
  expect (figures(tab)[1], figures(tab)[3]) == ("Missing 4.06 km", "Places 14 of 16")
  tab.click("Remove")
  expect (figures(tab)[1], figures(tab)[3]) == ("Missing 8.00 km", "Places 13 of 16")
}

test "a spread that's added to a whole book is spare, and its neighbor is worth less" {
  tab = open_afresh(25, :glued)
  expect worth_of(tab, "6–7") == "Only here: 6,023 m of trail, Keeper’s Turn, Saltcote"
  expect worth_of(tab, "10–11") == "Only here: 1,857 m of trail"
  tab.click("Add a spread")
  expect selected_pages(tab) == "Pages 14–15, upright"
  expect worth_of(tab, "14–15") == "Spare: nothing is lost without it"
  expect tab.texts(css("#tracing .selected .spare")) == ["Spare"]
  expect worth_of(tab, "10–11") == "Only here: 1,227 m of trail"
}

test "two identical spreads are both spare, until either goes" {
  tab = open_twins()
  expect tab.texts(spares) == ["Spare", "Spare"]
  select_pages(tab, each("2–3", "4–5"))
  tab.click("Remove")
  expect tab.count(spares) == 0 and worth_of(tab, "2–3").starts_with("Only here: ")
}

test "the worth and the labels follow a drag" {
  tab = open_twins()
  start_drag(tab, (3300, 5250), (11_000, 10_700))
  expect tab.count(spares) == 0 and tab.has_text(css(".worth"), "m of trail, Ferry Fork")
  tab.point_at(tracing, 20_000.0, 2000.0)
  expect tab.count(spares) == 1 and tab.is_visible("Spare: nothing is lost without it")
}

test "a spare is labeled on the map and under Proofs, but not in print" {
  tab = open_saved(overhanging.sewn_at_28())
  expect figures(tab)[5] == "Pages 20 of 22"
  select_pages(tab, "20–21")
  expect tab.attribute(css(".frame.selected"), "aria-description") == "Spare"
  (view, label) =
    each(("Map", css("#tracing .selected .spare")), ("Proofs", css("{figure_of(20)} .spare")))
  tab.click(view)
  expect tab.is_visible(label) and tab.texts(css(".spare")) == ["Spare"]
  tab.set_printing(true)
  expect not tab.is_visible(label)
}
