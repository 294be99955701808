// Where the continuation arrows are drawn on the proofs.
import test_tabs { BrowserTab, css }
import ../editor { open_with }
import ../rules/continuations { Edge }
import ../rules/spread { Binding, Scale }

with test_tabs

fn fresh_proofs(scale: Scale, binding: Binding) -> BrowserTab {
  tab = open_with([])
  tab.type("Scale", "{scale}")
  tab.type("Binding", "{binding.label}, {2 * binding.lost_mm} mm")
  for control in ["More", "Lay out afresh", "Proofs"] { tab.click(control) }

  tab
}

// The selector of the proof that has this page.
fn proof_of(page: Int) -> Text { "figure:nth-of-type({page / 2}) .proof" }

// The selector of the arrows that point out through an edge.
table pointing(edge: Edge) -> Str {
  :east  => `.continuation[transform$="rotate(0)"]`
  :south => `.continuation[transform$="rotate(90)"]`
  :west  => `.continuation[transform$="rotate(180)"]`
  :north => `.continuation[transform$="rotate(270)"]`
}

// The arrows of the spread that has this page, in walking order.
fn arrows(tab: BrowserTab, page: Int) -> List<Text> {
  tab.texts(css("{proof_of(page)} .continuation"))
}

fn arrows_on(tab: BrowserTab, page: Int, edge: Edge) -> List<Text> {
  tab.texts(css("{proof_of(page)} {pointing(edge)}"))
}

test "crossings that are far apart on one edge each get an arrow, on the map too" {
  // They're 27 and then 46 mm apart.
  tab = fresh_proofs(20, :sewn)
  expect arrows_on(tab, 24, :east) == ["27", "27", "27"]
  on_proofs = tab.texts(css("figure .continuation"))
  tab.click("Map")
  expect tab.texts(css("#tracing .continuation")) == on_proofs
}

test "crossings within 20 mm share an arrow, whether the trail is coming or going" {
  expect arrows(fresh_proofs(24, :wire), 10) == ["9", "12"]
}

test "an arrow whose crossing is in the binding is printed on that crossing's page" {
  tab = fresh_proofs(25, :wire)
  tab.set_printing(each(false, true))

  // The trail crosses 3 mm left of the fold.
  expect arrows_on(tab, 6, :north) == ["5"]
  five = tab.bounding_box(css("{proof_of(6)} {pointing(:north)}"))
  expect five.x + five.width < tab.bounding_box(css("{proof_of(6)} .swallowed")).x

  expect arrows_on(tab, 10, :north) == ["13", "13"]
  strip = tab.bounding_box(css("{proof_of(10)} .swallowed"))
  [left, right] = tab.bounding_boxes(css("{proof_of(10)} {pointing(:north)}")) else panic("not two")
  expect left.x + left.width < strip.x and strip.x + strip.width < right.x
}
