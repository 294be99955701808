// What a pin does on the page.
import json
import test_tabs { BrowserTab, css, open_tab }
import ./editor {
  center_of, choose, click_map, figure_of, figures, open_with, saved_layout, selected_pages,
  start_drag, tracing,
}
import ./land/first_draft { first_draft }
import ./rules/ground { Point }
import ./rules/samples { laid }
import ./rules/spread { Spread }

with test_tabs

const pins = css("#tracing .pin")

// Pages 18–19 of the first draft.
const ninth = Spread { id: 9, center: Point(20_700, 8900), orientation: :sideways, is_pinned: true }

fn open_with_ninth_pinned() -> BrowserTab {
  tab = open_tab("/")
  tab.focus("Pages 18–19, sideways")
  tab.click("Pin")
  tab
}

fn pinned(tab: BrowserTab) -> List<Spread> {
  saved_layout(tab).spreads.filter(spread => spread.is_pinned)
}

test "Pin becomes Unpin, K does both, and each is a step of Undo" {
  tab = open_with_ninth_pinned()
  expect pinned(tab) == [ninth] and tab.count(pins) == 1
  expect tab.is_disabled("Turn") and tab.is_disabled("Remove") and tab.is_focused("Unpin")
  tab.press("k")
  expect pinned(tab) == [] and tab.count(pins) == 0
  expect tab.is_enabled("Turn") and tab.is_enabled("Remove") and tab.is_enabled("Pin")
  tab.press("k")
  for wanted in [1, 0, 1] {
    expect tab.count(pins) == wanted
    tab.click("Undo")
  }

  expect saved_layout(tab) == first_draft() and tab.is_disabled("Undo")
}

test "no drag or key changes a pinned spread, or adds a step to undo" {
  tab = open_with_ninth_pinned()
  before = saved_layout(tab)
  expect tab.count(css(".turn-handle")) == 0
  start_drag(tab, (20_700, 8000), (15_000, 4000))
  expect center_of(tab, 9) == (20_700, 8900)
  tab.pointer_up()
  for key in ["left", "up", "shift+right", "down", "t", "enter", "space", "delete", "backspace"] {
    tab.press_in(css("#spread-9"), key)
    expect saved_layout(tab) == before and selected_pages(tab) == "Pages 18–19, sideways"
  }

  tab.click("Undo")
  expect saved_layout(tab) == first_draft() and tab.count(css(".turn-handle")) == 1
}

test "Lay out afresh fills the gaps around a pin, which the chart ignores" {
  tab = open_with_ninth_pinned()
  expect tab.texts(css(".cost")) == ["Laid out afresh without pins, the trail takes 20 pages."]
  choose(tab, "Lay out afresh")
  expect figures(tab)[5] == "Pages 22 of 22" and pinned(tab) == [ninth]
  expect tab.is_visible("Ready for the printer")

  choose(tab, "Restore the first draft")
  expect pinned(tab) == []
  expect tab.texts(css(".cost")) == ["Laid out afresh, the trail takes 20 pages."]
}

test "a pin outlasts Remove every spread, a new scale and a reload, but not Unpin" {
  tab = open_with_ninth_pinned()
  choose(tab, "Remove every spread")
  tab.type("Scale", "30")
  tab.reload()
  expect saved_layout(tab).spreads == [ninth] and tab.count(pins) == 1
  expect center_of(tab, 9) == (20_700, 8900) and tab.attribute(css(".outline"), "width") == "4440"
  tab.focus("Pages 2–3, sideways")
  tab.click("Unpin")
  tab.press("delete")
  expect saved_layout(tab).spreads == []
}

test "clicks go through a pile of pinned spreads" {
  tab = open_with([(5000, 7000, :upright), (5000, 8000, :sideways)])
  for key in ["n", "k", "n", "k", "escape"] { tab.press(key) }

  expect tab.count(pins) == 2
  for pages in ["Pages 2–3, upright", "Pages 4–5, sideways", "Pages 2–3, upright"] {
    click_map(tab, (5500, 7200))
    expect selected_pages(tab) == pages
  }
}

test "K in the middle of a drag pins the spread where it was" {
  tab = open_with([(5000, 7000, :upright)])
  start_drag(tab, (5000, 7000), (9000, 9000))
  tab.press("k")
  tab.point_at(tracing, 12_000.0, 9000.0)
  tab.pointer_up()
  expect pinned(tab).map(spread => spread.center) == [Point(5000, 7000)]
}

test "a pin that another tab has put in unheard is respected" {
  tab = open_with([(5000, 7000, :upright)])
  tab.press("n")
  var theirs = laid([(5000, 7000, :upright)])
  theirs.set_pinned(1, true)
  tab.store(:unsent, "layout", json.encode(theirs), is_heard: false)
  match each("right", "t", "delete", "k", "Remove every spread", "Lay out afresh") {
    item if item.has(' ') => choose(tab, item)
    key => tab.press(key)
  }

  expect pinned(tab) == theirs.spreads
}

test "a pin shows on the map and under Proofs, but not in print" {
  tab = open_with_ninth_pinned()
  (view, pin) = each(("Map", pins), ("Proofs", css("{figure_of(18)} .pin")))
  tab.click(view)
  expect tab.is_visible(pin) and tab.count(css(".pin")) == 1
  tab.set_printing(true)
  expect not tab.is_visible(pin)
}

test "a save that says nothing of pins opens as it was, with none" {
  tab = open_tab("/")
  tab.store(
    :unsent,
    "layout",
    `{"format":{"scale":31,"binding":"wire"},"allowance":14,"spreads":[`
      + `{"id":2,"center":{"x":3300,"y":5250},"orientation":"sideways"},`
      + `{"id":7,"center":{"x":9000,"y":12000},"orientation":"upright"}]}`,
  )

  tab.reload()
  expect (tab.value("Scale"), tab.value("Binding"), figures(tab)[5])
    == ("31", "wire", "Pages 4 of 14")
  expect (center_of(tab, 2), center_of(tab, 7)) == ((3300, 5250), (9000, 12_000))
  expect tab.name_of(css("#spread-2")) == "Pages 2–3, sideways" and tab.count(pins) == 0
}
