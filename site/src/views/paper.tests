import test_tabs { css, open_tab }
import ../editor { center_of, choose, figures, frames, open_with, rectangle }

with test_tabs

test "a new scale resizes every frame about its center, even at the sheet's edge" {
  tab = open_with([(5001, 7003, :upright), (0, 19_000, :sideways)])
  tab.type("Scale", "40")
  expect tab.is_visible("Scale 1:40,000") and tab.is_visible("1 cm is 400 m")
  expect rectangle(tab, "#spread-1 .outline") == [801, 4043, 8400, 5920]
  expect rectangle(tab, "#spread-2 .strip") == [-2960, 18_760, 5920, 480]
  for scale in ["15", "33", "20"] {
    tab.type("Scale", scale)
    expect (center_of(tab, 1), center_of(tab, 2)) == ((5001, 7003), (0, 19_000))
  }
}

test "a thinner binding, or a more generous scale, can free a village" {
  // Kittering is 94 m from the fold.
  tab = open_with([(5000, 7000, :upright)])
  readable = css("#tracing .place:not(.lost)")
  tab.type("Binding", "Sewn, 6 mm")
  expect tab.texts(readable) == ["Kittering"]
  tab.type("Binding", "Glued, 12 mm")
  tab.type("Scale", "16")
  expect tab.texts(readable) == []
  tab.type("Scale", "15")
  expect tab.texts(readable) == ["Kittering"]
}

test "the cost that's quoted is what a fresh layout takes" {
  tab = open_with([])
  (scale, binding) = each(("15", "Glued, 12 mm"), ("25", "Wire, 20 mm"), ("38", "Sewn, 6 mm"))
  tab.type("Scale", scale)
  tab.type("Binding", binding)
  quoted = tab.texts(css(".cost strong"))
  choose(tab, "Lay out afresh")
  expect quoted == ["{2 * tab.count(frames)} pages"]
  expect quoted == [tab.name_of(css(".bar.current"))]
  expect figures(tab)[1] == "Missing 0.00 km"
}

test "the chart's line is at the pages allowed, and only taller bars are gray" {
  tab = open_tab("/")
  tab.type("Pages allowed", "20")
  expect tab.name_of(css(".bar.current")) == "20 pages"
  expect tab.attribute(css(".bar.current"), "y") == tab.attribute(css(".bar ~ line"), "y1")
  expect tab.count(css(".current.too-many")) == 0
  tab.type("Pages allowed", "18")
  tab.reload()
  expect tab.count(css(".current.too-many")) == 1
  expect tab.is_visible("Gaps, and 2 pages over") and figures(tab)[5] == "Pages 20 of 18"
}

test "each bar has its own scale's cost in this binding, and a click goes to that scale" {
  tab = open_with([])
  tab.type("Binding", "Wire, 20 mm")
  for scale in 15..=40 {
    bar = css(".bar:nth-of-type({scale - 14})")
    expect tab.name_of(bar) == "{pages_needed(Format { scale, binding: :wire })} pages"
  }

  tab.click(css(".bar:nth-of-type(19)"))
  expect tab.is_visible("Scale 1:33,000")
}
