// Whether the places that count as covered can be read on the proofs.
import test_tabs { css }
import ../editor { open_saved }
import ../rules/layout { Layout }
import ../rules/planner
import ../rules/spread { Format }

with test_tabs

test "in a book that's ready for the printer, a junction's name isn't in the binding" {
  set_time_limit(120s)
  var layout = Layout(Format { scale: 40, binding: :wire }, 24)
  planner.fill_gaps(edit layout, route)
  tab = open_saved(layout)
  tab.click("Proofs")
  expect tab.is_visible("Ready for the printer")
  tab.set_printing(each(true, false))

  // Only pages 10–11 have it.
  name = tab.bounding_box(css("figure .place text", text: "Three Stiles"))
  expect not name.overlaps(tab.bounding_box(css("figure:nth-of-type(5) .swallowed")))
}
