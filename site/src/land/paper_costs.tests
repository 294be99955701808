import ../rules/layout { Layout }
import ../rules/planner
import ../rules/spread { Binding, widest_scale }
import ./marram_way { route }

test "each cost is what the planner takes" {
  set_time_limit(120s)
  format = Format { scale: each(closest_scale..=widest_scale), binding: each(Binding.all) }
  var layout = Layout(format, 24)
  planner.fill_gaps(edit layout, route)
  expect pages_needed(format) == layout.page_count()
}
