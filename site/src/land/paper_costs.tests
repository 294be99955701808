import ../rules/samples { fresh_book }
import ../rules/spread { Binding, widest_scale }

test "each cost is what the planner takes" {
  set_time_limit(120s)
  format = Format { scale: each(closest_scale..=widest_scale), binding: each(Binding.all) }
  expect pages_needed(format) == fresh_book(format).page_count()
}
