import ../rules/samples { laid }

test "two spreads in the very same place have their page numbers at opposite ends" {
  layout = laid([(20_000, 3000, :upright), (20_000, 3000, :upright)])
  placed = place_all(book.bind(layout, route.trail), [], layout.format)
  expect placed.map(labels => labels.folios_at) == [Point(20_000, 1780), Point(20_000, 4220)]
}
