// The layout that's being worked on, and all that follows from it.
import storage
import ./land/first_draft { first_draft }
import ./land/marram_way { route }
import ./rules/book
import ./rules/continuations
import ./rules/findings

live store = storage.slot("layout", first_draft())

pub live layout = @store.value

pub live format = @layout.format
pub live openings = book.bind(@layout, route.trail)
pub live runs = continuations.runs(@openings, @format, route.trail)
pub live coverage = findings.trail_coverage(@layout, route.trail)
