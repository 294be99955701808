// The layout that's being worked on, and all that follows from it. It's saved in the browser, and
// other files can change it only by calling the functions here.
import storage
import ./land/first_draft { first_draft }
import ./land/marram_way { route }
import ./rules/book
import ./rules/continuations
import ./rules/findings
import ./rules/ground { Point }
import ./rules/layout { Layout }

live store = storage.slot("layout", first_draft(), on.outside_change: put_back())

// A spread that's being dragged. It isn't saved until it's dropped, so a drag can be called off.
data Carried { id: Int, center: Point }

var carried: Carried? = none
var selected_id: Int? = none

pub live layout = with_carried(@store.value, @carried)
pub live format = @store.value.format
pub live openings = book.bind(@layout, route.trail)
pub live runs = continuations.runs(@openings, @format, route.trail)
pub live coverage = findings.trail_coverage(@layout, route.trail)

pub live selected = @openings.first_where(opening => opening.spread.id == @selected_id)
pub live is_carrying = @carried is not none

fn with_carried(take saved: Layout, moved: Carried?) -> Layout {
  if moved is some(Carried { id, center }) { saved.move(id, center) }
  saved
}

fn change(make_change: fn(edit Layout)) {
  @store.read_again()
  var changed = copy @store.value
  make_change(edit changed)
  if changed != @store.value { @store.set(changed) }
}

pub fn select(id: Int?) { @selected_id = id }

pub fn pick_up(id: Int) {
  spread = @store.value.find(id) else return
  @carried = Carried { id, center: spread.center }
  @selected_id = id
}

pub fn carry_to(center: Point) {
  if @carried is some(carried) { @carried = Carried { ..carried, center } }
}

pub fn drop() {
  Carried { id, center } = replace(edit @carried, none) else return
  change(it => it.move(id, center))
}

pub fn put_back() { @carried = none }

pub fn nudge(id: Int, east: Int, south: Int) {
  change(it => if it.find(id) is some(spread) { it.move(id, spread.center.shifted(east, south)) })
}
