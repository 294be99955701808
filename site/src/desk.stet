// The layout that's being worked on, and all that follows from it. It's saved in the browser, and
// other files can change it only by calling the functions here.
import storage
import extra/undo { History }
import ./land/first_draft { first_draft }
import ./land/labels
import ./land/marram_way { route }
import ./rules/book
import ./rules/continuations
import ./rules/ground { Point }
import ./rules/layout { Allowance, Layout }
import ./rules/planner
import ./rules/readiness
import ./rules/spread { Binding, Scale }
import ./rules/worth

// The area `:unsent` outlasts a crash. Until something is saved there, a layout that an earlier
// version of the page saved stands in.
live earlier_store = storage.slot("layout", first_draft())

live store =
  storage.slot("layout", @earlier_store.value, area: :unsent, on.outside_change: follow_other_tab())

// A spread that's being dragged. It isn't saved until it's dropped, so a drag can be called off.
// It has no `center` until the pointer moves, since even a move of nothing would bring a frame that
// hangs over onto the sheet.
data Carried { id: Int, center: Point? = none }

// Changes that come in runs. A run of the same one is a single step to undo, until there's a pause.
type Burst = nudging(id: Int) | scaling

const shortest_pause = 2s

var history = History<Layout>.new()
var last_burst: Burst? = none
var last_saved_at = Clock.monotonic()
var carried: Carried? = none
var selected_id: Int? = none

pub live layout = with_carried(@store.value, @carried)
pub live format = @store.value.format
pub live openings = book.bind(@layout, route.trail)
pub live runs = continuations.runs(@openings, @format, route.trail)
pub live labeled = labels.place_all(@openings, @runs, @format)
pub live readiness = readiness.of(@layout, route)
pub live coverage = @readiness.coverage
pub live lost_places = @readiness.lost_places

live worths = worth.of_each(@layout, route)
pub live spare_ids = @worths.filter(it => it.is_spare()).map(it => it.id)

pub live can_undo = @history.can_undo()
pub live can_redo = @history.can_redo()
pub live selected = @openings.first_where(opening => opening.spread.id == @selected_id)
pub live selected_labels = @labeled.first_where(it => it.opening == @selected)
pub live selected_worth = @worths.first_where(it => it.id == @selected_id)
pub live is_carrying = @carried is not none

fn with_carried(take saved: Layout, moved: Carried?) -> Layout {
  if moved is some(Carried { id, center: some(center) }) { saved.move(id, center) }
  saved
}

fn change(make_change: fn(edit Layout), burst: Burst? = none) {
  @store.read_again()
  var changed = copy @store.value
  make_change(edit changed)
  if changed == @store.value { return }

  has_paused = Clock.monotonic() - @last_saved_at >= shortest_pause
  if burst is none or burst != @last_burst or has_paused { @history.record(@store.value) }
  save(changed, burst)
}

// This is meant for the spread as it's shown, so it's dropped if another tab turns out to have
// changed that spread.
fn change_spread(id: Int, make_change: fn(edit Layout), burst: Burst? = none) {
  shown = @store.value.find(id)
  @store.read_again()
  if @store.value.find(id) == shown { change(make_change, burst: burst) }
}

fn save(changed: Layout, burst: Burst?) {
  @store.set(changed)
  @last_burst = burst
  @last_saved_at = Clock.monotonic()
  deselect_if_gone()
}

// A later spread may be given the id of one that has gone.
fn deselect_if_gone() {
  if @selected is none { @selected_id = none }
}

pub fn undo() {
  @store.read_again()
  var earlier = copy @store.value
  if @history.undo(edit earlier) { save(earlier, none) }
}

pub fn redo() {
  @store.read_again()
  var later = copy @store.value
  if @history.redo(edit later) { save(later, none) }
}

// This tab's history no longer leads to what's saved, so undoing would erase the other's work.
fn follow_other_tab() {
  put_back()
  @history.clear()
  @last_burst = none
  deselect_if_gone()
}

pub fn set_scale(scale: Scale) { change(it => it.set_scale(scale), burst: :scaling) }

pub fn set_binding(binding: Binding) { change(it => it.set_binding(binding)) }

pub fn set_allowance(pages: Allowance) { change(it => it.set_allowance(pages)) }

pub fn select(id: Int?) { @selected_id = id }

pub fn pick_up(id: Int) {
  if @store.value.find(id) is not none { @carried = Carried { id } }
}

pub fn carry_to(center: Point) {
  if @carried is some(carried) { @carried = Carried { ..carried, center } }
}

pub fn drop() {
  dropped = replace(edit @carried, none) else return
  change_spread(dropped.id, it => it = with_carried(it, dropped))
}

pub fn put_back() { @carried = none }

pub fn nudge(id: Int, east: Int, south: Int) {
  spread = @layout.find(id) else return
  change_spread(id, it => it.move(id, spread.center.shifted(east, south)), burst: :nudging(id))
}

// Returns the new spread's id.
pub fn add() -> Int {
  var id = 0
  change(it => id = planner.add_one(edit it, route))
  id
}

pub fn turn_selected() {
  if @selected_id is some(id) { change_spread(id, it => it.turn(id)) }
}

pub fn remove_selected() {
  if @selected_id is some(id) { change_spread(id, it => it.remove(id)) }
}

pub fn set_selected_pinned(is_pinned: Bool) {
  if @selected_id is some(id) { change_spread(id, it => it.set_pinned(id, is_pinned)) }
}

// Returns how many spreads it added.
pub fn fill_gaps() -> Int {
  var added = 0
  change(it => {
    before = it.spreads.size
    planner.fill_gaps(edit it, route)
    added = it.spreads.size - before
  })

  added
}

// This has any change of another tab's that hasn't been heard of yet.
pub fn newest_layout() -> Layout {
  @store.read_again()
  @store.value
}

pub fn replace_layout(fitted: Layout) {
  put_back()
  change(it => it = fitted)
}

pub fn clear() { change(it => it.clear()) }

pub fn lay_out_afresh() {
  select(none)
  change(it => {
    it.clear()
    planner.fill_gaps(edit it, route)
  })
}

pub fn restore_first_draft() {
  select(none)
  change(it => it = first_draft())
}
