// Changing the map on the table for another: new land, a town that's opened, or one that Undo
// brings back.
import page
import widgets/toasts
import ../grow/world { World }
import ../keep/record { Record }
import ../rules/era { Month }
import ./calendar
import ./keeping
import ./lens
import ./looking
import ./opening
import ./playhead { Playhead }
import ./removal
import ./session
import ./shelf
import ./tools { Tool }

// A world, where its story had got to, and the id of its entry.
pub data Scene { world: World, time: Playhead, id: Text }

type Arrival = afresh | by_undo

// The tool that a map puts in hand as it comes to the table, if any.
table tool_for(arrival: Arrival, is_founded: Bool) -> Tool? {
  _        | true  => :look
  :afresh  | false => :market
  :by_undo | false => none
}

// Returns the scene that was on the table. `kept` is what the new one's entry holds, if it has just
// been read from there.
fn swap_in(take next: Scene, arrival: Arrival, kept: Record? = none) -> Scene {
  opening.open.stop()
  removal.remove.stop_for(next.id)

  // Once the old map has gone, its last second of changes could never be kept.
  keeping.keep_now()
  before = Scene { world: session.swap(next.world), time: calendar.time, id: shelf.table_id }
  calendar.set_time(next.time)
  looking.look_away()

  // The new map gets its entry and its address at once, for a reload or a Raze's Undo to find.
  shelf.begin(next.id, session.world.seed, kept)
  keeping.keep_now()

  if tool_for(arrival, session.is_founded) is some(tool) { tools.pick(tool) }
  if arrival == :afresh { lens.set_mode(:whole_map) }
  before
}

// `kept` is what its entry holds, if it has one.
pub fn show_opened(take opened: World, shown: Month, id: Text, kept: Record?) {
  _ = swap_in(Scene { world: opened, time: Playhead.paused_in(shown), id }, :afresh, kept: kept)
}

// Returns the scene that was on the table.
pub fn start_over(take fresh: World) -> Scene {
  swap_in(Scene { world: fresh, time: Playhead(), id: page.uuid() }, :afresh)
}

pub fn return_to(take earlier: Scene) {
  before = swap_in(earlier, :by_undo)
  if not before.world.is_untouched() { offer_work_back(before, "The other map is back.", "Redo") }
}

pub fn take_new_land() {
  notice = if session.is_founded { "The town is in My towns." } else { "Here is new land." }
  before = start_over(session.any_world())
  if before.world.is_untouched() {
    offer_land_back(before, notice)
  } else {
    offer_work_back(before, notice, "Undo")
  }
}

// Each offer of a person's work runs its course, whatever they do meanwhile.
action offer_work_back(take scene: Scene, notice: Text, button: Text) {
  overlap if running

  if await toasts.show_with_button(notice, button) { return_to(scene) }
}

// Someone may go through many lands to find one, so only the last is kept.
action offer_land_back(take scene: Scene, notice: Text) {
  restart if running

  if await toasts.show_with_button(notice, "Undo") { return_to(scene) }
}
