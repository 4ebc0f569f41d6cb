// The world that's on the table, and what a person can do to it.
import page
import router
import shading { Vec2 }
import widgets/toasts
import ../grow/strokes { Strokes }
import ../grow/world { Brush, World }
import ../keep/record { Record }
import ../keep/vault
import ../land/landscape
import ../rules/era { Month }
import ./calendar
import ./lens
import ./looking
import ./opening
import ./playhead { Playhead }
import ./shelf { Entry }
import ./tools

pub var world = if router.query("seed")?.to_int() is some(seed) {
  world_from(seed)
} else {
  any_world()
}

// What has been painted since this world came to the table.
var painted = Strokes()

// This goes up whenever one world is swapped for another.
pub var edition = 0

pub live is_founded = not @world.markets.is_empty()

fn world_from(seed: Int) -> World { World(seed, landscape.generate(seed)) }

fn any_world() -> World { world_from(Random.below(100_000)) }

// ## Changing the world

pub fn grow(months: Int) {
  for _ in 0..months { @world.pass_month() }
}

pub fn found_market(at: Vec2) { @world.found_market(at) }

pub fn begin_stroke() { @painted.begin() }

pub fn paint(brush: Brush, from: Vec2, to: Vec2) { @painted.paint(edit @world, brush, from, to) }

pub live can_undo_stroke = not opening.open.running and @painted.can_undo(@world)

pub fn undo_stroke() {
  if opening.open.running {
    return toasts.show("No stroke can be taken back while a town opens.")
  }

  @painted.undo(edit @world) catch refusal { return toasts.show(refusal.reason) }
  keep()
}

// ## Keeping

live progress = (@edition, @world.journal.size(), @world.month, calendar.month)
var progress_kept = (0, 0, 0, 0)

pub fn keep() {
  if @progress == @progress_kept { return }

  @progress_kept = @progress
  if not @world.is_untouched() { shelf.offer(Record.of(@world, calendar.month)) }
}

task keep_up {
  loop {
    await until @progress != @progress_kept
    keep()
    await sleep(1s)
  }
}

task guard_work {
  run while shelf.has_unkept or @world.journal.size() > shelf.deeds_offered

  await router.ask_before_leaving("Leave, and lose what hasn't been kept?")
}

pub fn download() {
  if @world.is_untouched() { return toasts.show("Paint or found something first.") }
  Files.download(vault.file_of(Record.of(@world, calendar.month)))
}

// Puts a town that has been opened on the table. `kept` is what its entry holds, if it has one.
pub fn put_back(take opened: World, shown: Month, id: Text, kept: Record?) {
  _ = swap_in(Scene { world: opened, time: Playhead.paused_in(shown), id }, kept: kept)
  tools.pick(if @is_founded { :look } else { :market })
  lens.set_mode(:whole_map)
}

// ## Starting over

// A world, where its story had got to, and the id of its entry.
data Scene { world: World, time: Playhead = Playhead(), id: Text }

pub fn take_new_land() {
  notice = if @is_founded { "The town is in My towns." } else { "Here is new land." }
  before = start_over(any_world())
  if before.world.is_untouched() {
    offer_land_back(before, notice)
  } else {
    offer_work_back(before, notice, "Undo")
  }
}

// Returns the scene that was on the table.
fn start_over(take fresh: World) -> Scene {
  tools.pick(:market)
  lens.set_mode(:whole_map)
  swap_in(Scene { world: fresh, id: page.uuid() })
}

fn bring_back(take earlier: Scene) {
  before = swap_in(earlier)
  if @is_founded { tools.pick(:look) }
  if not before.world.is_untouched() { offer_work_back(before, "The other map is back.", "Redo") }
}

// Returns the scene that was on the table.
fn swap_in(take other: Scene, kept: Record? = none) -> Scene {
  opening.open.stop()
  remove.stop_for(other.id)
  keep()
  before = Scene { world: @world, time: calendar.time, id: shelf.id }
  shelf.begin(other.id, other.world.seed, kept)
  (@world, @painted) = (other.world, Strokes())
  calendar.set_time(other.time)
  looking.look_away()
  @edition += 1
  keep()
  before
}

// Each offer of a person's work runs its course, whatever they do meanwhile.
action offer_work_back(take scene: Scene, notice: Text, button: Text) {
  overlap if running

  if await toasts.show_with_button(notice, button) { bring_back(scene) }
}

// Someone may go through many lands to find one, so only the last is kept.
action offer_land_back(take scene: Scene, notice: Text) {
  restart if running

  if await toasts.show_with_button(notice, "Undo") { bring_back(scene) }
}

// ## Removing a town

// `scene` is what went from the table, and `leftover` is the entry that a razed town's paint
// became.
data Undo { scene: Scene? = none, leftover: Entry? = none }

pub fn raze() {
  razed = Record.of(@world, calendar.month)
  before = start_over(@world.razed())
  leftover = copy shelf.entries.first_where(entry => entry.id == shelf.id)
  remove(before.id, razed, "The town is gone.", Undo { scene: before, leftover })
}

pub fn delete(entry: Entry) {
  if opening.entry == entry.id { opening.open.stop() }

  scene: Scene? = if entry.id == shelf.id { start_over(world_from(@world.seed)) } else { none }
  remove(entry.id, entry.record, "{entry.title()} is deleted.", Undo { scene })
}

// Storage isn't touched until the ten seconds are up, so a page that's closed sooner loses nothing.
pub action remove(id: Text, condemned: Record?, notice: Text, take undo: Undo) {
  restart if running for id

  is_undone = await race(
    () => await toasts.show_with_button(notice, "Undo"),
    () => {
      await sleep(10s)
      false
    },
  )

  if is_undone { take_back(undo) } else { await shelf.remove(id, condemned) }
}

action take_back(take undo: Undo) {
  overlap if running

  if undo.scene is some(scene) { bring_back(scene) }
  if undo.leftover is some(entry) { await shelf.remove(entry.id, entry.record) }
}
