// The world that's on the table, and what a person can do to it.
import page
import router
import shading { Vec2 }
import widgets/toasts
import ../grow/strokes { Strokes }
import ../grow/world { Brush, World }
import ../keep/record { Record }
import ../keep/vault
import ../land/landscape
import ../rules/era { Month, last_month }
import ../story/gazetteer { Place }
import ./lens
import ./opening
import ./playhead { Playhead, Speed }
import ./shelf { Entry }
import ./tools

pub var world = if router.query("seed")?.to_int() is some(seed) {
  world_from(seed)
} else {
  any_world()
}

pub var time = Playhead {}
var tapped_place: Place? = none

// What has been painted since this world came to the table.
var painted = Strokes()

// This goes up whenever one world is swapped for another.
pub var edition = 0

pub live is_founded = not @world.markets.is_empty()

pub live exact_month = @time.shown(@world.month)
pub live month: Month = @exact_month.floor().to_int_clamped(0, last_month)
pub live year = era.year_of(@month)

pub live lot_count = @world.lot_count_in(@month)

// A place drops out of sight in the years before it was built.
pub live chosen_place = if @tapped_place is some(place) and place.built(@world) <= @month {
  @tapped_place
} else {
  none
}

fn world_from(seed: Int) -> World { World(seed, landscape.generate(seed)) }

fn any_world() -> World { world_from(Random.below(100_000)) }

// ## Time

pub fn pass_time(seconds: F64) {
  if not @is_founded or opening.open.running { return }

  @time.advance(seconds, @world.month)
  for _ in 0..@time.months_to_grow(@world.month) { @world.pass_month() }
}

pub fn play_or_pause() { @time.toggle(@world.month) }

pub fn set_speed(speed: Speed) { @time.set_speed(speed, @world.month) }

pub fn go_to(wanted_year: Int) { @time.go_to(wanted_year) }

// ## Looking

pub fn look_at(at: Vec2) { @tapped_place = gazetteer.place_at(@world, at, @month) }

pub fn look_away() { @tapped_place = none }

// ## Changing the world

// The past can't be changed, so this comes back to the present. Returns false if it's refused.
pub fn found_market(at: Vec2) -> Bool {
  @world.found_market(at) catch refusal {
    toasts.show(refusal.reason)
    return false
  }

  @time = Playhead { wanted: F64(@world.month), speed: @time.speed }
  true
}

pub fn begin_stroke() { @painted.begin() }

pub fn paint(brush: Brush, from: Vec2, to: Vec2) { @painted.paint(edit @world, brush, from, to) }

pub live can_undo_stroke = not opening.open.running and @painted.can_undo(@world)

pub fn undo_stroke() {
  if opening.open.running {
    return toasts.show("No stroke can be taken back while a town opens.")
  }

  @painted.undo(edit @world) catch refusal { return toasts.show(refusal.reason) }
  keep()
}

// ## Keeping

live progress = (@edition, @world.journal.size(), @world.month, @month)
var progress_kept = (0, 0, 0, 0)

pub fn keep() {
  if @progress == @progress_kept { return }

  @progress_kept = @progress
  if not @world.is_untouched() { shelf.offer(Record.of(@world, @month)) }
}

task keep_up {
  loop {
    await until @progress != @progress_kept
    keep()
    await sleep(1s)
  }
}

task guard_work {
  run while shelf.has_unkept or @world.journal.size() > shelf.deeds_offered

  await router.ask_before_leaving("Leave, and lose what hasn't been kept?")
}

pub fn download() {
  if @world.is_untouched() { return toasts.show("Paint or found something first.") }
  Files.download(vault.file_of(Record.of(@world, @month)))
}

// Puts a town that has been opened on the table. `kept` is what its entry holds, if it has one.
pub fn put_back(take opened: World, shown: Month, id: Text, kept: Record?) {
  paused = Playhead { wanted: F64(shown), is_playing: false }
  _ = swap_in(Scene { world: opened, time: paused, id }, kept: kept)
  tools.pick(if @is_founded { :look } else { :market })
  lens.set_mode(:whole_map)
}

// ## Starting over

// A world, where its story had got to, and the id of its entry.
data Scene { world: World, time: Playhead = Playhead {}, id: Text }

pub fn take_new_land() {
  notice = if @is_founded { "The town is in My towns." } else { "Here is new land." }
  before = start_over(any_world())
  if before.world.is_untouched() {
    offer_land_back(before, notice)
  } else {
    offer_work_back(before, notice, "Undo")
  }
}

// Returns the scene that was on the table.
fn start_over(take fresh: World) -> Scene {
  tools.pick(:market)
  lens.set_mode(:whole_map)
  swap_in(Scene { world: fresh, id: page.uuid() })
}

fn bring_back(take earlier: Scene) {
  before = swap_in(earlier)
  if @is_founded { tools.pick(:look) }
  if not before.world.is_untouched() { offer_work_back(before, "The other map is back.", "Redo") }
}

// Returns the scene that was on the table.
fn swap_in(take other: Scene, kept: Record? = none) -> Scene {
  opening.open.stop()
  remove.stop_for(other.id)
  keep()
  before = Scene { world: @world, time: @time, id: shelf.id }
  shelf.begin(other.id, other.world.seed, kept)
  (@world, @time, @tapped_place, @painted) = (other.world, other.time, none, Strokes())
  @edition += 1
  keep()
  before
}

// Each offer of a person's work runs its course, whatever they do meanwhile.
action offer_work_back(take scene: Scene, notice: Text, button: Text) {
  overlap if running

  if await toasts.show_with_button(notice, button) { bring_back(scene) }
}

// Someone may go through many lands to find one, so only the last is kept.
action offer_land_back(take scene: Scene, notice: Text) {
  restart if running

  if await toasts.show_with_button(notice, "Undo") { bring_back(scene) }
}

// ## Removing a town

// `scene` is what went from the table, and `leftover` is the entry that a razed town's paint
// became.
data Undo { scene: Scene? = none, leftover: Entry? = none }

pub fn raze() {
  razed = Record.of(@world, @month)
  before = start_over(@world.razed())
  leftover = copy shelf.entries.first_where(entry => entry.id == shelf.id)
  remove(before.id, razed, "The town is gone.", Undo { scene: before, leftover })
}

pub fn delete(entry: Entry) {
  if opening.entry == entry.id { opening.open.stop() }

  scene: Scene? = if entry.id == shelf.id { start_over(world_from(@world.seed)) } else { none }
  remove(entry.id, entry.record, "{entry.title()} is deleted.", Undo { scene })
}

// Storage isn't touched until the ten seconds are up, so a page that's closed sooner loses nothing.
pub action remove(id: Text, condemned: Record?, notice: Text, take undo: Undo) {
  restart if running for id

  is_undone = await race(
    () => await toasts.show_with_button(notice, "Undo"),
    () => {
      await sleep(10s)
      false
    },
  )

  if is_undone { take_back(undo) } else { await shelf.remove(id, condemned) }
}

action take_back(take undo: Undo) {
  overlap if running

  if undo.scene is some(scene) { bring_back(scene) }
  if undo.leftover is some(entry) { await shelf.remove(entry.id, entry.record) }
}
