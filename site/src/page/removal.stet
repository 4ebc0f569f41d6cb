// Raze and Delete, and the ten seconds in which they can be undone.
import widgets/toasts
import ../keep/record { Record }
import ./keeping
import ./opening
import ./scenes { Scene }
import ./session
import ./shelf { Entry }

// `scene` is what went from the table, and `leftover` is the entry that a razed town's paint
// became.
data Undo { scene: Scene? = none, leftover: Entry? = none }

pub fn raze() {
  razed = keeping.record_on_table()
  before = scenes.start_over(session.world.razed())
  leftover = copy shelf.entries.first_where(entry => entry.id == shelf.table_id)
  remove(before.id, razed, "The town is gone.", Undo { scene: before, leftover })
}

pub fn delete(entry: Entry) {
  if opening.wanted_id == entry.id { opening.open.stop() }

  scene: Scene? = if entry.id == shelf.table_id {
    scenes.start_over(session.world_from(session.world.seed))
  } else {
    none
  }

  remove(entry.id, entry.record, "{entry.title()} is deleted.", Undo { scene })
}

// Storage isn't touched until the ten seconds are up, so a page that's closed sooner loses nothing.
pub action remove(id: Text, condemned: Record?, notice: Text, take undo: Undo) {
  restart if running for id

  is_undone = await race(
    () => await toasts.show_with_button(notice, "Undo"),
    () => {
      await sleep(10s)
      false
    },
  )

  if is_undone { undo_removal(undo) } else { await shelf.remove(id, condemned) }
}

// This is an action of its own, since a town's return to the table stops its `remove`.
action undo_removal(take undo: Undo) {
  overlap if running

  if undo.scene is some(scene) { scenes.return_to(scene) }
  if undo.leftover is some(entry) { await shelf.remove(entry.id, entry.record) }
}
