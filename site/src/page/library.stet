// My towns: the list of every town that this browser keeps.
import icons { Icon }
import storage
import ../keep/vault
import ../rules/era
import ./keeping
import ./modal { Modal }
import ./opening
import ./removal
import ./shelf { Entry }

pub view Library(on.close) {
  var is_loaded = false
  live other_tabs = storage.watch(vault.folder, on.outside_change: shelf.refresh(""))
  live listed = shelf.entries.filter(entry => not removal.remove.running_for(entry.id))

  task load {
    // The list gives the year that the town on the table has reached by now.
    keeping.keep_now()
    shelf.move_to_front()
    await shelf.look_again("")
    @is_loaded = true
  }

  <Modal class="library" aria-label="My towns" on.close={on.close()}>
    <h2>"My towns"</h2>
    <ul class="list" tabindex="-1" aria-busy={not @is_loaded}>
      if @is_loaded {
        for place, entry in @listed {
          <Row
            entry={entry}
            is_first={place == 0}
            on.open={
              on.close()
              opening.open(:chosen(entry.id))
            }
          />
        }
      }
    </ul>
    if @is_loaded and @listed.is_empty() {
      <p class="subtitle">"There are none yet. Any map that you paint or found is kept here."</p>
    }
    <footer><button class="primary" on.click={on.close()}>"Done"</button></footer>
  </Modal>
}

view Row(entry: Entry, is_first: Bool, on.open) {
  title = entry.title()
  facts =
    entry.record.map(kept => "{era.year_of(kept.reached)} · {kept.lots.with_noun("lot", "lots")}")

  <li>
    <button
      class="plain entry"
      autofocus={is_first}
      aria-current={entry.id == shelf.table_id}
      on.click={on.open()}
    >
      <b>{title}</b>" "
      if facts is some(known) { <span>{known}</span>" " }
      if entry.is_refused { <i>"Not being kept"</i> }
    </button>
    <button
      class="ghost icon"
      aria-label={if facts is some(known) { "Delete {title}, {known}" } else { "Delete {title}" }}
      data-tip="Delete"
      on.click={removal.delete(entry)}
    >
      <Icon name={icons.trash_2}/>
    </button>
  </li>
}
