// Brings a town back, from the browser or from a file. It's grown again in a worker, so that the
// page goes on meanwhile, and what's on the table stays there until it has come out right.
import page
import router
import tasks
import worker
import widgets/toasts
import ../grow/world { World }
import ../keep/record { Record, Refusal }
import ./keeping
import ./scenes
import ./shelf

// That's hours of unbroken painting. Keeping a much longer journal each second would hang the page.
const largest_file = 32_000_000

pub type Source = last_on_table | reloaded(id: Text) | chosen(id: Text) | file(File)

type Outcome = opened(Record, World) | refused(Refusal)

// The id of the entry that `open` was last asked for, unless that was a file.
pub var wanted_id: Text? = none

task resume {
  if router.query("town") is some(id) {
    open(:reloaded(id))
  } else if router.query("seed")?.to_int() is none {
    open(:last_on_table)
  }
}

pub action open(source: Source) {
  restart if running

  // The town that's asked for may be the one on the table, which mustn't come back any older.
  keeping.keep_now()
  @wanted_id = none
  _ = await bring(source) catch refusal { toasts.show(refusal.reason, kind: :error, duration: 10s) }
}

fn bring(source: Source) {
  match source {
    :last_on_table => {
      await shelf.look_again("")
      if shelf.entries.first() is some(last) { await bring_entry(last.id, none) }
    }
    :reloaded(id) => await bring_entry(id, shelf.shown_in_this_tab(id))
    :chosen(id) => await bring_entry(id, none)
    :file(file) => {
      if Files.size(file) > largest_file { fail Refusal.too_large }
      (saved, grown) = await regrow(file)
      scenes.show_opened(grown, saved.shown, page.uuid(), none)
    }
  }
}

fn bring_entry(id: Text, shown: Int?) {
  @wanted_id = copy id
  file = await shelf.file_at(id) else fail Refusal.missing
  (kept, grown) = await regrow(file)
  scenes.show_opened(grown, (shown else kept.shown).clamp(0, kept.reached), id, kept)
}

fn regrow(file: File) -> (Record, World) {
  contents = await Files.read_bytes(file) else fail Refusal.unreadable
  outcome = await tasks.isolated(() => await worker.run(() => outcome_of(contents))) catch _ {
    fail Refusal.inexact
  }

  match take outcome {
    some(:opened(kept, grown)) => (kept, grown)
    some(:refused(refusal)) => fail refusal
    none => fail Refusal.unreadable
  }
}

fn outcome_of(contents: [u8]) -> Outcome {
  {
    kept = Record.from_file(contents)
    Outcome.opened(kept, kept.reopen())
  } catch refusal {
    :refused(refusal)
  }
}
