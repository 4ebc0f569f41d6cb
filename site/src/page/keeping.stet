// When the map on the table is handed to the shelf, to be kept.
import router
import widgets/toasts
import ../keep/record { Record }
import ../keep/vault
import ../rules/era { Month }
import ./calendar
import ./session
import ./shelf

// Whatever changes the table's record changes one of these, which are far cheaper to compare.
data Progress { edition: Int = 0, deeds: Size = 0, reached: Month = 0, shown: Month = 0 }

live progress = Progress {
  edition: session.edition,
  deeds: session.world.journal.size(),
  reached: session.world.month,
  shown: calendar.month,
}

var progress_kept = Progress {}

pub fn record_on_table() -> Record { Record.of(session.world, calendar.month) }

// This keeps every change, but only once a second, since the years change every frame.
task keep_up {
  loop {
    await until @progress != @progress_kept
    keep_now()
    await sleep(1s)
  }
}

// Call this only where that second would matter, and say why it would.
pub fn keep_now() {
  if @progress == @progress_kept { return }

  @progress_kept = @progress
  if not session.world.is_untouched() { shelf.offer(record_on_table()) }
}

task guard_work {
  run while shelf.has_unkept or session.world.journal.size() > shelf.deeds_offered

  await router.ask_before_leaving("Leave, and lose what hasn't been kept?")
}

pub fn download() {
  if session.world.is_untouched() { return toasts.show("Paint or found something first.") }
  Files.download(vault.file_of(record_on_table()))
}
