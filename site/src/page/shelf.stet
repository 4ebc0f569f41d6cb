// Which entry the map on the table belongs to, and what's still on its way to the browser's
// storage.
import json { Json }
import page
import router
import storage
import ../keep/record { Record }
import ../keep/vault
import ../keep/versions

// `has_work` is whether it has paint or a market that hasn't been stored.
data Draft { record: Record, has_work: Bool, has_failed: Bool = false }

// The entries' ids, from the one that was last on the table.
data Recent { ids: List<Text> = [] }
Recent is Json

pub table Trouble | notice: Str {
  refused         | "This town isn't being kept, since the browser's storage is full or forbidden."
  deleted         | "This town isn't being kept, since it has been removed from My towns."
  overtaken       | "Another tab has changed this town. Paint or found here to keep this version too."
}

pub var id = page.uuid()

// How much of the table's journal has been offered, or was kept already.
pub var deeds_offered = 0

// A draft stays until it's stored, so one that's refused can still be opened or saved.
var drafts = Map<Text, Draft>()

// What was in storage when this tab last looked.
var stored = Map<Text, Record?>()

live recent = storage.slot("recent", Recent {}, shows_notice: false)
live other_tabs = storage.watch(vault.folder, on.outside_change: refresh(@id))

pub live trouble: Trouble? = if @drafts.get(@id)?.has_failed == true {
  :refused
} else if @deeds_offered == 0 or @drafts.get(@id)?.has_work == true {
  none
} else {
  match @stored.get(@id) {
    none => :deleted
    some(some(kept)) if kept.journal.size() > @deeds_offered => :overtaken
    else => none
  }
}

// Years that are a moment from being stored don't count, since they'd grow again just the same.
pub live has_unkept =
  @trouble == :deleted or @drafts.any((_, draft) => draft.has_work or draft.has_failed)

// ## The map on the table

// `kept` is what its entry holds, if it has just come from there.
pub fn begin(entry: Str, seed: Int, kept: Record?) {
  (@id, @deeds_offered) = (entry, kept?.journal.size() else 0)
  if kept is not none and not @drafts.has(entry) { @stored[entry] = kept }
  router.replace("?seed={seed}")
}

pub fn offer(offered: Record) {
  var draft = Draft { record: offered, has_work: offered.journal.size() > @deeds_offered }
  @deeds_offered = offered.journal.size()
  if @drafts.get(@id) is some(waiting) {
    match versions.reconcile(waiting.record, offered) {
      :replace(next) => draft = Draft {
        ..waiting,
        record: next,
        has_work: waiting.has_work or draft.has_work,
      }
      :overtaken => draft = copy waiting
      :keep_both => (@id, draft.has_work) = (page.uuid(), true)
    }
  }

  @drafts[@id] = draft
  mark_place(offered)
  store_drafts()
}

// Leaves what a reload or a plain visit needs to find this town, and this tab's year in it.
fn mark_place(offered: Record) {
  address: Href = "?seed={offered.seed}&town={@id}"
  if router.query("town") != @id { router.replace(address) }
  _ = Storage.set(:session, "shown/{@id}", "{offered.shown}")
  move_to_front()
}

pub fn shown_in_this_tab(entry: Str) -> Int? { Storage.get(:session, "shown/{entry}")?.to_int() }

pub fn move_to_front() {
  entry = @id
  if @deeds_offered == 0 or @recent.value.ids.first() == entry { return }
  @recent.change(it => it.ids = [copy entry] + it.ids.filter(other => other != entry))
}

task notice_return {
  loop {
    await Window.wait_for(["focus"])
    move_to_front()
  }
}

// ## Storing

action store_drafts() {
  queue if running

  for entry in @drafts.keys() { await vault.take_turn(() => await store(entry)) }
}

task try_again {
  run while @drafts.any((_, draft) => draft.has_failed)

  loop {
    await sleep(2s)
    store_drafts()
  }
}

fn store(entry: Str) {
  sent = copy @drafts.get(entry) else return
  receipt = await vault.put(entry, sent.record, sent.has_work)

  // The town may have been offered again meanwhile.
  draft = @drafts.swap_remove(entry) else return
  match receipt {
    :stored(kept) => @stored[entry] = kept
    :deleted => _ = @stored.swap_remove(entry)
    :needs_new_entry => return branch_off(entry, draft.record)
    :failed => {
      @drafts[entry] = Draft { ..draft, has_failed: true }
      return
    }
  }

  if draft.record != sent.record {
    @drafts[entry] = Draft {
      record: draft.record,
      has_work: draft.record.journal != sent.record.journal,
    }
  }
}

fn branch_off(entry: Str, version: Record) {
  branch = page.uuid()
  @drafts[branch] = Draft { record: version, has_work: true }
  if @id == entry {
    @id = branch
    mark_place(version)
  }

  store_drafts()
}

// ## Every entry

// An entry whose `record` is none can't be read.
pub data Entry { key id: Text, record: Record?, is_kept: Bool }

pub fn Entry.title(self) -> Text { @record?.title() else "An unreadable town" }

pub live entries = {
  waiting = @drafts.map((entry, draft) => Entry {
    id: entry,
    record: draft.record,
    is_kept: not draft.has_failed,
  })

  rest = @stored.map((entry, kept) => Entry { id: entry, record: kept, is_kept: true })
  order = [@id] + @recent.value.ids
  (waiting + rest.filter(entry => not @drafts.has(entry.id))).sorted_by(
    entry => order.find(entry.id) else order.size
  )
}

pub action refresh(prefix: Text) {
  queue if running

  await look_again(prefix)
}

// Reads the entries whose ids start so.
pub fn look_again(prefix: Str) {
  await vault.take_turn(() => {
    found = await vault.entries(prefix) else return
    @stored.retain((entry, _) => not entry.starts_with(prefix))
    for entry, kept in found { @stored[entry] = kept }
  })
}

pub fn file_at(entry: Str) -> File? {
  if @drafts.get(entry) is some(draft) { return vault.file_of(draft.record) }
  await vault.file_at(entry)
}

// It stays if it has work that `condemned` lacks.
pub fn remove(entry: Str, condemned: Record?) {
  await vault.take_turn(() => {
    @drafts.retain((other, draft) => other != entry or condemned?.has_work_of(draft.record) != true)
    if await vault.remove(entry, condemned) is not :missing { return }

    gone = Text(entry)
    _ = @stored.swap_remove(gone)
    @recent.change(it => it.ids.retain(other => other != gone))
  })
}
