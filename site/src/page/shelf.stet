// Which entry the map on the table belongs to, and what's still on its way to the browser's
// storage.
import json { Json }
import page
import router
import storage
import ../keep/record { Record }
import ../keep/vault { Found }
import ../keep/versions

// `has_work` is whether it has paint or a market that hasn't been stored, and `is_refused` is
// whether the browser has refused to store it.
data Draft { record: Record, has_work: Bool, is_refused: Bool = false }

// The entries' ids, from the one that was last on the table.
data Recent { ids: List<Text> = [] }
Recent is Json

pub table Trouble | notice: Str {
  refused         | "This town isn't being kept, since the browser's storage is full or forbidden."
  deleted         | "This town isn't being kept, since it has been removed from My towns."
  overtaken       | "Another tab has changed this town. Paint or found here to keep this version too."
}

pub var table_id = page.uuid()

// How much of the table's journal has been offered, or was kept already.
pub var deeds_offered = 0

// Such a map has no entry, since its seed alone would give it again.
live is_table_untouched = @deeds_offered == 0

// A draft stays until it's stored, so one that's refused can still be opened or saved.
var drafts = Map<Text, Draft>()

// What was in storage when this tab last looked.
var stored = Map<Text, Found>()

live recent = storage.slot("recent", Recent {}, shows_notice: false)
live other_tabs = storage.watch(vault.folder, on.outside_change: refresh(@table_id))

pub live trouble: Trouble? = if @drafts.get(@table_id)?.is_refused == true {
  :refused
} else if @is_table_untouched or @drafts.get(@table_id)?.has_work == true {
  // There's nothing to keep, or it's about to be stored, whatever is there now.
  none
} else {
  match @stored.get(@table_id) else :missing {
    :missing => :deleted
    :town(kept) => if kept.journal.size() > @deeds_offered { :overtaken } else { none }
    :damaged | :refused => none
  }
}

// Years that are a moment from being stored don't count, since they'd grow again just the same.
pub live has_unkept =
  @trouble == :deleted or @drafts.any((_, draft) => draft.has_work or draft.is_refused)

// ## The map on the table

// `kept` is what its entry holds, if it has just come from there.
pub fn begin(id: Str, seed: Int, kept: Record?) {
  (@table_id, @deeds_offered) = (id, kept?.journal.size() else 0)
  if kept is some(town) and not @drafts.has(id) { @stored[id] = :town(town) }
  router.replace("?seed={seed}")
}

pub fn offer(offered: Record) {
  var draft = Draft { record: offered, has_work: offered.journal.size() > @deeds_offered }
  @deeds_offered = offered.journal.size()
  if @drafts.get(@table_id) is some(waiting) {
    match versions.reconcile(waiting.record, offered) {
      :replace(next) => draft = Draft {
        ..waiting,
        record: next,
        has_work: waiting.has_work or draft.has_work,
      }
      :overtaken => draft = copy waiting
      :keep_both => (@table_id, draft.has_work) = (page.uuid(), true)
    }
  }

  @drafts[@table_id] = draft
  mark_place(offered)
  store_drafts()
}

// Leaves what a reload or a plain visit needs to find this town, and this tab's year in it.
fn mark_place(offered: Record) {
  address: Href = "?seed={offered.seed}&town={@table_id}"
  if router.query("town") != @table_id { router.replace(address) }
  _ = Storage.set(:session, "shown/{@table_id}", "{offered.shown}")
  move_to_front()
}

pub fn shown_in_this_tab(id: Str) -> Int? { Storage.get(:session, "shown/{id}")?.to_int() }

pub fn move_to_front() {
  id = @table_id
  if @is_table_untouched or @recent.value.ids.first() == id { return }
  @recent.change(it => it.ids = [copy id] + it.ids.filter(other => other != id))
}

task notice_return {
  loop {
    await Window.wait_for(["focus"])
    move_to_front()
  }
}

// ## Storing

action store_drafts() {
  queue if running

  for id in @drafts.keys() { await vault.take_turn(() => await store(id)) }
}

task try_again {
  run while @drafts.any((_, draft) => draft.is_refused)

  loop {
    await sleep(2s)
    store_drafts()
  }
}

fn store(id: Str) {
  sent = copy @drafts.get(id) else return
  receipt = await vault.put(id, sent.record, sent.has_work)

  // The draft may have been removed meanwhile, or replaced by a later one.
  if not @drafts.has(id) { return }

  match take receipt {
    :stored(kept) => {
      @stored[id] = :town(kept)
      settle_draft(id, sent.record)
    }
    :deleted => {
      _ = @stored.swap_remove(id)
      settle_draft(id, sent.record)
    }
    :needs_new_entry => branch_off(id)
    :refused => @drafts[id].is_refused = true
  }
}

// The version that was sent has been dealt with, so only a later one is still a draft.
fn settle_draft(id: Str, sent: Record) {
  if @drafts[id].record == sent {
    _ = @drafts.swap_remove(id)
  } else {
    @drafts[id].has_work = @drafts[id].record.journal != sent.journal
    @drafts[id].is_refused = false
  }
}

// Moves a draft to an entry of its own.
fn branch_off(id: Str) {
  version = @drafts.swap_remove(id)?.record else return
  branch = page.uuid()
  @drafts[branch] = Draft { record: version, has_work: true }
  if @table_id == id {
    @table_id = branch
    mark_place(version)
  }

  store_drafts()
}

// ## Every entry

// An entry whose `record` is none can't be read.
pub data Entry { key id: Text, record: Record?, is_refused: Bool = false }

pub fn Entry.title(self) -> Text { @record?.title() else "An unreadable town" }

pub live entries = {
  waiting =
    @drafts.map((id, draft) => Entry { id, record: draft.record, is_refused: draft.is_refused })
  rest = @stored.map((id, found) => Entry { id, record: found.record() })
  order = [@table_id] + @recent.value.ids
  (waiting + rest.filter(entry => not @drafts.has(entry.id))).sorted_by(
    entry => order.find(entry.id) else order.size
  )
}

pub action refresh(prefix: Text) {
  queue if running

  await look_again(prefix)
}

// Reads the entries whose ids start so.
pub fn look_again(prefix: Str) {
  await vault.take_turn(() => {
    in_storage = await vault.entries(prefix) else return
    @stored.retain((id, _) => not id.starts_with(prefix))
    for id, found in in_storage { @stored[id] = found }
  })
}

pub fn file_at(id: Str) -> File? {
  if @drafts.get(id) is some(draft) { return vault.file_of(draft.record) }
  await vault.file_at(id)
}

// It stays if it has work that `condemned` lacks.
pub fn remove(id: Str, condemned: Record?) {
  await vault.take_turn(() => {
    @drafts.retain((other, draft) => other != id or condemned?.has_work_of(draft.record) != true)
    if await vault.remove(id, condemned) is not :missing { return }

    gone = Text(id)
    _ = @stored.swap_remove(gone)
    @recent.change(it => it.ids.retain(other => other != gone))
  })
}
