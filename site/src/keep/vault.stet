// The browser's storage, where each entry is a file like the one that "Save the town" downloads.
import browser
import ./record { Record }
import ./versions

pub const folder = "town/"

// `refused` says nothing about the entry, only that the browser wouldn't tell.
pub type Found = town(Record) | damaged | missing | refused

pub fn Found.record(self) -> Record? {
  if self is :town(kept) { kept } else { none }
}

pub type Receipt = stored(Record) | needs_new_entry | deleted | refused

// Every tab shares the storage, so they take turns from reading an entry to writing it. A browser
// that refuses the lock will most likely refuse the storage too, but the work finds that out.
pub fn take_turn(work: fn()) {
  _ = await navigator.locks.request(folder, _ => await work()) catch _ { await work() }
}

// Without `may_create`, an entry that's missing stays so.
pub fn put(id: Str, offered: Record, may_create: Bool) -> Receipt {
  claim before write(written, next) {
    last read(written) returned found and may_replace(found, next)
  }

  claim erase never called

  next = match await read(id) {
    :refused => return :refused
    :damaged => return :needs_new_entry
    :missing => if may_create { offered } else { return :deleted }
    :town(kept) => match versions.reconcile(kept, offered) {
      :keep_both => return :needs_new_entry
      :replace(changed) if changed != kept => changed
      else => return :stored(kept)
    }
  }

  if await write(id, next) { :stored(next) } else { :refused }
}

// Nothing is written over a town but that town, with all its work and all its years.
spec fn may_replace(found: Found, next: Record) -> Bool {
  found is :missing or (found is :town(kept) and next.continues(kept))
}

// `condemned` is the town as the person saw it, or none if it couldn't be read. Work that another
// tab has added to that isn't theirs to remove. Gives what's left.
pub fn remove(id: Str, condemned: Record?) -> Found {
  claim before erase(erased) {
    last read(erased) returned was
      and (was is :damaged
        or (was is :town(kept) and condemned is some(seen) and seen.has_work_of(kept)))
  }

  found = await read(id)
  if is_condemned(found, condemned) and await erase(id) { :missing } else { found }
}

fn is_condemned(found: Found, condemned: Record?) -> Bool {
  match found {
    :town(kept) => condemned?.has_work_of(kept) == true
    :damaged => true
    :missing | :refused => false
  }
}

pub fn file_at(id: Str) -> File? {
  if await Storage.get_file("{folder}{id}") is :found(file) { file } else { none }
}

// The entries whose ids start so.
pub fn entries(prefix: Str) -> Map<Text, Found>? {
  var found = Map<Text, Found>()
  for (key, file) in try await Storage.files("{folder}{prefix}") {
    found[key[folder.size..]] = await read_file(file)
  }

  found
}

fn read(id: Str) -> Found {
  match await Storage.get_file("{folder}{id}") {
    :found(file) => await read_file(file)
    :missing => :missing
    :failed(_) => :refused
  }
}

fn read_file(file: File) -> Found {
  contents = await Files.read_bytes(file) else return :refused
  :town(Record.from_file(contents) catch _ { return :damaged })
}

fn write(id: Str, next: Record) -> Bool { await Storage.set_file("{folder}{id}", file_of(next)) }

fn erase(id: Str) -> Bool { await Storage.set_file("{folder}{id}", none) }

pub fn file_of(kept: Record) -> File {
  Files.from_bytes(kept.file_name(), "application/octet-stream", kept.to_file())
}
