// A town as it's kept, in the browser or in a file: what's needed to grow it again, and enough of
// the outcome to tell whether it came out the same.
import bytes { Bytes }
import crc
import ../grow/journal { Journal }
import ../grow/world { World }
import ../rules/era { Month, last_month }
import ../story/names

// Raise this whenever the same steps would give another town, or other cards. A fingerprint can't
// show that a town's future would differ.
const growth_version = 1

const signature = "Town From a Crossroads\n"

// `reached` is the latest month that the town has come to, and `lots` is how many it had then.
pub data Record {
  growth: Int,
  seed: Int,
  journal: Journal,
  reached: Month,
  shown: Month,
  is_founded: Bool,
  lots: Size,
  fingerprint: u32,
} where shown <= reached <= last_month

Record is Bytes

pub table Refusal | reason: Str {
  not_a_town      | "That isn't a town."
  damaged         | "That town is damaged, so it can't be opened."
  other_version   | "That town is from a version of this page that grows towns differently."
  inexact         | "That town can't be brought back exactly, so it wasn't opened."
  too_large       | "That file is too large to be opened as a town."
  missing         | "That town isn't kept in this browser."
  unreadable      | "That town couldn't be read."
}

pub fn Record.of(world: World, shown: Month) -> Record {
  Record {
    growth: growth_version,
    seed: world.seed,
    journal: world.journal,
    reached: world.month,
    shown,
    is_founded: not world.markets.is_empty(),
    lots: world.town.lots.size,
    fingerprint: world.fingerprint(),
  }
}

pub fn Record.title(self) -> Text {
  if @is_founded { names.of_town(@seed) } else { "Unsettled land" }
}

pub fn Record.file_name(self) -> Text { "{@title()} {era.year_of(@shown)}.town" }

// Whether everything that was painted or founded in the other is in this one too.
pub fn Record.has_work_of(self, other: Record) -> Bool {
  claim result == (@seed == other.seed and @journal.bytes.starts_with(other.journal.bytes))

  @seed == other.seed and @journal.starts_with(other.journal)
}

// Whether the other is this town as it once was. Work that's dated before the other's latest month
// would have changed its past.
pub fn Record.continues(self, earlier: Record) -> Bool {
  next_deed = @journal.get(earlier.journal.size())
  @has_work_of(earlier)
    and earlier.reached <= @reached
    and (next_deed is none or next_deed is some(deed) and earlier.reached <= deed.month)
}

// This takes as long as the town's growth did.
pub fn Record.reopen(self) -> World {
  claim if succeeds { Record.of(result, @shown) == self }

  if @growth != growth_version { fail Refusal.other_version }
  grown = World.regrown(@seed, @journal, @reached) else fail Refusal.inexact
  if Record.of(grown, @shown) != self { fail Refusal.inexact }
  if grown.is_untouched() { fail Refusal.not_a_town }
  grown
}

// A file is the signature, the record, and a checksum of both.
pub fn Record.to_file(self) -> List<u8> {
  var file = concat([signature])
  bytes.encode_to(self, edit file)
  file.put_le32(crc.crc32(0, file))
  file
}

pub fn Record.from_file(file: [u8]) -> Record {
  if not file.starts_with(signature) { fail Refusal.not_a_town }
  end = file.size - 4
  if end < signature.size or file.le32(end) != crc.crc32(0, file[..end]) { fail Refusal.damaged }
  bytes.try_decode<Record>(file[signature.size..end]) else fail Refusal.other_version
}
