// What a person has done to a world, in order. With the seed, that's enough to grow it again.
import shading { Vec2, vec2 }
import ../rules/era { Month }
import ./world { Brush }

// One touch of a brush. `rise` is what it adds to a hill at the brush's full width, and `room` is
// how far it is from the nearest street.
pub data Dab { brush: Brush, at: Vec2, rise: F32, room: F32 }

// `take_back` undoes all the paint since the journal had that many deeds. It's a deed of its own,
// since the town may have grown around that paint meanwhile, and a kept journal only ever grows.
pub type Act = found(Vec2) | paint(Dab) | take_back(since: Size)

pub data Deed { month: Month, act: Act }

// Each deed is a byte that says what was done, and then the month and four numbers of 32 bits.
// Every move of a brush adds one, so they're kept as they're saved, which makes even a long journal
// quick to save.
pub data Journal { bytes: List<u8> = [] }

const deed_size = 21

// The first byte of a deed. The brushes follow one another in the order of their table. Kept towns
// hold these, so neither they nor that order can change.
const found_kind = 0
const first_brush_kind = 1
const take_back_kind = 255

// In meters. No pointer reaches this far, and sums of such lengths stay finite.
const farthest: F32 = 1e9

pub fn Journal.size(self) -> Size { @bytes.size / deed_size }

pub fn Journal.starts_with(self, earlier: Journal) -> Bool { @bytes.starts_with(earlier.bytes) }

pub fn Journal.add(edit self, deed: Deed) {
  (kind, numbers) = match deed.act {
    :found(at) => (found_kind, [at.x.bits(), at.y.bits(), 0, 0])
    :paint(Dab { brush, at, rise, room }) =>
      (first_brush_kind + Int(brush), [at.x.bits(), at.y.bits(), rise.bits(), room.bits()])
    :take_back(since) => (take_back_kind, [u32(since), 0, 0, 0])
  }

  @bytes.push(u8(kind))
  @bytes.put_le32(u32(deed.month))
  for number in numbers { @bytes.put_le32(number) }
}

// A journal may come from a file, so this gives none for what nobody could have done.
pub fn Journal.get(self, position: Size) -> Deed? {
  if position >= @size() { return none }

  line = @bytes[position * deed_size..]
  (kind, month) = (Int(line[0]), Int(try line.le32(1)))
  if kind == take_back_kind {
    since = Int(try line.le32(5))
    return if since < position { Deed { month, act: :take_back(since) } } else { none }
  }

  at = vec2(try length_at(line, 5), try length_at(line, 9))
  (rise, room) = (try length_at(line, 13), try length_at(line, 17))
  if kind == found_kind { return Deed { month, act: :found(at) } }
  if rise < 0 { return none }
  brush = try Brush.all.get(kind - first_brush_kind)
  Deed { month, act: :paint(Dab { brush, at, rise, room }) }
}

fn length_at(line: [u8], offset: Size) -> F32? {
  length = F32.from_bits(try line.le32(offset))
  if length.abs() <= farthest { length } else { none }
}

pub fn Journal.positions_gone_back_to(self) -> Set<Size> {
  var positions = Set<Size>()
  for position in 0..@size() {
    if @get(position)?.act is some(:take_back(since)) { positions.add(since) }
  }

  positions
}

// What's left when the town is razed. Each dab remembers its room, so the same land can be painted
// again without growing the streets that narrowed the brush.
pub fn Journal.paint_alone(self) -> Journal {
  var paint = Journal {}, sources = List<Size>()
  for position in 0..@size() {
    match @get(position)?.act {
      some(:paint(dab)) => {
        paint.add(Deed { month: 0, act: :paint(dab) })
        sources.push(position)
      }
      some(:take_back(since)) => {
        sources.truncate(sources.partition_point(source => source < since))
        paint.bytes.truncate(sources.size * deed_size)
      }
      else => {}
    }
  }

  paint
}
