// Painting the land. A brush narrows as it nears the town, so it never floods or buries anything,
// or changes the slope of a street.
part of world

// No lot reaches this many meters from its street.
const safe_distance: F32 = 48

// In meters, this is how much Hill raises the ground for a tap, and for each meter of a drag. The
// other brushes' dabs have a rise too, which is kept in the journal but has no effect.
const rise_of_a_tap: F32 = 9
const rise_per_meter: F32 = 0.14

const dabs_per_radius: F32 = 5

// In meters. A brush that has narrowed to less than this paints nothing.
const smallest_radius: F32 = 5

pub table Brush | radius: F32 {
  river         | 19
  hill          | 150
  level         | 70
}

// Paints a stroke as a row of dabs. A tap is a stroke that goes nowhere.
pub fn World.paint(edit self, brush: Brush, from: Vec2, to: Vec2) {
  claim differ_only_in_paint(self, old self)

  length = (to - from).length()
  dabs = (length / brush.radius * dabs_per_radius).ceil().to_int_clamped(1, 1000)
  rise = if length == 0 { rise_of_a_tap } else { length / F32(dabs) * rise_per_meter }
  for k in 1..=dabs {
    at = from.mix(to, F32(k) / F32(dabs))
    @dab(Dab { brush, at, rise, room: @distance_to_streets(at) })
  }
}

fn World.dab(edit self, dab: Dab) {
  (at, radius) = (dab.at, dab.brush.radius_within(dab.room))
  if radius < smallest_radius { return }

  @journal.add(Deed { month: @month, act: :paint(dab) })
  match dab.brush {
    :river => @country.dig_river(at, at, radius, bank_width: room_for_banks(dab.room, radius))
    :hill => @country.raise_hill(at, radius, dab.rise * radius / dab.brush.radius)
    :level => @country.level(at, radius)
  }
}

// A street's height is blended from the cells around it, so a valley has to stop short of those
// too.
fn room_for_banks(room: F32, radius: F32) -> F32 {
  min(room - radius - 1.5 * land.cell_size, land.valley_width)
}

fn Brush.radius_within(self, room: F32) -> F32 { shading.clamp(room - safe_distance, 0, @radius) }

pub fn World.brush_radius(self, brush: Brush, at: Vec2) -> F32 {
  brush.radius_within(@distance_to_streets(at))
}
