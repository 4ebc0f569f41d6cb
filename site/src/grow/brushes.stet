// Painting the land. A brush narrows as it nears the town, so it never floods or buries anything,
// or changes the slope of a street.
part of world

// No lot reaches this many meters from its street.
const safe_distance: F32 = 48

pub table Brush | radius: F32 {
  river         | 19
  hill          | 150
  level         | 70
}

// Paints a stroke as a row of dabs. A tap is a stroke that goes nowhere.
pub fn World.paint(edit self, brush: Brush, from: Vec2, to: Vec2) {
  @is_painted = true
  length = (to - from).length()
  dabs = (length / brush.radius * 5).ceil().to_int_clamped(1, 1000)
  rise = if length == 0 { 9 } else { length / F32(dabs) * 0.14 }
  for k in 1..=dabs {
    at = from.mix(to, F32(k) / F32(dabs))
    radius = @brush_radius(brush, at)
    if radius < 5 { continue }
    match brush {
      :river => @country.dig_river(at, at, radius, bank_width: @room_for_banks(at, radius))
      :hill => @country.raise_hill(at, radius, rise * radius / brush.radius)
      :level => @country.level(at, radius)
    }
  }
}

// A street's height is blended from the cells around it, so a valley has to stop short of those
// too.
fn World.room_for_banks(self, at: Vec2, radius: F32) -> F32 {
  min(@distance_to_streets(at) - radius - 1.5 * land.cell_size, land.valley_width)
}

pub fn World.brush_radius(self, brush: Brush, at: Vec2) -> F32 {
  shading.clamp(@distance_to_streets(at) - safe_distance, 0, brush.radius)
}
