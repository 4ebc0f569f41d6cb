// The ground that a town is built on, as a grid of heights and of distances to water, in meters.
import shading { Vec2, floor, noise, smoothstep, vec2 }
import ../plane { distance_to_segment }

pub const columns = 256
pub const rows = 160
pub const cell_size: F32 = 8
pub const size: Vec2 = vec2(F32(columns), F32(rows)) * cell_size

// Land slopes down to water from this far away, so greater distances needn't be known.
pub const valley_width: F32 = 150
const highest: F32 = 110

// `shore` is the distance to the nearest water, and is negative in it. `relief` is how high the
// ground would be if there were no valleys. `valley` is how far it is up the side of one, measured
// as if each had the full width.
pub data Ground { relief: F32, shore: F32 = valley_width, valley: F32 = valley_width }
pub Ground is vector

pub fn Ground.height(self) -> F32 { @relief * valley_side(@valley) }

fn valley_side(valley: F32) -> F32 { smoothstep(-20, valley_width, valley) }

pub type Land { cells: List<Ground> } where cells.size == columns * rows

pub fn Land.flat() -> Land { Land.shaped_by(_ => 0) }

pub fn Land.shaped_by(relief: fn(Vec2) -> F32) -> Land {
  Land {
    cells: List.filled_by(columns * rows, k => Ground {
      relief: relief(center_of(k % columns, k / columns)),
    }),
  }
}

fn center_of(column: Int, row: Int) -> Vec2 { (vec2(F32(column), F32(row)) + 0.5) * cell_size }

// How far a place is inside the edge of the map. It's negative outside.
pub fn margin(at: Vec2) -> F32 { min(min(at.x, size.x - at.x), min(at.y, size.y - at.y)) }

// Each cell's height and distance to water, in rows from the top.
pub fn Land.heights_and_shores(self) -> List<Vec2> {
  @cells.map(ground => vec2(ground.height(), ground.shore))
}

// Blends the four nearest cells.
pub fn Land.ground(self, at: Vec2) -> Ground {
  in_cells = at / cell_size - 0.5
  corner = in_cells.map(floor)
  share = in_cells - corner
  (column, row) = (corner.x.to_int_clamped(-1, columns), corner.y.to_int_clamped(-1, rows))
  above = @cell(column, row) * (1 - share.x) + @cell(column + 1, row) * share.x
  below = @cell(column, row + 1) * (1 - share.x) + @cell(column + 1, row + 1) * share.x
  above * (1 - share.y) + below * share.y
}

fn Land.cell(self, column: Int, row: Int) -> Ground {
  @cells[row.clamp(0, rows - 1) * columns + column.clamp(0, columns - 1)]
}

// Whether the two lands are the same all over the smallest box that holds these places.
pub fn Land.is_alike_around(self, other: Land, places: [Vec2]) -> Bool {
  var low = places.first() else return true, high = low
  for place in places { (low, high) = (low.min(place), high.max(place)) }

  (first, last) = (low / cell_size - 0.5, high / cell_size + 0.5)
  every row in first.y.to_int_clamped(0, rows - 1)..=last.y.to_int_clamped(0, rows - 1) {
    every column in first.x.to_int_clamped(0, columns - 1)..=last.x.to_int_clamped(0, columns - 1) {
      @cells[row * columns + column] == other.cells[row * columns + column]
    }
  }
}

// Whether a place is far enough from the water to build on.
pub fn Land.is_dry(self, at: Vec2) -> Bool { @ground(at).shore > 5 }

// The direction that leads straight away from the nearest water.
pub fn Land.inland(self, at: Vec2) -> Vec2 {
  across = @ground(at + vec2(cell_size, 0)).shore - @ground(at - vec2(cell_size, 0)).shore
  down = @ground(at + vec2(0, cell_size)).shore - @ground(at - vec2(0, cell_size)).shore
  vec2(across, down).normalize_or_zero()
}

// No cell sinks that's more than `bank_width` from the water.
pub fn Land.dig_river(
  edit self,
  from: Vec2,
  to: Vec2,
  radius: F32,
  bank_width: F32 = valley_width,
) {
  reach = (to - from).length() / 2 + radius + valley_width
  @reshape(from.mix(to, 0.5), reach, (at, edit ground) => {
    ragged_radius = radius * (1 - noise(at / 45) * 0.3)
    shore = distance_to_segment(at, from, to) - ragged_radius
    ground.shore = min(ground.shore, shore)
    ground.valley = min(ground.valley, shore * (valley_width / bank_width))
  })
}

// Noise draws the hill's foot in here and there, which leaves spurs and hollows.
pub fn Land.raise_hill(edit self, center: Vec2, radius: F32, rise: F32) {
  @reshape(center, radius, (at, edit ground) => {
    foot = radius * (1 - noise(at / 95) * 0.34 - noise(at / 38) * 0.08)
    ground.relief = min(ground.relief + rise * smoothstep(foot, 0, (at - center).length()), highest)
  })
}

// Fills in any water, and wears hills down a little at each call. The relief is lowered to match,
// or the ground that a valley had cut away would spring back as a mound.
pub fn Land.level(edit self, center: Vec2, radius: F32) {
  // This allows for ragged banks, and for a last sliver of water that's too thin to hold a cell.
  disturbed = radius + 3 * cell_size
  meets_water = @ground(center).shore < disturbed
  @reshape(center, radius + valley_width, (at, edit ground) => {
    inside = radius - (at - center).length()
    strength = smoothstep(0, radius, inside)
    height = ground.height() * (1 - strength * 0.3)
    ground.shore = max(ground.shore, inside)
    ground.valley = min(max(ground.valley, inside + strength * valley_width), valley_width)
    ground.relief = height / max(valley_side(ground.valley), 0.001)
  })

  if meets_water { @remeasure_shores(center, disturbed) }
}

// Dry ground whose nearest water may have been in this circle is measured again, from what's left.
// One sweep down the map and one back up carry the distances in from every side.
fn Land.remeasure_shores(edit self, center: Vec2, radius: F32) {
  var stale = List<(Int, Int, F32)>()
  @reshape(center, radius + valley_width, (at, edit ground) => {
    if ground.shore < max((at - center).length() - radius, 0) { return }
    in_cells = at / cell_size
    stale.push(
      (in_cells.x.to_int_clamped(0, columns), in_cells.y.to_int_clamped(0, rows), ground.shore)
    )
    ground.shore = valley_width
  })

  for (column, row, _) in stale + stale.reversed() {
    @cells[row * columns + column].shore = @shore_by_neighbors(column, row)
  }

  // A ragged bank can measure a little nearer than it was, and leveling mustn't wet anything.
  for (column, row, was) in stale {
    @cells[row * columns + column].shore = max(@cell(column, row).shore, was)
  }
}

// Steps of up to two cells each way follow a straight line to within 3%.
fn Land.shore_by_neighbors(self, column: Int, row: Int) -> F32 {
  var nearest = valley_width
  for down in -2..=2 {
    for across in -2..=2 {
      step = F32(across * across + down * down).sqrt() * cell_size
      nearest = min(nearest, @cell(column + across, row + down).shore + step)
    }
  }

  nearest
}

fn Land.reshape(edit self, center: Vec2, reach: F32, change: fn(Vec2, edit Ground)) {
  (first, last) = ((center - reach) / cell_size, (center + reach) / cell_size + 1)
  for row in first.y.to_int_clamped(0, rows)..last.y.to_int_clamped(0, rows) {
    for column in first.x.to_int_clamped(0, columns)..last.x.to_int_clamped(0, columns) {
      change(center_of(column, row), edit @cells[row * columns + column])
    }
  }
}
