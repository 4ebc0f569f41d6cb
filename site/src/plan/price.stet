// What a stretch of street costs, given the ground that it crosses.
import shading { Vec2 }
import ../land/land { Land }
import ../rules/geometry { Segment }
import ../rules/treasury { Crowns }

// A street that climbs 1 in 12 costs double, and nothing climbs more than 1 in 5.
const doubling_grade: F32 = 1.0 / 12.0
const steepest_grade: F32 = 0.2

const bridge_markup: F32 = 6
pub const longest_bridge: F32 = 125

pub data Quote { price: Crowns, is_bridge: Bool }

// `rate` is the price of a level meter. Returns none where no street can be built.
pub fn quote(country: Land, line: Segment, rate: Int) -> Quote? {
  (from, to, length) = (line.from.meters(), line.to.meters(), line.span().length())
  grade = (country.ground(to).height() - country.ground(from).height()).abs() / max(length, 1)
  is_bridge = crosses_water(country, from, to)
  if land.margin(from) < 0 or country.ground(from).shore < 0 { return none }
  if land.margin(to) < 0 or not country.is_dry(to) { return none }
  if grade > steepest_grade or length > longest_bridge { return none }

  markup = (1 + (grade / doubling_grade).powi(2)) * (if is_bridge { bridge_markup } else { 1 })
  Quote { price: (length * F32(rate) * markup).round().to_int_clamped(0, 100_000_000), is_bridge }
}

pub fn crosses_water(country: Land, from: Vec2, to: Vec2) -> Bool {
  soundings = ((to - from).length() / 3).to_int_clamped(2, 100)
  any k in 1..soundings {
    country.ground(from.mix(to, F32(k) / F32(soundings))).shore < 0
  }
}
