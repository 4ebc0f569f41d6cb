// Streets, and the rule that keeps them from nearly meeting.
import ./era { Era, HalfWidth, Month }
import ./geometry { Point, Segment, distance_squared, per_meter }
import ./polygon { Polygon }
import ./treasury { Crowns }

// A street that ends within 12 meters of another has ended just short of it.
pub const clearance = 120

// One straight stretch, some twenty meters long. The stretches of a longer way share a `road`,
// which is the number that gives them their name. `roadway` is the ground between the curbs.
pub type Street {
  pub readonly line: Segment,
  pub readonly half_width: HalfWidth,
  pub readonly roadway: Polygon,
  pub readonly built: Month,
  pub readonly price: Crowns,
  pub readonly road: Int,
  pub readonly is_bridge: Bool,
}

// Returns none if the line is too short to be a street.
pub fn Street.along(
  line: Segment,
  built: Month,
  price: Crowns,
  road: Int = 0,
  is_bridge: Bool = false,
) -> Street? {
  if distance_squared(line.from, line.to) < clearance * clearance { return none }

  half_width = Era.at(built).half_width
  roadway = try Polygon.band(line, F32(half_width) / per_meter)
  Street { line, half_width, roadway, built, price, road, is_bridge }
}

// Whether an end is close to the line, without being joined to it.
pub fn stops_short(end: Point, line: Segment) -> Bool {
  line.is_within(clearance, end) and not line.has_end(end)
}

// Two streets either meet end to end, or keep well clear of each other.
pub fn join_or_keep_clear(a: Segment, b: Segment) -> Bool {
  claim never panics

  is_double = a.has_end(b.from) and a.has_end(b.to)
  is_near_miss =
    stops_short(a.from, b) or stops_short(a.to, b) or stops_short(b.from, a) or stops_short(b.to, a)
  not is_double and not is_near_miss and not a.crosses(b)
}
