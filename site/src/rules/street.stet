// Streets, and the rule that keeps them from nearly meeting.
import ./era { Era, HalfWidth, Month }
import ./geometry { Point, Segment, advance, distance_squared, per_meter, turn }
import ./polygon { Polygon }
import ./treasury { Crowns }

// A street that ends within 12 meters of another has ended just short of it.
pub const clearance = 120

// One straight stretch, some twenty meters long. The stretches of a longer way share a `road`,
// and those of one era share a name. `roadway` is the ground between the curbs.
pub type Street {
  pub readonly line: Segment,
  pub readonly half_width: HalfWidth,
  pub readonly roadway: Polygon,
  pub readonly built: Month,
  pub readonly price: Crowns,
  pub readonly road: Int,
  pub readonly is_bridge: Bool,
}
  claim distance_squared(@line.from, @line.to) >= clearance * clearance
  // The roadway is the rectangle that the line and the width describe, to within a decimeter.
  claim run_along_the_curbs(@roadway.corners, @line, @half_width)

spec fn run_along_the_curbs(corners: [Point], line: Segment, half_width: Int) -> Bool {
  corners.size == 4
    and is_abreast(corners[0], line, -half_width)
    and is_abreast(corners[1], line.reversed(), half_width)
    and is_abreast(corners[2], line.reversed(), -half_width)
    and is_abreast(corners[3], line, half_width)
}

// Whether the corner is level with the start of the line and `right` to its right, each to within a
// decimeter. Lengths are squared, so that no root is needed.
spec fn is_abreast(corner: Point, line: Segment, right: Int) -> Bool {
  length_squared = distance_squared(line.from, line.to)
  ahead = advance(line.from, line.to, corner)
  aside = turn(line.from, line.to, corner)
  (least, most) = (right.abs() - 1, right.abs() + 1)
  ahead * ahead < length_squared
    and (aside > 0) == (right > 0)
    and least * least * length_squared < aside * aside < most * most * length_squared
}

// Returns none if the line is too short to be a street, or if its roadway would come out of true,
// as it does where the coordinates run out.
pub fn Street.along(
  line: Segment,
  built: Month,
  price: Crowns,
  road: Int = 0,
  is_bridge: Bool = false,
) -> Street? {
  claim if result is some(street) {
    street.line == line
      and street.built == built
      and street.price == price
      and street.road == road
      and street.is_bridge == is_bridge
  }

  if distance_squared(line.from, line.to) < clearance * clearance { return none }

  half_width = Era.at(built).half_width
  roadway = try Polygon.band(line, F32(half_width) / per_meter)
  if not is_roadway(roadway.corners, line, half_width) { return none }
  Street { line, half_width, roadway, built, price, road, is_bridge }
}

// The corners come from floats, which no proof follows, so they're measured in whole numbers.
fn is_roadway(corners: [Point], line: Segment, half_width: HalfWidth) -> Bool {
  claim never panics
  claim result == run_along_the_curbs(corners, line, half_width)

  [a, b, c, d] = corners else return false
  starts_curb(a, line, half_width, is_right: false)
    and starts_curb(b, line.reversed(), half_width, is_right: true)
    and starts_curb(c, line.reversed(), half_width, is_right: false)
    and starts_curb(d, line, half_width, is_right: true)
}

fn starts_curb(corner: Point, line: Segment, half_width: HalfWidth, is_right: Bool) -> Bool {
  claim result == is_abreast(corner, line, if is_right { half_width } else { -half_width })

  (ahead, aside) = (advance(line.from, line.to, corner), turn(line.from, line.to, corner))
  length_squared = distance_squared(line.from, line.to)
  (least, most) = (half_width - 1, half_width + 1)
  ahead * ahead < length_squared
    and (aside > 0) == is_right
    and least * least * length_squared < aside * aside < most * most * length_squared
}

// Whether an end is close to the line, without being joined to it.
pub fn stops_short(end: Point, line: Segment) -> Bool {
  line.is_within(clearance, end) and not line.has_end(end)
}

// Two streets either meet end to end, or keep well clear of each other.
pub fn join_or_keep_clear(a: Segment, b: Segment) -> Bool {
  claim never panics

  is_double = a.has_end(b.from) and a.has_end(b.to)
  is_near_miss =
    stops_short(a.from, b) or stops_short(a.to, b) or stops_short(b.from, a) or stops_short(b.to, a)
  not is_double and not is_near_miss and not a.crosses(b)
}
