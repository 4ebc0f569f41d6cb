// House lots, and what it means for one to front a street.
import shading { Vec2 }
import ./era { HalfWidth, Month }
import ./geometry { Point, Segment, advance, distance_squared, turn }
import ./polygon { Polygon }
import ./street { Street }
import ./treasury { Crowns }

part lemmas/lot

// A front is at least four meters wide, and within a meter of the curb.
const narrowest_front = 40
const curb_slack = 10

const lots_per_inn = 60

// The outline's first edge is the lot's front. `street` is a position in the town's list of
// streets, and `tax` is paid each year.
pub data Lot { outline: Polygon, street: Size, built: Month, tax: Crowns, is_church: Bool = false }

// `position` is where the lot is in the town's list. Inns are counted out, since chance would leave
// some towns with too few or too many.
pub fn Lot.is_inn(self, position: Size) -> Bool {
  not @is_church and position % lots_per_inn == lots_per_inn / 2
}

pub fn Lot.front(self) -> Segment {
  Segment { from: @outline.corners[0], to: @outline.corners[1] }
}

// The place that's this many meters in from the middle of the front.
pub fn Lot.behind_door(self, meters: F32) -> Vec2 {
  @front().middle() + @front().span().normalize_or_zero().perpendicular() * meters
}

// A bridge has parapets from end to end, so no door opens onto one.
pub fn Lot.fronts(self, street: Street) -> Bool {
  claim never panics

  (front, reach) = (@front(), street.half_width + curb_slack)
  not street.is_bridge
    and distance_squared(front.from, front.to) >= narrowest_front * narrowest_front
    and street.line.is_within(reach, front.from)
    and street.line.is_within(reach, front.to)
    and (faces_right_curb(front, street.line, street.half_width)
      or faces_right_curb(front, street.line.reversed(), street.half_width))
}

// A lot is on the right of its front, so it faces the curb if the two run the same way.
fn faces_right_curb(front: Segment, line: Segment, half_width: HalfWidth) -> Bool {
  is_behind_right_curb(front.from, line, half_width)
    and is_behind_right_curb(front.to, line, half_width)
    and advance(line.from, line.to, front.from) < advance(line.from, line.to, front.to)
}

fn is_behind_right_curb(point: Point, line: Segment, half_width: HalfWidth) -> Bool {
  aside = turn(line.from, line.to, point)
  aside > 0 and aside * aside >= half_width * half_width * distance_squared(line.from, line.to)
}
