// House lots, and what it means for one to front a street.
import shading { Vec2 }
import ./era { Month }
import ./geometry { Segment, distance_squared }
import ./polygon { Polygon }
import ./street { Street }
import ./treasury { Crowns }

// A front is at least four meters wide, and within a meter of the curb.
const narrowest_front = 40
const curb_slack = 10

// The outline's first edge is the lot's front. `street` is a position in the town's list of
// streets, and `tax` is paid each year.
pub data Lot { outline: Polygon, street: Size, built: Month, tax: Crowns, is_church: Bool = false }

pub fn Lot.front(self) -> Segment {
  Segment { from: @outline.corners[0], to: @outline.corners[1] }
}

// The place that's this many meters in from the middle of the front.
pub fn Lot.behind_door(self, meters: F32) -> Vec2 {
  @front().middle() + @front().span().normalize_or_zero().perpendicular() * meters
}

pub fn Lot.fronts(self, street: Street) -> Bool {
  claim never panics

  (front, reach) = (@front(), street.half_width + curb_slack)
  distance_squared(front.from, front.to) >= narrowest_front * narrowest_front
    and street.line.is_within(reach, front.from)
    and street.line.is_within(reach, front.to)
}
