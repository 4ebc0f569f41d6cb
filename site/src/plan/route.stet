// A route is a street that has been pegged out from one junction to the next, but not yet built.
import shading { Vec2 }
import ../land/land { Land }
import ../plane { distance_to_segment }
import ../rules/geometry { Point, Segment }
import ../rules/treasury { Crowns }
import ./price

const stretch_length: F32 = 22

// Streets keep this far apart where they can, so that there's room for houses between them.
const elbow_room: F32 = 27

// Near a junction, they only have to part at this slope, which is about 43 degrees.
const sharpest_fork: F32 = 0.68

// `joins` is whether it ends on a street that's already there.
pub data Route { stretches: List<Segment>, price: Crowns, has_bridge: Bool, joins: Bool }
  where stretches.size > 0

pub fn Route.chord(self) -> Segment {
  Segment { from: @stretches[0].from, to: @stretches[@stretches.size - 1].to }
}

// Pegs out a curve between the ends of the chord. No peg goes in water, so a river is crossed in
// one long stretch. Returns none if the ground forbids any part of it.
pub fn Route.peg_out(country: Land, chord: Segment, bow: F32, rate: Int, joins: Bool) -> Route? {
  claim if result is some(route) { route.chord() == chord }

  count = (chord.span().length() / stretch_length).round().to_int_clamped(1, 100)
  var stretches = List<Segment>(), total: Crowns = 0, has_bridge = false, from = chord.from
  for k in 1..=count {
    to = if k == count {
      chord.to
    } else {
      Point.nearest(on_curve(chord, bow, F32(k) / F32(count)))
    }

    if k < count and not country.is_dry(to.meters()) { continue }
    quote = try price.quote(country, Segment { from, to }, rate)
    stretches.push(Segment { from, to })
    (total, has_bridge, from) = (total + quote.price, has_bridge or quote.is_bridge, to)
  }

  Route { stretches, price: total, has_bridge, joins }
}

fn on_curve(chord: Segment, bow: F32, share: F32) -> Vec2 {
  chord.from.meters()
    + chord.span() * share
    + chord.span().perpendicular() * (bow * share * (1 - share))
}

// This asks for more than the town's rule does. It keeps out sharp forks and slivers of blocks.
pub fn Route.has_elbow_room(self, neighbors: [Segment]) -> Bool {
  @stretches.all(
    stretch => @has_room_at(stretch.middle(), neighbors)
      and @has_room_at(stretch.to.meters(), neighbors)
  )
}

fn Route.has_room_at(self, at: Vec2, neighbors: [Segment]) -> Bool {
  var to_junction = (at - @chord().from.meters()).length()
  if @joins {
    to_junction = min(to_junction, (at - @chord().to.meters()).length())
  }

  room = min(elbow_room, to_junction * sharpest_fork)
  neighbors.all(line => distance_to_segment(at, line.from.meters(), line.to.meters()) >= room)
}
