// The places where a new street could start, and which of them is the most wanted.
import shading { cos }
import ../plane { heading_of }
import ../rules/era { Era, Month }
import ../rules/geometry { Point }
import ./market { Market }

// A highway runs on into the country ahead of the town, and infill cuts up a block that's too big.
// Both count as nearer to the market than they are.
pub table Purpose | distance_weight: F32 {
  street          | 1
  infill          | 0.6
  highway         | 0.36
}

// A bud is a junction and a heading from it. It isn't tried before the month that it's `ripe`.
pub data Bud {
  at: Point,
  heading: F32,
  market: Size,
  road: Int,
  purpose: Purpose = :street,
  ripe: Month = 0,
}

// How strongly an era prefers one side of town, and which, in radians from the market's bearing.
// That gives each its own quarter, so that the town isn't just rings of color.
table fashion(era: Era) -> (F32, F32) {
  :charter => (0, 0)
  :guild   => (0.15, 3)
  :crown   => (0.5, 0)
  :iron    => (0.05, 3)
  :garden  => (0.4, 1.5)
}

// It's measured to where the street would go, so cross streets close the town's edge before any
// more reach out from it.
fn Bud.remoteness(self, market: Market, era: Era) -> F32 {
  offset = @at.meters() + shading.direction(@heading) * 70 - market.center()
  (strength, side) = fashion(era)
  favor = strength * cos(heading_of(offset) - market.layout.bearing - side)
  (market.handicap + offset.length() * (1 - favor)) * @purpose.distance_weight
}

data Ranked { bud: Bud, remoteness: F32 }

// A bud that came to nothing lies dormant, since the next era may see a way that this one didn't.
// `reach` is the remoteness of the ordinary streets that have been started lately.
pub type Frontier { buds: List<Ranked> = [], dormant: List<Bud> = [], pub readonly reach: F32 = 0 }

pub fn Frontier.new() -> Frontier { Frontier {} }

pub fn Frontier.add(edit self, bud: Bud, markets: [Market], era: Era) {
  @buds.push(Ranked { bud, remoteness: bud.remoteness(markets[bud.market], era) })
}

pub fn Frontier.take_next(edit self, month: Month) -> Bud? {
  var best: Size? = none
  for k, entry in @buds {
    if entry.bud.ripe > month { continue }
    if best is some(other) and @buds[other].remoteness <= entry.remoteness { continue }
    best = k
  }

  taken = @buds.swap_remove(try best)
  if taken.bud.purpose == :street { @reach = shading.mix(@reach, taken.remoteness, 0.1) }
  taken.bud
}

pub fn Frontier.set_aside(edit self, bud: Bud) { @dormant.push(bud) }

pub fn Frontier.begin_era(edit self, markets: [Market], era: Era) {
  buds = @buds.map(entry => entry.bud) + @dormant
  self = Frontier { reach: @reach }
  for bud in buds { @add(bud, markets, era) }
}
