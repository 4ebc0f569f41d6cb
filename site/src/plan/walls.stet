// Plans a wall just outside the streets that bound the town's blocks.
import ../land/land { Land }
import ../rules/geometry { Point, Segment }
import ../rules/polygon { Polygon }
import ../rules/town { Town }
import ../rules/wall { Wall }
import ./block { Block, Side }
import ./price

const setback: F32 = 7.5
const footing_half_width: F32 = 5

// A hamlet of fewer square meters goes without.
const smallest_walled_area = 20_000

// There's a gap wherever the wall would stand in water or on a cliff.
pub fn around(town: Town, country: Land, rate: Int) -> List<Wall> {
  outskirts = block.all(town).filter(outline => outline.area() < -smallest_walled_area)
  outskirts.flat_map(circuit).filter_map(line => {
    quote = try price.quote(country, line, rate)
    if quote.is_bridge { return none }
    Wall { line, footing: try Polygon.band(line, footing_half_width), built: 0, price: quote.price }
  })
}

// Roads that lead out of town are on the outline twice, and are left outside.
fn circuit(outline: Block) -> List<Segment> {
  sides = outline.sides.filter(side => not outline.sides.has(side.opposite()))
  List.filled_by(sides.size, k => {
    (before, side, after) =
      (sides[(k + sides.size - 1) % sides.size], sides[k], sides[(k + 1) % sides.size])
    Segment { from: corner(side.line.from, side, before), to: corner(side.line.to, side, after) }
  })
}

fn corner(at: Point, side: Side, neighbor: Side) -> Point {
  own = side.inward()
  other = if neighbor.line.has_end(at) { neighbor.inward() } else { own }
  Point.nearest(at.meters() + (own + other) * (setback / max(1 + own.dot(other), 0.7)))
}
