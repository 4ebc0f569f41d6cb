// Finds the blocks that streets enclose.
import shading { Vec2 }
import ../plane { heading_of, turn_between }
import ../rules/geometry { Segment, per_meter, turn }
import ../rules/town { Town }

// One side of a street: the one on the right of `line`, which may run either way along it.
pub data Side { street: Size, line: Segment }

// The sides run clockwise. A dead end that reaches into the block is among them twice.
pub data Block { sides: List<Side> } where sides.size > 0

// Walks along a side and keeps turning right, until it's back where it began.
pub fn Block.beside(town: Town, first: Side) -> Block {
  var sides: List<Side> = [first], side = next_side(town, first)
  while side != first {
    sides.push(side)
    side = next_side(town, side)
  }

  Block { sides }
}

fn next_side(town: Town, side: Side) -> Side {
  heading = heading_of(side.line.span())
  onward = town.streets_at(side.line.to).filter(street => street != side.street).map(street => {
    line = town.streets[street].line
    Side { street, line: if line.from == side.line.to { line } else { line.reversed() } }
  })

  onward.max_by(next => turn_between(heading, heading_of(next.line.span()))) else side.opposite()
}

pub fn Side.opposite(self) -> Side { Side { street: @street, line: @line.reversed() } }

// The direction from the street into the block.
pub fn Side.inward(self) -> Vec2 { @line.span().normalize_or_zero().perpendicular() }

// Every block, and the outline of every separate set of streets.
pub fn all(town: Town) -> List<Block> {
  var blocks = List<Block>(), seen = Set<Side>()
  for index, street in town.streets {
    right = Side { street: index, line: street.line }
    for first in [right, right.opposite()] {
      if seen.has(first) { continue }
      block = Block.beside(town, first)
      for side in block.sides { seen.add(side) }
      blocks.push(block)
    }
  }

  blocks
}

// In square meters. A walk around the outside of the town goes the other way, so it's negative.
pub fn Block.area(self) -> Int {
  origin = @sides[0].line.from
  @sides.sum(side => turn(origin, side.line.from, side.line.to)) / (2 * per_meter * per_meter)
}

// The newest street closes one block if it completes a loop, and two if it cuts a block in half.
pub fn just_closed(town: Town) -> List<Block> {
  newest = town.streets.last() else return []
  if town.streets_at(newest.line.to).size == 1 { return [] }

  side = Side { street: town.streets.size - 1, line: newest.line }
  on_right = Block.beside(town, side)
  if on_right.sides.has(side.opposite()) { return [] }
  [on_right, Block.beside(town, side.opposite())].filter(block => block.area() > 0)
}

// The blocks that a new street along these lines would close, among those with few enough sides.
// The lines have to run from one junction to another.
pub fn would_close(town: Town, lines: [Segment], most_sides: Size) -> List<Block> {
  forward = lines.map(line => Side { street: town.streets.size, line })
  backward = forward.reversed().map(side => side.opposite())
  [forward, backward]
    .filter_map(sides => completed(town, sides, most_sides))
    .filter(block => block.area() > 0)
}

fn completed(town: Town, take sides: List<Side>, most_sides: Size) -> Block? {
  while sides.size <= most_sides {
    last = copy try sides.last()
    if last.line.to == sides[0].line.from { return Block { sides } }
    sides.push(next_side(town, last))
  }

  none
}

// Whether it's too small or too thin to hold houses back to back.
pub fn Block.is_sliver(self) -> Bool {
  F32(@area()) < 8.3 * @sides.sum(side => side.line.span().length())
}
