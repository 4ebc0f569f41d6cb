// What happens to ground once streets have closed around it.
part of world

import ../plan/plots

// In square meters.
const largest_block = 9000
const common_years = 30

// There is a church for each this many lots.
const parish_size = 330

// Ground that's too large for one block. Houses around its edge would shut streets out of the
// middle, so it's left open until it's `due`.
data Common { block: Block, due: Month }

fn World.enclose(edit self, closed: Block, market_index: Size) {
  if @is_market_square(closed) { return }
  if closed.area() <= largest_block { return @divide(closed) }

  @commons.push(Common { block: closed, due: @month + common_years * 12 })
  for k in 1..closed.sides.size by 3 {
    line = closed.sides[k].line
    heading = heading_of(line.span().perpendicular())
    @add_bud(Bud {
      at: line.to,
      heading,
      market: market_index,
      road: @new_road(),
      purpose: :infill,
    })
  }
}

fn World.is_market_square(self, closed: Block) -> Bool {
  @markets.any(square => closed.sides.all(side => @town.streets[side.street].road == square.road))
}

// Its block as it is today. If it has shrunk, then a street has cut it up, and the parts have been
// dealt with already.
fn Common.uncut(self, town: Town) -> Block? {
  today = Block.beside(town, @block.sides[0])
  if today.area() == @block.area() { today } else { none }
}

fn World.divide_old_commons(edit self) {
  while @commons.first() is some(oldest) and (oldest.due <= @month or @is_winding_up()) {
    common = @commons.remove(0)
    if common.uncut(@town) is some(today) { @divide(today) }
  }
}

fn World.divide(edit self, closed: Block) {
  reserved =
    (@town.walls + @wall_plan).map(wall => wall.footing) + @markets.map(square => square.outline)
  first_new = @town.lots.size
  churches = @town.lots.count(lot => lot.is_church)
  if churches * parish_size <= @town.lots.size {
    plots.found_church(edit @town, @country, closed, @month, reserved)
  }

  plots.divide(edit @town, @country, closed, @month, edit @rng, reserved: reserved)
  proof ledger.building_keeps_the_books(old @town, @town, @past_treasuries, @month)
  name_lots_from(edit @register, @town, first_new, @seed)
  proof stay_named(old @town, @town, @markets.size, old @register, @register)
}
