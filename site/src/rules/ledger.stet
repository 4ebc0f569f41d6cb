// What a town's accounts must say of any month, worked out from the dates on its map alone. Only
// proofs use this.
import ./era { Month }
import ./lot { Lot }
import ./street { Street }
import ./town { Town, extends }
import ./treasury { Treasury }
import ./wall { Wall }

part lemmas/ledger

// Whether these are the town's accounts as they stood at the end of that month.
pub spec fn is_ledger(treasury: Treasury, town: Town, month: Int) -> Bool {
  treasury.purse == town.treasury.purse
    and treasury.taxes == paid_by_lots(town.lots, month)
    and treasury.construction
      == spent_on_streets(town.streets, month) + spent_on_walls(town.walls, month)
}

// A lot pays its tax once at each new year after it's laid out.
pub spec fn paid_by_lots(lots: [Lot], month: Int) -> Int {
  lots.sum(lot => lot.tax * max(month / 12 - lot.built / 12, 0))
}

pub spec fn spent_on_streets(streets: [Street], month: Int) -> Int {
  streets.sum(street => if street.built <= month { street.price } else { 0 })
}

pub spec fn spent_on_walls(walls: [Wall], month: Int) -> Int {
  walls.sum(wall => if wall.built <= month { wall.price } else { 0 })
}

// `past` has the accounts of each month before this one.
pub spec fn books_agree(town: Town, past: [Treasury], month: Int) -> Bool {
  past.size == month
    and is_all_built_by(town, month)
    and has_lots_in_order(town)
    and is_ledger(town.treasury, town, month)
    and every then, treasury in past { is_ledger(treasury, town, then) }
}

spec fn is_all_built_by(town: Town, month: Int) -> Bool {
  every street in town.streets { street.built <= month }
    and every lot in town.lots { lot.built <= month }
    and every wall in town.walls { wall.built <= month }
}

// No lot is older than an earlier one, or than its street.
spec fn has_lots_in_order(town: Town) -> Bool {
  every later, lot in town.lots {
    town.streets[lot.street].built <= lot.built
      and every earlier in 0..later { town.lots[earlier].built <= lot.built }
  }
}

// Whether all that has happened is building, and all of that bears this date.
pub spec fn grew_in(month: Int, was: Town, now: Town) -> Bool {
  extends(was, now)
    and now.treasury.taxes == was.treasury.taxes
    and every k in was.streets.size..now.streets.size { now.streets[k].built == month }
    and every k in was.lots.size..now.lots.size { now.lots[k].built == month }
    and every k in was.walls.size..now.walls.size { now.walls[k].built == month }
}
