// Proofs that a town's books still agree with its map after building, and when a month turns.
part of ledger

pub proof fn building_keeps_the_books(was: Town, now: Town, past: [Treasury], month: Month) {
  require books_agree(was, past, month) and grew_in(month, was, now)
  claim books_agree(now, past, month)

  prove is_all_built_by(now, month)

  past_is_unchanged(was, now, month, month)
  prove every then, treasury in past { is_ledger(treasury, now, then) } by {
    past_is_unchanged(was, now, month, then)
  }
}

pub proof fn new_month_keeps_the_books(was: Town, now: Town, past: [Treasury], month: Month) {
  require books_agree(was, past, month)
  require now.streets == was.streets and now.lots == was.lots and now.walls == was.walls
  require now.treasury.purse == was.treasury.purse
  require now.treasury.taxes - was.treasury.taxes
    == if (month + 1) % 12 == 0 { was.lots.sum(lot => lot.tax) } else { 0 }
  claim books_agree(now, past + [was.treasury], month + 1)

  taxes_fall_due(was.lots, month)
}

proof fn past_is_unchanged(was: Town, now: Town, month: Month, then: Month) {
  require grew_in(month, was, now) and then <= month
  claim paid_by_lots(now.lots, then) == paid_by_lots(was.lots, then)
  claim if then < month {
    spent_on_streets(now.streets, then) == spent_on_streets(was.streets, then)
  }

  claim if then < month {
    spent_on_walls(now.walls, then) == spent_on_walls(was.walls, then)
  }

  prove paid_by_lots(now.lots[was.lots.size..], then) == 0

  // What's new had cost nothing by then.
  if then < month {
    prove spent_on_streets(now.streets[was.streets.size..], then) == 0
    prove spent_on_walls(now.walls[was.walls.size..], then) == 0
  }
}

proof fn taxes_fall_due(lots: [Lot], month: Month) {
  require every lot in lots { lot.built <= month }
  claim paid_by_lots(lots, month + 1) - paid_by_lots(lots, month)
    == if (month + 1) % 12 == 0 { lots.sum(lot => lot.tax) } else { 0 }

  if lots.size > 0 { taxes_fall_due(lots[..lots.size - 1], month) }
}
