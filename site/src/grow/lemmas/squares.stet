// What the claims say can become of a market square that's pegged out, and a proof that it stays
// so. None of it mentions money. The squares themselves are built in ../crews.stet.
part of world

// The square's next stretch is still waiting, or has been built, or can't be at any price.
spec fn is_seen_to(square: Crew, crews: [Crew], town: Town, country: Land, month: Month) -> Bool {
  next = square.route.stretches.get(square.done) else return true
  is_last = square.done + 1 == square.route.stretches.size
  is_waiting(square.route, square.done, crews)
    or (is_built(next, town) and (is_last or is_waiting(square.route, square.done + 1, crews)))
    or is_blocked(next, town, country, month)
}

spec fn is_waiting(ring: Route, done: Int, crews: [Crew]) -> Bool {
  any crew in crews { crew.is_square and crew.route == ring and crew.done == done }
}

spec fn is_built(line: Segment, town: Town) -> Bool {
  any street in town.streets { street.line == line }
}

// The ground forbids it, or a street or a lot is in its way.
spec fn is_blocked(line: Segment, town: Town, country: Land, month: Month) -> Bool {
  price.quote(country, line, 0) is none
    or not (Street.along(line, month, 0) is some(street) and town.has_room_for_street(street))
}

spec fn starts_with(crews: [Crew], first: [Crew]) -> Bool {
  first.size <= crews.size and identical(crews[..first.size], first)
}

// Neither hiring nor building can undo any of that.
proof fn stay_seen_to(
  squares: [Crew],
  crews: [Crew],
  more_crews: [Crew],
  town: Town,
  grown: Town,
  country: Land,
  month: Month,
) {
  require starts_with(more_crews, crews) and extends(town, grown)
  require every crew in squares {
    not crew.is_square or is_seen_to(crew, crews, town, country, month)
  }

  claim every crew in squares {
    not crew.is_square or is_seen_to(crew, more_crews, grown, country, month)
  }
}
