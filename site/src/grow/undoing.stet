// Taking paint back. The land is put back as it was, and the town is left as it stands, so that's
// refused once the town has come to rely on the painted ground.
part of world

// How many strokes can be taken back in a row. Each holds a copy of the land. Lowering this would
// refuse kept towns that went further back.
pub const most_marks = 20

// A world as it was just before a stroke. `deeds` and `markets` are how many it had.
pub type Mark {
  pub readonly country: Land,
  deeds: Size,
  month: Month,
  markets: Size,
  pegged: List<Segment>,
}

pub fn World.mark(self) -> Mark {
  claim identical(result.country, @country)

  Mark {
    country: @country,
    deeds: @journal.size(),
    month: @month,
    markets: @markets.size,
    pegged: @pegged_lines(),
  }
}

// Takes back all the paint since the mark. Returns false if it's refused.
pub fn World.take_back(edit self, mark: Mark) -> Bool {
  claim result == (old self).can_take_back(mark)
  claim if result { identical(@country, mark.country) } else { identical(self, old self) }
  claim differ_only_in_paint(self, old self)

  if not @can_take_back(mark) { return false }

  @journal.add(Deed { month: @month, act: :take_back(mark.deeds) })
  @country = mark.country
  true
}

// The town, its markets, its date, its names, its plans and its dice are all the same.
pub spec fn differ_only_in_paint(world: World, other: World) -> Bool {
  identical(world, World { ..other, country: world.country, journal: world.journal })
}

// Whatever was there at the mark would only get its own ground back, so this looks at what has come
// since.
pub fn World.can_take_back(self, mark: Mark) -> Bool {
  (today, earlier) = (@country, mark.country)
  is_wall_new = mark.month < wall_month <= @month
  @town.streets.all(
    street => street.built <= mark.month or keeps_its_bed(street.line, today, earlier)
  )
    and @pegged_lines().all(line => mark.pegged.has(line) or keeps_its_bed(line, today, earlier))
    and @town.lots.all(lot => lot.built <= mark.month or stays_dry(lot.outline, today, earlier))
    and @markets[mark.markets..].all(square => stays_dry(square.outline, today, earlier))
    and (not is_wall_new
      or (@town.walls + @wall_plan).all(wall => stays_dry(wall.footing, today, earlier)))
}

// However much is painted after a mark, it can be taken back while nothing else has happened.
pub proof fn fresh_paint_can_be_taken_back(before: World, painted: World) {
  require differ_only_in_paint(painted, before)
  claim if before.mark() returns mark {
    if painted.can_take_back(mark) returns is_allowed { is_allowed }
  }
}

// In meters. Leveling nearby ground rounds a height by less than this.
const height_slack: F32 = 0.001

// A street keeps its height, and any water that's under it or beside it.
fn keeps_its_bed(line: Segment, today: Land, earlier: Land) -> Bool {
  ends = [line.from.meters(), line.to.meters()]
  today.is_alike_around(earlier, ends) or soundings(ends[0], ends[1]).all(at => {
    (now, then) = (today.ground(at), earlier.ground(at))
    (now.height() - then.height()).abs() < height_slack
      and (now.shore == then.shore or (today.is_dry(at) and earlier.is_dry(at)))
  })
}

fn stays_dry(shape: Polygon, today: Land, earlier: Land) -> Bool {
  corners = shape.meters()
  if today.is_alike_around(earlier, corners) { return true }

  // The shape is convex, so lines from one corner to all the edges cover it.
  rim = List.filled_by(corners.size - 1, k => soundings(corners[k], corners[k + 1]))
  places = rim.flat_map(edge => edge.flat_map(end => soundings(corners[0], end)))
  places.all(at => earlier.is_dry(at) or earlier.ground(at).shore >= today.ground(at).shore)
}

// Places along a line, no more than two meters apart, with its ends and its middle.
fn soundings(from: Vec2, to: Vec2) -> List<Vec2> {
  steps = 2 * ((to - from).length() / 4).ceil().to_int_clamped(1, 1000)
  List.filled_by(steps + 1, k => from.mix(to, F32(k) / F32(steps)))
}
