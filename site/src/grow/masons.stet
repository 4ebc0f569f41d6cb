// As its first era ends, the town walls itself in.
part of world

import ../plan/walls

const wall_month = (1385 - era.founding_year) * 12
const months_per_length = 3

fn World.raise_walls(edit self) {
  if @month == wall_month {
    @wall_plan = walls.around(@town, @country, @street_rate() / 4)
      .filter(wall => @town.has_room_for_wall(wall))
  }

  if @month % months_per_length != 0 { return }

  next = Wall { ..(@wall_plan.last() else return), built: @month }
  if @town.build_wall(next, reserved: @bridge_fund()) != :too_dear { _ = @wall_plan.pop() }

  // The wall bears today's date and not the plan's, so no earlier ledger counts it.
  proof ledger.building_keeps_the_books(old @town, @town, @past_treasuries, @month)
}
