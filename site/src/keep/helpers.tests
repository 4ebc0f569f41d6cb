import ../story/helpers as towns
import ./record { Record }

pub fn penden_in(year: Int) -> Record {
  var world = towns.founded(7)
  towns.run_to(edit world, year)
  Record.of(world, world.month)
}
