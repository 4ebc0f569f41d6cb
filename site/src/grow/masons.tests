import ../helpers/towns { grow_to, grown, many_sites }

test "a church that's founded while the masons are at work leaves no hole in the wall" {
  var world = grown(8, 1385, sites: many_sites)
  planned = world.town.walls.size + world.wall_plan.size
  grow_to(edit world, 1445)
  expect world.town.lots.any(lot => lot.is_church and lot.built >= 185 * 12)
  expect world.town.walls.size == planned
}
