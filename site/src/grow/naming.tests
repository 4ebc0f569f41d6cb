import ../helpers/reading { Names, names_in, watch_names }
import ../helpers/towns { grown, many_sites }

test "whatever a person paints or founds, no name is shared or changed" (
  seed: u16,
  moves: [Move; 8],
) {
  set_time_limit(10m)
  var world = grown(seed, 1200, sites: many_sites), waits: Waits = Map(), named: Names = Map()
  for move in moves {
    play(edit world, edit waits, [move])
    watch_names(world, edit named)
  }

  var twin = grown(seed, 1200, sites: many_sites), twin_waits: Waits = Map()
  play(edit twin, edit twin_waits, moves)
  expect names_in(twin) == named
}
