import shading { vec2 }
import ../helpers/shapes { lay_lanes, town_with_lanes }

test "a wall makes one closed ring outside the blocks, and ignores the roads out" {
  var town = town_with_lanes([(100, 100), (300, 100), (300, 300), (100, 300), (100, 100)])
  lay_lanes(edit town, [(300, 200), (500, 200)])
  walls = around(town, Land.flat(), 1)
  expect walls.size == 40 and walls.all(wall => walls.any(next => next.line.from == wall.line.to))
  expect walls.all(wall => (wall.line.middle() - 200).max_abs_component() == 107.5)
}

test "a hamlet gets no wall" {
  town = town_with_lanes([(100, 100), (200, 100), (200, 200), (100, 200), (100, 100)])
  expect around(town, Land.flat(), 1).is_empty()
}

test "no wall starts in a pond that's at its corner" {
  town = town_with_lanes([(100, 100), (300, 100), (300, 300), (100, 300), (100, 100)])
  var country = Land.flat()
  country.dig_river(vec2(80, 80), vec2(80, 80), 19)
  expect country.ground(vec2(92.5, 92.5)).shore < 0

  ends = around(town, country, 1).flat_map(wall => [wall.line.from, wall.line.to])
  expect ends.all(end => country.ground(end.meters()).shore > 0) and ends.size == 2 * 38
}
