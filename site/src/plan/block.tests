import ../helpers/shapes { lay_lanes, segment, town_with_lanes }

const square: List<(F32, F32)> = [(0, 0), (100, 0), (100, 100), (0, 100), (0, 0)]

fn areas_just_closed(town: Town) -> List<Int> { just_closed(town).map(block => block.area()) }

test "a loop closes one block, whichever way it's built" {
  expect areas_just_closed(town_with_lanes(square[..4])) == []
  expect areas_just_closed(town_with_lanes(square)) == [10_000]
  expect areas_just_closed(town_with_lanes(square.reversed())) == [10_000]
}

test "a street closes nothing until it has crossed a block, and then closes both parts" {
  var town = town_with_lanes(square)
  lay_lanes(edit town, [(40, 0), (40, 60)])
  expect areas_just_closed(town) == []
  lay_lanes(edit town, [(40, 60), (40, 100)])
  expect areas_just_closed(town) == [4000, 6000]
}

test "joining two separate sets of streets closes nothing" {
  var town = town_with_lanes(square)
  lay_lanes(edit town, [(40, 40), (60, 40)])
  lay_lanes(edit town, [(40, 0), (40, 40)])
  expect areas_just_closed(town) == []
}

test "a street can tell what it would close before it's built" {
  town = town_with_lanes(square)
  blocks = would_close(town, [segment(200, 0, 0, 200)], 30)
  expect blocks.map(block => (block.area(), block.is_sliver())) == [(200, true), (9800, false)]
  expect would_close(town, [segment(200, 0, 0, 200)], 10).size == 1
}
