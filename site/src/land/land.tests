test "a river is wet along its line, and dry beyond its banks" {
  var country = Land.flat()
  country.dig_river(vec2(400, 100), vec2(400, 500), 20)
  expect not country.is_dry(vec2(400, 300)) and not country.is_dry(vec2(412, 490))
  expect country.is_dry(vec2(430, 300)) and country.is_dry(vec2(400, 530))
}

test "a hill is highest in its middle, until a river cuts through it" {
  var country = Land.flat()
  country.raise_hill(vec2(400, 300), 100, 30)
  expect country.ground(vec2(400, 300)).height() > 15
  expect 0 < country.ground(vec2(475, 300)).height() < 8
  expect country.ground(vec2(510, 300)).height() == 0

  country.dig_river(vec2(400, 100), vec2(400, 500), 20)
  expect country.ground(vec2(400, 300)).height() < 1
}

test "leveling fills in water and lowers hills, but only under the brush" {
  var country = Land.shaped_by(_ => 20)
  country.dig_river(vec2(400, 100), vec2(400, 500), 20)
  country.level(vec2(400, 300), 60)
  expect country.is_dry(vec2(400, 300)) and not country.is_dry(vec2(400, 400))
  expect country.ground(vec2(400, 300)).relief < 15 and country.ground(vec2(600, 400)).relief == 20
}

test "the brushes can be used anywhere, on the map or off it" (x: i16, y: i16) {
  var country = Land.flat()
  at = vec2(F32(x), F32(y))
  country.raise_hill(at, 80, 500)
  country.dig_river(at, at, 20)
  country.level(at, 10)
  expect 0 <= country.ground(at).height() <= highest
}

test "filling in a river leaves no mound" {
  var country = Land.shaped_by(_ => 20)
  country.dig_river(vec2(400, 100), vec2(400, 500), 20)
  country.level(vec2(400, 300), 60)
  expect country.ground(vec2(400, 300)).height() < 1
}

// The slack is for ragged banks, and for the water's edge lying between cells.
fn expect_true_shores(dabs: [(u8, u8, u8, u8)]) {
  var country = Land.flat()
  country.dig_river(vec2(400, 300), vec2(400, 500), 20)
  for (x, y, fill_x, fill_y) in dabs {
    pond = vec2(F32(x *% 37), F32(y *% 91)) + 272
    country.dig_river(pond, pond, 19)
    country.level(vec2(F32(fill_x *% 37 +% 128), F32(fill_y *% 91 +% 128)) + 272, 70)
  }

  places = List.filled_by(100 * 100, k => center_of(k % 100, k / 100))
  water = places.filter(at => country.ground(at).shore < 0)
  for k in 0..places.size by 7 {
    shore = country.ground(places[k]).shore
    nearest = min(water.map(at => (at - places[k]).length()).min() else 150, 150)
    expect shore < 0 or nearest - 16 < shore < nearest + 6
  }
}

test "after any digging and filling, dry ground knows how far it is from water" (
  dabs: [(u8, u8, u8, u8); 4],
) {
  set_time_limit(2m)
  expect_true_shores(dabs)
}

test "that holds when all but a sliver of a river's end is filled, or part of a pond" {
  expect_true_shores([(0, 0, 0, 0), each((0, 0, 0, 8), (181, 81, 131, 40))])
}

test "lands are alike around a place just when none of the cells that it blends differs" {
  (flat, center) = (Land.flat(), center_of(50, 40))
  bumped = Land.shaped_by(at => if at == center { 9 } else { 0 })
  at = center + vec2(F32(each(-9, -7, 0, 7, 9)), F32(each(-9, -7, 0, 7, 9)))
  expect flat.is_alike_around(bumped, [at]) == (bumped.ground(at).relief == 0)
  expect not flat.is_alike_around(bumped, [center + vec2(50, -50), center + vec2(-50, 50)])
}
