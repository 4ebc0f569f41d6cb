import shading { vec2 }
import ../helpers/shapes { segment }

// Sixty meters, from west to east.
fn quote_across(country: Land) -> Quote? { quote(country, segment(3700, 3000, 4300, 3000), 10) }

fn with_river(radius: F32) -> Land {
  var country = Land.flat()
  country.dig_river(vec2(400, 0), vec2(400, 900), radius)
  country
}

test "level ground costs the plain rate" {
  expect quote_across(Land.flat()) == Quote { price: 600, is_bridge: false }
}

test "a slope costs extra, up or down, but not along its contours" {
  expect quote_across(Land.shaped_by(at => at.x / 12))?.price == 1200
  expect quote_across(Land.shaped_by(at => 100 - at.x / 12))?.price == 1200
  expect quote_across(Land.shaped_by(at => at.y / 12))?.price == 600
}

test "a bridge costs six times as much" {
  expect quote_across(with_river(15)) == Quote { price: 3600, is_bridge: true }
}

test "no price buys a cliff, a pier, an endless bridge or a street off the map" {
  expect quote_across(Land.shaped_by(at => at.x / 4)) is none
  expect quote_across(with_river(60)) is none
  expect quote(with_river(60), segment(3300, 3000, 4700, 3000), 10) is none
  expect quote(Land.flat(), segment(100, 3000, -100, 3000), 10) is none
}

test "nothing is quoted that has either end in water, or off the map" (line: (u8, u8, u8, u8)) {
  var country = Land.flat()
  country.dig_river(vec2(50, 0), vec2(50, 200), 15)
  (x, y, to_x, to_y) = line
  stretch = segment(Int(x) * 4 - 50, Int(y) * 4 - 50, 900 - Int(to_x) * 4, 900 - Int(to_y) * 4)
  if quote(country, stretch, 10) is none { return }
  for end in [stretch.from.meters(), stretch.to.meters()] {
    expect country.ground(end).shore >= 0 and end.x >= 0 and end.y >= 0
  }
}
