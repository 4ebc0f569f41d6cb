import shading { vec2 }

fn square_at(center: Vec2, country: Land) -> Route {
  var rng = random.new(1)
  Market(center, 0, 0, edit rng).peg_out(country)
}

test "a square's streets make a closed ring" {
  ring = square_at(vec2(300, 300), Land.flat())
  expect ring.stretches.size == 8 and ring.chord().from == ring.chord().to
}

test "a market needs dry, gentle ground inside the map" {
  var marsh = Land.flat()
  marsh.dig_river(vec2(330, 0), vec2(330, 600), 10)
  expect square_at(vec2(300, 300), marsh) fails Refusal.wet
  expect square_at(vec2(300, 300), Land.shaped_by(at => at.x / 3)) fails Refusal.steep
  expect square_at(vec2(40, 300), Land.flat()) fails Refusal.off_the_map
  expect square_at(vec2(-900, 300), Land.flat()) fails Refusal.off_the_map
}
