test "the place under a pinch stays under it" {
  var camera = Camera {}
  held = camera.place_under(vec2(300, 200))
  camera.follow(Motion { x: 340, y: 180, dx: 40, dy: -20, scale: 2 })
  expect camera.zoom == 2 and camera.place_under(vec2(340, 180)) == held
}

test "no gesture loses the map" (dx: i16, dy: i16, scale: u8) {
  var camera = Camera {}
  camera.follow(Motion { x: 0, y: 0, dx: F64(dx), dy: F64(dy), scale: F64(scale) / 8 })
  expect land.margin(camera.center) >= 0 and 0.49 < camera.zoom <= 9
}

expect Camera.filling(vec2(400, 640)).view().size == vec2(800, 1280)

test "a glide closes in on a hamlet, and shows nothing beyond the map" {
  var camera = Camera.filling(vec2(1280, 800))
  camera.glide([vec2(900, 500), vec2(1000, 600)], 60)
  expect (camera.center - vec2(950, 550)).length() < 0.1 and camera.zoom > 1.9
  camera.glide([vec2(90, 90)], 60)
  expect camera.view().top_left.length() < 0.1
}
