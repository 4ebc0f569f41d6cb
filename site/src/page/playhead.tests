test "three years pass in a second, or more at speed, and none while it's paused" {
  var playhead = Playhead {}
  playhead.advance(1)
  expect playhead.months_to_grow(30) == 6
  playhead.speed = :brisk
  playhead.advance(1)
  playhead.toggle()
  playhead.advance(1)
  expect playhead.wanted == 180
}

test "the past needs no growing, and the future is grown a little at a time" {
  var playhead = Playhead {}
  playhead.go_to(1300)
  expect playhead.months_to_grow(5000) == 0 and playhead.months_to_grow(0) == 48
}

test "it stops at the end, and plays again from the founding" {
  var playhead = Playhead {}
  playhead.advance(999)
  expect playhead == Playhead { wanted: 9600, is_playing: false }
  playhead.toggle()
  expect playhead == Playhead {}
}
