import shading { vec2 }

const layout = Layout { market: vec2(500, 500), bearing: 0 }

fn first_aim(era: Era, from: Vec2, heading: F32) -> Aim {
  var rng = random.new(1)
  aims(era, layout, from, heading, edit rng)[0]
}

fn degrees_of_branches(era: Era, heading: F32) -> List<F32> {
  var rng = random.new(1)
  headings = branches(era, layout, heading, edit rng)
  headings.map(branch => round((branch - headings[0]) * 180 / pi))
}

fn is_near(a: Vec2, b: Vec2) -> Bool { (a - b).length() < 0.01 }

test "a lane tries several ways, and likes the straightest best" {
  var rng = random.new(1)
  fan = aims(:charter, layout, Vec2.zero(), 0, edit rng).sorted_by(aim => aim.distaste)
  expect fan.size == 5 and heading_of(fan[0].goal).abs() < 0.3 < heading_of(fan[4].goal).abs()
}

test "the guilds build around the market, or straight out to the next ring" {
  along_ring = first_aim(:guild, vec2(724, 500), 1.3)
  expect ((along_ring.goal - layout.market).length() - 224).abs() < 0.01
  expect along_ring.goal.y > 560 and along_ring.bow < 0
  expect is_near(first_aim(:guild, vec2(724, 500), 0.3).goal, vec2(780, 500))
}

test "avenues meet in stars, and the grid in right angles" {
  expect degrees_of_branches(:crown, 0.3) == [0, 60, -60, 120, -120]
  expect degrees_of_branches(:iron, 0.3) == [0, 90, -90]
  expect is_near(first_aim(:crown, layout.market, 0.3).goal, layout.market + direction(0.4) * 110)
}

test "a street of the grid heads for its next corner, wherever it starts" {
  expect is_near(first_aim(:iron, layout.market, 0.3).goal, vec2(592, 500))
  expect is_near(first_aim(:iron, layout.market, 1.3).goal, vec2(500, 558))
  expect is_near(first_aim(:iron, vec2(510, 515), 0).goal, vec2(592, 500))
}

test "most crescents curve" {
  bows = List.filled_by(40, k => first_aim(:garden, vec2(F32(k) * 41, 300), F32(k)).bow)
  expect bows.count(bow => bow.abs() > 0.1) > 20
}
