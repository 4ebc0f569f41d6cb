test "every landscape has water, hills, and plenty of room to build" {
  cells = generate(each(0..6)).heights_and_shores()
  expect 500 < cells.count(cell => cell.y < 0) < 4000
  expect cells.count(cell => cell.x > 25) > 200
  expect cells.count(cell => cell.y > 5 and cell.x < 16) > cells.size / 2
}

test "a seed always gives the same landscape, and another seed gives another" {
  expect generate(1) == generate(1) and generate(1) != generate(2)
}
