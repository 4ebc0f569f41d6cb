// The 14 crews can build under 5,000 stretches in an era, and under 1,400 bridges in all. The map
// has room for some 300 markets, and for fewer than 90,000 of the smallest lots.
test "there are names for more places than the map could hold" {
  set_time_limit(5m)
  var roll = Register()
  for age in Era.all {
    for road in 0..6000 { give(edit roll, :street(road, age), age, 1) }
  }

  for k in 0..1500 {
    for subject in [Subject.bridge(k), :church(k), :inn(k), :market(k)] {
      give(edit roll, subject, :charter, 1)
    }
  }

  expect Set.of(roll.names.values()).size == 5 * 6000 + 4 * 1500
}

test "an era's first streets are named in its own words" (seed: u16) {
  var roll = Register()
  for age in Era.all {
    (words, kinds) = street_words(age)
    for road in 0..10 {
      give(edit roll, :street(road, age), age, seed)
      parts = (roll.names.get(:street(road, age)) else panic("it has no name")).words().list()
      expect parts is [word, kind] and words.words().list().has(word) and kinds.contains(kind)
    }
  }
}

test "a town's name is known before its market is founded" (seed: Int) {
  var roll = Register()
  give(edit roll, :market(0), :charter, seed)
  expect roll.names.get(:market(0)) == of_town(seed)
}
