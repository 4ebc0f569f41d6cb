fn journal_of(deeds: [Deed]) -> Journal {
  var journal = Journal {}
  for deed in deeds { journal.add(deed) }
  journal
}

fn dab_of(brush: Brush, x: F32 = 1024, rise: F32 = 9) -> Act {
  :paint(Dab { brush, at: vec2(x, -555.2), rise, room: 61.7 })
}

test "deeds read back exactly, in order" {
  deeds = [Deed { month: 0, act: :found(vec2(1024, 555.2)) }]
    + Brush.all.map(brush => Deed { month: 9600, act: dab_of(brush) })
    + [Deed { month: 9600, act: :take_back(3) }]
  journal = journal_of(deeds)
  expect journal.size() == 5 and journal.get(5) is none
  for k, deed in deeds { expect journal.get(k) == deed }
}

// Kept towns are made of these bytes.
test "each kind of deed is written with the byte that it always has been" {
  acts = [Act.found(vec2(9, 9)), dab_of(:river), dab_of(:hill), dab_of(:level), Act.take_back(0)]
  kinds: List<u8> = [0, 1, 2, 3, 255]
  for k, act in acts {
    expect journal_of([Deed { month: 0, act }]).bytes[0] == kinds[k]
  }
}

test "what nobody could have done isn't read" {
  act = each(
    dab_of(:river, x: F32.nan()),
    dab_of(:level, x: -1e30),
    dab_of(:hill, rise: F32.infinity()),
    dab_of(:hill, rise: -1),
    Act.found(vec2(5, F32.nan())),
    Act.take_back(0),
  )
  expect journal_of([Deed { month: 0, act }]).get(0) is none
}

test "razing keeps just the paint, as if it had come before the founding" {
  journal = journal_of([
    Deed { month: 0, act: dab_of(:river) },
    Deed { month: 0, act: :found(vec2(9, 9)) },
    Deed { month: 70, act: dab_of(:hill) },
  ])
  expect journal.paint_alone()
    == journal_of([Deed { month: 0, act: dab_of(:river) }, Deed { month: 0, act: dab_of(:hill) }])
}

test "razing keeps none of the paint that was taken back" {
  (river, hill, level) = (dab_of(:river), dab_of(:hill), dab_of(:level))
  acts: List<Act> = [
    river,
    hill,
    hill,
    :found(vec2(9, 9)),
    level,
    :take_back(4),
    :take_back(1),
    level,
    hill,
    :take_back(8),
  ]
  expect journal_of(acts.map(act => Deed { month: 0, act })).paint_alone()
    == journal_of([Deed { month: 0, act: river }, Deed { month: 0, act: level }])
}
