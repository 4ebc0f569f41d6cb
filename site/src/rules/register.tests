fn name_of(text: Str) -> Name { Name.of(text) else panic("it isn't a name") }

test "a name has at most 32 characters, and no digit" {
  expect Name.of("St Jude's") is not none and Name.of("x".repeat(32)) is not none
  expect Name.of(each("", "Goose Lane 2", "x".repeat(33))) is none
}

test "a name is refused just when it's taken, or its subject has one" (proposals: List<(u8, u8)>) {
  subjects: List<Subject> = [:street(0, :charter), :street(0, :guild), :bridge(0), :inn(0)]
  names = ["Goose Lane", "Hog Row", "The Boar", "Penden"].map(text => name_of(text))
  var register = Register(), given = List<(Subject, Name)>()
  for (which, called) in proposals {
    (subject, name) = (subjects[which % 4], names[called % 4])
    is_free = given.all(entry => entry.0 != subject and entry.1 != name)
    expect register.enter(subject, name) == is_free
    if is_free { given.push((subject, name)) }
    expect register.names == Map.of(given, entry => entry)
  }
}
