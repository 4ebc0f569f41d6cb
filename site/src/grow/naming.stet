// A place is named on the day that it's built, so nothing that comes later has a say in it.
part of world

import ../story/names

// It takes nothing from `@rng`, so names have no effect on how the town grows.
fn World.give_name(edit self, subject: Subject) {
  names.give(edit @register, subject, @era(), @seed)
}

pub fn World.name_of(self, subject: Subject) -> Text {
  @register.names.get(subject) else panic("there's no such place")
}

// The name of the street or the bridge that this stretch belongs to.
pub fn World.street_name(self, position: Size) -> Text {
  @name_of(Subject.of_stretch(@town.streets[position], position))
}
