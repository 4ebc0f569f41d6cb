// The names that a town has given out. Other modules can only propose one, so the claims here hold
// however names are made up.
import ./era { Era }
import ./lot { Lot }
import ./street { Street }

pub type Name = Text where 0 < it.size <= 32 and not it.bytes.any(c => c.is_digit())

// Something that has a name of its own. A street is the stretches of one road that were built in
// one era. The others hold a position in the list of streets, of lots or of markets.
pub type Subject =
  | street(road: Int, era: Era)
  | bridge(Size)
  | church(Size)
  | inn(Size)
  | market(Size)

pub fn Subject.of_stretch(stretch: Street, position: Size) -> Subject {
  if stretch.is_bridge { :bridge(position) } else { :street(stretch.road, Era.at(stretch.built)) }
}

// A house goes by its householder, who may have a namesake.
pub fn Subject.of_lot(lot: Lot, position: Size) -> Subject? {
  if lot.is_church { return :church(position) }
  if lot.is_inn(position) { :inn(position) } else { none }
}

pub type Register { pub readonly names: Map<Subject, Name> = Map(), taken: Set<Text> = Set() }
  // No two places share a name.
  claim every one, name in @names {
    every other, other_name in @names { one == other or name != other_name }
  }
  claim every _, name in @names { @taken.has(name) }
  // A name, once given, never changes, even by a method that's added later.
  claim every method { keeps_names(old self, self) }

pub spec fn keeps_names(was: Register, now: Register) -> Bool {
  every subject, name in was.names { now.names.get(subject) == name }
}

pub fn Register.new() -> Register { Register {} }

// Returns false, and changes nothing, if the subject has a name already or this one is taken.
pub fn Register.enter(edit self, subject: Subject, name: Name) -> Bool {
  claim if result { @names.get(subject) == name } else { identical(self, old self) }

  if @names.has(subject) or @taken.has(name) { return false }
  @names[subject] = name
  @taken.add(name)
  true
}
