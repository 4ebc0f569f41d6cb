// The house or the street that was tapped with Look.
import shading { Vec2 }
import ../story/gazetteer { Place }
import ./calendar
import ./session

var tapped: Place? = none

// A place drops out of sight in the years before it was built.
pub live place = if @tapped is some(tapped) and tapped.built(session.world) <= calendar.month {
  @tapped
} else {
  none
}

pub fn look_at(at: Vec2) {
  @tapped = gazetteer.place_at(session.world, at, calendar.month)
}

pub fn look_away() { @tapped = none }
