// The month that's on show, and the passing of time, which grows the town on the table.
import ../rules/era { Month, last_month }
import ./opening
import ./playhead { Playhead, Speed }
import ./session

pub var time = Playhead()

pub live exact_month = @time.shown(session.world.month)
pub live month: Month = @exact_month.floor().to_int_clamped(0, last_month)
pub live year = era.year_of(@month)

pub fn pass_time(seconds: F64) {
  if not session.is_founded or opening.open.running { return }

  @time.advance(seconds, session.world.month)
  session.grow(@time.months_to_grow(session.world.month))
}

pub fn play_or_pause() { @time.toggle(session.world.month) }

pub fn play_from_latest() { @time.play_from(session.world.month) }

pub fn set_speed(speed: Speed) { @time.set_speed(speed, session.world.month) }

pub fn go_to(wanted_year: Int) { @time.go_to(wanted_year) }

// Each map comes to the table with a playhead of its own.
pub fn set_time(time: Playhead) { @time = time }
