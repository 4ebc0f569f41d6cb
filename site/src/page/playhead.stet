// Which moment of the town's life the map shows, and how fast that moves.
import ../rules/era { Month, last_month }

const months_per_second = 36.0

// This keeps frames short while the town hurries to a year that it hasn't reached.
const most_new_months = 48

pub table Speed | factor: Int {
  gentle        | 1
  brisk         | 4
  headlong      | 16
}

// `wanted` is in months. Between frames, it's only ahead of the town on the way to a chosen year.
pub type Playhead {
  wanted: F64 = 0,
  pub readonly speed: Speed = :gentle,
  pub readonly is_playing: Bool = true,
}

// New land has no years until it's founded, and then they play.
pub fn Playhead.new() -> Playhead { Playhead {} }

// A town that's opened waits in the month that was on show.
pub fn Playhead.paused_in(month: Month) -> Playhead {
  Playhead { wanted: F64(month), is_playing: false }
}

// The moment on show, for a town of this age. The fraction makes its drawing smooth.
pub fn Playhead.shown(self, age: Month) -> F64 { min(@wanted, F64(age) + 0.99) }

// It goes no further than the town can grow in this frame, so a slow device just plays slower.
pub fn Playhead.advance(edit self, seconds: F64, age: Month) {
  claim if not old @is_playing { identical(self, old self) }

  reach = F64(min(age + most_new_months, last_month))
  if not @is_playing or @wanted > reach { return }

  @wanted = min(@wanted + seconds * months_per_second * F64(@speed.factor), reach)
  @is_playing = @wanted < F64(last_month)
}

// Playing from the end starts the story again.
pub fn Playhead.toggle(edit self, age: Month) {
  claim if old @is_playing and age <= last_month { not @is_playing and @months_to_grow(age) == 0 }

  if @is_playing { @wanted = @shown(age) } else if @shown(age) >= F64(last_month) { @wanted = 0 }

  @is_playing = not @is_playing
}

// Founding a market asks the town to grow, so it ends a pause and any look at the past.
pub fn Playhead.play_from(edit self, age: Month) { (@wanted, @is_playing) = (F64(age), true) }

// Slowing down also ends any hurry to a chosen year, if Play was pressed on the way.
pub fn Playhead.set_speed(edit self, speed: Speed, age: Month) {
  if @is_playing and speed.factor < @speed.factor { @wanted = @shown(age) }
  @speed = speed
}

pub fn Playhead.go_to(edit self, year: Int) {
  (@wanted, @is_playing) = (F64((year - era.founding_year) * 12), false)
}

// How many months a town of this age should grow before the next frame.
pub fn Playhead.months_to_grow(self, age: Month) -> Int {
  (@wanted - F64(age)).floor().to_int_clamped(0, most_new_months)
}
