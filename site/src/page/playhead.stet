// Which moment of the town's life the map shows, and how fast that moves.
import ../rules/era { Month, last_month }

const months_per_second = 36.0

// This keeps frames short while the town hurries to a year that it hasn't reached.
const most_new_months = 48

pub table Speed | factor: Int {
  gentle        | 1
  brisk         | 4
  headlong      | 16
}

// `wanted` is in months, and may be ahead of what has been grown so far.
pub data Playhead { wanted: F64 = 0, speed: Speed = :gentle, is_playing: Bool = true }

pub fn Playhead.advance(edit self, seconds: F64) {
  if @is_playing { @wanted += seconds * months_per_second * F64(@speed.factor) }
  if @wanted >= F64(last_month) { (@wanted, @is_playing) = (F64(last_month), false) }
}

// Playing from the end starts the story again.
pub fn Playhead.toggle(edit self) {
  if @wanted >= F64(last_month) { @wanted = 0 }
  @is_playing = not @is_playing
}

pub fn Playhead.go_to(edit self, year: Int) {
  (@wanted, @is_playing) = (F64((year - era.founding_year) * 12), false)
}

// How many months a town of this age should grow before the next frame.
pub fn Playhead.months_to_grow(self, age: Month) -> Int {
  (@wanted - F64(age)).floor().to_int_clamped(0, most_new_months)
}
