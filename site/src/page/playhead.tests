test "three years pass in a second, or more at speed, and none while it's paused" {
  var playhead = Playhead {}
  playhead.advance(1, 200)
  expect playhead.months_to_grow(30) == 6
  playhead.speed = :brisk
  playhead.advance(1, 200)
  playhead.toggle(200)
  playhead.advance(1, 200)
  expect playhead.wanted == 180
}

test "the past needs no growing, and the future is grown a little at a time" {
  var playhead = Playhead {}
  playhead.go_to(1300)
  expect playhead.months_to_grow(5000) == 0 and playhead.months_to_grow(0) == 48
}

test "it stops at the end, and plays again from the founding" {
  var playhead = Playhead {}
  playhead.advance(999, 9600)
  expect playhead == Playhead { wanted: 9600, is_playing: false }
  playhead.toggle(9600)
  expect playhead == Playhead {}
}

test "an opened town waits, and a market plays it on from its latest month at its speed" {
  var playhead = Playhead.paused_in(600)
  playhead.set_speed(:brisk, 1200)
  playhead.advance(1, 1200)
  expect playhead.shown(1200) == 600
  playhead.play_from(1200)
  expect playhead == Playhead { wanted: 1200, speed: :brisk, is_playing: true }
}

type FrameRate = Int where 4 <= it <= 60
type Year = Int where era.founding_year <= it <= era.last_year
type Step = wait(frames: u8) | press_button | set_speed(Speed) | choose(Year)

// It starts in any year, so that the end is often in reach.
test "at any frame rate, the years do just what the timeline shows and was last asked" (
  rate: FrameRate,
  speed: Speed,
  first_year: Year,
  steps: List<Step>,
) {
  var age = (first_year - 1200) * 12, chosen: Int? = none
  var playhead = Playhead { wanted: F64(age), speed }
  for step in [Step.wait(20)] + steps {
    (shown, was_playing) = (month_shown(playhead, age), playhead.is_playing)
    match step {
      :wait(frames) => for _ in 0..frames {
        age = watch_frame(edit playhead, age, rate, chosen)
        if chosen is some(month) and month <= age { chosen = none }
      }
      :press_button => {
        playhead.toggle(age)
        is_replay = shown == 9600 and not was_playing
        expect playhead.is_playing != was_playing
        expect month_shown(playhead, age) == (if is_replay { 0 } else { shown })
        if was_playing { chosen = none }
      }
      :set_speed(new_speed) => {
        if was_playing and new_speed.factor < playhead.speed.factor { chosen = none }
        playhead.set_speed(new_speed, age)
        expect month_shown(playhead, age) == shown and playhead.is_playing == was_playing
      }
      :choose(year) => {
        playhead.go_to(year)
        month = (year - 1200) * 12
        chosen = if month > age { month } else { none }
        expect month_shown(playhead, age) == min(month, age) and not playhead.is_playing
      }
    }
  }
}

fn month_shown(playhead: Playhead, age: Month) -> Int {
  min(playhead.wanted.floor().to_int() else panic("it's no number"), age)
}

// Returns the town's new age. `chosen` is a month that it's still on its way to.
fn watch_frame(edit playhead: Playhead, age: Month, rate: Int, chosen: Int?) -> Month {
  (before, was_playing) = (month_shown(playhead, age), playhead.is_playing)
  playhead.advance(1 / F64(rate), age)
  grown = age + playhead.months_to_grow(age)
  after = month_shown(playhead, grown)
  expect grown == max(age, after) and grown <= age + 48
  expect playhead.is_playing == (was_playing and after < 9600)

  pace = if was_playing { 36 * playhead.speed.factor } else { 0 }
  (slowest, fastest) = (before + pace / rate, before + pace.ceil_div(rate))
  match chosen {
    some(month) if was_playing =>
      expect min(month, age + 48) <= after <= month + pace.ceil_div(rate)
    some(month) => expect after == min(month, age + 48)
    none => expect min(min(slowest, age + 48), 9600) <= after <= fastest
  }

  grown
}
