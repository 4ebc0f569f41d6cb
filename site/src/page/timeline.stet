// The bar along the bottom, which moves through time and is also the key to the eras' inks.
import icons { Icon }
import ../draw/inks
import ../rules/era { Era }
import ./calendar
import ./lens
import ./playhead { Speed }
import ./session

pub view Timeline() {
  <div class="panel timeline">
    <button
      class="primary icon"
      aria-label={if calendar.time.is_playing { "Pause" } else { "Play" }}
      on.click={calendar.play_or_pause()}
    >
      <Icon name={if calendar.time.is_playing { icons.pause } else { icons.play }}/>
    </button>
    <div class="speeds" role="group" aria-label="Speed">
      for speed in Speed.all {
        <button
          class="ghost small"
          aria-pressed={calendar.time.speed == speed}
          on.click={calendar.set_speed(speed)}
        >
          "{speed.factor}×"
        </button>
      }
    </div>
    <div class="years">
      <input
        type="range"
        aria-label="Year"
        min={era.founding_year}
        max={era.last_year}
        value={calendar.year}
        on.input={calendar.go_to(value)}
      />
      <ol>
        for age in Era.all { <Band age={age}/> }
      </ol>
    </div>
    <button
      class="ghost small"
      aria-pressed={lens.mode == :following}
      on.click={lens.toggle_following()}
    >
      <Icon name={icons.focus}/>"Follow"
    </button>
  </div>
}

view Band(age: Era) {
  color = inks.of(age).roof

  <li
    style.flex-grow="{age.years()}"
    style.border-color="rgb({color >> 16} {(color >> 8) & 255} {color & 255})"
    class.current={Era.at(calendar.month) == age}
  >
    {age.title}
  </li>
}
