// The growth from button to old age, to play or to wind through by hand.
import icons { Icon }
import ./figures/marks { Finish }
import ./slider { Slider }
import ./specimen { Age, Spread, age_reached }
import ./studio

const growth_ms = 9000.0

pub var spread: Spread = Age.button.spread
var is_playing = false

pub live finish: Finish = if @is_playing { :wash } else { studio.finish }

pub fn play() {
  if @spread == Age.elder.spread { @spread = Age.button.spread }
  @is_playing = true
}

pub fn pause() { @is_playing = false }

fn wind_to(moment: Spread) {
  pause()
  @spread = moment
  studio.hurry()
}

task advance {
  run while @is_playing

  var exact = F64(@spread)
  var last_frame = await Window.next_frame()
  while @spread < Age.elder.spread {
    now = await Window.next_frame()

    // A hidden tab gets no frames, so a long gap counts as a short one.
    exact += min(now - last_frame, 250.0) / growth_ms * F64(Age.elder.spread - Age.button.spread)
    last_frame = now
    @spread = exact.to_int_clamped(Age.button.spread, Age.elder.spread)
  }

  @is_playing = false
}

pub view Player() {
  <div class="player">
    <button on.click={if @is_playing { pause() } else { play() }}>
      if @is_playing { <Icon name={icons.pause}/>"Pause" } else { <Icon name={icons.play}/>"Play" }
    </button>
    <Slider
      aria-label="Age"
      aria-valuetext={age_reached(@spread).label}
      min={Age.button.spread}
      max={Age.elder.spread}
      setting={@spread}
      on.slide={wind_to(value)}
    />
  </div>
}
