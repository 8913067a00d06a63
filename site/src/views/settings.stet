// The notebook's sliders and its switch.
import ../controls
import ../session

// The key to the flight lines' colors is also a slider, which picks out one season.
pub view Layers() {
  live shown = controls.outlook.past_season() else session.season

  <section>
    <h2>"Flight lines"</h2>
    <div>
      <input
        type="range"
        class="spectrum"
        aria-label="Look back"
        min={session.first_kept_season}
        max={session.season}
        value={@shown}
        on.input={controls.act(
          if value < session.season { :look_back_to(value) } else { :return_to_present }
        )}
      />
      <div class="ends">
        <span>"Season {session.first_kept_season}"</span>
        <span>
          if controls.is_looking_back { "Time is stopped" } else { "Slide to look back" }
        </span>
        <span>"Now"</span>
      </div>
    </div>
  </section>
}

pub view Character() {
  live daring = (controls.temperament.daring * 100.0).round().to_int_clamped()
  live tolerance = controls.temperament.tolerance.to_int_clamped()

  <section>
    <h2>"Character"</h2>
    <label>
      <span>"Daring" <output>"{@daring}% of flights try a short cut"</output></span>
      <input
        type="range"
        aria-label="Daring"
        min="0"
        max="50"
        value={@daring}
        on.input={controls.set_daring(value)}
      />
    </label>
    <label>
      <span>"Tolerance" <output>"partners split at {@tolerance.with_commas()} m"</output></span>
      <input
        type="range"
        aria-label="Tolerance"
        min="100"
        max="3000"
        step="100"
        value={@tolerance}
        on.input={controls.set_tolerance(value)}
      />
    </label>
    <p class="tally">
      "{session.separations.with_noun("pair has", "pairs have")} split in mid-air so far."
    </p>
  </section>
}

pub view Restlessness() {
  <section>
    <label>
      <input
        type="checkbox"
        role="switch"
        checked={controls.is_restless}
        on.change={controls.toggle_restless()}
      />
      "Let the land change by itself"
    </label>
  </section>
}
