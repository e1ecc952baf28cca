// Plays back what the player saw, beside the curve that it comes from.
import icons { Icon }
import ./candidates { Estimate }
import ./chart { Chart }
import ./disc { Disc }
import ./curves { seconds_shown }
import ./picture { Picture }
import ./report
import ./tally { Tally }

pub view Replay(tally: Tally, estimate: Estimate) {
  var seconds = 0.0
  var is_playing = not Window.matches_media("(prefers-reduced-motion: reduce)")
  live growth = estimate.curve.growth_at(@seconds)

  task play {
    run while @is_playing

    var last_frame = await Window.next_frame()
    loop {
      now = await Window.next_frame()

      // A hidden tab gets no frames, so a long gap counts as a short one.
      @seconds = (@seconds + min(now - last_frame, 250.0) / 1000.0).floor_mod(seconds_shown)
      last_frame = now
    }
  }

  <div class="side-by-side">
    <Chart tally={tally} estimate={estimate} playhead={@seconds}/>
    <div class="replay">
      <div class="captions"><span>"What was there"</span><b>"What you saw"</b></div>
      <div class="halves">
        <div class="real"><Disc picture={rings(0.0)} label="Still rings"/></div>
        <div class="seen"><Disc picture={rings(@growth)} label="The rings as you saw them"/></div>
      </div>
      <div class="controls">
        <button
          class="icon"
          aria-label={if @is_playing { "Pause the replay" } else { "Play the replay" }}
          on.click={@is_playing = not @is_playing}
        >
          <Icon name={if @is_playing { icons.pause } else { icons.play }}/>
        </button>
        <input
          type="range"
          aria-label="Seconds after the spin"
          min="0"
          max={seconds_shown}
          step="0.1"
          value={edit @seconds}
          on.input={@is_playing = false}
        />
      </div>
      <p class="readout">
        "The motion adds up: {report.growth_in_words(@growth)} after {@seconds.to_fixed(1)} s"
      </p>
    </div>
  </div>
}

fn rings(growth: F64) -> Picture { Picture { pattern: :rings(growth), mark: :eye(0.0) } }
