// The fading curve, with the measurements and the answers that it rests on.
import ./answer { Wait }
import ./candidates { Likely }
import ./fade { Fade, seconds_shown }
import ./plot { Axis, bottom, left, right, top }
import ./tally { Tally }

const last_wait = F64(Wait.long.seconds)

pub view Chart(tally: Tally, curve: Fade? = none, likely: Likely? = none, playhead: F64? = none) {
  live axis = plot.axis_for(tally, curve, likely)

  <figure class="chart">
    <svg
      viewBox="0 0 {plot.width} {plot.height}"
      role="img"
      aria-label="The illusion’s speed at each wait"
    >
      <Grid axis={@axis}/>
      if playhead is some(seconds) {
        <line class="playhead" x1={plot.x(seconds)} x2={plot.x(seconds)} y1={top} y2={bottom}/>
      }
      if curve is some(fade) and likely is some(shaded) {
        <Curve axis={@axis} fade={fade} likely={shaded}/>
      }
      for at, arrow in @axis.arrows(tally) key at {
        <text class="arrow" x={arrow.x} y={arrow.y}>
          if arrow.points_up { "▲" } else { "▼" }
        </text>
      }
      for wait in Wait.all {
        found = tally.bracket_at(wait) else continue
        <circle
          class="reading"
          cx={plot.x(F64(wait.seconds))}
          cy={@axis.y(-F64(found.canceling))}
          r="6"
        />
      }
    </svg>
    <figcaption>
      <span><b class="dot">"●"</b>" Measured speed"</span>
      <span>"▲ You said swelling"</span>
      <span>"▼ You said shrinking"</span>
      if curve is not none {
        <span>
          <svg class="sample" viewBox="0 0 31 4" aria-hidden="true">
            <line class="dashes" x1="1" x2="30" y1="2" y2="2"/>
          </svg>
          " Projected"
        </span>
        <span>
          <i class="swatch"></i>" Likely range: curves that fit your answers about as well as any"
        </span>
      }
    </figcaption>
  </figure>
}

view Grid(axis: Axis) {
  for speed in axis.lines() {
    y = axis.y(F64(speed))
    <line class="rule" class.zero={speed == 0} x1={left} x2={right} y1={y} y2={y}/>
    <text class="speed" x={left - 10.0} y={y}>
      "{if speed < 0 { "−" } else { "" }}{speed.abs() / 10}"
    </text>
  }
  for seconds in [0, 2, 4, 8, 12, 16] {
    <text class="second" x={plot.x(F64(seconds))} y={bottom + 24.0}>"{seconds}"</text>
  }
  <text x={left} y={top - 18.0}>"Seeming growth, in % a second"</text>
  <text x={right} y={bottom + 48.0} text-anchor="end">"Seconds after the spin"</text>
}

view Curve(axis: Axis, fade: Fade, likely: Likely) {
  <polygon class="shading" points={axis.outline(fade, likely)}/>
  <polyline class="curve measured" points={axis.trace(fade, 0.0, last_wait)}/>
  <polyline class="curve projected" points={axis.trace(fade, last_wait, seconds_shown)}/>
}
