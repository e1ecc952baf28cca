// The fading curve, with the measurements and the answers that it rests on.
import ./answer { Wait }
import ./candidates { Estimate }
import ./curves { seconds_shown }
import ./plot { Arrow, Axis, Layout, left, right, top }
import ./tally { Tally }

const last_wait = F64(Wait.long.seconds)

pub view Chart(tally: Tally, estimate: read Estimate? = none, playhead: F64? = none) {
  var layout = layout_for_window()
  live axis = plot.axis_for(tally, estimate, @layout)
  live arrows = @axis.arrows(tally)

  task follow_window {
    loop {
      await Window.wait_for(["resize"])
      @layout = layout_for_window()
    }
  }

  <figure class="chart {@layout.name}">
    <svg
      viewBox="0 0 {plot.width} {@layout.height}"
      role="img"
      aria-label="The illusion’s speed at each wait"
    >
      <Grid axis={@axis}/>
      if playhead is some(seconds) {
        <line
          class="playhead"
          x1={plot.x(seconds)}
          x2={plot.x(seconds)}
          y1={top}
          y2={@layout.bottom()}
        />
      }
      if estimate is some(found) { <ShadedCurve axis={@axis} estimate={found}/> }
      for at, arrow in @arrows key at { <AnswerArrow arrow={arrow} layout={@layout}/> }
      for wait in Wait.all {
        found = tally.bracket_at(wait) else continue
        <circle
          class="reading"
          cx={plot.x(F64(wait.seconds))}
          cy={@axis.y(-F64(found.canceling))}
          r={@layout.arrow_width / 2.0 - 1.0}
        />
      }
    </svg>
    <figcaption>
      <span><b class="dot">"●"</b>" Measured speed"</span>
      <span><b class="swelling">"▲"</b>" You said swelling"</span>
      <span><b class="shrinking">"▼"</b>" You said shrinking"</span>
      if estimate is not none {
        <span>
          <svg class="sample" viewBox="0 0 31 4" aria-hidden="true">
            <line class="dashes" x1="1" x2="30" y1="2" y2="2"/>
          </svg>
          " Projected"
        </span>
        <span>
          <i class="swatch"></i>" Likely range: curves that fit your answers about as well as any"
        </span>
      }
      if @arrows.any(arrow => arrow.count > 1) {
        <span>"A number counts the answers that share an arrow"</span>
      }
    </figcaption>
  </figure>
}

fn layout_for_window() -> Layout {
  if Window.matches_media("(max-width: 36rem)") { :narrow } else { :wide }
}

view AnswerArrow(arrow: Arrow, layout: Layout) {
  (x, y, side) = (arrow.x, arrow.y, layout.arrow_width / 2.0)
  back = layout.arrow_height / if arrow.seen == :swelling { 2.0 } else { -2.0 }

  <polygon
    class="arrow {arrow.seen.name}"
    points="{x},{y - back} {x - side},{y + back} {x + side},{y + back}"
  />
  if arrow.count > 1 {
    // A long number is squeezed, to keep it out of the next column.
    <text
      class="count {arrow.seen.name}"
      x={x}
      y={y + 2.15 * back}
      textLength={if arrow.count >= 100 { some(20) } else { none }}
      lengthAdjust="spacingAndGlyphs"
    >
      "{arrow.count}"
    </text>
  }
}

view Grid(axis: Axis) {
  bottom = axis.layout.bottom()

  for speed in axis.lines() {
    y = axis.y(F64(speed))
    <line class="rule" class.zero={speed == 0} x1={left} x2={right} y1={y} y2={y}/>
    <text class="speed" x={left - 10.0} y={y}>
      "{if speed < 0 { "−" } else { "" }}{speed.abs() / 10}"
    </text>
  }
  for seconds in [0, 2, 4, 8, 12, 16] {
    <text class="second" x={plot.x(F64(seconds))} y={bottom + 24.0}>"{seconds}"</text>
  }
  <text x={left} y={top - 34.0}>"Seeming growth, in % a second"</text>
  <text x={right} y={bottom + 48.0} text-anchor="end">"Seconds after the spin"</text>
}

view ShadedCurve(axis: Axis, estimate: Estimate) {
  <polygon class="shading" points={axis.outline(estimate)}/>
  <polyline class="curve measured" points={axis.trace(estimate.curve, 0.0, last_wait)}/>
  <polyline class="curve projected" points={axis.trace(estimate.curve, last_wait, seconds_shown)}/>
}
