// The picture on the first screen: a paper snake that turns in the warm air over a radiator.
import browser
import math { tau }

// The scene is laid out in these units, and painted at twice the size for sharp screens.
const width = 480
const height = 600
const middle = 240.0

const coils = 4.0
const pieces = 288
const seconds_per_turn = 7.0

// The snake is seen from a little above, which squashes its depth by this much.
const tilt = 0.36

pub view Radiator() {
  <canvas
    width={width * 2}
    height={height * 2}
    role="img"
    aria-label="A paper snake turning on a thread over a radiator"
    on.mount={await animate(element)}
  ></canvas>
}

fn animate(canvas: HTMLCanvasElement) {
  pen = canvas.get_context("2d") else return
  paint(pen, 0.0)
  if Window.matches_media("(prefers-reduced-motion: reduce)") {
    return canvas.on_contextrestored(_ => paint(pen, 0.0))
  }

  start = await Window.next_frame()
  loop {
    now = await Window.next_frame()
    paint(pen, (now - start) / 1000.0)
  }
}

fn paint(pen: CanvasRenderingContext2D, seconds: F64) {
  // The pen forgets its scale if the browser's graphics restart.
  pen.set_transform(2, 0, 0, 2, 0, 0)
  pen.clear_rect(0, 0, width, height)
  paint_warm_air(pen, seconds)
  paint_radiator(pen)
  paint_snake(pen, 1.9 + tau * seconds / seconds_per_turn)
}

fn paint_warm_air(pen: CanvasRenderingContext2D, seconds: F64) {
  glow = pen.create_radial_gradient(middle, 360, 0, middle, 360, 240)
  glow.add_color_stop(0, "rgb(240 140 50 / 0.24)")
  glow.add_color_stop(1, "rgb(240 140 50 / 0)")
  pen.fill_style = glow
  pen.fill_rect(0, 0, width, height)

  fading = pen.create_linear_gradient(0, 470, 0, 290)
  fading.add_color_stop(0, "rgb(240 176 64 / 0.5)")
  fading.add_color_stop(1, "rgb(240 176 64 / 0)")
  pen.stroke_style = fading
  pen.line_width = 2
  for wisp in -3..=3 {
    pen.begin_path()
    for y in 290..=465 by 5 {
      sway = 6.0 * (F64(y) / 13.0 + seconds * 2.2 + F64(wisp) * 1.7).sin()
      pen.line_to(middle + F64(wisp) * 44.0 + sway, y)
    }

    pen.stroke()
  }
}

fn paint_radiator(pen: CanvasRenderingContext2D) {
  pen.fill_style = "#5c4c3c"
  pen.fill_rect(66, 492, 362, 14)
  pen.fill_rect(66, 566, 348, 14)
  pen.fill_style = "#c2553a"
  pen.begin_path()
  pen.round_rect(426, 483, 12, 32, 4)
  pen.fill()

  for rib in 0..9 {
    left = 73 + rib * 38
    iron = pen.create_linear_gradient(left, 0, left + 30, 0)
    iron.add_color_stop(0, "#7d6a54")
    iron.add_color_stop(0.3, "#cdb995")
    iron.add_color_stop(1, "#65543f")
    pen.fill_style = iron
    pen.begin_path()
    pen.round_rect(left, 474, 30, 124, 15)
    pen.fill()
  }
}

// From above, higher paper always hides lower paper, so it's painted from the head up to the tail.
fn paint_snake(pen: CanvasRenderingContext2D, turn: F64) {
  pen.line_width = 0.8
  pen.line_join = :round
  for piece in reverse 0..pieces {
    (from, to) = (F64(piece) / F64(pieces), F64(piece + 1) / F64(pieces))
    light = 38.0 + 11.0 * (angle_at(from, turn) - 2.0).cos()
    color = if piece % 12 < 2 { "hsl(40 80% {light + 20.0}%)" } else { "hsl(150 38% {light}%)" }
    fill_shape(pen, color, [
      place(from, -1.0, turn),
      place(from, 1.0, turn),
      place(to, 1.0, turn),
      place(to, -1.0, turn),
    ])

    // The head is glued on top of the neck, so it comes after the neck's pieces.
    if piece == pieces - 6 { paint_head(pen, turn) }
  }

  (x, y) = place(0.0, 0.0, turn)
  pen.stroke_style = "#cdb995"
  pen.line_width = 1.6
  pen.begin_path()
  pen.move_to(middle, 0)
  pen.line_to(x, y)
  pen.stroke()
}

fn paint_head(pen: CanvasRenderingContext2D, turn: F64) {
  // The head is drawn flat, with its nose along the x axis, and then laid on the end of the coil.
  (x, y) = place(1.0, 0.0, turn)
  heading = angle_at(1.0, turn) + tau / 4.0
  pen.save()
  pen.transform(1, 0, 0, tilt * 1.5, x, y)
  pen.rotate(heading)
  fill_shape(pen, "#e0604a", [
    (50.0, -1.5), (70.0, -1.5), (82.0, -8.0), (74.0, 0.0), (82.0, 8.0), (70.0, 1.5), (50.0, 1.5),
  ])
  fill_oval(pen, "hsl(150 38% 44%)", (20.0, 0.0), (38.0, 25.0))
  for side in [-12.0, 12.0] {
    fill_oval(pen, "#f2e7c9", (31.0, side), (8.0, 6.5))
    fill_oval(pen, "#12302a", (32.0, side), (5.5, 2.5))
  }

  pen.restore()
}

fn angle_at(along: F64, turn: F64) -> F64 { turn + tau * coils * along }

// A point of the paper. `along` runs from 0 at the tail to 1 at the head, and `across` from −1 at
// the inner edge to 1 at the outer edge, which droops.
fn place(along: F64, across: F64, turn: F64) -> (F64, F64) {
  offset = across * 17.0 * min(along * 6.0 + 0.05, 1.0).sqrt()
  radius = max(150.0 * along.pow(0.8) + offset, 0.0)
  angle = angle_at(along, turn)
  (middle + radius * angle.cos(), 60.0 + 280.0 * along + offset * 0.1 + tilt * radius * angle.sin())
}

// The outline is stroked too, which closes the hairline gaps between neighboring shapes.
fn fill_shape(pen: CanvasRenderingContext2D, color: Str, corners: [(F64, F64)]) {
  pen.fill_style = color
  pen.stroke_style = color
  pen.begin_path()
  for (x, y) in corners { pen.line_to(x, y) }

  pen.close_path()
  pen.fill()
  pen.stroke()
}

fn fill_oval(pen: CanvasRenderingContext2D, color: Str, center: (F64, F64), radii: (F64, F64)) {
  pen.fill_style = color
  pen.begin_path()
  pen.ellipse(center.0, center.1, radii.0, radii.1, 0, 0, tau)
  pen.fill()
}
