// The round canvas that the player stares at. It's painted in units of its own radius.
import browser
import math { pi, tau }
import ./picture { Mark, Picture }

const most_pixels = 1600
const eye_radius = 0.055

// Each coil, and each ring, is this much wider than the one inside it. So turning the snake or
// drifting the rings changes every part at the same rate.
const coil_ratio = 1.5
const ring_ratio = 1.3

const ink = "#12302a"
const paper = "#f2e7c9"
const amber = "#f0b040"

// This is about as bright as the snake is on average, so the eyes needn't adjust when it stops.
const sage = "rgb(150 160 138)"

// The outlines that never change.
data Shapes { body: Path2D, stripe: Path2D, scales: Path2D }

// `on.lost` is called when the browser loses the picture, as it does if its graphics restart, and
// again for each picture that can't be painted until they're back.
pub view Disc(picture: Picture, label: Str, on.lost) {
  var pen: CanvasRenderingContext2D? = none
  var is_lost = false
  var pixels = 0
  var shapes = Shapes { body: coil(0.27), stripe: coil(0.035), scales: scales() }

  // A canvas that the browser has to scale gets jagged edges, which shimmer as the snake turns.
  fn fit_to_screen(canvas: HTMLCanvasElement) {
    @pixels = (F64(canvas.client_width) * window.device_pixel_ratio).to_int_clamped(1, most_pixels)
  }

  fn set_up(canvas: HTMLCanvasElement) {
    @pen = canvas.get_context("2d")
    fit_to_screen(canvas)
    ResizeObserver(_ => fit_to_screen(canvas)).observe(canvas)
    canvas.on_contextlost(_ => set_lost(true))
    canvas.on_contextrestored(_ => set_lost(false))
  }

  fn set_lost(value: Bool) {
    @is_lost = value
    repaint()
  }

  fn repaint() {
    if @is_lost { return on.lost() }
    if @pen is some(pen) { paint(pen, @pixels, @shapes, picture) }
  }

  task follow_picture {
    restart on picture, @pixels

    repaint()
  }

  <canvas class="disc" role="img" aria-label={label} on.mount={set_up(element)}></canvas>
}

fn paint(pen: CanvasRenderingContext2D, pixels: Int, shapes: Shapes, picture: Picture) {
  if pen.canvas.width != pixels or pen.canvas.height != pixels {
    pen.canvas.width = pixels
    pen.canvas.height = pixels
  }

  radius = F64(pixels) / 2.0
  pen.set_transform(radius, 0, 0, radius, radius, radius)
  match picture.pattern {
    :snake(turns, growth) => paint_snake(pen, shapes, turns, growth)
    :scales => paint_scales(pen, shapes)
    :rings(growth) => paint_rings(pen, growth)
    :blank => fill_circle(pen, 1.5, sage)
  }

  paint_mark(pen, picture.mark)
}

fn paint_snake(pen: CanvasRenderingContext2D, shapes: Shapes, turns: F64, growth: F64) {
  fill_circle(pen, 1.5, paper)
  pen.save()

  // Growing this spiral by one coil is the same as turning it back by one turn.
  pen.rotate(tau * (turns - growth / coil_ratio.ln()))
  pen.fill_style = ink
  pen.fill(shapes.body)
  pen.fill_style = "#3f7d5c"
  pen.fill(shapes.stripe)
  pen.restore()
}

// A band that winds clockwise from under the eye to beyond the rim. It reaches `half_width` of a
// coil to each side of its middle.
fn coil(half_width: F64) -> Path2D {
  (points_per_turn, path) = (120, Path2D())
  for point in -9 * points_per_turn..=points_per_turn {
    add_coil_point(path, F64(point) / F64(points_per_turn), half_width)
  }

  for point in reverse -9 * points_per_turn..=points_per_turn {
    add_coil_point(path, F64(point) / F64(points_per_turn), -half_width)
  }

  path
}

fn add_coil_point(path: Path2D, turns: F64, offset: F64) {
  radius = coil_ratio.pow(turns + offset)
  path.line_to(radius * (tau * turns).cos(), radius * (tau * turns).sin())
}

fn paint_scales(pen: CanvasRenderingContext2D, shapes: Shapes) {
  fill_circle(pen, 1.5, sage)
  pen.fill_style = "rgb(112 128 108)"
  pen.fill(shapes.scales)
}

// Crescents in staggered rows, like a snake's skin.
fn scales() -> Path2D {
  (per_row, path) = (24, Path2D())
  for row in 0..20 {
    distance = 1.16.powi(-row)
    size = distance * pi / F64(per_row)
    for place in 0..per_row {
      angle = tau * (F64(place) + F64(row) / 2.0) / F64(per_row)
      (x, y) = (distance * angle.cos(), distance * angle.sin())
      path.move_to(x + size * angle.sin(), y - size * angle.cos())
      path.ellipse(x, y, size, size, angle, -pi / 2.0, pi / 2.0)
      path.ellipse(x, y, size * 0.6, size, angle, pi / 2.0, -pi / 2.0, counterclockwise: true)
    }
  }

  path
}

// The rings are soft, so they can drift by less than a pixel. They fade out at the eye and at the
// rim, where a fixed edge would give their true drift away.
fn paint_rings(pen: CanvasRenderingContext2D, growth: F64) {
  (stops_per_ring, shading) = (16, pen.create_radial_gradient(0, 0, 0, 0, 0, 1))
  for stop in 0..11 * stops_per_ring {
    rings_in = F64(stop) / F64(stops_per_ring)
    radius = ring_ratio.pow(-rings_in)
    contrast = min((1.0 - radius) / 0.2, (radius - eye_radius) / 0.08).clamp(0.0, 1.0)
    light = 42.0 * contrast * (tau * (rings_in + growth / ring_ratio.ln())).cos()
    shading.add_color_stop(radius, "rgb({150.0 + light} {160.0 + light} {138.0 + light})")
  }

  pen.fill_style = shading
  pen.fill_rect(-1, -1, 2, 2)
}

fn paint_mark(pen: CanvasRenderingContext2D, mark: Mark) {
  match mark {
    :eye(left) => paint_eye(pen, left)
    :question => paint_question(pen)
    :nothing => {}
  }
}

fn paint_eye(pen: CanvasRenderingContext2D, left: F64) {
  fill_circle(pen, eye_radius * 1.45, ink)
  fill_circle(pen, eye_radius * 0.85, amber)
  pen.fill_style = ink
  pen.begin_path()
  pen.ellipse(0, 0, eye_radius * 0.2, eye_radius * 0.7, 0, 0, tau)
  pen.fill()

  pen.stroke_style = amber
  pen.line_width = eye_radius * 0.14
  pen.begin_path()
  pen.arc(0, 0, eye_radius * 1.13, -pi / 2.0, -pi / 2.0 + tau * left)
  pen.stroke()
}

fn paint_question(pen: CanvasRenderingContext2D) {
  fill_circle(pen, eye_radius * 1.45, ink)

  // A browser won't draw a font that's a fraction of a pixel high, so this uses smaller units.
  pen.scale(1.0 / 600.0, 1.0 / 600.0)
  pen.font = "bold 72px Georgia, serif"
  pen.text_align = :center
  pen.fill_style = amber
  pen.fill_text("?", 0, 25)
}

fn fill_circle(pen: CanvasRenderingContext2D, radius: F64, color: Str) {
  pen.fill_style = color
  pen.begin_path()
  pen.arc(0, 0, radius, 0, tau)
  pen.fill()
}
