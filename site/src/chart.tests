import test_tabs { BoundingBox, BrowserTab, css }
import ./answer { Spin }
import ./notebook { Notebook }
import ./players { long_measured, play_session, usual_illusion }
import ./plot
import ./visitor { measured_both_ways, open_with, results_of }

with test_tabs

fn middle(box: BoundingBox) -> (F64, F64) { (box.x + box.width / 2.0, box.y + box.height / 2.0) }

// Reads places on the screen against the axes' own labels, as seconds and percent a second.
fn read_all(tab: BrowserTab, places: [(F64, F64)]) -> List<(F64, F64)> {
  at_0_s = middle(tab.bounding_box(css(".second", text: "0"))).0
  at_8_s = middle(tab.bounding_box(css(".second", text: "8"))).0
  at_0 = middle(tab.bounding_box(css(".speed", text: "0"))).1
  lowest = tab.texts(css(".speed"))[0].replace("−", "-").to_float() else panic("it's no number")
  at_lowest = middle(tab.bounding_boxes(css(".speed"))[0]).1
  places.map(
    ((x, y)) => (8.0 * (x - at_0_s) / (at_8_s - at_0_s), lowest * (y - at_0) / (at_lowest - at_0))
  )
}

fn read_off(tab: BrowserTab, place: (F64, F64)) -> (F64, F64) { read_all(tab, [place])[0] }

fn marks(tab: BrowserTab, target: Str) -> List<(F64, F64)> {
  read_all(tab, tab.bounding_boxes(target).map(box => middle(box)))
}

fn is_at(found: (F64, F64), seconds: F64, speed: F64) -> Bool {
  found.0.is_near(seconds, 0.1) and found.1.is_near(speed, 0.1)
}

fn counterclockwise_chart() -> BrowserTab {
  tab = open_with(measured_both_ways())
  tab.click("Counterclockwise results")
  tab
}

test "the dots are at the measured speeds" {
  dots = marks(counterclockwise_chart(), css(".reading"))
  expect dots.size == 4
  expect is_at(dots[0], 0.0, -4.0) and is_at(dots[1], 2.0, -1.8)
  expect is_at(dots[2], 4.0, -1.0) and is_at(dots[3], 8.0, 0.0)
}

test "the curve is solid over the measured waits, and dashed after them" {
  tab = counterclockwise_chart()
  solid = tab.bounding_box(css(".measured"))
  expect is_at(read_off(tab, (solid.x, solid.y + solid.height)), 0.0, -4.0)
  expect is_at(read_off(tab, (solid.x + solid.width, solid.y)), 8.0, -0.18)
  dashed = tab.bounding_box(css(".projected"))
  expect is_at(read_off(tab, (dashed.x + dashed.width, dashed.y)), 16.0, 0.0)
}

test "the legend has a sample of the projected line, long enough for three of its dashes" {
  tab = counterclockwise_chart()
  expect tab.texts(css("figcaption span:has(.dashes)")) == ["Projected"]
  expect 29.0 <= tab.bounding_box(css(".dashes")).width <= 32.0
}

// The corners of a polygon or a polyline, as seconds and percent a second.
fn corners(tab: BrowserTab, target: Str) -> List<(F64, F64)> {
  box = tab.bounding_box(css(".chart > svg"))
  scale = box.width / plot.width
  points = tab.attribute(target, "points") else panic("it has no points")
  numbers = points.replace(",", " ").words().list().filter_map(word => word.to_float())
  read_all(tab, numbers.chunks(2).map(xy => (box.x + scale * xy[0], box.y + scale * xy[1])))
}

fn speeds_at(places: [(F64, F64)], seconds: F64) -> List<F64> {
  places.filter(place => place.0.is_near(seconds, 0.05)).map(place => place.1)
}

// The likely speeds come from a separate search. The second player's curve starts below them all,
// and the third's shading reaches well above any answer.
test "the shading spans the likely speeds at each time, and has the curve and the axis round it" {
  set_time_limit(120s)
  (illusion, sessions, seconds, low, high) = each(
    (usual_illusion, 1, 4.0, 2.55, 3.66),
    ([21, 31, 21, 11], 2, 0.0, 2.6, 5.9),
    ([21, 31, 5, 1], 2, 0.0, 1.9, 25.0),
    ([-41, -19, -9, -1], 1, 4.0, -1.23, -0.49),
  )
  var book = Notebook()
  spin: Spin = if illusion[0] > 0 { :clockwise } else { :counterclockwise }
  for _ in 0..sessions { play_session(edit book, spin, illusion) }

  tab = open_with(book)
  tab.click("{spin.label} results")
  shading = corners(tab, css(".shading"))
  edges = speeds_at(shading, seconds)
  expect edges[0].is_near(high, 0.1) and edges[1].is_near(low, 0.1)
  for (time, speed) in corners(tab, css(".measured")) + corners(tab, css(".projected")) {
    expect speeds_at(shading, time)[1] <= speed <= speeds_at(shading, time)[0]
  }

  lines = marks(tab, css(".rule")).map(line => line.1)
  expect shading.all(corner => lines[0] <= corner.1 <= lines[lines.size - 1])
  expect tab.has_text(css("figcaption span:has(.swatch)"), "Likely range")
}

// The speeds of the first wait's arrows, to the nearest even tenth.
fn arrows_at_once(tab: BrowserTab, seen: Str) -> List<Int> {
  at_once = marks(tab, css(".arrow.{seen}")).filter(mark => mark.0 < 1.0)
  at_once.map(mark => (mark.1 * 5.0).round().to_int_clamped() * 2).sorted()
}

// An arrow stands for one answer, unless it has a number.
fn answers_drawn(tab: BrowserTab) -> Int {
  numbers = tab.texts(css(".count")).filter_map(number => number.to_int())
  tab.count(css(".arrow")) - numbers.size + numbers.sum()
}

test "each answer has an arrow that points toward its wait's dot" {
  tab = counterclockwise_chart()
  expect answers_drawn(tab) == 20
  expect arrows_at_once(tab, "swelling") == [-54, -46, -42]
  expect arrows_at_once(tab, "shrinking") == [-38, -22]

  // The first corner is the tip.
  for (seen, way) in [("swelling", 1.0), ("shrinking", -1.0)] {
    triangle = corners(tab, css(".arrow.{seen}:not(.arrow.{seen} ~ *)"))
    expect way * (triangle[0].1 - triangle[1].1) > 0.0 and triangle[1].1 == triangle[2].1
  }
}

test "arrows are large, and cover neither each other nor a dot, however many answers there are" {
  set_time_limit(120s)
  (book, answers) = if each(true, false) {
    (measured_both_ways(), 20)
  } else {
    (long_measured(25), 1000)
  }

  tab = results_of(book)
  for (width, least_size, least_gap) in [(1280, 13.0, 7.0), (360, 9.5, 2.0), (320, 8.5, 1.5)] {
    tab.resize(width, 800)
    expect answers_drawn(tab) == answers and not tab.overflows_horizontally(css("html"))
    arrows = tab.bounding_boxes(css(".arrow"))
    for at, arrow in arrows {
      expect min(arrow.width, arrow.height) >= least_size
      expect not arrows[..at].any(other => other.overlaps(arrow))
      for dot in tab.bounding_boxes(css(".reading")) {
        expect (middle(dot).0 - middle(arrow).0).abs() - (dot.width + arrow.width) / 2.0
          >= least_gap
      }
    }
  }
}

test "a wait with answers on one side has no dot, and no curve is drawn" {
  var book = Notebook()
  play_session(edit book, :clockwise, [999, 49, 33, 11])
  tab = results_of(book)
  expect tab.count(css(".reading")) == 3 and tab.count(css(".curve")) == 0
  expect answers_drawn(tab) == 23
}
