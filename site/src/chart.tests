import test_tabs { BoundingBox, BrowserTab, css }
import ./notebook { Notebook }
import ./players { play_session }
import ./visitor { measured_both_ways, open_with }

with test_tabs

fn middle(box: BoundingBox) -> (F64, F64) { (box.x + box.width / 2.0, box.y + box.height / 2.0) }

// Reads a place on the screen against the axes' own labels, as seconds and percent a second.
fn read_off(tab: BrowserTab, place: (F64, F64)) -> (F64, F64) {
  at_0_s = middle(tab.bounding_box(css(".second", text: "0"))).0
  at_8_s = middle(tab.bounding_box(css(".second", text: "8"))).0
  at_0 = middle(tab.bounding_box(css(".speed", text: "0"))).1
  at_minus_2 = middle(tab.bounding_box(css(".speed", text: "−2"))).1
  (8.0 * (place.0 - at_0_s) / (at_8_s - at_0_s), -2.0 * (place.1 - at_0) / (at_minus_2 - at_0))
}

fn marks(tab: BrowserTab, target: Str) -> List<(F64, F64)> {
  tab.bounding_boxes(target).map(box => read_off(tab, middle(box)))
}

fn is_at(found: (F64, F64), seconds: F64, speed: F64) -> Bool {
  found.0.is_near(seconds, 0.1) and found.1.is_near(speed, 0.1)
}

fn counterclockwise_chart() -> BrowserTab {
  tab = open_with(measured_both_ways())
  tab.click("Counterclockwise results")
  tab
}

test "the dots are at the measured speeds" {
  dots = marks(counterclockwise_chart(), css(".reading"))
  expect dots.size == 4
  expect is_at(dots[0], 0.0, -4.0) and is_at(dots[1], 2.0, -1.8)
  expect is_at(dots[2], 4.0, -1.0) and is_at(dots[3], 8.0, 0.0)
}

test "the curve is solid over the measured waits, and dashed after them" {
  tab = counterclockwise_chart()
  solid = tab.bounding_box(css(".measured"))
  expect is_at(read_off(tab, (solid.x, solid.y + solid.height)), 0.0, -4.0)
  expect is_at(read_off(tab, (solid.x + solid.width, solid.y)), 8.0, -0.18)
  dashed = tab.bounding_box(css(".projected"))
  expect is_at(read_off(tab, (dashed.x + dashed.width, dashed.y)), 16.0, 0.0)
}

test "the legend has a sample of the projected line, long enough for three of its dashes" {
  tab = counterclockwise_chart()
  expect tab.texts(css("figcaption span:has(.dashes)")) == ["Projected"]
  expect 29.0 <= tab.bounding_box(css(".dashes")).width <= 32.0
}

// The speeds of the first wait's arrows, to the nearest even tenth.
fn arrows_at_once(tab: BrowserTab, arrow: Str) -> List<Int> {
  at_once = marks(tab, css(".arrow", text: arrow)).filter(mark => mark.0 < 1.0)
  at_once.map(mark => (mark.1 * 5.0).round().to_int_clamped() * 2).sorted()
}

test "each answer is an arrow that points toward its wait's dot" {
  tab = counterclockwise_chart()
  expect tab.count(css(".arrow")) == 20
  expect arrows_at_once(tab, "▲") == [-54, -46, -42]
  expect arrows_at_once(tab, "▼") == [-38, -22]
}

test "a wait with answers on one side has no dot, and no curve is drawn" {
  var book = Notebook()
  play_session(edit book, :clockwise, [999, 49, 33, 11])
  tab = open_with(book)
  tab.click("Clockwise results")
  expect tab.count(css(".reading")) == 3 and tab.count(css(".curve")) == 0
  expect tab.count(css(".arrow")) == 23
}
